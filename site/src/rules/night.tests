// A saved game or a shared link names its night by number alone. So if a test here fails, players
// would come back to another puzzle than the one that they left.
import codec
import sha256
import ../words
import ./book { headings }
import ./clues { observe }
import ./panes { dish_count }

// The book's pairs under each heading, and then the bottles, with initials for the substances.
fn spell(number: Int) -> Text {
  night = Night(number)
  lines = headings.map(heading => {
    night.book.pairs_that(heading).map(((a, b)) => "{a.title[..1]}{b.title[..1]}").join(" ")
  })

  "{lines.join(", ")}: {night.shelf.contents.map(essence => essence.title[..1]).join("")}"
}

fn fingerprint(lines: [Text]) -> Text { codec.hex(sha256.sha256(lines.join("\n"))[..8]) }

test "the first two nights keep their books and bottles" {
  expect spell(1)
    == "AD CD CF CS EQ HP, AF AH DH DQ EP, BC EF EH ES GQ, AB AG AP BH FS, AS BG DG, CP DE FG, BQ EG GH: AFGEDBCH"
  expect spell(2)
    == "CF DG DP EF FQ, BQ EG FH FS GH, AB AP BE BG DQ GS, AE BC BD BS HP, AC CH CS, BF EH EP, AH CD HQ: CEHGDAFB"
}

test "the first thousand nights keep their books and bottles" {
  expect fingerprint(List.filled_by(1000, i => spell(i + 1))) == "c10630c03d97c1cf"
}

test "nights with numbers of every length keep their books and bottles" {
  numbers = List.filled_by(53, i => 2.pow(i + 10)).flat_map(power => [power - 1, power, power + 1])
  expect fingerprint(numbers.map(spell)) == "920fa7df9422df74"
}

// A saved game has no dishes either, so it also depends on how the grooves are cut.
test "the same dots keep giving the same dishes" {
  var sills = List<Text>()
  for number in 1..=100 {
    night = Night(number)
    for dish in 0..dish_count {
      clue = observe(night, dish, [0, 1, 2, 3]) else panic("it was dotted")
      sills.push(words.describe(clue.look))
    }
  }

  expect fingerprint(sills) == "e01e5586f8eb0b03"
}
