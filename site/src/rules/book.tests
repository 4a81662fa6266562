import ./night { Night }

// Each substance fizzes with the next, as far as the one at `last`.
fn chain(last: Int) -> Draft {
  var draft = Draft()
  for i in 0..last { draft.write(Substance.all[i], Substance.all[i + 1], :fizz) }
  draft
}

test "a draft in which every substance has its own partners can be bound" {
  expect bind(chain(10)) is not none
  expect bind(chain(9)) is not none
}

test "two substances that react with nothing are twins" {
  expect bind(Draft()) is none
  expect bind(chain(8)) is none
}

test "two substances with the same partners are twins, even if they react with each other" {
  var draft = chain(9)
  draft.write(:pearl, :star, :fizz)
  expect draft.has_twins()
  draft.write(:quartz, :star, :turn(:red))
  expect draft.has_twins()
  draft.write(:pearl, :star, :turn(:blue))
  expect not draft.has_twins()
}

test "being made by a reaction sets a compound apart" {
  var draft = chain(8)
  draft.write(:ash, :dusk, :make(:star))
  expect not draft.has_twins()
}

test "each pair is printed once, under its own reaction" {
  var draft = chain(10)
  draft.write(:hush, :ash, :turn(:red))
  draft.write(:brine, :star, :turn(:red))
  book = bind(draft) else panic("it has no twins")
  expect book.pairs_that(:turn(:red)) == [(:ash, :hush), (:brine, :star)]
  expect book.pairs_that(:turn(:blue)).is_empty()
  expect book.pairs_that(:fizz).size == 10
}

// Prints every line both ways round, trades two names in that text, and sees if it's still the
// same.
fn reads_the_same(draft: Draft, a: Substance, b: Substance) -> Bool {
  var page = ""
  for x in Substance.all {
    for y in Substance.all {
      outcome = match draft.reaction(x, y) else continue {
        :fizz => "fizz"
        :turn(dye) => dye.name
        :make(compound) => compound.title
      }

      page.add("{x.title} + {y.title}: {outcome}\n")
    }
  }

  traded = page.replace(a.title, "?").replace(b.title, a.title).replace("?", b.title)
  traded.lines().sorted() == page.lines().sorted()
}

test "trading any two names changes a night's book" (number: Int) {
  draft = Night(number).book.draft
  for i, a in Substance.all {
    for b in Substance.all[..i] { expect not reads_the_same(draft, a, b) }
  }
}

test "the check for twins agrees with trading their names" (
  lines: List<(Substance, Substance, Reaction)>,
  a: Substance,
  b: Substance,
) {
  var draft = Draft()
  for (x, y, reaction) in lines { draft.write(x, y, reaction) }
  expect draft.tells_apart(a, b) == not reads_the_same(draft, a, b)
}

test "two compounds that only turn into each other are twins" {
  var draft = chain(8)
  draft.write(:quartz, :ash, :make(:star))
  draft.write(:star, :ash, :make(:quartz))
  expect reads_the_same(draft, :quartz, :star) and bind(draft) is none
  draft.write(:star, :ash, :make(:star))
  expect not reads_the_same(draft, :quartz, :star) and bind(draft) is not none
}
