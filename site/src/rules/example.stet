// The cascade that the instructions show. It comes from the book, and says nothing of the bottles.
import ./book { Book }
import ./channel { Cascade }
import ./drop { Drop }
import ./night
import ./panes { channels }
import ./substance { essences }

// In this channel, the last groove is joined by each of the others, from right to left.
const chain = channels[2]

// Two essences make Pearl, and two more each leave their mark on it.
pub fn example(book: Book) -> Cascade {
  recipes = book.pairs_that(:make(:pearl))
  (first, second) =
    recipes.first_where(pair => not pair.1.is_compound) else panic("every book has one")
  markers = essences.filter(essence => book.reaction(:pearl, essence) is some(:turn(_) | :fizz))
  chain.run(book, [
    Drop { substance: markers[1] },
    Drop { substance: markers[0] },
    Drop { substance: second },
    Drop { substance: first },
  ])
}

test "every meeting in the example is a reaction" (number: u16) {
  tonight = night.Night(number).book
  expect [0, 1, 2].all(stage => example(tonight).reaction(tonight, stage) is not none)
}
