// A night is one puzzle: a book, and a shelf of bottles. Its number decides both.
import random { Rng }
import ./book { Book }
import ./invention
import ./substance { Essence, essences }

pub const bottle_count = 8

// Bottles count from 0 here, and from 1 on the page.
pub type Bottle = Int where 0 <= it < bottle_count

pub const bottles: List<Bottle> = [0, 1, 2, 3, 4, 5, 6, 7]

pub type Shelf { pub readonly contents: List<Essence> }
  // Each bottle holds exactly one essence, and each essence is in exactly one bottle.
  claim @contents.size == bottle_count
  claim every essence in essences { @contents.count_of(essence) == 1 }

fn fill_shelf(edit rng: Rng) -> Shelf {
  var contents = essences
  rng.shuffle(edit contents)
  Shelf { contents }
}

pub proof fn no_two_bottles_are_alike(shelf: Shelf, a: Bottle, b: Bottle) {
  require a < b
  claim shelf.contents[a] != shelf.contents[b]

  if shelf.contents[a] == shelf.contents[b] { count_of_repeated(shelf.contents, a, b) }
}

// The page learns of the shelf only through sight.stet.
pub type Night { pub book: Book, internal shelf: Shelf }

// Only tests give a `shuffle_seed`, to have other bottles with the same book.
pub fn Night.new(number: Int, shuffle_seed: Int? = none) -> Night {
  var rng = random.new(number)
  book = invention.invent_book(edit rng)
  if shuffle_seed is some(seed) { rng = random.new(seed) }
  Night { book, shelf: fill_shelf(edit rng) }
}
