// The master's judgment of a night's work.
import ./book { Book }
import ./clues { Clue, ways_left }
import ./forecast { plan_for }
import ./game { Game }
import ./night { Bottle, Shelf, bottle_count, bottles }
import ./notes { Notes }
import ./panes { Pane, pane_of }
import ./substance { Essence }

pub table Seal | title: Str  | meaning: Str {
  truth        | "Truth"     | "Every label right"
  proof        | "Proof"     | "No guess needed"
  wit          | "Wit"       | "No hint taken"
  thrift       | "Thrift"    | "Proved with a pane to spare"
  foresight    | "Foresight" | "Left nothing to luck"
}

pub table rank(seal_count: Int) -> Str {
  0    => "Bottle Washer"
  1    => "Apprentice"
  2    => "Journeyman"
  3    => "Adept"
  4    => "Master Alchemist"
  else => "Grand Alchemist"
}

expect [0, 1, 2, 3, 4, 5].map(rank)
  == ["Bottle Washer", "Apprentice", "Journeyman", "Adept", "Master Alchemist", "Grand Alchemist"]

pub fn count_right(shelf: Shelf, game: Game) -> Int {
  bottles.count(bottle => game.notes.labels[bottle] == shelf.contents[bottle])
}

// What dawn says of a square in the notes. A missed one is true, but wasn't labeled.
pub type Judgment = right | wrong | missed

pub fn judge(shelf: Shelf, notes: Notes, bottle: Bottle, essence: Essence) -> Judgment? {
  spec is_labeled = notes.mark(bottle, essence) == :labeled
  spec is_true = shelf.contents[bottle] == essence
  claim (result == Judgment.right) == (is_labeled and is_true)
  claim (result == Judgment.wrong) == (is_labeled and not is_true)
  claim (result == Judgment.missed) == (is_true and not is_labeled)

  match (notes.labels[bottle] == essence, shelf.contents[bottle] == essence) {
    (true, true) => :right
    (true, false) => :wrong
    (false, true) => :missed
    (false, false) => none
  }
}

// Whether some pane was sure to bring the ways down to one. `found` has every released pane's
// dishes.
pub fn was_foreseen(book: Book, game: Game, found: [Clue]) -> Bool {
  // A game from before there were forecasts keeps its seals.
  claim if game.release_order.is_empty() { not result }
  claim result == any turn, pane in game.release_order {
    earlier = found.filter(clue => is_earlier(game, pane_of(clue.dish), turn))
    plan_for(game, pane).outlook(book, ways_left(book, earlier)) == :settles
  }

  for turn in 0..game.release_order.size {
    if was_sure(book, game, found, turn) { return true }
  }

  false
}

// Whether a released pane came before this turn. One that isn't in the order came before them all.
fn is_earlier(game: Game, pane: Pane, turn: Int) -> Bool {
  require 0 <= turn < game.release_order.size
  claim result == (not game.release_order.has(pane) or game.release_order[..turn].has(pane))

  not game.release_order[turn..].has(pane)
}

fn was_sure(book: Book, game: Game, found: [Clue], turn: Int) -> Bool {
  earlier = found.filter(clue => is_earlier(game, pane_of(clue.dish), turn))
  plan_for(game, game.release_order[turn]).outlook(book, ways_left(book, earlier)) == :settles
}

// `way_count` is how many ways the dishes have left.
pub fn seals_earned(shelf: Shelf, game: Game, way_count: Int, is_foreseen: Bool) -> List<Seal> {
  claim result.is_empty()
    == (any bottle in bottles { game.notes.labels[bottle] != shelf.contents[bottle] })

  spec is_right = every bottle in bottles { game.notes.labels[bottle] == shelf.contents[bottle] }
  claim result.has(:truth) == is_right
  claim result.has(:proof) == (is_right and way_count == 1)
  claim result.has(:wit) == (is_right and not game.was_helped)
  claim result.has(:thrift) == (result.has(:proof) and any pane: Pane { not game.is_spent(pane) })
  claim result.has(:foresight) == (result.has(:thrift) and is_foreseen)

  // The rank goes by the number of seals, so none may count twice.
  claim result.all_distinct(seal => seal)

  if count_right(shelf, game) < bottle_count { return [] }
  var earned: List<Seal> = [:truth]
  if way_count == 1 { earned.push(:proof) }
  if not game.was_helped { earned.push(:wit) }
  if way_count == 1 and game.clean_panes() > 0 {
    earned.push(:thrift)
    if is_foreseen { earned.push(:foresight) }
  }

  earned
}
