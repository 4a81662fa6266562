// The master's judgment of a night's work.
import ./game { Game }
import ./night { Shelf, bottle_count, bottles }
import ./panes { Pane }

pub table Seal | title: Str | meaning: Str {
  truth        | "Truth"    | "Every label right"
  proof        | "Proof"    | "No guess needed"
  wit          | "Wit"      | "No hint taken"
  thrift       | "Thrift"   | "Proved with a pane to spare"
}

pub table rank(seal_count: Int) -> Str {
  0    => "Bottle Washer"
  1    => "Apprentice"
  2    => "Journeyman"
  3    => "Adept"
  else => "Master Alchemist"
}

expect [0, 1, 2, 3, 4].map(rank)
  == ["Bottle Washer", "Apprentice", "Journeyman", "Adept", "Master Alchemist"]

pub fn count_right(shelf: Shelf, game: Game) -> Int {
  bottles.count(bottle => game.notes.labels[bottle] == shelf.contents[bottle])
}

// `solution_count` is how many labelings the dishes left possible.
pub fn seals_earned(shelf: Shelf, game: Game, solution_count: Int) -> List<Seal> {
  claim result.is_empty()
    == (any bottle in bottles { game.notes.labels[bottle] != shelf.contents[bottle] })

  spec is_right = every bottle in bottles { game.notes.labels[bottle] == shelf.contents[bottle] }
  claim result.has(:truth) == is_right
  claim result.has(:proof) == (is_right and solution_count == 1)
  claim result.has(:wit) == (is_right and not game.was_helped)
  claim result.has(:thrift) == (result.has(:proof) and any pane: Pane { not game.is_spent(pane) })

  // The rank goes by the number of seals, so none may count twice.
  claim result.all_distinct(seal => seal)

  if count_right(shelf, game) < bottle_count { return [] }
  var earned: List<Seal> = [:truth]
  if solution_count == 1 { earned.push(:proof) }
  if not game.was_helped { earned.push(:wit) }
  if solution_count == 1 and game.clean_panes() > 0 { earned.push(:thrift) }
  earned
}
