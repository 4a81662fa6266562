import ./clues { observe }
import ./night { Bottle, Night }
import ./panes { Dish }

// Plays the first night, which has to end with one way left. Bottles count from 0.
fn is_foreseen_after(dotted: [(Dish, List<Bottle>)], order: [Pane]) -> Bool {
  night = Night(1)
  var game = Game(), found = List<Clue>()
  for (dish, poured) in dotted {
    for groove, bottle in poured { game.play(:dot(dish, groove, bottle)) }

    if order.has(pane_of(dish)) and observe(night, dish, game.dots[dish]) is some(clue) {
      found.push(clue)
    }
  }

  for pane in order { game.play(:release(pane)) }

  expect ways_left(night.book, found).size == 1
  was_foreseen(night.book, game, found)
}

test "whether a pane was sure goes by the order of release, and not by the order of dotting" {
  dotted: List<(Dish, List<Bottle>)> = [(5, [5, 6]), (0, [0, 4]), (1, [0, 1, 3]), (2, [7, 0, 5, 2])]
  expect is_foreseen_after(dotted, [:west, :middle])
  expect not is_foreseen_after(dotted, [:middle, :west])
}

test "a first pane that settles it by luck isn't made good by a second that had nothing to learn" {
  dotted: List<(Dish, List<Bottle>)> = [(0, [5, 6]), (1, [0, 1, 3]), (2, [7, 0, 5, 2]), (5, [0, 4])]
  expect not is_foreseen_after(dotted, [:west])
  expect not is_foreseen_after(dotted, [:west, :middle])
}
