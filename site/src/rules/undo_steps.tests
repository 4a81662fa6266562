import random { Rng }
import ./game { Move }
import ./panes { Pane, pane_of }
import ./substance { essences }

fn play(edit game: Game, edit steps: UndoSteps, move: Move) {
  before = game.snapshot()
  game.play(move)
  steps.record(before, game.snapshot())
}

fn press_undo(edit game: Game, edit steps: UndoSteps) {
  if steps.undo(game) is some(snapshot) { game.play(:restore(snapshot)) }
}

test "there's no limit to how far back Undo goes" {
  var steps = UndoSteps(), game = Game(), earlier = List<Game>()
  for i in 0..2500 {
    for move in [Move.mark(i % 7, essences[i % 8], :labeled), Move.dot(i % 9, 0, i % 8)] {
      earlier.push(game)
      play(edit game, edit steps, move)
    }
  }

  for before in reverse earlier {
    press_undo(edit game, edit steps)
    expect game == before
  }

  expect steps.undo(game) is none
}

// With so few rings, bottles and squares, the moves often overwrite each other, or change nothing.
fn draw_move(edit rng: Rng) -> Move {
  (dish, groove, bottle) = ([0, 2, 3, 8][rng.below(4)], rng.below(2), rng.below(2))
  match rng.below(16) {
    0 => :release(pane_of(dish))
    1 => :peel_labels
    2..=3 => :wipe(pane_of(dish))
    4..=5 => :dot(dish, groove, none)
    6..=7 => :mark(bottle, essences[rng.below(2)], :labeled)
    8 => :mark(bottle, essences[rng.below(2)], :crossed)
    else => :dot(dish, groove, bottle)
  }
}

fn pane_touched(move: Move) -> Pane? {
  match move {
    :dot(dish, _, _) => pane_of(dish)
    :wipe(pane) | :release(pane) => pane
    else => none
  }
}

fn replay(moves: [Move]) -> Game {
  var game = Game()
  for move in moves { game.play(move) }
  game
}

// The model keeps the moves that changed the game, and strikes out the one that's undone.
test "Undo leaves the game as if its action had never been taken, whatever was released since" {
  var rng = random.new(each(0..200))
  var steps = UndoSteps(), game = Game(), moves = List<Move>()

  // The moves before this one were made by another tab, or before its last change.
  var first_step = 0
  for _ in 0..60 {
    (before, move, choice) = (copy game, draw_move(edit rng), rng.below(20))
    newest = moves[first_step..].find_last_where(made => match pane_touched(made) {
      some(pane) => not game.is_spent(pane)
      none => true
    })

    expect steps.can_undo(game) == (newest is not none)

    if choice < 6 {
      press_undo(edit game, edit steps)
      if newest is some(at) { _ = moves.remove(first_step + at) }
    } else if choice < 19 {
      play(edit game, edit steps, move)
      if game != before { moves.push(move) }
    } else {
      game.play(move)
      steps.catch_up(game.snapshot())
      if game != before { moves.push(move) }
      if game != before and move is not :release(_) { first_step = moves.size }
    }

    expect game == replay(moves)
  }
}
