import ./substance { essences }

fn after(moves: [Move]) -> Game {
  var game = Game()
  for move in moves { game.play(move) }
  game
}

test "an empty pane can't be released" {
  expect after([:release(:west), :dot(0, 0, 4), :release(:middle)]).clean_panes() == 3
  expect after([:dot(0, 0, 4), :release(:west)]).clean_panes() == 2
}

test "wiping a pane leaves the others alone" {
  game = after([:dot(2, 0, 1), :dot(3, 0, 2), :dot(5, 1, 3), :dot(6, 0, 4), :wipe(:middle)])
  expect game == after([:dot(2, 0, 1), :dot(6, 0, 4)])
}

test "a label moves from one bottle to another" {
  notes = after([:mark(0, :ash, :labeled), :mark(5, :ash, :labeled)]).notes
  expect notes.labels == [none, none, none, none, none, :ash, none, none]
}

test "notes rule out what's crossed, and whatever clashes with a label" {
  notes = after([:mark(0, :ash, :labeled), :mark(1, :brine, :crossed)]).notes
  expect essences.filter(essence => notes.allows(0, essence)) == [:ash]
  expect essences.filter(essence => not notes.allows(1, essence)) == [:ash, :brine]
}

test "labels can be handed in only when every bottle has one" {
  var game = Game()
  for bottle, essence in essences {
    game.play(:hand_in(copy game))
    expect not game.is_over
    game.play(:mark(bottle, essence, :labeled))
  }

  game.play(:hand_in(copy game))
  expect game.is_over
}

test "a game reads back as it was saved" (moves: List<Move>) {
  game = after(moves)
  expect json.try_decode<Game>(json.encode(game)) == game
}

test "panes are remembered in the order that they were released, once each" {
  game = after([
    :dot(0, 0, 1), :release(:east), :dot(8, 0, 1), :release(:east), :release(:west),
    :release(:east),
  ])
  expect game.release_order == [:east, :west]
}
