// All that the page is told about what's in the bottles. The shelf, `pour` and `observe` can't be
// reached from outside this folder, and package.stet lets only the session call these functions.
import ./channel { Groove, Row, Stage, stage_count }
import ./clues { Clue, observe, pour, ways_left }
import ./flow { Flow, Glimpse }
import ./forecast { chances_of, plan_for }
import ./game { Dots, Game }
import ./night { Night, Shelf }
import ./panes { Dish, Pane, pane_of }

const dishes: List<Dish> = [0, 1, 2, 3, 4, 5, 6, 7, 8]

// What's in a dish is settled when its pane is released, but isn't known until the drops land.
pub fn clues_found(night: Night, game: Game, landed: [Pane]) -> List<Clue> {
  claim every clue in result {
    game.is_spent(pane_of(clue.dish))
      and landed.has(pane_of(clue.dish))
      and observe(night, clue.dish, game.dots[clue.dish]) == clue
  }

  claim every dish: Dish {
    if game.is_spent(pane_of(dish))
        and landed.has(pane_of(dish))
        and observe(night, dish, game.dots[dish]) is some(clue) {
      result.has(clue)
    }
  }

  dishes.map(dish => clue_in(night, game, landed, dish)).filter_map(clue => clue)
}

fn clue_in(night: Night, game: Game, landed: [Pane], dish: Dish) -> Clue? {
  if not game.is_spent(pane_of(dish)) or not landed.has(pane_of(dish)) { return none }
  observe(night, dish, game.dots[dish])
}

// The frost melts when the labels are handed in.
pub fn glimpse_of(night: Night, game: Game, dish: Dish, flow: Flow) -> Glimpse? {
  claim (result is not none) == game.is_spent(pane_of(dish))
  claim if result is some(seen) {
    seen == Glimpse(night.book, pour(night, dish, game.dots[dish]), flow, not game.is_over)
  }

  if not game.is_spent(pane_of(dish)) { return none }
  Glimpse(night.book, pour(night, dish, game.dots[dish]), flow, not game.is_over)
}

pub fn revealed_shelf(night: Night, game: Game) -> Shelf? {
  claim if game.is_over { result == night.shelf } else { result is none }

  if game.is_over { night.shelf } else { none }
}

// Until the labels are handed in, two shelves that gave the same dishes can't be told apart.
pub proof fn only_the_dishes_tell(a: Night, b: Night, game: Game, landed: [Pane], flow: Flow) {
  require not game.is_over
  require every dish: Dish {
    not game.is_spent(pane_of(dish))
      or observe(a, dish, game.dots[dish]) == observe(b, dish, game.dots[dish])
  }

  claim clues_found(a, game, landed) == clues_found(b, game, landed)
  claim revealed_shelf(a, game) == revealed_shelf(b, game)
  claim every dish: Dish {
    match (glimpse_of(a, game, dish, flow), glimpse_of(b, game, dish, flow)) {
      (some(first), some(second)) => look_alike(first, second)
      (first, second) => first == second
    }
  } by {
    if game.is_spent(pane_of(dish)) {
      frost_hides_all_but_the_dish(a, b, dish, game.dots[dish], flow)
    }
  }
}

// Nor can their forecasts, which don't even depend on dishes whose drops are still running.
pub proof fn forecasts_give_nothing_away(a: Night, b: Night, game: Game, landed: [Pane]) {
  require identical(a.book, b.book)
  require every dish: Dish {
    not landed.has(pane_of(dish))
      or observe(a, dish, game.dots[dish]) == observe(b, dish, game.dots[dish])
  }

  spec first = ways_left(a.book, clues_found(a, game, landed))
  spec second = ways_left(b.book, clues_found(b, game, landed))
  claim every pane: Pane {
    plan_for(game, pane).outlook(a.book, first) == plan_for(game, pane).outlook(b.book, second)
  }

  claim every dish: Dish {
    chances_of(a.book, dish, game.dots[dish], first)
      == chances_of(b.book, dish, game.dots[dish], second)
  }

  prove identical(clues_found(a, game, landed), clues_found(b, game, landed))
}

proof fn frost_hides_all_but_the_dish(a: Night, b: Night, dish: Dish, dots: Dots, flow: Flow) {
  require observe(a, dish, dots) == observe(b, dish, dots)

  spec first = pour(a, dish, dots)
  spec second = pour(b, dish, dots)
  claim look_alike(Glimpse(a.book, first, flow, true), Glimpse(b.book, second, flow, true))

  prove first.dish() == second.dish()
  prove are_wet_alike(first.rows[0], second.rows[0])
  prove are_wet_alike(first.rows[1], second.rows[1])
  prove are_wet_alike(first.rows[2], second.rows[2])
  prove are_wet_alike(first.rows[3], second.rows[3])
  prove every groove: Groove {
    first.rows[3][groove]?.look() == second.rows[3][groove]?.look()
  } by {
    cases dish
  }
}

spec fn are_wet_alike(a: Row, b: Row) -> Bool {
  every groove: Groove { (a[groove] is none) == (b[groove] is none) }
}

// This has to name every public field and method of a Glimpse.
spec fn look_alike(a: Glimpse, b: Glimpse) -> Bool {
  a.flow == b.flow
    and a.is_frosted == b.is_frosted
    and a.dish() == b.dish()
    and (every stage: Stage {
      a.has_meeting(stage) == b.has_meeting(stage) and a.reaction(stage) == b.reaction(stage)
    })
    and every groove: Groove {
      a.drop_in(groove) == b.drop_in(groove)
        and every leg in 0..=stage_count { a.trail(groove, leg) == b.trail(groove, leg) }
    }
}
