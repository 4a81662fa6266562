// What a pane could show if it were released. That's worked out from the ways that are left to
// label the shelf, and never from the shelf.
import ./book { Book }
import ./clues {
  Clue, look_under, observe, only_the_dishes_rule_out_a_shelf, ways_left, would_show,
}
import ./drop { Look }
import ./game { Dots, Game }
import ./night { Bottle, Night }
import ./notes { Labels }
import ./panes { Dish, Pane, channels, channels_per_pane, pane_of }

// The dots above one pane's dishes, from left to right.
pub data Plan { pane: Pane, dots: [Dots; channels_per_pane] }

pub fn plan_for(game: Game, pane: Pane) -> Plan {
  claim result.pane == pane
  claim every place, dish in pane.dishes() { result.dots[place] == game.dots[dish] }

  [left, center, right] = pane.dishes()
  Plan { pane, dots: [game.dots[left], game.dots[center], game.dots[right]] }
}

pub type Outlook = nothing_left | tells_nothing | settles | at_worst(Int)

spec fn Plan.sill_under(self, book: Book, labels: Labels) -> (Look?, Look?, Look?) {
  (
    look_under(book, @pane.dishes()[0], @dots[0], labels),
    look_under(book, @pane.dishes()[1], @dots[1], labels),
    look_under(book, @pane.dishes()[2], @dots[2], labels),
  )
}

// How many of the ways would give the same dishes as these labels.
spec fn Plan.group_size(self, book: Book, ways: [Labels], labels: Labels) -> Int {
  ways.count(other => @sill_under(book, other) == @sill_under(book, labels))
}

pub fn Plan.outlook(self, book: Book, ways: [Labels]) -> Outlook {
  claim (result == :nothing_left) == (ways.size == 1)
  claim (result == :tells_nothing)
    == (ways.size > 1 and every labels in ways { @group_size(book, ways, labels) == ways.size })
  claim (result == :settles)
    == (ways.size > 1 and every labels in ways { @group_size(book, ways, labels) == 1 })
  claim if result is :at_worst(most) {
    (every labels in ways { @group_size(book, ways, labels) <= most })
      and any labels in ways { @group_size(book, ways, labels) == most }
  }

  numbers = @sill_numbers(book, ways)
  largest = most_repeats(numbers)
  prove every i, labels in ways {
    @group_size(book, ways, labels) == numbers.count_of(numbers[i])
  } by {
    groups_are_numbered(self, book, ways, labels)
  }

  if ways.size == 1 { return :nothing_left }
  if largest == ways.size { return :tells_nothing }
  if largest == 1 { :settles } else { :at_worst(largest) }
}

fn most_repeats(numbers: [Int]) -> Int {
  claim every number in numbers { numbers.count_of(number) <= result }
  claim any number in numbers { numbers.count_of(number) == result }

  var counts = Map<Int, Int>()
  for at, number in numbers {
    invariant every other: Int { (counts.get(other) else 0) == numbers[..at].count_of(other) }
    invariant every _, count in counts { count > 0 }

    counts.increment(number)
  }

  counts.values().max() else panic("the true way is always left")
}

// This runs at every dot, for up to 40,320 ways, and numbers are far quicker to group than looks.
// Two ways get the same one just if they'd give the same dishes.
fn Plan.sill_numbers(self, book: Book, ways: [Labels]) -> List<Int> {
  claim result == ways.map(labels => sill_number(@sill_under(book, labels)))

  left = looks_in(book, @pane.dishes()[0], @dots[0], ways)
  center = looks_in(book, @pane.dishes()[1], @dots[1], ways)
  right = looks_in(book, @pane.dishes()[2], @dots[2], ways)
  List.filled_by(ways.size, i => sill_number((left[i], center[i], right[i])))
}

fn sill_number(sill: (Look?, Look?, Look?)) -> Int {
  (look_number(sill.0) * 100 + look_number(sill.1)) * 100 + look_number(sill.2)
}

fn look_number(seen: Look?) -> Int {
  claim 0 <= result < 100

  look = seen else return 0
  compound = match look.compound {
    none => 0
    some(:pearl) => 1
    some(:quartz) => 2
    else => 3
  }

  1 + (compound * 8 + Int(look.color)) * 2 + Int(look.is_fizzing)
}

// One look that a dish could have, and how many of the ways that are left would give it.
pub data Chance { look: Look, way_count: Int }

pub fn has_forecast(game: Game, dish: Dish, way_count: Int) -> Bool {
  way_count > 1 and game.can_release(pane_of(dish)) and is_dotted(dish, game.dots[dish])
}

fn is_dotted(dish: Dish, dots: Dots) -> Bool {
  dots[..channels[dish].width].any(dot => dot is not none)
}

pub fn chances_of(book: Book, dish: Dish, dots: Dots, ways: [Labels]) -> List<Chance> {
  claim every chance in result {
    0 < chance.way_count == ways.count(way => look_under(book, dish, dots, way) == chance.look)
  }

  claim every labels in ways {
    if look_under(book, dish, dots, labels) is some(look) {
      any chance in result { chance.look == look }
    }
  }

  claim result.all_distinct(chance => chance.look)
  claim result.sum(chance => chance.way_count)
    == ways.count(labels => look_under(book, dish, dots, labels) is not none)

  var counts = Map<Look, Int>()
  looks = looks_in(book, dish, dots, ways)
  for at, seen in looks {
    invariant every look: Look {
      (counts.get(look) else 0) == looks[..at].count(other => other == look)
    }

    invariant every _, count in counts { count > 0 }
    invariant counts.values().sum() == looks[..at].count(other => other is not none)

    if seen is some(look) { counts.increment(look) }
  }

  counts.map((look, count) => Chance { look, way_count: count })
}

// The dish's look under each of the ways. Those that agree on its bottles share one cascade, so at
// most 1,680 are run.
fn looks_in(book: Book, dish: Dish, dots: Dots, ways: [Labels]) -> List<Look?> {
  claim result == ways.map(labels => look_under(book, dish, dots, labels))

  var known = Map<Int, Look?>(), looks = List<Look?>()
  for at, labels in ways {
    invariant looks == ways[..at].map(done => look_under(book, dish, dots, done))
    invariant every other: Labels {
      if known.get(top_number(other, dots)) is some(look) {
        look == look_under(book, dish, dots, other)
      }
    }

    proof same_top_same_look(book, dish, dots, labels)
    top = top_number(labels, dots)
    looks.push(known.get_or_insert_by(top, () => would_show(book, dish, dots, labels)))
  }

  looks
}

// This has a digit for each groove, which says what would start down it.
fn top_number(labels: Labels, dots: Dots) -> Int {
  digit_for(labels, dots[0]) * 1000
    + digit_for(labels, dots[1]) * 100
    + digit_for(labels, dots[2]) * 10
    + digit_for(labels, dots[3])
}

fn digit_for(labels: Labels, dot: Bottle?) -> Int {
  claim 0 <= result < 10

  if dot is some(bottle) and labels[bottle] is some(essence) { 1 + Int(essence) } else { 0 }
}

proof fn same_top_same_look(book: Book, dish: Dish, dots: Dots, labels: Labels) {
  claim every other: Labels {
    if top_number(other, dots) == top_number(labels, dots) {
      look_under(book, dish, dots, other) == look_under(book, dish, dots, labels)
    }
  }
}

proof fn sills_have_their_own_numbers(a: (Look?, Look?, Look?), b: (Look?, Look?, Look?)) {
  claim (sill_number(a) == sill_number(b)) == (a == b)
}

proof fn groups_are_numbered(plan: Plan, book: Book, ways: [Labels], labels: Labels) {
  claim plan.group_size(book, ways, labels)
    == ways
      .map(other => sill_number(plan.sill_under(book, other)))
      .count_of(sill_number(plan.sill_under(book, labels)))

  prove every other in ways {
    (sill_number(plan.sill_under(book, other)) == sill_number(plan.sill_under(book, labels)))
      == (plan.sill_under(book, other) == plan.sill_under(book, labels))
  } by {
    sills_have_their_own_numbers(plan.sill_under(book, other), plan.sill_under(book, labels))
  }
}

spec fn truth_of(night: Night) -> Labels {
  held = night.shelf.contents
  [held[0], held[1], held[2], held[3], held[4], held[5], held[6], held[7]]
}

proof fn the_truth_gives_the_dish(night: Night, dish: Dish, dots: Dots) {
  claim look_under(night.book, dish, dots, truth_of(night)) == observe(night, dish, dots)?.look
}

proof fn only_an_undotted_dish_is_dry(book: Book, dish: Dish, dots: Dots, labels: Labels) {
  require every bottle: Bottle { labels[bottle] is not none }
  claim (look_under(book, dish, dots, labels) is not none) == is_dotted(dish, dots) by {
    cases dish
  }
}

// Once a dish has been found, each way that's left gives it just as the truth does.
proof fn a_way_gives_the_dish(night: Night, found: [Clue], dish: Dish, dots: Dots, labels: Labels) {
  require ways_left(night.book, found).has(labels)
  require if observe(night, dish, dots) is some(clue) { found.has(clue) }
  claim look_under(night.book, dish, dots, labels)
    == look_under(night.book, dish, dots, truth_of(night))

  the_truth_gives_the_dish(night, dish, dots)
  only_an_undotted_dish_is_dry(night.book, dish, dots, labels)
}

// These are the harms that a bad forecast would do. Its counts add up to the ways that are left,
// and the dish that really lands has one of its looks.
pub proof fn a_forecast_comes_true(
  night: Night,
  found: [Clue],
  dish: Dish,
  dots: Dots,
  ways: [Labels],
  chances: [Chance],
) {
  require every clue in found { observe(night, clue.dish, clue.dots) == clue }
  require is_dotted(dish, dots)
  require ways_left(night.book, found) == ways
    and chances_of(night.book, dish, dots, ways) == chances

  claim chances.sum(chance => chance.way_count) == ways.size
  claim observe(night, dish, dots) is some(landed)
    and any chance in chances { chance.look == landed.look }

  truth = truth_of(night)
  only_the_dishes_rule_out_a_shelf(night, found, truth)
  the_truth_gives_the_dish(night, dish, dots)
  prove every labels in ways { look_under(night.book, dish, dots, labels) is not none } by {
    only_an_undotted_dish_is_dry(night.book, dish, dots, labels)
  }
}

// Once a pane's dishes have joined those that were found, no more ways are left than its outlook
// allowed.
pub proof fn a_pane_keeps_to_its_outlook(
  night: Night,
  plan: Plan,
  found: [Clue],
  later: [Clue],
  before: [Labels],
  after: [Labels],
  outlook: Outlook,
) {
  require every clue in found {
    observe(night, clue.dish, clue.dots) == clue and later.has(clue)
  }

  require every place, dish in plan.pane.dishes() {
    if observe(night, dish, plan.dots[place]) is some(clue) { later.has(clue) }
  }

  require ways_left(night.book, found) == before and ways_left(night.book, later) == after
  require plan.outlook(night.book, before) == outlook

  claim match outlook {
    :nothing_left | :settles => after.size <= 1
    :tells_nothing => after.size <= before.size
    :at_worst(most) => after.size <= most
  }

  truth = truth_of(night)
  only_the_dishes_rule_out_a_shelf(night, found, truth)

  // The ways that remain are all in the true one's group.
  group = before.filter(
    labels => plan.sill_under(night.book, labels) == plan.sill_under(night.book, truth)
  )
  prove every labels in after { group.has(labels) } by {
    prove before.has(labels)
    a_way_gives_the_dish(night, later, plan.pane.dishes()[0], plan.dots[0], labels)
    a_way_gives_the_dish(night, later, plan.pane.dishes()[1], plan.dots[1], labels)
    a_way_gives_the_dish(night, later, plan.pane.dishes()[2], plan.dots[2], labels)
  }

  pigeonhole(after, labels => labels, group)
}
