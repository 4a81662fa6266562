// What a pane could show if it were released. That's worked out from the ways that are left to
// label the shelf, and never from the shelf.
import ./book { Book }
import ./clues { look_under, would_show }
import ./drop { Look }
import ./game { Dots, Game }
import ./night { Bottle }
import ./notes { Labels }
import ./panes { Dish, Pane, channels, channels_per_pane, pane_of }

// The dots above one pane's dishes, from left to right.
pub data Plan { pane: Pane, dots: [Dots; channels_per_pane] }

pub fn plan_for(game: Game, pane: Pane) -> Plan {
  [left, center, right] = pane.dishes()
  Plan { pane, dots: [game.dots[left], game.dots[center], game.dots[right]] }
}

pub type Outlook = nothing_left | tells_nothing | settles | at_worst(Int)

spec fn Plan.sill_under(self, book: Book, labels: Labels) -> (Look?, Look?, Look?) {
  (
    look_under(book, @pane.dishes()[0], @dots[0], labels),
    look_under(book, @pane.dishes()[1], @dots[1], labels),
    look_under(book, @pane.dishes()[2], @dots[2], labels),
  )
}

// How many of the ways would give the same dishes as these labels.
spec fn Plan.group_size(self, book: Book, ways: [Labels], labels: Labels) -> Int {
  ways.count(other => @sill_under(book, other) == @sill_under(book, labels))
}

pub fn Plan.outlook(self, book: Book, ways: [Labels]) -> Outlook {
  claim (result == :nothing_left) == (ways.size == 1)
  claim (result == :tells_nothing)
    == (ways.size > 1 and every labels in ways { @group_size(book, ways, labels) == ways.size })
  claim (result == :settles)
    == (ways.size > 1 and every labels in ways { @group_size(book, ways, labels) == 1 })
  claim if result is :at_worst(most) {
    (every labels in ways { @group_size(book, ways, labels) <= most })
      and any labels in ways { @group_size(book, ways, labels) == most }
  }

  largest = most_repeats(@sill_numbers(book, ways))
  if ways.size == 1 { return :nothing_left }
  if largest == ways.size { return :tells_nothing }
  if largest == 1 { :settles } else { :at_worst(largest) }
}

fn most_repeats(numbers: [Int]) -> Int {
  var counts = Map<Int, Int>()
  for number in numbers { counts.increment(number) }
  counts.values().max() else panic("the true way is always left")
}

// This runs at every dot, for up to 40,320 ways, and numbers are far quicker to group than looks.
// Two ways get the same one just if they'd give the same dishes.
fn Plan.sill_numbers(self, book: Book, ways: [Labels]) -> List<Int> {
  left = looks_in(book, @pane.dishes()[0], @dots[0], ways)
  center = looks_in(book, @pane.dishes()[1], @dots[1], ways)
  right = looks_in(book, @pane.dishes()[2], @dots[2], ways)
  List.filled_by(ways.size, i => sill_number((left[i], center[i], right[i])))
}

fn sill_number(sill: (Look?, Look?, Look?)) -> Int {
  (look_number(sill.0) * 100 + look_number(sill.1)) * 100 + look_number(sill.2)
}

fn look_number(seen: Look?) -> Int {
  claim 0 <= result < 100

  look = seen else return 0
  compound = match look.compound {
    none => 0
    some(:pearl) => 1
    some(:quartz) => 2
    else => 3
  }

  1 + (compound * 8 + Int(look.color)) * 2 + Int(look.is_fizzing)
}

// One look that a dish could have, and how many of the ways that are left would give it.
pub data Chance { look: Look, ways: Int }

pub fn has_forecast(game: Game, dish: Dish, way_count: Int) -> Bool {
  way_count > 1 and game.can_release(pane_of(dish)) and is_dotted(dish, game.dots[dish])
}

fn is_dotted(dish: Dish, dots: Dots) -> Bool {
  dots[..channels[dish].width].any(dot => dot is not none)
}

pub fn chances_of(book: Book, dish: Dish, dots: Dots, ways: [Labels]) -> List<Chance> {
  claim every chance in result {
    0 < chance.ways == ways.count(labels => look_under(book, dish, dots, labels) == chance.look)
  }

  claim every labels in ways {
    if look_under(book, dish, dots, labels) is some(look) {
      any chance in result { chance.look == look }
    }
  }

  claim result.all_distinct(chance => chance.look)

  var counts = Map<Look, Int>()
  for seen in looks_in(book, dish, dots, ways) {
    if seen is some(look) { counts.increment(look) }
  }

  counts.map((look, count) => Chance { look, ways: count })
}

// The dish's look under each of the ways. Those that agree on its bottles share one cascade, so at
// most 1,680 are run.
fn looks_in(book: Book, dish: Dish, dots: Dots, ways: [Labels]) -> List<Look?> {
  claim result == ways.map(labels => look_under(book, dish, dots, labels))

  var known = Map<Int, Look?>(), looks = List<Look?>()
  for labels in ways {
    top = top_number(labels, dots)
    looks.push(known.get_or_insert_by(top, () => would_show(book, dish, dots, labels)))
  }

  looks
}

// This has a digit for each groove, which says what would start down it.
fn top_number(labels: Labels, dots: Dots) -> Int {
  digit_for(labels, dots[0]) * 1000
    + digit_for(labels, dots[1]) * 100
    + digit_for(labels, dots[2]) * 10
    + digit_for(labels, dots[3])
}

fn digit_for(labels: Labels, dot: Bottle?) -> Int {
  claim 0 <= result < 10

  if dot is some(bottle) and labels[bottle] is some(essence) { 1 + Int(essence) } else { 0 }
}
