// A channel is a few neighboring grooves that lead, in stages, to one dish on the sill.
import ./book { Book, Reaction }
import ./drop { Drop, Look, meet }

pub const most_grooves = 4
pub const stage_count = 3

pub type Groove = Int where 0 <= it < most_grooves
pub type Stage = Int where 0 <= it < stage_count

// The side groove ends here, and the deep one goes on.
pub data Junction { deep: Groove, side: Groove } where deep != side

pub data Channel { width: Int, junctions: [Junction?; stage_count], outlet: Groove }

// What's in each of a channel's grooves at one height.
pub type Row = [Drop?; most_grooves]

// A drop that has nothing to meet runs on as it is.
fn join(book: Book, deep: Drop?, side: Drop?) -> Drop? {
  meet(book, deep else return side, side else return deep)
}

// Whether `below` is what the book makes of `above`. Drops only change where their grooves join.
spec fn follows_book(book: Book, junction: Junction?, above: Row, below: Row) -> Bool {
  here = junction else return below == above
  (every groove in 0..most_grooves {
    groove == here.deep or groove == here.side or below[groove] == above[groove]
  })
    and below[here.side] is none
    and match (above[here.deep], above[here.side]) {
      (some(deep), some(side)) => below[here.deep] == meet(book, deep, side)
      (some(only), none) | (none, some(only)) => below[here.deep] == only
      (none, none) => below[here.deep] is none
    }
}

fn pass(book: Book, junction: Junction?, take row: Row) -> Row {
  claim follows_book(book, junction, old row, result)

  if junction is some(here) {
    row[here.deep] = join(book, row[here.deep], row[here.side])
    row[here.side] = none
  }

  row
}

// The whole history of some drops: the row at the top, and then the row below each stage.
pub data Cascade { channel: Channel, rows: [Row; stage_count + 1] }

// This knows nothing of time. An animation only shows a cascade that's already been worked out.
pub fn Channel.run(self, book: Book, top: Row) -> Cascade {
  claim result.channel == self and result.rows[0] == top
  claim every stage in 0..stage_count {
    follows_book(book, @junctions[stage], result.rows[stage], result.rows[stage + 1])
  }

  upper = pass(book, @junctions[0], top)
  middle = pass(book, @junctions[1], upper)
  lower = pass(book, @junctions[2], middle)
  Cascade { channel: self, rows: [top, upper, middle, lower] }
}

// What can be seen at the sill. It's none if the channel was given no drops.
pub fn Cascade.dish(self) -> Look? {
  claim match @rows[stage_count][@channel.outlet] {
    some(last) => result == last.look()
    none => result is none
  }

  @rows[stage_count][@channel.outlet]?.look()
}

// The deep and the side drop that meet at this stage, if any do.
pub fn Cascade.meeting(self, stage: Stage) -> (Drop, Drop)? {
  claim if @channel.junctions[stage] is some(here)
      and @rows[stage][here.deep] is some(deep)
      and @rows[stage][here.side] is some(side) {
    result == (deep, side)
  } else {
    result is none
  }

  junction = try @channel.junctions[stage]
  (try @rows[stage][junction.deep], try @rows[stage][junction.side])
}

pub fn Cascade.reaction(self, book: Book, stage: Stage) -> Reaction? {
  claim match @meeting(stage) {
    some(met) => result == book.reaction(met.0.substance, met.1.substance)
    none => result is none
  }

  (deep, side) = try @meeting(stage)
  book.reaction(deep.substance, side.substance)
}
