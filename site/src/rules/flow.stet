// How far an animation has got through a cascade, and what can be seen of it there. A flow only
// reads a cascade, so no speed or frame rate can change what's in it.
import json { Json }
import ./book { Book, Reaction }
import ./channel { Cascade, Groove, Stage, stage_count }
import ./drop { Color, Look }

// At normal speed, a tick is half a millisecond.
pub table Speed | title: Str | ticks_per_ms: Int {
  slow          | "Slow"     | 1
  normal        | "Normal"   | 2
  fast          | "Fast"     | 6
}

pub Speed is Json

// A leg is the way from one stage to the next. After the last, the dishes take as long to settle.
const leg_ticks = 2000
const frost_end = stage_count * leg_ticks + leg_ticks / 2
const landing = (stage_count + 1) * leg_ticks
const end = landing + leg_ticks

// A hidden tab gets no frames, so a long gap counts as a short one.
const longest_frame_ms = 250

pub type Flow { ticks: Int } where 0 <= ticks <= end

pub fn Flow.new() -> Flow {
  claim result.leg() == 0

  Flow { ticks: 0 }
}

pub fn Flow.finished() -> Flow { Flow { ticks: end } }

pub fn Flow.leg(self) -> Int { @ticks / leg_ticks }
pub fn Flow.has_landed(self) -> Bool { @ticks >= landing }
pub fn Flow.is_finished(self) -> Bool { @ticks == end }

// How much of the current leg is done, from 0 to 1.
pub fn Flow.fraction(self) -> F64 { F64(@ticks % leg_ticks) / F64(leg_ticks) }

pub fn Flow.advance(edit self, ms: Size, speed: Speed) {
  // At any speed, the stages are shown in order, none is skipped, and the drops never stick.
  claim @leg() == (old self).leg() or @leg() == (old self).leg() + 1
  claim ms == 0 or @is_finished() or @ticks > old @ticks

  @ticks = min(@ticks + min(ms, longest_frame_ms) * speed.ticks_per_ms, end)
}

// A cascade at one moment, as someone at the window sees it. The painters get only this, so they
// can't give away what the frost hides.
pub type Glimpse {
  cascade: Cascade,
  reactions: List<Reaction?>,
  pub readonly flow: Flow,
  pub readonly is_frosted: Bool,
}
  claim @reactions.size == stage_count

pub fn Glimpse.new(book: Book, cascade: Cascade, flow: Flow, is_frosted: Bool) -> Glimpse {
  claim result.cascade == cascade and result.flow == flow and result.is_frosted == is_frosted
  claim every stage: Stage {
    is_frosted or result.reaction(stage) == cascade.reaction(book, stage)
  }

  reactions = List.filled_by(stage_count, stage => cascade.reaction(book, stage))
  Glimpse { cascade, reactions, flow, is_frosted }
}

// The color that a drop leaves along one leg of a groove. It's none if no drop goes that way.
pub fn Glimpse.trail(self, groove: Groove, leg: Int) -> Color? {
  require 0 <= leg <= stage_count
  claim if @is_frosted { result is none or result == Color.clear }
  claim match @cascade.rows[leg][groove] {
    some(real) => result is some(color) and (@is_frosted or color == real.look().color)
    none => result is none
  }

  passing = try @cascade.rows[leg][groove]
  if @is_frosted { :clear } else { passing.look().color }
}

pub fn Glimpse.has_meeting(self, stage: Stage) -> Bool {
  // A meeting is shown just where two trails run into a junction.
  claim result
    == (@cascade.channel.junctions[stage] is some(here)
      and @trail(here.deep, stage) is not none
      and @trail(here.side, stage) is not none)

  @cascade.meeting(stage) is not none
}

pub fn Glimpse.reaction(self, stage: Stage) -> Reaction? {
  claim if @is_frosted { result is none }

  if @is_frosted { none } else { @reactions[stage] }
}

// The drop that's running down a groove. Under the frost, every drop looks like water.
pub fn Glimpse.drop_in(self, groove: Groove) -> Look? {
  claim if @is_frosted and @flow.leg() < stage_count { result is none or result == Look {} }

  // Frost never hides where the drops are, and without it each is shown as it is.
  claim if @flow.leg() <= stage_count and @cascade.rows[@flow.leg()][groove] is some(real) {
    result == real.look() or (@is_frosted and result == Look {})
  } else {
    result is none
  }

  if @flow.has_landed() { return none }
  running = try @cascade.rows[@flow.leg()][groove]
  if @is_frosted and @flow.ticks < frost_end { Look {} } else { running.look() }
}

pub fn Glimpse.dish(self) -> Look? {
  // However the flow got to its end, it shows the dish that was worked out at the start.
  claim if @flow.is_finished() { result == @cascade.dish() }
  claim if @flow.leg() <= stage_count { result is none } else { result == @cascade.dish() }

  if @flow.has_landed() { @cascade.dish() } else { none }
}
