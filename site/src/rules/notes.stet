// What the apprentice has penciled in: labels on bottles, and crosses for what a bottle can't be.
import json { Json }
import ./night { Bottle, bottle_count }
import ./substance { Essence }

// The essence that each bottle is taken to hold, if any.
pub type Labels = [Essence?; bottle_count]

pub type Mark = blank | crossed | labeled

pub type Notes { pub readonly labels: Labels, crosses: [[Bool; bottle_count]; bottle_count] }
  // No two bottles carry the same label.
  claim every a in 0..bottle_count {
    every b in 0..bottle_count { a == b or @labels[a] is none or @labels[a] != @labels[b] }
  }

pub Notes is Json

pub fn Notes.new() -> Notes {
  Notes { labels: [none; bottle_count], crosses: [[false; bottle_count]; bottle_count] }
}

pub fn Notes.mark(self, bottle: Bottle, essence: Essence) -> Mark {
  if @labels[bottle] == essence { return :labeled }
  if @crosses[bottle][Int(essence)] { :crossed } else { :blank }
}

// The square has the mark, and no other changes, except that a new label replaces any in its row or
// column.
pub spec fn is_marked(
  before: Notes,
  after: Notes,
  bottle: Bottle,
  essence: Essence,
  mark: Mark,
) -> Bool {
  after.mark(bottle, essence) == mark and every row: Bottle {
    every column: Essence {
      if (row, column) != (bottle, essence) {
        (was, now) = (before.mark(row, column), after.mark(row, column))
        is_replaced = was == :labeled and mark == :labeled and (row == bottle or column == essence)
        if is_replaced { now != :labeled } else { now == was }
      }
    }
  }
}

// There's one label for each essence, so putting it on a bottle takes it off any other.
pub fn Notes.set_mark(edit self, bottle: Bottle, essence: Essence, mark: Mark) {
  claim is_marked(old self, self, bottle, essence, mark)

  @crosses[bottle][Int(essence)] = mark == :crossed
  if mark == :labeled {
    if @labels.find(essence) is some(holder) { @labels[holder] = none }
    @labels[bottle] = essence
  } else if @labels[bottle] == essence {
    @labels[bottle] = none
  }
}

pub spec fn is_peeled(before: Notes, after: Notes) -> Bool {
  every row: Bottle {
    every column: Essence {
      (was, now) = (before.mark(row, column), after.mark(row, column))
      if was == :labeled { now != :labeled } else { now == was }
    }
  }
}

pub fn Notes.peel_labels(edit self) { @labels = [none; bottle_count] }

// Whether these notes leave it open that the bottle holds this essence.
pub fn Notes.allows(self, bottle: Bottle, essence: Essence) -> Bool {
  // A square is open unless it's crossed, or another in its row or column is labeled.
  claim result
    == (@mark(bottle, essence) != :crossed
      and (every other: Essence { other == essence or @mark(bottle, other) != :labeled })
      and (every other: Bottle { other == bottle or @mark(other, essence) != :labeled }))

  if @labels[bottle] is some(label) { return label == essence }
  not @crosses[bottle][Int(essence)] and not @labels.has(essence)
}

pub fn Notes.label_count(self) -> Int { @labels.count(label => label is not none) }
