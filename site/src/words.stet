// The sentences that the page builds from the state of the game.
import ./rules/book { Book }
import ./rules/channel { Cascade, Stage }
import ./rules/drop { Look }
import ./rules/forecast { Chance, Outlook }
import ./rules/hints { Hint, Reply }
import ./rules/notes { Notes }
import ./rules/substance { Essence }

// As in "fizzing red Pearl" or "clear liquid".
pub fn describe(look: Look) -> Text {
  fizz = if look.is_fizzing { "fizzing " } else { "" }
  "{fizz}{look.color.name} {look.compound?.title else "liquid"}"
}

pub fn tell_meeting(book: Book, cascade: Cascade, stage: Stage) -> Text? {
  (deep, side) = try cascade.meeting(stage)
  outcome: Text = match cascade.reaction(book, stage) {
    some(:turn(dye)) => "turn {dye.name}"
    some(:fizz) => "fizz"
    some(:make(compound)) => "make {compound.title}"
    none => "don’t react"
  }

  "{deep.substance.title} and {side.substance.title} {outcome}."
}

pub fn tell_readings(agreeing: Int, listed: Int) -> Text {
  readings = listed.with_noun("reading", "readings")
  if agreeing == 0 {
    "Your notes can’t explain this dish, so one of them is wrong. Without them, it has {readings}."
  } else {
    "The book and your notes allow {readings} of these bottles. Pick one to see how it would run."
  }
}

// A look that hasn't landed can't show that the notes are wrong.
pub fn tell_foretold_readings(look: Look, agreeing: Int, listed: Int) -> Text {
  readings = listed.with_noun("reading", "readings")
  if agreeing == 0 {
    "Your notes rule out {describe(look)}. Without them, it would have {readings}."
  } else {
    "If it landed as {describe(look)}, the book and your notes would allow {readings}. Pick one to see how it would run."
  }
}

// The most ways come first, and ties go alphabetically.
pub fn in_listed_order(chances: [Chance]) -> List<Chance> {
  chances.sorted_by(chance => (-chance.way_count, describe(chance.look).lower_ascii()))
}

pub fn tell_ways_left(way_count: Int) -> Text {
  if way_count == 1 { return "Only one way to label the shelf is left." }
  "{way_count.with_commas()} ways to label the shelf are left."
}

pub fn tell_outlook(outlook: Outlook) -> Text {
  match outlook {
    :nothing_left => "Nothing left to learn."
    :tells_nothing => "Would tell you nothing."
    :settles => "Sure to settle it."
    :at_worst(most) => "At worst {most.with_commas()} ways left."
  }
}

pub fn tell_reply(reply: Reply, notes: Notes) -> Text {
  match reply {
    :hint(given) => tell_hint(given, notes)
    :clash => "Your notes can’t all be right, but the dishes don’t say which is wrong. I won’t count that as a hint."
    :nothing_to_add => "I have nothing to add to your notes, so I won’t count that as a hint."
  }
}

fn tell_hint(given: Hint, notes: Notes) -> Text {
  opening = if given.corrects(notes) { "Tsk. There’s a mistake in your notes." } else { "Mrrp." }
  "{opening} Going by the dishes, bottle {given.bottle + 1} can only be {one_of(given.possible)}. I’ve marked it for you."
}

pub fn one_of(possible: [Essence]) -> Text { either(possible.map(essence => essence.title)) }

// As in "Ash, Dusk or Echo".
fn either(names: [Str]) -> Text {
  if names.size <= 2 { return names.join(" or ") }
  "{names[0]}, {either(names[1..])}"
}

expect either(["Ash", "Dusk", "Echo"]) == "Ash, Dusk or Echo"
