// The sentences that describe drops and reactions.
import ./rules/book { Book }
import ./rules/channel { Cascade, Stage }
import ./rules/drop { Look }

// As in "fizzing red Pearl" or "clear liquid".
pub fn describe(look: Look) -> Text {
  fizz = if look.is_fizzing { "fizzing " } else { "" }
  "{fizz}{look.color.name} {look.compound?.title else "liquid"}"
}

pub fn tell_meeting(book: Book, cascade: Cascade, stage: Stage) -> Text? {
  (deep, side) = try cascade.meeting(stage)
  outcome: Text = match cascade.reaction(book, stage) {
    some(:turn(dye)) => "turn {dye.name}"
    some(:fizz) => "fizz"
    some(:make(compound)) => "make {compound.title}"
    none => "don’t react"
  }

  "{deep.substance.title} and {side.substance.title} {outcome}."
}

pub fn tell_readings(agreeing: Int, listed: Int) -> Text {
  readings = listed.with_noun("reading", "readings")
  if agreeing == 0 {
    "Your notes can’t explain this dish, so one of them is wrong. Without them, it has {readings}."
  } else {
    "The book and your notes allow {readings} of these bottles. Pick one to see how it would run."
  }
}
