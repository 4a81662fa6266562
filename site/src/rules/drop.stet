// A drop of potion, what happens when two meet, and how much of that the eye can tell.
import ./book { Book, Reaction }
import ./substance { Compound, Substance }

pub data Drop {
  substance: Substance,
  has_red: Bool = false,
  has_yellow: Bool = false,
  has_blue: Bool = false,
  is_fizzing: Bool = false,
}

// Two drops become one. It's the deep groove's substance unless they make a new one, and it keeps
// the dyes and the fizz of both.
pub fn meet(book: Book, deep: Drop, side: Drop) -> Drop {
  spec printed = book.reaction(deep.substance, side.substance)
  claim if printed is some(:make(made)) {
    result.substance == made
  } else {
    result.substance == deep.substance
  }

  claim result.has_red == (deep.has_red or side.has_red or printed == Reaction.turn(:red))
  claim result.has_yellow
    == (deep.has_yellow or side.has_yellow or printed == Reaction.turn(:yellow))
  claim result.has_blue == (deep.has_blue or side.has_blue or printed == Reaction.turn(:blue))
  claim result.is_fizzing == (deep.is_fizzing or side.is_fizzing or printed == Reaction.fizz)

  var joined = Drop {
    substance: deep.substance,
    has_red: deep.has_red or side.has_red,
    has_yellow: deep.has_yellow or side.has_yellow,
    has_blue: deep.has_blue or side.has_blue,
    is_fizzing: deep.is_fizzing or side.is_fizzing,
  }

  reaction = book.reaction(deep.substance, side.substance) else return joined
  match reaction {
    :turn(:red) => joined.has_red = true
    :turn(:yellow) => joined.has_yellow = true
    :turn(:blue) => joined.has_blue = true
    :fizz => joined.is_fizzing = true
    :make(compound) => joined.substance = compound
  }

  joined
}

pub type Color = clear | red | yellow | blue | orange | green | violet | brown

table mix(has_red: Bool, has_yellow: Bool, has_blue: Bool) -> Color {
  false | false | false => :clear
  true  | false | false => :red
  false | true  | false => :yellow
  false | false | true  => :blue
  true  | true  | false => :orange
  false | true  | true  => :green
  true  | false | true  => :violet
  true  | true  | true  => :brown
}

// All that can be learned by examining a drop. It never says which essence a drop is.
pub data Look { color: Color = :clear, is_fizzing: Bool = false, compound: Compound? = none }

pub fn Drop.look(self) -> Look {
  // Dyes mix like paint, so a color tells just which dyes are in it.
  claim @has_red == (result.color is :red | :orange | :violet | :brown)
  claim @has_yellow == (result.color is :yellow | :orange | :green | :brown)
  claim @has_blue == (result.color is :blue | :green | :violet | :brown)
  claim result.is_fizzing == @is_fizzing
  claim if @substance is :pearl | :quartz | :star {
    result.compound == @substance
  } else {
    result.compound is none
  }

  Look {
    color: mix(@has_red, @has_yellow, @has_blue),
    is_fizzing: @is_fizzing,
    compound: Compound.of(@substance),
  }
}
