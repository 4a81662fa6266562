// The sentences that describe drops and reactions.
import ./rules/drop { Look }

// As in "fizzing red Pearl" or "clear liquid".
pub fn describe(look: Look) -> Text {
  fizz = if look.is_fizzing { "fizzing " } else { "" }
  "{fizz}{look.color.name} {look.compound?.title else "liquid"}"
}
