import json { Json }

// The first eight substances are the essences, which are in the bottles and all look like water.
// The last three are compounds, which only a reaction can make, and which are known by sight.
pub table Substance | title: Str | is_compound: Bool {
  ash               | "Ash"      | false
  brine             | "Brine"    | false
  cinder            | "Cinder"   | false
  dusk              | "Dusk"     | false
  echo              | "Echo"     | false
  fable             | "Fable"    | false
  gloam             | "Gloam"    | false
  hush              | "Hush"     | false
  pearl             | "Pearl"    | true
  quartz            | "Quartz"   | true
  star              | "Star"     | true
}

pub Substance is Json

pub type Essence = Substance where not it.is_compound
pub type Compound = Substance where it.is_compound

pub const essences: List<Essence> = [:ash, :brine, :cinder, :dusk, :echo, :fable, :gloam, :hush]
pub const compounds: List<Compound> = [:pearl, :quartz, :star]
