import ./book { Book, Draft }

// A book that's small enough to work answers out from by hand.
pub fn sample_book() -> Book {
  var draft = Draft()
  draft.write(:ash, :brine, :turn(:red))
  draft.write(:ash, :cinder, :turn(:blue))
  draft.write(:brine, :cinder, :make(:pearl))
  draft.write(:pearl, :ash, :fizz)
  draft.write(:pearl, :dusk, :make(:star))
  draft.write(:dusk, :echo, :turn(:yellow))
  draft.write(:echo, :fable, :turn(:red))
  draft.write(:fable, :gloam, :fizz)
  draft.write(:gloam, :hush, :make(:quartz))
  book.bind(draft) else panic("the sample has no twins")
}
