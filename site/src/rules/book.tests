// Each substance fizzes with the next, as far as the one at `last`.
fn chain(last: Int) -> Draft {
  var draft = Draft()
  for i in 0..last { draft.write(Substance.all[i], Substance.all[i + 1], :fizz) }
  draft
}

test "a draft in which every substance has its own partners can be bound" {
  expect bind(chain(10)) is not none
  expect bind(chain(9)) is not none
}

test "two substances that react with nothing are twins" {
  expect bind(Draft()) is none
  expect bind(chain(8)) is none
}

test "two substances with the same partners are twins, even if they react with each other" {
  var draft = chain(9)
  draft.write(:pearl, :star, :fizz)
  expect draft.has_twins()
  draft.write(:quartz, :star, :turn(:red))
  expect draft.has_twins()
  draft.write(:pearl, :star, :turn(:blue))
  expect not draft.has_twins()
}

test "being made by a reaction sets a compound apart" {
  var draft = chain(8)
  draft.write(:ash, :dusk, :make(:star))
  expect not draft.has_twins()
}

test "each pair is printed once, under its own reaction" {
  var draft = chain(10)
  draft.write(:hush, :ash, :turn(:red))
  draft.write(:brine, :star, :turn(:red))
  book = bind(draft) else panic("it has no twins")
  expect book.pairs_that(:turn(:red)) == [(:ash, :hush), (:brine, :star)]
  expect book.pairs_that(:turn(:blue)).is_empty()
  expect book.pairs_that(:fizz).size == 10
}
