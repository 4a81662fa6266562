import ./panes { Dish, channels }
import ./sample { sample_book }
import ./substance { Substance }

// The first groove is the deep one, and is joined by the second and then by the third.
const triple = 3

// The first groove joins the second, the fourth joins the third, and then the third joins the
// second.
const fork = 4

fn dish_from(dish: Dish, dots: [Substance?]) -> Look? {
  var top: Row = [none; most_grooves]
  for groove, dot in dots { top[groove] = dot.map(substance => Drop { substance }) }
  channels[dish].run(sample_book(), top).dish()
}

test "a pair reacts as the book says" {
  expect dish_from(0, [:ash, :brine]) == Look { color: :red }
  expect dish_from(0, [:gloam, :fable]) == Look { is_fizzing: true }
  expect dish_from(0, [:gloam, :hush]) == Look { compound: :quartz }
  expect dish_from(0, [:ash, :hush]) == Look {}
  expect dish_from(0, [:ash, :ash]) == Look {}
}

test "the same three drops end differently in another order" {
  expect dish_from(triple, [:ash, :brine, :cinder]) == Look { color: :violet }
  expect dish_from(triple, [:brine, :ash, :cinder]) == Look { color: :red, compound: :pearl }
  expect dish_from(triple, [:brine, :cinder, :ash]) == Look { is_fizzing: true, compound: :pearl }
}

test "a compound can be turned into another" {
  expect dish_from(triple, [:brine, :cinder, :dusk]) == Look { compound: :star }
}

test "a side drop gives up its substance, but not its color or its fizz" {
  expect dish_from(fork, [:ash, :brine, :dusk, :echo]) == Look { color: :orange }
  expect dish_from(fork, [:ash, :cinder, :dusk, :echo]) == Look { color: :green }
  expect dish_from(fork, [:ash, :ash, :fable, :gloam]) == Look { is_fizzing: true }
  expect dish_from(fork, [:ash, :ash, :gloam, :hush]) == Look {}
}

test "a drop runs past an empty groove, and an empty channel leaves its dish dry" {
  expect dish_from(triple, [none, :ash, :brine]) == Look { color: :red }
  expect dish_from(triple, [none, none, :ash]) == Look {}
  expect dish_from(triple, []) is none
}

test "every groove leads to its dish, and all of a channel's drops meet on the way" {
  channel = channels[each(0..9)]
  var full: Row = [none; most_grooves]
  for groove in 0..channel.width {
    var top: Row = [none; most_grooves]
    top[groove] = Drop { substance: :ash, has_blue: true }
    full[groove] = top[groove]
    expect channel.run(sample_book(), top).dish() == Look { color: :blue }
  }

  cascade = channel.run(sample_book(), full)
  expect [0, 1, 2].count(stage => cascade.meeting(stage) is not none) == channel.width - 1
}

test "all three dyes make brown" {
  green = Drop { substance: :ash, has_yellow: true, has_blue: true }
  expect meet(sample_book(), green, Drop { substance: :brine }).look() == Look { color: :brown }
}
