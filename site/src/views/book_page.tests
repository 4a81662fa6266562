import test_tabs { css }
import ../helpers { open_game }

with test_tabs

// The other page tests work out their answers from this book.
test "the first night's book is printed in full" {
  expect open_game().texts(css(".book dl > div")) == [
    "Turn red Ash + Dusk Cinder + Dusk Cinder + Fable Cinder + Star Echo + Quartz Hush + Pearl",
    "Turn yellow Ash + Fable Ash + Hush Dusk + Hush Dusk + Quartz Echo + Pearl",
    "Turn blue Brine + Cinder Echo + Fable Echo + Hush Echo + Star Gloam + Quartz",
    "Fizz Ash + Brine Ash + Gloam Ash + Pearl Brine + Hush Fable + Star",
    "Make Pearl Ash + Star Brine + Gloam Dusk + Gloam",
    "Make Quartz Cinder + Pearl Dusk + Echo Fable + Gloam",
    "Make Star Brine + Quartz Echo + Gloam Gloam + Hush",
  ]
}

test "pointing at a name picks out all of its reactions" {
  tab = open_game()
  tab.hover(css(".book dl > div:last-child dd:first-of-type span:first-child"))
  expect tab.texts(css(".lit"))
    == ["Brine + Cinder", "Ash + Brine", "Brine + Hush", "Brine + Gloam", "Brine + Quartz"]
  tab.hover(css("h1"))
  expect tab.count(css(".lit")) == 0
}

test "pointing at a square of the notes, or giving it the focus, picks out its essence's reactions" {
  gloam_pairs: List<Text> = [
    "Gloam + Quartz", "Ash + Gloam", "Brine + Gloam", "Dusk + Gloam", "Fable + Gloam",
    "Echo + Gloam", "Gloam + Hush",
  ]
  tab = open_game()
  tab.hover("Bottle 3 as Gloam: blank")
  expect tab.texts(css(".lit")) == gloam_pairs
  tab.hover(css("h1"))
  expect tab.count(css(".lit")) == 0
  tab.focus("Bottle 3 as Gloam: blank")
  expect tab.texts(css(".lit")) == gloam_pairs
}
