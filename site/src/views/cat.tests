import test_tabs { css, wait }
import ../helpers {
  cat_says, dot, finish_night, hand_in_anyway, label, label_all, marks, open_game, release, seals,
  tags, true_labels,
}

with test_tabs

test "the count of ways falls when the drops land, and not before" {
  tab = open_game()
  dot(tab, 0, [1, 5])
  tab.click("Release the west pane")
  wait(2s)
  expect tab.texts(css(".ways-left")) == ["40,320 ways to label the shelf are left."]
  expect tab.is_disabled("Ask for a hint")
  wait(3s)

  // The pair has six readings, and the other six bottles can be in 720 orders.
  expect tab.texts(css(".ways-left")) == ["4,320 ways to label the shelf are left."]
}

test "a hint corrects a wrong label, and goes away once the notes change" {
  tab = open_game()
  dot(tab, 0, [1, 5])
  release(tab, "west")
  label(tab, 5, "Hush")
  tab.click("Ask for a hint")
  expect cat_says(tab).contains("mistake in your notes")
  expect cat_says(tab).contains("bottle 5 can only be Ash, Cinder, Dusk or Fable.")
  expect tags(tab)[4] == "" and tab.count(css(".crossed")) == 4
  label(tab, 5, "Dusk")
  expect cat_says(tab).contains("Click a dish")
}

test "a hint's marks outlast a visit to another night, and the cat's words don't" {
  tab = open_game()
  dot(tab, 0, [1, 5])
  release(tab, "west")
  tab.click("Ask for a hint")
  expect cat_says(tab)
    == "Mrrp. Going by the dishes, bottle 1 can only be Ash, Cinder, Dusk or Fable. I’ve marked it for you."
  tab.click("Night 2")
  tab.click("Night 1")
  expect marks(tab) == ["Brine", "Echo", "Gloam", "Hush"].map(name => "1 as {name}: crossed")
  expect cat_says(tab).starts_with("Click a dish to see what could have made it.")
}

test "a hint labels a bottle that's certain" {
  tab = open_game()

  // Only Gloam makes both Pearl and Star.
  dot(tab, 0, [3, 6])
  dot(tab, 1, [3, 8])
  release(tab, "west")
  tab.click("Ask for a hint")
  expect tags(tab) == ["", "", "gloam", "", "", "", "", ""]
}

test "the cat doesn't let on that a guess is right" {
  tab = open_game()
  dot(tab, 0, [1, 5])
  release(tab, "west")
  label_all(tab, true_labels)
  expect cat_says(tab) == "Your labels explain every dish, but so would some others."
  tab.click("Ask for a hint")
  expect cat_says(tab).contains("I won’t count that as a hint")
  hand_in_anyway(tab)
  expect seals(tab) == ["Truth", "Wit"]
}

test "the cat says when the last pane has left some doubt" {
  tab = open_game()
  for dish in [0, 5, 7] { dot(tab, dish, [1, 5]) }
  tab.click("Release the west pane")
  release(tab, "middle")
  expect cat_says(tab).contains("Then plan a pane")
  release(tab, "east")
  expect cat_says(tab).contains("That was the last pane, and some doubt remains.")
}

// Ash and Fable are each in a red pair, but not in the same one.
test "the cat says when two labels can't both be right, and that costs no seal" {
  tab = open_game()
  dot(tab, 0, [1, 5])
  release(tab, "west")
  label(tab, 1, "Ash")
  label(tab, 5, "Fable")
  expect tab.texts(css("#dish-0 small")) == ["notes clash"]
  tab.click("Ask for a hint")
  expect cat_says(tab).contains("Your notes can’t all be right")
  expect tags(tab) == ["ash", "", "", "", "fable", "", "", ""]
  finish_night(tab, true_labels)
  expect seals(tab) == ["Truth", "Wit"]
}

test "having nothing to add isn't left standing once new dishes show a mistake" {
  tab = open_game()
  dot(tab, 0, [1, 5])
  dot(tab, 5, [3, 6])
  release(tab, "west")
  label_all(tab, ["Ash", "Brine", "Cinder", "Echo", "Dusk", "Fable", "Gloam", "Hush"])
  tab.click("Release the middle pane")
  tab.click("Ask for a hint")
  expect cat_says(tab).contains("nothing to add")
  wait(6s)
  expect cat_says(tab).contains("Those labels can’t all be right.")
}

type Change = drops_land | label_here | label_elsewhere | release_elsewhere

// A tab that has just been opened has asked nothing, so it has only what's true now to say.
test "once the dishes or the notes change, the cat says what it would in a new tab" {
  set_time_limit(2m)
  (tab, other) = (open_game(), open_game())
  dot(tab, 0, [1, 5])
  dot(tab, 5, [3, 6])
  dot(tab, 7, [2, 4])
  release(tab, "west")
  change = each(Change.all)
  if change == :drops_land { tab.click("Release the middle pane") }
  tab.click("Ask for a hint")
  expect cat_says(tab).contains("Going by the dishes")
  match change {
    :drops_land => {}
    :label_here => label(tab, 8, "Hush")
    :label_elsewhere => label(other, 8, "Hush")
    :release_elsewhere => other.click("Release the east pane")
  }

  wait(6s)
  other.reload()
  expect cat_says(tab) == cat_says(other)
}
