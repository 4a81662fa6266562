import test_tabs { css }
import ../steps { dot, inlet, label, label_all, marks, open_game, release, tags, true_labels }

with test_tabs

test "the grid and the tags show the same labels, and a label is only ever on one bottle" {
  tab = open_game()
  tab.click("Bottle 2 as Dusk: blank")
  expect tags(tab) == ["", "dusk", "", "", "", "", "", ""]
  expect tab.count(css(".ruled-out")) == 14
  label(tab, 8, "Dusk")
  expect tags(tab) == ["", "", "", "", "", "", "", "dusk"]
  expect tab.name_of(css(".labeled")) == "Bottle 8 as Dusk: labeled"
  label(tab, 8, "?")
  expect tab.count(css(".labeled")) == 0
}

test "a second click rubs a mark out, and peeling the labels leaves the crosses" {
  tab = open_game()
  tab.click("Bottle 1 as Ash: blank")
  tab.click("Cross out")
  tab.click("Bottle 3 as Echo: blank")
  tab.click("Bottle 4 as Hush: blank")
  tab.click("Bottle 4 as Hush: crossed")
  tab.click("Peel labels")
  expect tab.name_of(css(".square:not(.blank)")) == "Bottle 3 as Echo: crossed"
  expect tab.is_disabled("Peel labels")
}

test "Undo brings back peeled labels, and a reload keeps them but forgets the steps" {
  tab = open_game()
  expect tab.is_disabled("Undo")
  label_all(tab, true_labels)
  tab.click("Cross out")
  tab.click("Bottle 1 as Brine: blank")
  tab.click("Peel labels")
  expect marks(tab) == ["1 as Brine: crossed"]

  all_eight = true_labels.map(name => name.lower_ascii())
  tab.click("Undo")
  expect tags(tab) == all_eight and tab.is_visible("Bottle 1 as Brine: crossed")
  tab.click("Undo")
  expect tags(tab) == all_eight and tab.count(css(".crossed")) == 0
  tab.reload()
  expect tags(tab) == all_eight and tab.is_disabled("Undo")
}

test "one Undo takes back a whole reading, and leaves its pane spent" {
  tab = open_game()
  dot(tab, 0, [1, 5])
  release(tab, "west")
  label_all(tab, ["Brine", "Ash"])
  tab.click(css("#dish-0"))
  expect tab.texts(css(".rehearsal span")) == ["Ash", "Dusk"]
  tab.click("Pencil in this reading")
  expect marks(tab) == ["1 as Ash: labeled", "5 as Dusk: labeled"]
  tab.click("Undo")
  expect marks(tab) == ["1 as Brine: labeled", "2 as Ash: labeled"]
  expect tab.texts(css(".dishes b")) == ["red liquid"] and tab.is_disabled(inlet(0, 0))
}

test "Undo takes back a hint's marks, but not its price or a night that's been handed in" {
  tab = open_game()
  dot(tab, 0, [1, 5])
  release(tab, "west")
  tab.click("Cross out")
  tab.click("Bottle 1 as Ash: blank")
  tab.click("Bottle 1 as Brine: blank")
  tab.click("Ask for a hint")
  expect marks(tab) == ["Brine", "Echo", "Gloam", "Hush"].map(name => "1 as {name}: crossed")
  tab.click("Undo")
  expect marks(tab) == ["1 as Ash: crossed", "1 as Brine: crossed"]
  expect not tab.has_text(css(".speech"), "I’ve marked it")

  label_all(tab, true_labels)
  tab.click("Hand in labels (8 of 8)")
  tab.click("Hand them in")
  expect tab.texts(css(".earned b")) == ["Truth"] and tab.is_disabled("Undo")
  handed_in = tab.stored(:local, "diary")
  tab.press("ctrl+z")
  expect tab.stored(:local, "diary") == handed_in
}
