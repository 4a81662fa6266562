import test_tabs { css, wait }
import ../helpers { hue, open_game }

with test_tabs

test "the instructions play an example from tonight's book, and spend no pane" {
  tab = open_game()
  tab.click("How to play")
  expect tab.texts(css(".rehearsal span")) == ["Echo", "Ash", "Gloam", "Brine"]
  expect tab.texts(css(".story li"))
    == ["Brine and Gloam make Pearl.", "Pearl and Ash fizz.", "Pearl and Echo turn yellow."]
  expect tab.has_text(css("dialog"), "Undo. Click it, or press Ctrl+Z or Cmd+Z")
  expect tab.has_text(css("dialog"), "take back a change to your dots or notes")
  expect tab.has_text(css("dialog"), "Forecast. The line under a dotted pane")
  expect tab.has_text(css("dialog"), "A Grand Alchemist also earns Foresight")
  wait(5500ms)
  canvas = css(".rehearsal canvas.drops")
  scale = tab.bounding_box(canvas).width / 250.0
  expect hue(tab.color_at(canvas, 125.0 * scale, 424.0 * scale)) == "yellow"
  tab.click("To the window")
  expect tab.count(css("dialog")) == 0 and tab.count(css(".inlet:enabled")) == 27
}

test "the example plays again and again, but just once with reduced motion" {
  set_time_limit(2m)
  is_reduced = each(true, false)
  tab = open_game()
  tab.set_reduced_motion(is_reduced)
  tab.click("How to play")
  wait(8s)
  canvas = css(".rehearsal canvas.drops")
  scale = tab.bounding_box(canvas).width / 250.0
  expect hue(tab.color_at(canvas, 125.0 * scale, 424.0 * scale))
    == if is_reduced { "yellow" } else { "nothing" }
}
