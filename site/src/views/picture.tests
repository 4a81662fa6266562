import test_tabs { BrowserTab, css, wait }
import ../paint/layout { course_of, levels }
import ../helpers {
  dot, dot_west_pane, drop_color, finish_night, hue, inlet, open_game, release, true_labels,
  west_dishes,
}

with test_tabs

test "the speed changes when the drops land, and not what lands" {
  set_time_limit(2m)
  (speed, seconds) = each(("Slow", 8.0), ("Normal", 4.0), ("Fast", 1.3))
  tab = open_game()
  tab.click(speed)
  dot_west_pane(tab)
  tab.click("Release the west pane")
  wait(Duration.from_ms((seconds * 1000.0).to_int_clamped()) - 500ms)
  expect tab.count(css(".dishes b")) == 0
  wait(1200ms)
  expect tab.texts(css(".dishes b")) == west_dishes
}

test "changing speed, hiding the tab and releasing another pane don't disturb a cascade" {
  tab = open_game()
  dot_west_pane(tab)
  dot(tab, 7, [6, 7])
  tab.click("Release the west pane")
  wait(900ms)
  tab.click("Slow")
  tab.click("Release the east pane")
  tab.hide()
  wait(1m)
  tab.show()
  tab.click("Fast")
  wait(3s)
  expect tab.texts(css(".dishes b")) == west_dishes + ["blue liquid"]
}

test "the dishes are painted in their colors, and an undotted one stays dry" {
  tab = open_game()
  dot(tab, 0, [1, 5])
  dot(tab, 1, [1, 2, 4])
  release(tab, "west")
  expect [52.0, 156.0, 260.0].map(x => hue(drop_color(tab, "west", x, 413.0)))
    == ["red", "green", "nothing"]
}

test "mixed dyes are painted in the colors that they're called" {
  tab = open_game()
  dot(tab, 1, [5, 1, 2])
  dot(tab, 2, [4, 1, 7, 2])
  dot(tab, 3, [7, 5, 6])
  tab.click("Release the west pane")
  release(tab, "middle")
  expect tab.texts(css(".dishes b")) == ["orange liquid", "brown liquid", "violet liquid"]
  colors = [("west", 156.0), ("west", 260.0), ("middle", 52.0)].map(
    ((pane, x)) => drop_color(tab, pane, x, 413.0)
  )

  // The shine on a puddle shifts its color a little, so these are in fifths.
  expect colors.map(color => (color.r / 52, color.g / 52, color.b / 52))
    == [(4, 2, 0), (2, 1, 0), (2, 1, 4)]
}

test "a drop that has turned red looks clear until it's below the frost" {
  tab = open_game()
  dot(tab, 0, [1, 5])
  tab.click("Release the west pane")
  var seen = Set<Text>()
  for _ in 0..25 {
    wait(200ms)
    seen.add(hue(drop_color(tab, "west", course_of(0).x_at(1, 284.0), 284.0)))
  }

  expect seen == Set.of(["nothing", "clear"])
}

test "a pane can't be released empty, or changed once it has run" {
  tab = open_game()
  expect tab.is_disabled("Release the west pane")
  dot(tab, 0, [1, 5])
  tab.double_click("Release the west pane")
  expect tab.is_disabled(inlet(0, 0)) and tab.is_disabled(inlet(2, 3))
  expect not tab.is_visible("Release the west pane")
  expect tab.is_enabled(inlet(3, 0))
}

test "each compound is painted as itself" {
  tab = open_game()
  dot(tab, 0, [3, 6])
  dot(tab, 1, [3, 2])
  dot(tab, 2, [3, 8])
  release(tab, "west")
  expect tab.texts(css(".dishes b")) == ["clear Pearl", "clear Quartz", "clear Star"]
  colors = [55.0, 159.0, 263.0].map(x => drop_color(tab, "west", x, 402.0))
  expect colors.map(color => (color.r, color.g, color.b))
    == [(251, 239, 244), (195, 171, 239), (255, 246, 207)]
}

test "bubbles rise only from a dish that fizzes" {
  tab = open_game()
  dot(tab, 0, [1, 6])
  dot(tab, 1, [1, 1, 4])
  release(tab, "west")
  expect tab.texts(css(".dishes b")) == ["fizzing clear liquid", "clear liquid"]
  offsets = List.filled_by(15, i => F64(i) * 3.0 - 21.0)
  expect offsets.any(offset => drop_color(tab, "west", 52.0 + offset, 391.0).a > 0)
  expect offsets.all(offset => drop_color(tab, "west", 156.0 + offset, 391.0).a == 0)
}

test "a drop starts from the ring that was dotted" {
  tab = open_game()
  dot(tab, 2, [1])
  release(tab, "west")
  canvas = css(".pane-west canvas.drops")
  (ring, picture) = (tab.bounding_box(inlet(2, 0)), tab.bounding_box(canvas))
  below = tab.color_at(
    canvas,
    ring.x + ring.width / 2.0 - picture.x,
    ring.y + ring.height * 0.7 - picture.y,
  )
  expect hue(below) == "clear"
}

// What a meeting threw: the hues of its sparks, and whether any light got beyond its ripple.
data Thrown { sparks: Set<Text> = Set(), has_flash: Bool = false }

// Watches for a second, along a line that runs right from the junction, clear of the drop.
fn watch_meeting(tab: BrowserTab, pane: Str, dish: Int, stage: Int) -> Thrown {
  course = course_of(dish)
  y = levels[stage + 1]
  x = course.x_at(course.channel.outlet, y)
  var thrown = Thrown {}
  for _ in 0..5 {
    wait(200ms)
    for offset in 11..22 {
      color = drop_color(tab, pane, x + F64(offset), y + 1.0)
      if color.a == 255 { thrown.sparks.add(hue(color)) }
    }

    if drop_color(tab, pane, x + 40.0, y).a > 0 { thrown.has_flash = true }
  }

  thrown
}

test "on clear glass, a reaction throws sparks of its color, and no reaction throws none" {
  set_time_limit(2m)
  tab = open_game()
  dot(tab, 0, [1, 5])
  dot(tab, 3, [1, 4])
  tab.click("Release the west pane")
  release(tab, "middle")
  finish_night(tab, true_labels)

  // Ash meets Echo after a second, and Dusk after two.
  wait(1s)
  expect watch_meeting(tab, "middle", 3, 0) == Thrown {}
  expect watch_meeting(tab, "west", 0, 1) == Thrown { sparks: Set.of(["red"]), has_flash: true }
}

fn bubbles(tab: BrowserTab) -> List<Int> {
  List.filled_by(15, i => drop_color(tab, "west", 31.0 + 3.0 * F64(i), 391.0).a)
}

test "with reduced motion the drops run, but the bubbles are still and no sparks fly" {
  set_time_limit(2m)
  is_reduced = each(true, false)
  tab = open_game()
  tab.set_reduced_motion(is_reduced)
  dot(tab, 0, [1, 6])
  tab.click("Release the west pane")
  wait(2s)
  expect [100.0, 284.0].map(y => hue(drop_color(tab, "west", course_of(0).x_at(1, y), y)))
    == ["clear", "nothing"]
  expect tab.count(css(".dishes b")) == 0
  wait(4s)
  expect tab.texts(css(".dishes b")) == ["fizzing clear liquid"]

  filled = bubbles(tab)
  wait(400ms)
  expect filled.any(opacity => opacity > 0) and (bubbles(tab) == filled) == is_reduced

  finish_night(tab, true_labels)
  wait(2s)
  thrown = watch_meeting(tab, "west", 0, 1)
  expect thrown.sparks.is_empty() == is_reduced and thrown.has_flash != is_reduced

  // A pane that's already been painted follows a change of mind.
  tab.set_reduced_motion(not is_reduced)
  tab.click("Watch again")
  wait(2s)
  expect watch_meeting(tab, "west", 0, 1).sparks.is_empty() != is_reduced
}
