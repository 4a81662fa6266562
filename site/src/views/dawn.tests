import test_tabs { BrowserTab, css, wait }
import ../paint/layout { course_of }
import ../helpers {
  dot, dot_west_pane, drop_color, hue, inlet, label, label_all, open_game, outlooks,
  prove_in_two_panes, release, seals, true_labels, west_dishes,
}

with test_tabs

const all_seals: List<Text> = ["Truth", "Proof", "Wit", "Thrift", "Foresight"]

test "a perfect night earns every seal, and dawn shows what the frost hid" {
  set_time_limit(2m)
  tab = open_game()
  prove_in_two_panes(tab)

  // Above dish II, the drop was yellow before it turned green.
  x = course_of(1).x_at(1, 200.0)
  expect hue(drop_color(tab, "west", x, 200.0)) == "clear"
  label_all(tab, true_labels)
  expect tab.has_text(css(".speech"), "no others could")
  tab.click("Hand in labels (8 of 8)")
  expect tab.is_visible("8 of 8 right: Grand Alchemist")
  expect seals(tab) == all_seals
  wait(6s)
  sky = tab.color_at(css(".pane-east canvas.glass"), 15.0, 215.0)
  expect sky.r > sky.b
  expect hue(drop_color(tab, "west", x, 200.0)) == "yellow"
  tab.click("Watch again")
  wait(400ms)
  expect hue(drop_color(tab, "west", x, 200.0)) == "nothing"
}

test "hints alone can finish a proved night, but they and a third pane each cost a seal" {
  set_time_limit(2m)
  tab = open_game()
  prove_in_two_panes(tab)
  dot(tab, 7, [1, 2])
  release(tab, "east")
  for _ in 0..8 { tab.click("Ask for a hint") }
  tab.click("Hand in labels (8 of 8)")
  expect tab.is_visible("8 of 8 right: Journeyman")
  expect seals(tab) == ["Truth", "Proof"]
}

test "a hint still costs its seal once it's been rubbed out, in a tab that never heard of it" {
  set_time_limit(2m)
  tab = open_game()
  prove_in_two_panes(tab)
  unhelped = tab.stored(:local, "diary") else panic("a game was played")
  tab.click("Ask for a hint")
  helped = tab.stored(:local, "diary") else panic("a game was played")
  tab.store(:local, "diary", unhelped)
  tab.reload()
  tab.store(:local, "diary", helped, is_heard: false)
  label(tab, 8, "Hush")
  tab.click("Peel labels")
  label_all(tab, true_labels)
  tab.click("Hand in labels (8 of 8)")
  expect tab.is_visible("8 of 8 right: Master Alchemist")
  expect seals(tab) == ["Truth", "Proof", "Thrift", "Foresight"]
}

test "wrong labels are corrected, earn nothing, and can't be changed afterward" {
  set_time_limit(2m)
  tab = open_game()
  dot(tab, 0, [1, 5])
  release(tab, "west")
  label_all(tab, ["Hush", "Fable", "Gloam", "Echo", "Dusk", "Brine", "Cinder", "Ash"])
  expect tab.has_text(css(".speech"), "can’t all be right")
  tab.click("Hand in labels (8 of 8)")
  expect tab.has_text(css("dialog"), "can’t explain all of the dishes")
  tab.click("Hand them in")
  expect tab.is_visible("6 of 8 right: Bottle Washer")
  expect tab.texts(css(".corrected")) == ["Hush Ash", "Ash Hush"]
  expect seals(tab) == []
  expect tab.is_disabled("Bottle 1 as Ash: blank, but true") and tab.is_disabled(inlet(8, 0))
}

fn hand_in_the_truth(tab: BrowserTab) {
  label_all(tab, true_labels)
  tab.click("Hand in labels (8 of 8)")
}

test "a pane that was sure to settle it earns Foresight, whatever's dotted on the third" {
  set_time_limit(2m)
  tab = open_game()
  dot_west_pane(tab)
  dot(tab, 5, [6, 7])
  dot(tab, 7, [1, 2])
  release(tab, "west")
  for numeral in ["VI", "VIII"] {
    tab.click("Forecast for dish {numeral}")
    tab.click("Close")
  }

  release(tab, "middle")
  expect tab.texts(css("#dish-5 b")) == ["blue liquid"]
  expect outlooks(tab) == ["", "", "Nothing left to learn."] and tab.count(css(".forecast")) == 0
  tab.reload()
  hand_in_the_truth(tab)
  expect seals(tab) == all_seals and tab.is_visible("8 of 8 right: Grand Alchemist")
  expect tab.is_visible("Left nothing to luck") and outlooks(tab) == ["", "", ""]
}

test "Foresight counts a pane whose drops were still running, and is lost with Thrift" {
  set_time_limit(2m)
  is_east_released = each(false, true)
  tab = open_game()
  dot_west_pane(tab)
  dot(tab, 5, [6, 7])
  dot(tab, 7, [1, 2])
  tab.click("Release the west pane")
  expect outlooks(tab)[1] == "At worst 14,400 ways left."
  release(tab, "middle")
  if is_east_released { release(tab, "east") }
  hand_in_the_truth(tab)
  expect seals(tab) == if is_east_released { ["Truth", "Proof", "Wit"] } else { all_seals }
}

test "the same two panes in the other order settle it by luck, and earn no Foresight" {
  set_time_limit(2m)
  tab = open_game()
  dot(tab, 5, [6, 7])
  release(tab, "middle")
  expect tab.texts(css(".ways-left")) == ["4,320 ways to label the shelf are left."]
  dot_west_pane(tab)
  expect outlooks(tab) == ["At worst 17 ways left.", "", ""]
  release(tab, "west")
  hand_in_the_truth(tab)
  expect seals(tab) == all_seals[..4] and tab.is_visible("8 of 8 right: Master Alchemist")
  tab.reload()
  expect seals(tab) == all_seals[..4] and tab.is_visible("8 of 8 right: Master Alchemist")
}

// This is how night 1 was saved before there were forecasts, with the full west pane released and
// the right labels on. Players have diaries like it, so never update it to suit a change.
fn open_old_game(is_middle_spent: Bool, is_over: Bool) -> BrowserTab {
  dry = "[null,null,null,null]"
  sixth = if is_middle_spent { "[5,6,null,null]" } else { dry }
  dots = "[[0,4,null,null],[0,1,3,null],[7,0,5,2],{dry},{dry},{sixth},{dry},{dry},{dry}]"
  labels = `["ash","fable","gloam","echo","dusk","brine","cinder","hush"]`
  crosses = List.filled(8, "[false,false,false,false,false,false,false,false]").join(",")
  game = """
    \{"dots":{dots},"spent":[true,{is_middle_spent},false],
    "notes":\{"labels":{labels},"crosses":[{crosses}]},"was_helped":false,"is_over":{is_over}}
    """
  tab = open_game()
  tab.store(:local, "diary", `{"last_played":1,"games":[[1,` + game + "]]}")
  tab.reload()
  tab
}

test "panes that were released before there were forecasts earn the four seals that they did" {
  set_time_limit(2m)
  was_over = each(true, false)
  tab = open_old_game(true, was_over)
  expect tab.texts(css(".dishes b")) == west_dishes + ["blue liquid"]
  if not was_over { tab.click("Hand in labels (8 of 8)") }
  expect seals(tab) == all_seals[..4] and tab.is_visible("8 of 8 right: Master Alchemist")
}

test "a pane from before there were forecasts counts as earlier than one that earns Foresight" {
  set_time_limit(2m)
  tab = open_old_game(false, false)
  dot(tab, 5, [6, 7])
  release(tab, "middle")
  tab.click("Hand in labels (8 of 8)")
  expect seals(tab) == all_seals
}
