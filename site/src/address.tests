import test_tabs { css }
import ./helpers { dot, finish_night, open_game, true_labels }

with test_tabs

// A JavaScript number can't hold either of these exactly.
test "a link to a far night gives the bottles that it always has" {
  (number, names) = each(
    ("9007199254740993", "Dusk Cinder Hush Fable Brine Ash Echo Gloam"),
    ("9223372036854775806", "Ash Brine Echo Fable Dusk Cinder Hush Gloam"),
  )
  tab = open_game("/?night={number}")
  finish_night(tab, names.words().list())
  expect tab.is_visible("8 of 8 right: Journeyman")
}

test "an address that names no night opens the first" {
  tab = open_game("/?night={each("0", "-3", "owl", "9223372036854775807")}")
  expect tab.texts(css("nav b")) == ["Night 1"]
  expect tab.address() == "/?night=1"
}

test "the last night links to the one before, and to no next one" {
  set_time_limit(2m)
  tab = open_game("/?night=9223372036854775806")
  expect tab.count(css("a")) == 1 and tab.is_visible("Night 9223372036854775805")
  finish_night(tab, true_labels)
  expect tab.count(css("a")) == 1 and tab.is_visible("Night 9223372036854775805")
}

// The tab resumes night 7, which is where a link to no night would lead.
test "every link, by night and at dawn, opens the night that it names" {
  set_time_limit(2m)
  (number, offered) = each(
    (1, "2 2"),
    (2, "1 3 3"),
    (9_007_199_254_740_992, "9007199254740991 9007199254740993 9007199254740993"),
    (Int.max_value() - 2, "9223372036854775804 9223372036854775806 9223372036854775806"),
    (Int.max_value() - 1, "9223372036854775805"),
  )
  tab = open_game("/?night=7")
  dot(tab, 0, [1])
  tab.visit("/?night={number}")
  finish_night(tab, true_labels)
  var opened = List<Text>()
  for link in [css("nav a:first-child"), css("nav a:last-child"), css("main a")] {
    if tab.count(link) == 0 { continue }
    tab.click(link)
    opened.extend(tab.texts(css("nav b")))
    tab.back()
  }

  expect opened == offered.words().list().map(name => "Night {name}")
  expect opened.size == tab.count(css("a"))
}
