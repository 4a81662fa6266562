// What the page tests share: ways to play the game, and to read it back.
import test_tabs { BrowserTab, TestColor, css, open_tab, role, wait }
import ./rules/panes { channels, numeral }

// A low frame rate keeps the tests quick.
pub fn open_game(address: Str = "/", browser: Str = "tab") -> BrowserTab {
  tab = open_tab(address, browser: browser)
  tab.set_frame_rate(5)
  tab
}

pub fn inlet(dish: Int, groove: Int) -> Text { css("#inlet-{dish}-{groove}") }

// Dots bottles above a dish from left to right. They're numbered as they are on the page.
pub fn dot(tab: BrowserTab, dish: Int, numbers: [Int]) {
  for groove, number in numbers {
    tab.press("{number}")
    tab.click(inlet(dish, groove))
  }
}

// The dots of all three panes, as in "I: 1 5, IX: - 2". A dash is an empty ring before a dot.
pub fn dots(tab: BrowserTab) -> Text {
  rings = tab.texts(css(".inlet"))
  expect tab.texts(css(".dotted")) == rings.filter(ring => ring != "")

  var trays = List<Text>(), first = 0
  for dish, channel in channels {
    tray = rings[first..first + channel.width]
    first += channel.width
    last = tray.find_last_where(ring => ring != "") else continue
    shown: List<Text> = tray[..last + 1].map(ring => if ring == "" { "-" } else { "{ring}" })
    trays.push("{numeral(dish)}: {shown.join(" ")}")
  }

  trays.join(", ")
}

// On the first night, the bottles hold Ash, Fable, Gloam, Echo, Dusk, Brine, Cinder and Hush.
//   I: Ash and Dusk turn red.
//   II: Fable turns yellow with Ash, and then blue with Echo.
//   III: Gloam and Brine make Pearl, which fizzes with Ash and then turns red with Hush.
pub fn dot_west_pane(tab: BrowserTab) {
  dot(tab, 0, [1, 5])
  dot(tab, 1, [1, 2, 4])
  dot(tab, 2, [8, 1, 6, 3])
}

pub const full_west_pane = "I: 1 5, II: 1 2 4, III: 8 1 6 3"
pub const west_dishes: List<Text> = ["red liquid", "green liquid", "fizzing red Pearl"]

// The outlooks of the west, middle and east panes, with "" where there's none.
pub fn outlooks(tab: BrowserTab) -> List<Text> {
  ["west", "middle", "east"].map(pane => tab.texts(css(".pane-{pane} .outlook")).join(""))
}

pub fn release(tab: BrowserTab, pane: Str) {
  tab.click("Release the {pane} pane")
  wait(6s)
}

// Leaves one way, with the east pane to spare.
pub fn prove_in_two_panes(tab: BrowserTab) {
  dot_west_pane(tab)
  dot(tab, 3, [3, 8, 7])
  dot(tab, 5, [6, 7])
  tab.click("Release the west pane")
  release(tab, "middle")
  expect tab.texts(css(".ways-left")) == ["Only one way to label the shelf is left."]
}

// The color of a pane's drops at a point, which is in the picture's own units.
pub fn drop_color(tab: BrowserTab, pane: Str, x: F64, y: F64) -> TestColor {
  canvas = css(".pane-{pane} canvas.drops")
  scale = tab.bounding_box(canvas).width / 312.0
  tab.color_at(canvas, x * scale, y * scale)
}

pub fn hue(color: TestColor) -> Str {
  if color.a < 200 { return "nothing" }
  match (color.r > 150, color.g > 150, color.b > 150) {
    (true, true, true) => "clear"
    (true, false, false) => "red"
    (true, true, false) => "yellow"
    (false, true, false) => "green"
    (false, false, true) => "blue"
    else => "other"
  }
}

pub fn cat_says(tab: BrowserTab) -> Text { tab.texts(css(".speech [role=status]")).join("") }

pub fn tag(number: Int) -> Text { css("#tag-{number - 1}") }

pub fn tags(tab: BrowserTab) -> List<Text> {
  tab.texts(css("button.tag")).map(text => if text == "?" { "" } else { text.lower_ascii() })
}

pub fn label(tab: BrowserTab, number: Int, name: Str) {
  tab.click(tag(number))
  tab.click(role(:menuitemradio, name))
}

pub const true_labels = ["Ash", "Fable", "Gloam", "Echo", "Dusk", "Brine", "Cinder", "Hush"]

pub fn label_all(tab: BrowserTab, names: [Str]) {
  for i, name in names { label(tab, i + 1, name) }
}

// The squares of the notes that have a mark, in order, as in "1 as Ash: labeled".
pub fn marks(tab: BrowserTab) -> List<Text> {
  tab.screen()
    .split('[')
    .list()
    .filter_map(control => control.cut(']').0.strip_prefix("Bottle "))
    .filter(name => name.ends_with(": labeled") or name.ends_with(": crossed"))
    .map(name => "{name}")
}

// These two are for labels that the page will question.
pub fn hand_in_anyway(tab: BrowserTab) {
  tab.click("Hand in labels (8 of 8)")
  tab.click("Hand them in")
}

pub fn finish_night(tab: BrowserTab, names: [Str]) {
  label_all(tab, names)
  hand_in_anyway(tab)
}

pub fn seals(tab: BrowserTab) -> List<Text> { tab.texts(css(".earned b")) }

pub fn square(number: Int, name: Str) -> Text {
  css(".square[aria-label^='Bottle {number} as {name}']")
}

// Crosses out a square of the notes, or rubs out its cross.
pub fn cross(tab: BrowserTab, number: Int, name: Str) {
  tab.click("Cross out")
  tab.click(square(number, name))
}

// The looks in the open forecast, as in "red liquid 4,320".
pub fn looks(tab: BrowserTab) -> List<Text> { tab.texts(css(".looks label")) }

pub fn choose(tab: BrowserTab, look: Str) { tab.click(css(".looks span", text: look)) }

// The readings in the open dish or forecast, as in "Ash Dusk".
pub fn readings(tab: BrowserTab) -> List<Text> { tab.texts(css(".readings tr:has(.row-link)")) }

pub fn pick(tab: BrowserTab, reading: Str) {
  row = readings(tab).find(reading) else panic("{reading} isn't listed")
  tab.click(css(".readings tbody tr:nth-child({row + 1} of :has(.row-link)) .row-link"))
}

// The reading that's shown as picked, which has to be the one that's rehearsed.
pub fn picked(tab: BrowserTab) -> Text {
  rehearsed = tab.texts(css(".rehearsal span")).join(" ")
  expect tab.texts(css(".readings tr:has([aria-current])")) == [rehearsed]
  rehearsed
}
