// Steps that the page tests share.
import test_tabs { BrowserTab, css, open_tab }

// A low frame rate keeps the tests quick.
pub fn open_game(address: Str = "/") -> BrowserTab {
  tab = open_tab(address)
  tab.set_frame_rate(5)
  tab
}

pub fn inlet(dish: Int, groove: Int) -> Text { css("#inlet-{dish}-{groove}") }

// Dots bottles above a dish from left to right. They're numbered as they are on the page.
pub fn dot(tab: BrowserTab, dish: Int, numbers: [Int]) {
  for groove, number in numbers {
    tab.click("Bottle {number}")
    tab.click(inlet(dish, groove))
  }
}
