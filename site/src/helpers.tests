import test_tabs { BrowserTab, css, open_blank_tab, wait }

pub const name_field = "The moon’s name"

// In a window of this size, a pixel is one unit of the paper, and the planet is at (950, 405).
// The page's turning animation is off, since it would skew the pointer's place for a moment.
pub fn open_book() -> BrowserTab {
  tab = open_blank_tab()
  tab.resize(1456, 956)
  tab.set_frame_rate(10)
  tab.set_reduced_motion(true)
  tab.visit("/")
  wait(200ms)
  tab
}

pub fn open_on_phone(width: Int = 392, height: Int = 800) -> BrowserTab {
  tab = open_blank_tab()
  tab.add_touch_screen()
  tab.resize(width, height)
  tab.set_frame_rate(10)
  tab.set_reduced_motion(true)
  tab.visit("/")
  wait(1s)
  tab
}

pub fn caption(tab: BrowserTab) -> Text { tab.texts(css(".caption p")).join("") }
pub fn inventory(tab: BrowserTab) -> List<Text> { tab.texts(css(".inventory dd")) }

pub fn show(tab: BrowserTab, gesture: Str, then_wait: Duration) {
  tab.press_in("Show me how to {gesture}", "enter")
  wait(then_wait)
}
