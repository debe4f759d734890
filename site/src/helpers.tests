import test_tabs { BrowserTab, open_blank_tab, wait }

pub const name_field = "The moon’s name"

// In a window of this size, a pixel is one unit of the paper, and the planet is at (950, 405).
// The page's turning animation is off, since it would skew the pointer's place for a moment.
pub fn open_book() -> BrowserTab {
  tab = open_blank_tab()
  tab.resize(1456, 956)
  tab.set_frame_rate(10)
  tab.set_reduced_motion(true)
  tab.visit("/")
  wait(200ms)
  tab
}
