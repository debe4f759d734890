// What the book makes of a finger, which may only be scrolling.
import test_tabs { BrowserTab, css, wait }

import ./helpers { caption, inventory, open_on_phone }

with test_tabs

const first_caption = "Fig. 4. A moon, at a safe distance from its planet."

// This is (195, 609) in the window, on "A planet pulls harder…".
const on_prose = Vector(189.0, 601.0)

fn land(tab: BrowserTab, at: Vector, finger: Int = 1) {
  tab.finger_down(css(".surface"), at.x, at.y, finger: finger)
}

// A finger gets there in eight equal moves.
fn slide(tab: BrowserTab, to: Vector, finger: Int = 1) {
  tab.finger_move(css(".surface"), to.x, to.y, finger: finger)
}

fn swipe(tab: BrowserTab, from: Vector, offset: Vector) {
  land(tab, from)
  slide(tab, from + offset)
  tab.finger_up()
}

fn top_of_paper(tab: BrowserTab) -> F64 { tab.bounding_box(css(".surface")).y }

fn expect_prose_to_stay(tab: BrowserTab) {
  wait(30s)
  expect inventory(tab)[1] == "568 in print, 0 in moons, 0 loose" and caption(tab) == first_caption
}

test "on a phone, a swipe up the prose scrolls the page and picks nothing" {
  set_time_limit(120s)
  tab = open_on_phone(390, 844)
  swipe(tab, on_prose, Vector(0.0, -8.0 * each(10.0, 12.0, 20.0, 25.0, 40.0)))
  expect top_of_paper(tab) < -40.0
  expect_prose_to_stay(tab)
}

test "on a phone, a pinch on the prose picks nothing" {
  set_time_limit(120s)
  tab = open_on_phone(390, 844)
  land(tab, on_prose)
  land(tab, on_prose - Vector(60.0, 0.0), finger: 2)
  slide(tab, on_prose + Vector(170.0, 0.0))
  slide(tab, on_prose - Vector(170.0, 0.0), finger: 2)
  tab.finger_up()
  tab.finger_up(finger: 2)
  expect_prose_to_stay(tab)
}

test "on a phone, a tap picks a sentence, and so does a drag that doesn't scroll" {
  set_time_limit(120s)
  tab = open_on_phone(390, 844)
  land(tab, on_prose)
  top = top_of_paper(tab)
  if each(false, true) { slide(tab, on_prose + Vector(120.0, -20.0)) }
  tab.finger_up()
  wait(30s)
  expect top_of_paper(tab) == top and inventory(tab)[1] == "516 in print, 0 in moons, 52 loose"
}
