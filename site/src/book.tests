// What the book makes of a finger, which may only be scrolling, and is never quite still.
import random
import test_tabs { BrowserTab, css, wait }

import ./helpers { caption, inventory, name_field, open_on_phone }
import ./session { Session, with_new_moon }

with test_tabs

const first_caption = "Fig. 4. A moon, at a safe distance from its planet."

// This is (195, 609) in the window, on "A planet pulls harder…".
const on_prose = Vector(189.0, 601.0)

fn land(tab: BrowserTab, at: Vector, finger: Int = 1) {
  tab.finger_down(css(".surface"), at.x, at.y, finger: finger)
}

// A finger gets there in eight equal moves.
fn slide(tab: BrowserTab, to: Vector, finger: Int = 1) {
  tab.finger_move(css(".surface"), to.x, to.y, finger: finger)
}

fn swipe(tab: BrowserTab, from: Vector, offset: Vector) {
  land(tab, from)
  slide(tab, from + offset)
  tab.finger_up()
}

fn top_of_paper(tab: BrowserTab) -> F64 { tab.bounding_box(css(".surface")).y }

fn expect_prose_to_stay(tab: BrowserTab) {
  wait(30s)
  expect inventory(tab)[1] == "568 in print, 0 in moons, 0 loose" and caption(tab) == first_caption
}

test "on a phone, a swipe up the prose scrolls the page and picks nothing" {
  set_time_limit(120s)
  tab = open_on_phone(390, 844)
  swipe(tab, on_prose, Vector(0.0, -8.0 * each(10.0, 12.0, 20.0, 25.0, 40.0)))
  expect top_of_paper(tab) < -40.0
  expect_prose_to_stay(tab)
}

test "on a phone, a pinch on the prose picks nothing" {
  set_time_limit(120s)
  tab = open_on_phone(390, 844)
  land(tab, on_prose)
  land(tab, on_prose - Vector(60.0, 0.0), finger: 2)
  slide(tab, on_prose + Vector(170.0, 0.0))
  slide(tab, on_prose - Vector(170.0, 0.0), finger: 2)
  tab.finger_up()
  tab.finger_up(finger: 2)
  expect_prose_to_stay(tab)
}

test "on a phone, a tap picks a sentence, and so does a drag that doesn't scroll" {
  set_time_limit(120s)
  tab = open_on_phone(390, 844)
  land(tab, on_prose)
  top = top_of_paper(tab)
  if each(false, true) { slide(tab, on_prose + Vector(120.0, -20.0)) }
  tab.finger_up()
  wait(30s)
  expect top_of_paper(tab) == top and inventory(tab)[1] == "516 in print, 0 in moons, 52 loose"
}

// The middle of some word, from the corner of a phone's paper.
fn any_word(edit rng: random.Rng) -> Vector {
  slots = World(:moon, paper.tall).stock.sentences[..6].flat_map(it => it.setting.slots)
  slot = slots[rng.below(slots.size)]
  (slot.left + Vector(slot.width / 2.0, 0.0) - paper.tall.top_left) * (378.0 / 760.0)
}

// One pixel sideways, toward the side that has more room.
fn inward(from: Vector) -> Vector {
  Vector(if from.x < 189.0 { 1.0 } else { -1.0 }, 0.0)
}

test "however a finger scrolls, from whichever word and at any speed, it picks nothing" {
  set_time_limit(120s)
  tab = open_on_phone(390, 844)
  var rng = random.new(1)
  for _ in 0..30 {
    from = any_word(edit rng)
    land(tab, from)
    top = top_of_paper(tab)

    // It sets off up or down, whichever way there's room, at a slant. It may then veer sideways.
    reach = (0.2 + 0.8 * rng.float()) * if top < -120.0 { 200.0 } else { -300.0 }
    turn = from + Vector(0.0, reach) + inward(from) * (0.6 * reach.abs() * rng.float())
    slide(tab, turn)
    expect top_of_paper(tab) != top
    if rng.below(2) == 0 { slide(tab, from + inward(from) * 180.0) }
    tab.finger_up()
    wait(300ms)
  }

  expect_prose_to_stay(tab)
}

// Chromium zooms without canceling either finger, if the first had already set off sideways.
test "however two fingers pinch, wherever and whenever the second lands, they pick nothing" {
  set_time_limit(120s)
  tab = open_on_phone(390, 844)
  var rng = random.new(1)
  for (other, second) in [(".surface", Vector(40.0, 780.0)), ("footer", Vector(40.0, 44.0))] {
    for head_start in [0.0, 18.0, 60.0] {
      for is_first_moving in [true, false] {
        from = any_word(edit rng)
        land(tab, from)
        if head_start > 0.0 { slide(tab, from + inward(from) * head_start) }
        tab.finger_down(css(other), second.x, second.y, finger: 2)
        if is_first_moving {
          slide(tab, from + inward(from) * 120.0 - Vector(0.0, 120.0))
        } else {
          tab.finger_move(css(other), second.x + 200.0, second.y, finger: 2)
        }

        tab.finger_up()
        tab.finger_up(finger: 2)
        wait(300ms)
      }
    }
  }

  expect_prose_to_stay(tab)
}

test "on a phone, Show me alone earns the stamp, and scrolling to see it doesn't take it away" {
  set_time_limit(240s)
  tab = open_on_phone(390, 844)
  tab.click("5 Shepherds")
  helpers.show(tab, "pick", 30s)
  for _ in 0..40 {
    if tab.attribute("Show me how to sweep", "aria-disabled") == "true" { break }
    helpers.show(tab, "sweep", 5s)
  }

  wait(30s)
  helpers.show(tab, "blot", 3s)
  expect tab.count(css(".returned")) == 1
  for reach in [-320.0, 200.0, -80.0] {
    land(tab, on_prose)
    top = top_of_paper(tab)
    slide(tab, on_prose + Vector(0.0, reach))
    tab.finger_up()
    wait(2s)
    expect top_of_paper(tab) != top and tab.count(css(".returned")) == 1
  }
}

// Touches the middle of the last moon's label, and slides to each of these offsets from there, a
// tenth of a second apart.
fn Session.touch_label(edit self, offsets: [Vector]) {
  label = @new_moon().body.label.position
  at = @pixel_of(label)
  land(@tab, at)
  @leaf.world.press(label)
  for offset in offsets {
    slide(@tab, at + offset)
    @run(1)
  }

  @tab.finger_up()
  @leaf.world.release()
  @run(2)
}

fn Session.has_fired(self) -> Bool {
  @tab.texts(css(".done")).has("Do not pull the label back and let go.")
}

fn Session.expect_tap_to_name(edit self, offsets: [Vector]) {
  name = spelled(@new_moon().name)
  ticked = @tab.texts(css(".done"))
  @touch_label(offsets)
  expect @has_field() and @tab.value(name_field) == name
  expect @tab.texts(css(".done")) == ticked and not @has_fired()
  @tab.press("escape")
}

test "on a phone, a tap that slips still names a moon, and a real pull fires it" {
  set_time_limit(120s)
  var session = with_new_moon(open_on_phone(390, 844), sheet: paper.tall)
  for slip in [3.0, 6.0, 9.0] { session.expect_tap_to_name([Vector(slip, 0.0)]) }
  session.touch_label([Vector(0.0, -50.0)])
  expect session.has_fired() and not session.has_field()
}

test "on any screen, a finger that wanders within 10 pixels has tapped, and one at 12 has pulled" {
  set_time_limit(240s)
  (width, height) = each((390, 844), (320, 568), (1180, 820))
  shape = if width < height { paper.tall } else { paper.wide }
  var session = with_new_moon(open_on_phone(width, height), sheet: shape), rng = random.new(width)
  session.expect_tap_to_name([Vector(10.0, 0.0), Vector(0.0, -10.0), Vector(-6.0, 8.0)])
  for _ in 0..8 {
    session.expect_tap_to_name(List.filled_by(1 + rng.below(3), _ => {
      Vector.polar(10.0 * rng.float().sqrt(), 7.0 * rng.float())
    }))
  }

  // Once it has strayed, it's a pull wherever it ends.
  session.touch_label([Vector(12.0, 0.0), Vector {}])
  expect not session.has_fired() and not session.has_field()
  session.touch_label([Vector(12.0, 0.0)])
  expect session.has_fired() and not session.has_field()
}
