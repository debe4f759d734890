import test_tabs { BoundingBox, BrowserTab, css, wait }

import ./helpers { caption, inventory, name_field, open_book, open_on_phone, show }

with test_tabs

fn hold(tab: BrowserTab, from: (F64, F64), to: (F64, F64)) {
  tab.point_at(css(".surface"), from.0, from.1)
  tab.pointer_down()
  tab.point_at(css(".surface"), to.0, to.1)
  wait(300ms)
}

fn pull_label(tab: BrowserTab) { hold(tab, (1245.0, 157.0), (1320.0, 100.0)) }

fn has_ink(tab: BrowserTab, x: F64, y: F64) -> Bool { tab.color_at(css(".scene"), x, y).a > 0 }

// A sentence's ghost is at most a fifth as strong as print.
fn has_print(tab: BrowserTab, x: F64, y: F64) -> Bool { tab.color_at(css(".scene"), x, y).a > 51 }

fn is_moon_at_home(tab: BrowserTab) -> Bool {
  has_ink(tab, 1130.0, 210.0) and has_ink(tab, 1170.0, 260.0)
}

test "pulling the label back and letting go sends the moon away" {
  set_time_limit(120s)
  tab = open_book()
  expect is_moon_at_home(tab)
  pull_label(tab)
  expect has_ink(tab, 1320.0, 100.0)
  tab.pointer_up()
  wait(2s)
  expect not is_moon_at_home(tab) and not has_ink(tab, 1320.0, 100.0)
}

test "Escape lets go of the label without firing" {
  set_time_limit(120s)
  tab = open_book()
  pull_label(tab)
  tab.press("escape")
  tab.pointer_up()
  wait(3s)
  expect is_moon_at_home(tab)
}

test "the caption and the inventory follow the damage" {
  set_time_limit(120s)
  tab = open_book()
  expect caption(tab) == "Fig. 4. A moon, at a safe distance from its planet."
  expect inventory(tab) == ["900 in moons, 0 loose", "568 in print, 0 in moons, 0 loose", "0"]
  pull_label(tab)
  tab.pointer_up()
  wait(8s)
  expect caption(tab) == "Fig. 4. The pupil has been careless."
  expect inventory(tab) == ["0 in moons, 900 loose", "564 in print, 0 in moons, 4 loose", "0"]
}

test "the example in README.md runs as it's shown" {
  set_time_limit(240s)
  tab = open_book()
  tab.click("Show me how to pull")
  wait(2m)
  expect caption(tab) == "Fig. 4. For a full explanation, see the ring."
  expect tab.texts(css(".inventory dt")) == ["Ice", "Letters", "Lost"]
  expect inventory(tab) == ["0 in moons, 900 loose", "0 in print, 0 in moons, 568 loose", "0"]
}

test "the exercises can be done from the keyboard, and are ticked" {
  set_time_limit(120s)
  tab = open_book()
  expect tab.attribute("Show me how to sweep", "aria-disabled") == "true"
  tab.press_in("Show me how to pull", "enter")
  tab.press("enter")
  wait(7s)
  expect tab.texts(css(".done")) == ["Do not pull the label back and let go."]
  expect inventory(tab)[0] == "0 in moons, 900 loose"
  tab.press_in("Show me how to sweep", "enter")
  wait(3s)
  expect tab.count(css(".done")) == 2
  expect not inventory(tab)[0].starts_with("0 in moons") and inventory(tab)[2] == "0"
}

test "touching the page takes over from a demonstration" {
  set_time_limit(120s)
  tab = open_book()
  tab.click("Show me how to pull")
  wait(500ms)
  hold(tab, (700.0, 700.0), (710.0, 700.0))
  tab.pointer_up()
  wait(3s)
  expect is_moon_at_home(tab) and tab.count(css(".done")) == 0
}

test "a page stays as it was left, until a fresh copy is fetched" {
  set_time_limit(120s)
  tab = open_book()
  pull_label(tab)
  tab.pointer_up()
  wait(5s)
  tab.click("5 Shepherds")
  wait(1s)
  expect caption(tab) == "Fig. 5. Two shepherd moons, with nothing to do."
  expect inventory(tab)[0] == "900 in moons, 0 loose" and is_moon_at_home(tab)
  tab.click("4 The Moon")
  tab.click("4 The Moon")
  expect inventory(tab)[0] == "0 in moons, 900 loose"
  tab.click("Fresh copy")
  wait(200ms)
  expect caption(tab) == "Fig. 4. A moon, at a safe distance from its planet."
  expect is_moon_at_home(tab) and tab.count(css(".done")) == 0
}

test "the sound can be turned off" {
  set_time_limit(120s)
  tab = open_book()
  expect tab.attribute("Sound", "aria-pressed") == "true"
  tab.click("Sound")
  expect tab.attribute("Sound", "aria-pressed") == "false"
}

test "a sentence that's clicked leaves the paragraph, and all of its letters reach the ring" {
  set_time_limit(120s)
  tab = open_book()

  // The last line is the end of "Nor is it attached in any way to this paragraph."
  places = [92.0, 95.0, 98.0, 101.0, 104.0, 107.0]
  expect places.any(x => has_print(tab, x, 558.0))
  hold(tab, (150.0, 558.0), (150.0, 558.0))
  tab.pointer_up()
  wait(5s)

  // By now it trails across the margin between the prose and the figure.
  expect List.filled_by(100, i => 420.0 + 2.0 * F64(i)).any(y => has_ink(tab, 560.0, y))
  wait(12s)
  expect not places.any(x => has_print(tab, x, 558.0))
  expect inventory(tab) == ["900 in moons, 0 loose", "529 in print, 0 in moons, 39 loose", "0"]
}

// This is on "A planet pulls harder…".
const on_third_sentence = (200.0, 290.0)

fn drag_third_sentence(tab: BrowserTab, distance: F64) {
  hold(tab, on_third_sentence, (on_third_sentence.0 + distance, on_third_sentence.1))
}

test "a sentence that the mouse has dragged only 30 stays in place after Escape" {
  set_time_limit(120s)
  tab = open_book()
  drag_third_sentence(tab, 30.0)
  tab.press("escape")
  tab.pointer_up()
  wait(30s)
  expect caption(tab) == "Fig. 4. A moon, at a safe distance from its planet."
  expect inventory(tab)[1] == "568 in print, 0 in moons, 0 loose"
}

test "a sentence that the mouse has dragged 50 is already loose, and Escape doesn't pluck it" {
  set_time_limit(120s)
  tab = open_book()
  drag_third_sentence(tab, 50.0)
  wait(1s)
  expect caption(tab) == "Fig. 4. The pupil will stop picking at the text."
  tab.press("escape")
  tab.pointer_up()
  wait(30s)
  expect inventory(tab)[1] == "516 in print, 0 in moons, 52 loose" and tab.count(css(".done")) == 0
}

// The crayon's words cross this line, to the left of the label, where nothing else is drawn.
fn has_dare(tab: BrowserTab) -> Bool {
  List.filled_by(60, i => 1050.0 + F64(i)).any(x => has_ink(tab, x, 121.0))
}

test "the crayon's dare shows only on an untried Figure 4, and not while the mouse is down" {
  set_time_limit(120s)
  tab = open_book()
  expect has_dare(tab)
  hold(tab, (700.0, 700.0), (700.0, 700.0))
  expect not has_dare(tab)
  tab.pointer_up()
  wait(200ms)
  expect has_dare(tab)

  drag_third_sentence(tab, 0.0)
  tab.pointer_up()
  wait(200ms)
  expect not has_dare(tab)
  tab.click("Fresh copy")
  wait(200ms)
  expect has_dare(tab)
  tab.click("5 Shepherds")
  wait(200ms)
  expect is_moon_at_home(tab) and not has_dare(tab)
}

// On the usual phone a pixel is two units of the paper, and the label is at (337, 136).
fn pull_label_by_touch(tab: BrowserTab) {
  tab.finger_down(css(".surface"), 337.0, 136.0)
  tab.finger_move(css(".surface"), 370.0, 105.0)
  wait(300ms)
}

test "on a phone the page fits, and a second finger doesn't spoil a pull" {
  set_time_limit(120s)
  tab = open_on_phone()
  expect not tab.overflows_horizontally(css("html"))
  pull_label_by_touch(tab)
  tab.finger_down(css(".surface"), 60.0, 380.0, finger: 2)
  tab.finger_move(css(".surface"), 80.0, 380.0, finger: 2)
  tab.finger_up(finger: 2)
  wait(1s)
  expect caption(tab) == "Fig. 4. The pupil will kindly let go of that."
  tab.finger_up()
  wait(4s)
  expect inventory(tab)[0] == "0 in moons, 900 loose"
}

test "on a phone 390 pixels wide, loose letters are in type of at least 11 pixels" {
  set_time_limit(120s)
  tab = open_on_phone()
  tab.resize(390, 844)
  wait(200ms)
  zoom = tab.bounding_box(css(".scene")).width / paper.tall.size.x
  expect tab.count(css(".tall")) == 1 and paper.tall.loose_size * zoom >= 11.0
}

test "a canceled touch doesn't fire, and turning the phone loses nothing" {
  set_time_limit(120s)
  tab = open_on_phone()
  pull_label_by_touch(tab)
  tab.cancel_touch()
  wait(4s)
  expect inventory(tab)[0] == "900 in moons, 0 loose"
  pull_label_by_touch(tab)
  tab.finger_up()
  wait(5s)
  tab.resize(800, 392)
  wait(3s)
  expect not tab.overflows_horizontally(css("html")) and tab.count(css(".tall")) == 0
  expect inventory(tab) == ["0 in moons, 900 loose", "564 in print, 0 in moons, 4 loose", "0"]
}

test "every page opens with its own title, which fits its column" {
  set_time_limit(120s)
  tab = open_book()
  for (name, title) in [
    ("5 Shepherds", "Do Not Feed the Flock"), ("6 Scale", "Do Not Fling the Staff"),
    ("7 Music", "Do Not Play the Rings"), ("8 Twins", "Do Not Tease the Twins"),
  ] {
    tab.click(name)
    wait(200ms)
    expect tab.texts(css("h1")) == [title] and not tab.overflows_horizontally(css("h1"))
  }
}

// Whether there's ink on a line out from the planet, between these distances from its middle.
fn has_ink_along(tab: BrowserTab, heading: (F64, F64), from: Int, to: Int) -> Bool {
  for radius in from..to by 2 {
    (x, y) = (950.0 + heading.0 * F64(radius), 405.0 + heading.1 * F64(radius))
    if has_ink(tab, x, y) { return true }
  }

  false
}

test "the ring is drawn on every side of the planet, and only inside the circle" {
  set_time_limit(120s)
  tab = open_book()
  expect not has_ink_along(tab, (0.0, 1.0), 64, 190)
  pull_label(tab)
  tab.pointer_up()
  wait(10s)
  for heading in [(1.0, 0.0), (0.0, 1.0), (-1.0, 0.0), (0.0, -1.0)] {
    expect has_ink_along(tab, heading, 64, 190)
  }

  expect not has_ink_along(tab, (0.0, 1.0), 200, 260)
}

test "the professor can be flung by his label" {
  set_time_limit(120s)
  tab = open_book()
  tab.click("6 Scale")
  wait(200ms)
  expect has_ink(tab, 1208.0, 660.0)
  hold(tab, (1060.0, 697.0), (1140.0, 760.0))
  tab.pointer_up()
  wait(3s)
  expect not has_ink(tab, 1208.0, 660.0)
  expect caption(tab) == "Fig. 6. The Professor is no longer to scale."
}

test "random clicks and keys break nothing, and lose nothing" {
  set_time_limit(120s)
  tab = open_book()
  tab.run_random_steps(40)
  expect inventory(tab)[2] == "0"
}

test "a Show me that has nothing to show doesn't leave the moon stuck in the hand" {
  set_time_limit(120s)
  tab = open_book()
  pull_label(tab)
  tab.press_in("Show me how to sweep", "enter")
  tab.pointer_up()
  wait(5s)
  expect inventory(tab)[0] == "0 in moons, 900 loose"
}

test "a new moon can be swept together from the keyboard in Figure 7" {
  set_time_limit(120s)
  tab = open_book()
  tab.click("7 Music")
  tab.press_in("Show me how to pull", "enter")
  wait(7s)
  expect inventory(tab)[0] == "0 in moons, 900 loose"
  tab.press_in("Show me how to sweep", "enter")
  wait(3s)
  expect not inventory(tab)[0].starts_with("0 in moons")
}

test "on every page, Tab reaches a button for each gesture that works there" {
  set_time_limit(120s)
  tab = open_book()
  for lesson in Lesson.all {
    tab.click("{lesson.figure} {lesson.topic}")
    wanted = Exercise.all.filter(it => match it {
      :fling => lesson == :professor
      :play => lesson == :gramophone
      else => true
    })

    expect tab.count(css(".exercises button")) == wanted.size + 1
    tab.focus("Show me how to {exercise.set_for(lesson)[0].name}")
    var reached = List<Exercise>()
    for _ in wanted {
      reached += wanted.filter(it => tab.is_focused("Show me how to {it.name}"))
      tab.press("tab")
    }

    expect reached.sorted_by(it => Int(it)) == wanted
    expect tab.is_focused("Name a moon") and tab.texts(css(".others button")).last() == "name"
  }
}

// This goes twice right round the ring, which is quicker than several of Show me's sweeps.
fn sweep_thoroughly(tab: BrowserTab) {
  for step in 0..=26 {
    (radius, angle) = (80.0 + 4.0 * F64(step), 0.5 * F64(step))
    tab.point_at(css(".surface"), 950.0 + radius * angle.cos(), 405.0 - radius * angle.sin())
    if step == 0 { tab.pointer_down() }
    wait(100ms)
  }

  tab.pointer_up()
  wait(2s)
}

// The stamp goes in the same place on every figure, so Figure 4's stands for them all.
fn expect_buttons_clear_of_stamp(tab: BrowserTab) {
  for (width, height) in [(390, 844), (844, 390), (1456, 956)] {
    tab.resize(width, height)
    wait(200ms)
    stamp = place_on_leaf(tab, tab.bounding_box(css(".returned")))
    for lesson in reverse Lesson.all {
      tab.click("{lesson.figure} {lesson.topic}")
      tab.focus("Name a moon")
      tab.press("shift+tab")
      boxes = tab.bounding_boxes(css(".exercises li, .others"))
      (leaf, footer) = (tab.bounding_box(css(".leaf")), tab.bounding_box(css("footer")))
      for box in boxes {
        expect not place_on_leaf(tab, box).overlaps(stamp) and not box.overlaps(footer)
        expect box.x >= leaf.x and box.y + box.height <= leaf.y + leaf.height
      }
    }
  }
}

fn place_on_leaf(tab: BrowserTab, box: BoundingBox) -> BoundingBox {
  leaf = tab.bounding_box(css(".leaf"))
  BoundingBox { ..box, x: box.x - leaf.x, y: box.y - leaf.y }
}

test "an eaten sentence can be reprinted bit by bit, until the page is stamped" {
  set_time_limit(240s)
  tab = open_book()
  show(tab, "pick", 24s)
  expect tab.attribute("Show me how to blot", "aria-disabled") == "true"
  show(tab, "sweep", 6s)
  show(tab, "blot", 3s)
  expect tab.texts(css(".done")).last() == "Do not blot the text with a moon."
  expect tab.texts(css(".inventory dt")) == ["Ice", "Letters", "Lost", "Misprints"]
  expect caption(tab).starts_with("Fig. 4. Erratum: “") and tab.count(css(".returned")) == 0

  for _ in 0..12 {
    if tab.count(css(".returned")) == 1 { break }
    if not inventory(tab)[1].ends_with(" 0 loose") { sweep_thoroughly(tab) }
    show(tab, "blot", 2s)
  }

  [_, letters, lost, misprints] = inventory(tab) else panic("there should be misprints")
  expect letters == "568 in print, 0 in moons, 0 loose" and lost == "0"
  expect tab.texts(css(".returned > *")) == ["RETURNED", "{misprints} misprints"]
  expect_buttons_clear_of_stamp(tab)
  show(tab, "pick", 2s)
  expect tab.count(css(".returned")) == 0 and inventory(tab)[3] == misprints
  wait(20s)
  expect inventory(tab) == ["900 in moons, 0 loose", "529 in print, 0 in moons, 39 loose", "0"]
}

test "a page that's reprinted without a fault is stamped, grudgingly" {
  set_time_limit(240s)
  tab = open_book()
  show(tab, "pick", 30s)
  for _ in 0..40 {
    if tab.attribute("Show me how to sweep", "aria-disabled") == "true" { break }
    show(tab, "sweep", 5s)
  }

  wait(60s)
  show(tab, "blot", 3s)
  expect tab.texts(css(".returned > *")) == ["RETURNED", "0 misprints", "It will have to do."]
  expect tab.texts(css(".inventory dt")) == ["Ice", "Letters", "Lost"]
  expect caption(tab) == "Fig. 4. No fault can be found. The search continues."
}

test "on a fresh page there's nothing to name" {
  set_time_limit(120s)
  tab = open_book()
  expect tab.attribute("Name a moon", "aria-disabled") == "true"
  tab.press_in("Name a moon", "enter")
  wait(200ms)
  expect tab.count(css("input")) == 0 and tab.is_focused("Name a moon")
}

test "the keyboard alone can name a moon, and the focus comes back however the field closes" {
  set_time_limit(300s)
  tab = open_book()
  show(tab, "pull", 100s)
  show(tab, "sweep", 8s)
  for _ in 0..3 { tab.press("tab") }
  expect tab.is_focused("Name a moon") and tab.attribute("Name a moon", "aria-disabled") == "false"
  for key in ["enter", "N", "e", "d"] {
    tab.press(key)
    wait(200ms)
  }

  tab.press("enter")
  wait(2s)
  expect tab.count(css("input")) == 0 and tab.is_focused("Name a moon")
  expect caption(tab).lower_ascii().contains("“ned”") and inventory(tab)[2] == "0"

  tab.press("space")
  tab.type(name_field, "Dora")
  tab.press_in("Name a moon", "enter")
  expect tab.is_focused(name_field) and tab.value(name_field).lower_ascii() == "ned"
  tab.press("escape")
  expect tab.count(css("input")) == 0 and tab.is_focused("Name a moon")

  // A press elsewhere takes the focus for itself.
  tab.press("enter")
  tab.click("Sound")
  expect tab.count(css("input")) == 0 and tab.is_focused("Sound")

  // The field doesn't disturb Show me, which fires the moon into the tide.
  show(tab, "pull", 200ms)
  tab.press_in("Name a moon", "enter")
  tab.press("escape")
  tab.press("enter")
  expect tab.is_focused(name_field)
  wait(2s)
  expect tab.count(css("input")) == 0 and tab.is_focused("Name a moon")
}

test "the field keeps what was typed when Tab leaves it, and when the paper changes" {
  set_time_limit(300s)
  tab = open_book()
  show(tab, "pull", 100s)
  show(tab, "sweep", 30s)
  tab.press_in("Name a moon", "enter")
  tab.type(name_field, "Ned")
  tab.press("tab")
  wait(200ms)
  expect tab.count(css("input")) == 1 and not tab.is_focused(name_field)
  tab.resize(390, 844)
  wait(200ms)
  expect tab.count(css(".tall")) == 1 and tab.value(name_field) == "Ned"
  tab.press_in(name_field, "enter")
  wait(2s)
  expect caption(tab) == "Fig. 4. “Ned”. The Observatory was not consulted."
}
