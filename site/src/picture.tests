// The scene's claims stop at the pen. These tests look for the ink itself, in the places where a
// Session's simulation says that things are.
import test_tabs { TestColor, css, wait }

import ./helpers { caption, inventory, name_field, open_book }
import ./rules/body { half_label, label_size }
import ./rules/lesson { Lesson }
import ./rules/matter { spelled }
import ./rules/paper
import ./rules/show_me
import ./rules/typeset { letter_width, word_width }
import ./rules/vector { Vector }
import ./session { Session, with_new_moon }

with test_tabs

const cream = TestColor { r: 244, g: 234, b: 210 }
const half_teal = TestColor { r: 88, g: 170, b: 166 }
const pale_teal = TestColor { r: 143, g: 208, b: 200 }
const black = TestColor { r: 34, g: 48, b: 46 }
const pale_orange = TestColor { r: 255, g: 184, b: 119 }
const deep_orange = TestColor { r: 196, g: 74, b: 8 }

fn Session.pull_label(edit self) { @stroke([Vector(295.0, -248.0), Vector(370.0, -305.0)]) }

// Whether a pixel within `reach` of a place is mostly this ink.
fn Session.has_ink(self, ink: TestColor, place: Vector, reach: Int = 0) -> Bool {
  pixel = @pixel_of(place)
  offsets = List.filled_by(2 * reach + 1, i => i - reach).sorted_by(it => it.abs())
  for y in offsets {
    for x in offsets {
      seen = @tab.color_at(css(".scene"), pixel.x.floor() + F64(x), pixel.y.floor() + F64(y))
      error = (seen.r - ink.r).abs() + (seen.g - ink.g).abs() + (seen.b - ink.b).abs()

      // Thin black strokes blend with the cream that they're printed on.
      if seen.a > 100 and error < if ink == black { 200 } else { 30 } { return true }
    }
  }

  false
}

// A moon is cream, with its craters and its shadow printed over that.
fn Session.has_moon_at(self, place: Vector) -> Bool {
  @has_ink(cream, place, reach: 2) or @has_ink(half_teal, place, reach: 2)
}

test "a stretching moon is drawn where its grains are, and then so are its ring and its label" {
  set_time_limit(120s)
  var session = Session(open_book())
  session.pull_label()
  for _ in 0..3 {
    session.run(10)
    moon = session.leaf.world.stock.moons[0]
    expect moon.tide is not none
    poses = moon.poses()
    for i in 0..900 by 30 { expect session.has_moon_at(poses[i].position) }
  }

  session.run(4)
  [tag] = session.leaf.world.stock.tags else panic("the label should be on its way in")
  expect session.has_ink(black, tag.orbit.position(), reach: 6)
  session.run(30)
  large = session.leaf.world.stock.ring.fragments.filter(it => it.matter == :ice and it.whim > 0.95)
  expect large.size > 20
  for grain in large {
    expect session.has_ink(cream, grain.orbit.position(), reach: 1)
  }
}

test "each letter of a sentence is drawn as it slides, as it trails, and in the ring" {
  set_time_limit(120s)
  var session = Session(open_book())
  session.pick_last_sentence()
  for frames in [20, 60] {
    session.run(frames)
    sentence = session.leaf.world.stock.sentences.last() else panic("the page has prose")
    expect sentence.letter_count() == 39
    for word in 0..sentence.words.size {
      for pose in sentence.poses(word) {
        // The sky begins 362 to the left of the planet.
        ink = if pose.position.x > -362.0 { cream } else { black }
        expect session.has_ink(ink, pose.position, reach: 6)
      }
    }
  }

  session.run(120)
  loose = session.leaf.world.stock.ring.fragments
  expect loose.size == 39
  for letter in loose {
    expect session.has_ink(pale_orange, letter.orbit.position(), reach: 5)
  }
}

test "a moon that's swept together is drawn, with its letters and its label" {
  set_time_limit(120s)
  var session = Session(open_book())
  session.pull_label()
  session.run(250)
  session.sweep()
  session.run(60)
  moon =
    session.leaf.world.stock.moons.max_by(it => it.grains.size) else panic("there should be a moon")
  expect moon.body.home is none and moon.name.size >= 4 and moon.letter_count() > 0
  expect session.has_ink(black, moon.body.label.position, reach: 6)
  for i, pose in moon.poses() {
    match moon.grains[i].matter {
      :ice => if i % 10 == 0 { expect session.has_moon_at(pose.position) }
      :letter(_) => expect session.has_ink(black, pose.position, reach: 5)
    }
  }
}

test "a moon that's nothing but its label is drawn with a body" {
  set_time_limit(120s)
  var session = Session(open_book())
  session.pick_last_sentence()
  session.run(200)
  session.sweep()
  session.run(20)
  moon = session.leaf.world.stock.moons.first_where(it => it.grains.is_empty())
    else panic("a few letters should have clumped")
  for turn in 0..6 {
    expect session.has_moon_at(moon.body.position + Vector.polar(8.0, F64(turn)))
  }
}

test "the later figures show their loose ice and letters too" {
  set_time_limit(120s)
  lesson = each(Lesson.shepherds, Lesson.professor, Lesson.gramophone, Lesson.twins)
  var session = Session(open_book(), lesson: lesson)
  session.tab.click("{lesson.figure} {lesson.topic}")
  session.run(1)
  session.pull_label()
  session.run(90)

  loose = session.leaf.world.stock.ring.fragments
  large = loose.filter(it => it.matter == :ice and it.whim > 0.95)
  letters = loose.filter(it => it.matter == :letter('o'))
  expect large.size > 20 and letters.size == 2

  // A thread or a puff of smoke may be in front of a few grains.
  ink = if lesson == :shepherds { pale_teal } else { cream }
  expect large.count(it => not session.has_ink(ink, it.orbit.position(), reach: 1)) <= 2
  for letter in letters {
    expect session.has_ink(pale_orange, letter.orbit.position(), reach: 5)
  }
}

// How much ink each pixel has, on two lines through the end of the last sentence.
fn Session.scan_last_line(self) -> List<Int> {
  List.filled_by(400, i => {
    @tab.color_at(css(".scene"), F64(84 + i / 2), if i % 2 == 0 { 556.0 } else { 560.0 }).a
  })
}

test "a letter that has come loose has the shape that it was printed with" {
  set_time_limit(120s)
  var session = Session(open_book())
  printed = session.scan_last_line()

  // It's drawn as loose letters at once, and doesn't move until its thread is cast.
  session.pick_last_sentence()
  session.run(2)
  expect not session.leaf.world.stock.sentences.all(it => it.is_in_place())
  loose = session.scan_last_line()
  shared = List.filled_by(printed.size, i => min(printed[i], loose[i])).sum()

  // Stamps are a little blurred, so the right letters share 76% of their ink. Wrong ones share 45%.
  expect 100 * shared > 62 * max(printed.sum(), loose.sum())
}

// How many pixels have the ghost's pale brown, on either canvas, along a line of the prose.
fn Session.count_ghostly(self, line: Int, from: Int, to: Int) -> Int {
  y = (210.0 + 26.8 * F64(line)).round()
  List.filled_by(to - from, i => F64(from + i)).count(x => {
    ink = @tab.color_at(css(".scene"), x, y)
    is_ghost_ink = 40 < ink.a < 60 and (ink.r - 140).abs() < 10 and (ink.b - 55).abs() < 10
    is_ghost_ink or @tab.color_at(css(".backdrop"), x, y).b < 184
  })
}

test "a sentence's ghost shows where it has left, and not through its sliding words" {
  set_time_limit(120s)
  session = Session(open_book())
  session.tab.click("Show me how to pull")
  wait(10500ms)

  // It has left the start of its first line, and is sliding along the second.
  expect session.count_ghostly(0, 112, 272) > 10
  expect session.count_ghostly(1, 84, 244) == 0
  session.tab.click("Fresh copy")
  wait(200ms)
  expect session.count_ghostly(0, 112, 272) == 0
}

// The last sentence has been eaten, and a moon with some of its letters is held over the column.
fn about_to_blot() -> Session {
  var session = with_new_moon(open_book())
  route =
    show_me.first_plan(:blot, session.leaf.world) else panic("a moon should have some letters")
  session.hold(route.map(it => Vector(it.x.round(), it.y.round())))
  session.run(3)
  session
}

fn Session.alpha_at(self, place: Vector) -> Int {
  pixel = @pixel_of(place)
  @tab.color_at(css(".scene"), pixel.x.floor(), pixel.y.floor()).a
}

// The marks reach a little above the tallest letters.
fn Session.marked_words(self) -> List<Text> {
  slots = @leaf.world.stock.sentences.last()?.setting.slots else []
  slots.filter(it => @alpha_at(it.left + Vector(3.0, -9.5)) > 50).map(it => it.word)
}

fn Session.has_aim(self) -> Bool {
  moon =
    @leaf.world.stock.moons.first_where(it => it.body.hold is not none) else panic("one is held")
  launch = moon.body.launch() else panic("it has been pulled")
  tip = moon.body.position + launch.with_length(moon.radius() + 8.0) + launch * 0.14
  @has_ink(pale_orange, tip, reach: 4)
}

test "a moon over the column marks the words that it would fill, in place of its aim" {
  set_time_limit(120s)
  var session = about_to_blot()
  marked = session.leaf.world.marked_slots().map(it => it.word)
  expect 2 < marked.size < 10 and session.marked_words() == marked and not session.has_aim()

  // This is below the last line.
  session.point_at(Vector(-641.0, 200.0))
  session.leaf.world.drag(Vector(-641.0, 200.0))
  session.run(3)
  expect session.marked_words().is_empty() and session.has_aim()
}

test "Escape prints nothing" {
  set_time_limit(120s)
  session = about_to_blot()
  before = inventory(session.tab)
  session.tab.press("escape")
  session.tab.pointer_up()
  wait(2s)
  expect inventory(session.tab) == before and session.marked_words().is_empty()
}

// Whether each letter of the last sentence is drawn where it is, in black or orange as it should
// be.
fn Session.shows_reprint(self) -> Bool {
  sentence = @leaf.world.stock.sentences.last() else panic("the page has prose")
  for word in 0..sentence.words.size {
    for i, pose in sentence.poses(word) {
      ink = if sentence.is_stand_in(word, i) { deep_orange } else { black }
      if not @has_ink(ink, pose.position, reach: 5) { return false }
    }
  }

  true
}

test "a reprint is drawn with its stand-ins in orange, as it hops, in place, and as it slides out" {
  set_time_limit(120s)
  var session = about_to_blot()
  session.let_go()
  session.run(6)
  expect session.shows_reprint()
  session.run(24)
  sentence = copy (session.leaf.world.stock.sentences.last() else panic("the page has prose"))
  expect sentence.words.any(
    word => word.size > 0 and not sentence.setting.slots.any(it => it.word.bytes == word)
  )
  expect session.shows_reprint()
  first = sentence.setting.slots[0].left
  session.stroke([Vector(first.x.round() + 5.0, first.y.round())])
  session.run(15)
  expect session.leaf.world.stock.sentences.last()?.is_in_place() == false
    and session.shows_reprint()
}

fn Session.click_label(edit self) { @stroke([@new_moon().body.label.position]) }

fn Session.enter_name(edit self, typed: Str) {
  @tab.type(name_field, typed)
  @tab.press("enter")
  @leaf.world.finish_naming(typed)
}

// A place on the new moon's label, measured from its middle.
fn Session.on_label(self, x: F64) -> Vector {
  body = @new_moon().body
  body.label.position + Vector.polar(x, body.label_tilt())
}

test "a click on a new moon's label opens a field, and Enter puts the name on the label" {
  set_time_limit(120s)
  var session = with_new_moon(open_book())
  session.click_label()
  expect session.tab.is_focused(name_field) and session.tab.value(name_field) == "soaN"

  // The page keeps moving, the field keeps up, and the first key replaces the old name.
  opened_at = session.tab.bounding_box(name_field)
  session.run(10)
  expect session.tab.bounding_box(name_field).y < opened_at.y - 50.0
  session.tab.press("x")
  expect session.tab.value(name_field) == "x"

  session.enter_name("Party hats!")
  session.run(12)
  expect not session.has_field()
  expect caption(session.tab) == "Fig. 4. “partyhat”. The Observatory was not consulted."
  expect inventory(session.tab)
    == ["900 in moons, 0 loose", "537 in print, 11 in moons, 20 loose", "0"]

  // Each letter is drawn, and there's bare label between the last and the frame, at both ends.
  name = session.new_moon().name
  var x = -word_width(name, label_size) / 2.0
  for end in [x - 4.0, 4.0 - x] { expect session.has_ink(cream, session.on_label(end)) }
  for letter in name {
    width = letter_width(letter, label_size)
    expect session.has_ink(black, session.on_label(x + width / 2.0), reach: 5)
    x += width
  }

  label = session.on_label(half_label(name).x - 14.0)
  session.stroke([label, label + session.new_moon().body.position.with_length(90.0)])
  expect not session.has_field()
  session.run(90)
  expect inventory(session.tab)[1].ends_with("0 in moons, 39 loose")
}

test "Escape, a press elsewhere, a turn of the page or a fresh copy closes the field" {
  set_time_limit(120s)
  var session = with_new_moon(open_book())
  session.click_label()
  session.enter_name("Sam")
  before = inventory(session.tab)
  for way in ["escape", "escape elsewhere", "prose", "button", "turn", "fresh copy"] {
    session.click_label()
    expect session.tab.value(name_field) == "sa"
    session.tab.type(name_field, "Dora")
    session.tab.click(name_field)
    expect session.has_field()
    match way {
      "escape" => session.tab.press("escape")
      "escape elsewhere" => session.tab.press_in("Sound", "escape")
      "prose" => {
        session.point_at(Vector(-800.0, -170.0))
        session.tab.pointer_down()
        session.tab.pointer_up()
      }
      "button" => session.tab.click("Sound")
      "turn" => {
        session.tab.press_in("4 The Moon", "right")
        expect not session.has_field() and caption(session.tab).starts_with("Fig. 5.")
        session.tab.press("left")
      }
      else => session.tab.press_in("Fresh copy", "enter")
    }

    session.leaf.world.close_field()
    session.run(1)
    expect not session.has_field()
    if way == "turn" { expect inventory(session.tab) == before }
  }
}

test "the press that closes the field picks no sentence loose" {
  set_time_limit(120s)
  var session = with_new_moon(open_book())
  session.click_label()
  session.point_at(Vector(-800.0, -170.0))
  session.tab.pointer_down()
  session.tab.pointer_up()
  wait(20s)
  expect not session.has_field()
  expect inventory(session.tab)[1] == "533 in print, 15 in moons, 20 loose"
}

test "a click on the printed moon's label, or the Professor's, opens no field" {
  set_time_limit(120s)
  var session = Session(open_book(), lesson: :professor)
  session.tab.click("6 Scale")
  session.run(1)
  for label in [Vector(295.0, -248.0), Vector(110.0, 292.0)] {
    expect session.leaf.world.target_at(label) is :moon(0, :label) | :apparatus
    session.stroke([label])
    expect not session.has_field()
  }
}

test "on a phone, a tap opens the field, which stays wholly on the screen all round the orbit" {
  set_time_limit(120s)
  var session = with_new_moon(open_book())
  tab = session.tab
  tab.resize(390, 600)
  session.leaf.world.change_paper(paper.tall)
  session.run(5)
  label = session.pixel_of(session.new_moon().body.label.position)
  tab.finger_down(css(".surface"), label.x, label.y)
  tab.finger_up()
  session.run(5)
  expect tab.is_focused(name_field) and tab.value(name_field) == spelled(session.new_moon().name)
  tab.press("x")
  expect tab.value(name_field) == "x"

  var corners = List<Vector>()
  for step in 0..80 {
    // For the second lap, the figure is scrolled partly out of sight.
    if step == 40 { tab.scroll_by(css(".caption"), 0.0, 300.0) }
    wait(500ms)
    box = tab.bounding_box(name_field)
    expect 0.0 <= box.x and box.x + box.width <= 390.0
    expect 0.0 <= box.y and box.y + box.height <= 600.0
    corners.push(Vector(box.x, box.y))
  }

  expect corners.any(it => it.x < 30.0) and corners.any(it => it.x > 240.0)
  expect corners.any(it => it.y < 10.0) and corners.any(it => it.y > 330.0)
}
