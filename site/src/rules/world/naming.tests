import ../helpers { demonstrate }
import ../matter { Matter }

const harold = "Haroldts,4"

// A blank page with a new moon of 100 grains of ice and these letters, settled in its orbit.
fn with_moon_of(letters: Str) -> World {
  var world = blank(:moon, paper.wide)
  clump(edit world, 100, letters)
  world.advance(3.0)
  world.news = []
  world
}

fn World.click_label(edit self) { @pull_label(Vector {}) }

// Clicks the first moon's label, and enters a name. Returns what the label then says.
fn World.enter_name(edit self, typed: Str) -> Text {
  @click_label()
  expect @moon_being_named() == 0
  @finish_naming(typed)
  expect @moon_being_named() is none
  spelled(@stock.moons[0].name)
}

// Puts a new moon of this much of the ring right against the first.
fn World.clump_alongside(edit self, ice: Int, letters: Str) {
  clump(edit self, ice, letters)
  var added = @stock.moons.remove(0)
  added.body.position = @stock.moons[0].body.position * 1.05
  @stock.moons.push(added)
}

// "Harold" has 600 grains of ice, and is about to run into the first moon, which has 20.
fn about_to_touch() -> World {
  var world = blank(:moon, paper.wide)
  clump(edit world, 600, "Harold")
  world.advance(3.0)
  expect world.enter_name("Harold") == "Harold"
  clump(edit world, 20, "tOat")
  (small, large) = (world.stock.moons[0], world.stock.moons[1])
  ahead = large.body.position.perpendicular().with_length(small.radius() + large.radius() + 2.0)
  world.stock.moons[0].body = Body(large.body.position + ahead, ahead.with_length(90.0))
  world
}

test "a click on a label names its moon, which keeps its other letters and isn't fired" {
  var world = with_moon_of(harold)
  expect world.enter_name("Harold") == "Harold"
  world.advance(5.0)
  expect world.take_news() == [:pulled, :named_by_pupil("Harold")] and world.lost() == 0
  [moon] = world.stock.moons else panic("there's just the one moon")
  expect moon.grains.size == 104 and moon.letter_count() == 4 and moon.tide is none
  expect spelled(moon.letters()[..4].sorted()) == ",4st"
}

test "a moon can be named over and over, from the same ten letters" {
  var world = with_moon_of(harold)
  for (typed, label) in [
    ("Dora", "dora"), ("HAROLD", "Harold"), ("Hal 4 Todd", "Haltod"), ("Sam", "sa"),
  ] {
    expect world.enter_name(typed) == label
    expect world.stock.moons[0].letters().sorted() == harold.bytes.sorted()
  }
}

test "a name that can't be spelled at all, or isn't entered, changes nothing" {
  var world = with_moon_of(harold)
  _ = world.enter_name("Harold")
  for typed in ["Zeb", "4, 4", ""] { expect world.enter_name(typed) == "Harold" }
  world.click_label()
  world.close_field()
  world.finish_naming("Dora")
  expect spelled(world.stock.moons[0].name) == "Harold"
  expect world.take_news().filter(it => it != :pulled) == [:named_by_pupil("Harold")]
}

test "a moon goes on naming itself after a name that came to nothing" {
  var world = with_moon_of("ts")
  expect world.enter_name("Zeb").size == 2
  world.clump_alongside(0, "ma")
  world.advance(0.1)
  expect world.stock.moons[0].name.size == 4
}

test "the field closes if its moon is swallowed, and the larger moon isn't named" {
  var world = with_moon_of(harold)
  _ = world.enter_name("Harold")
  world.click_label()
  world.clump_alongside(300, "thin")
  world.advance(0.1)
  expect world.stock.moons.size == 1 and world.moon_being_named() is none
  before = copy world.stock.moons
  world.finish_naming("Dora")
  expect world.stock.moons == before and not world.stock.moons[0].is_named_by_pupil
}

test "the field closes if its moon is taken by the tide, or prints" {
  var world = with_moon_of(harold)
  world.open_field_by_keyboard()
  expect world.moon_being_named() == 0
  if each(false, true) { world.carry_moon(Vector {}) } else { demonstrate(edit world, :blot, 0.02) }
  expect world.stock.moons.size == 1 and world.moon_being_named() is none
}

test "the field stays with its moon when an earlier one goes, and when the paper changes" {
  var world = with_moon_of(harold)
  world.click_label()
  clump(edit world, 0, "g")
  world.stock.moons[0].body.position = Vector(100.0, 0.0)
  world.change_paper(paper.tall)
  expect world.moon_being_named() == 1
  world.advance(4.0)
  world.finish_naming("Dora")
  expect world.stock.moons.map(it => spelled(it.name)) == ["dora"]
}

test "the pupil's name stays as its moon gathers letters, swallows a moon and changes paper" {
  var world = with_moon_of(harold)
  expect world.enter_name("Sam") == "sa"
  for letter in letters_in(Lesson.moon.prose())[..100] {
    world.stock.ring.put(
      :letter(letter),
      Orbit.through(Planet {}, world.stock.moons[0].body.position),
      0.0,
      0.5,
    )
  }

  world.advance(1.0)
  world.clump_alongside(20, "mum")
  world.advance(1.0)
  world.change_paper(paper.tall)
  world.advance(1.0)
  [moon] = world.stock.moons else panic("it has swallowed the other")
  expect spelled(moon.name) == "sa" and moon.letters().size == 113
}

test "a named moon fires by its label, which is wound in and crumbles into its letters" {
  var world = with_moon_of(harold)
  _ = world.enter_name("Harold")
  world.pull_label(world.stock.moons[0].body.position.with_length(90.0))
  expect world.moon_being_named() is none and world.take_news().last() == :twanged
  while world.stock.tags.is_empty() { world.advance(0.02) }
  loose = world.stock.ring.fragments.size
  world.advance(8.0)
  expect world.stock.ring.fragments[loose..].map(it => it.matter)
    == "Harold".bytes.map(it => Matter.letter(it))
  expect world.lost() == 0
}

test "a named moon prints with its label's letters too, and loses its name" {
  var world = with_moon_of(harold)
  _ = world.enter_name("Harold")
  demonstrate(edit world, :blot, 0.02)
  moon = world.stock.moons[0]
  expect text_of(world).words().list().map(it => it.size) == [3, 6] and moon.letters().size == 1
  expect moon.name.size <= 1 and not moon.is_named_by_pupil and world.moon_being_named() is none
}

test "a name stops at eight letters, and can be pulled by its first or its last" {
  var world = with_moon_of("Hippopotamus")
  expect world.enter_name("Hippopotamus") == "Hippopot"
  body = world.stock.moons[0].body
  letter = body.label.position + Vector(each(-36.0, 41.0), 0.0)
  expect world.target_at(letter) == :moon(0, :label)
  world.stroke(letter, letter + body.position.with_length(90.0))
  expect world.take_news().last() == :twanged
}

test "the pupil can't name a moon “moon” or anything rude, however it comes to be spelled" {
  var world = with_moon_of("Moonsasttic")
  expect world.enter_name("Moons") == "Moons"
  _ = world.take_news()
  typed = each("Moon", "mOON", "Mo on!", "Moron", "ASS", "a-s-s", "Titan", "coon", "Cassio")
  expect world.enter_name(typed) == "Moons" and world.take_news() == [:pulled, :name_refused]
}

test "a click on a label prints nothing and marks nothing, even over the column" {
  var world = with_moon_of(harold)
  world.stock.moons[0].body = Body(Vector(-600.0, 0.0), Vector(0.0, -100.0))
  world.press(Vector(-600.0, -100.0))
  world.drag(Vector(-597.0, -100.0))
  expect world.marked_slots().is_empty()
  world.release()
  expect text_of(world) == "" and world.moon_being_named() == 0
}

test "a label that's pulled and brought back, or let slip, or a body, hasn't been clicked" {
  var world = with_moon_of(harold)
  body = world.stock.moons[0].body
  way = each(0..3)
  world.press(if way == 0 { body.position } else { body.label.position })
  if way == 1 {
    world.drag(body.label.position + Vector(40.0, 0.0))
    world.drag(body.label.position)
  }

  if way == 2 { world.let_slip() }
  world.release()
  expect world.moon_being_named() is none and world.take_news() == [:pulled]
}

test "only a finger on a new moon's label is allowed to slip" {
  var world = World(:moon, paper.wide)
  world.wind_in([0])
  clump(edit world, 0, "The")
  (new, printed) = (world.stock.moons[0].body, world.stock.moons[1].body)

  // At this zoom, a tap may slip 20 units of the paper.
  finger = Pointer.finger(0.5)
  (at, by, fires) = each(
    (new.label.position, finger, false),
    (new.label.position, Pointer.mouse, true),
    (new.position, finger, true),
    (printed.label.position, finger, true),
  )
  world.press(at, by: by)
  world.drag(at + Vector(7.0, 0.0))
  world.release()
  expect world.take_news().has(:twanged) == fires and (world.moon_being_named() is none) == fires
}

test "neither the printed moon nor the Professor can be named" {
  var world = World(:professor, paper.wide)
  :professor(professor) = world.apparatus else panic("he's in this figure")
  for label in [world.stock.moons[0].body.label.position, professor.body.label.position] {
    world.stroke(label, label)
    expect world.moon_being_named() is none
  }

  world.open_field_by_keyboard()
  expect world.moon_being_named() is none
}

test "the keyboard names the labelled moon with the most letters, counting its label's" {
  var world = blank(:moon, paper.wide)
  clump(edit world, 300, "tea")
  clump(edit world, 0, "tend")
  clump(edit world, 50, ".,.,.,")
  world.open_field_by_keyboard()
  before = copy world.stock
  world.finish_naming("Ned")
  expect spelled(world.stock.moons[1].name) == "ned"
  expect world.stock.moons[0] == before.moons[0] and world.stock.moons[2] == before.moons[2]
}

test "a press on a small moon's label doesn't cost a large one its name" {
  set_time_limit(120s)
  var world = about_to_touch()
  world.press(world.stock.moons[0].body.label.position)
  world.advance(each(0.1, 3.0))
  world.release()
  world.close_field()
  world.advance(40.0)
  expect world.stock.moons.map(it => spelled(it.name)) == ["Harold"]
}

test "a small moon that's carried into a large one picks it up, and stays in the hand" {
  var world = about_to_touch()
  world.carry_moon(world.stock.moons[1].body.position)
  [moon] = world.stock.moons else panic("they should have merged")
  expect moon.body.hold is not none and not moon.is_named_by_pupil and world.lost() == 0
}

test "a pressed moon stays in the hand, and swallows only one with fewer pieces" {
  var world = blank(:moon, paper.wide)
  ice = each(19, 20, 21)
  clump(edit world, 20, "tOat")
  world.clump_alongside(ice, "thin")
  body = world.stock.moons[0].body
  world.press(each(body.label.position, body.position))
  world.advance(0.1)
  expect world.stock.moons[0].body.hold is not none
  expect world.stock.moons.size == if ice < 20 { 1 } else { 2 }
}
