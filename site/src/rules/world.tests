// The helpers that the tests in world/ share, and then the tests of a whole session. A helper that
// other modules' tests use is a `pub` function, since they can't see a method.
import random

import ./matter { Matter, Pose, spelled }
import ./paper

// A page whose moon has just become a ring.
fn ruined(lesson: Lesson) -> World {
  var world = World(lesson, paper.wide)
  world.pull_label(lesson.moon_home().with_length(90.0))
  world.advance(9.0)
  world
}

// A page that was printed with this ring, and no moon.
pub fn moonless(lesson: Lesson, sheet: Paper, take ring: Ring) -> World {
  var world = World(lesson, sheet)
  world.stock.moons = []
  world.stock.ring = ring
  world.issued = Census(world.stock).total()
  world
}

// A page with no moon, and this many grains spread round one orbit.
fn with_loose_ice(grains: Int, radius: F64, sheet: Paper) -> World {
  var ring = Ring()
  for i in 0..grains { ring.put(:ice, Orbit(Planet {}, radius, F64(i)), 0.0, 0.5) }
  moonless(:moon, sheet, ring)
}

// A page whose moon, label and sentences are all in the ring.
pub fn blank(lesson: Lesson, sheet: Paper) -> World {
  var world = World(lesson, sheet)
  world.wind_in(range_of(world.stock.sentences.size))
  moon = world.stock.moons.remove(0)
  for i, matter in moon.grains.map(it => it.matter) + moon.name.map(it => Matter.letter(it)) {
    world.stock.ring.put(matter, Orbit(world.planets[0], 100.0, F64(i)), 0.0, 0.5)
  }

  world
}

// Lets another module's tests arrange a page by hand.
pub fn stock_of(edit world: World) -> edit Stock { world.stock }

// Winds in these sentences at once.
fn World.wind_in(edit self, sentences: [Int]) {
  for i in sentences {
    @snag(i)
    edit sentence = @stock.sentences[i]
    while sentence.thread is not none { sentence.advance(0.02, @planets, edit @stock.ring) }
  }

  @news = []
}

fn range_of(size: Int) -> List<Int> { List.filled_by(size, i => i) }

fn letters_in(text: Str) -> List<u8> { text.bytes.filter(it => not it.is_space()) }

// These are the letters of a moon that prints "The smell, colt".
pub const first_moon = "The smell, colt 4."

// Makes a new moon of this much of the ring, between the planet and the prose.
pub fn clump(edit world: World, ice: Int, letters: Str) {
  position = world.paper.column.with_length(300.0)
  var moon = Moon.seed(position), fragments = copy world.stock.ring.fragments
  for matter in List.filled(ice, Matter.ice) + letters_in(letters).map(it => Matter.letter(it)) {
    fragments.swap_remove(fragments.find_where(it => it.matter == matter) else panic("not loose"))
    moon.gather(matter, Pose { position })
  }

  world.stock.ring = Ring()
  for it in fragments { world.stock.ring.put(it.matter, it.orbit, it.tilt, it.whim) }
  moon.christen()
  moon.body.label.position = position + Vector(0.0, -150.0)
  world.stock.moons.insert(0, moon)
}

fn World.stroke(edit self, from: Vector, to: Vector) {
  @press(from)
  for i in 1..=20 {
    @drag(from.toward(to, F64(i) / 20.0))
    @advance(0.02)
  }

  @advance(0.1)
  @release()
}

fn World.pull_label(edit self, by: Vector) {
  label = @stock.moons[0].body.label.position
  @stroke(label, label + by)
}

fn World.carry_moon(edit self, to: Vector) {
  @press(@stock.moons[0].body.position)
  @drag(to)
  @advance(0.4)
}

fn World.carry_moon_to_column(edit self) { @carry_moon(@paper.column + Vector(200.0, 100.0)) }

pub fn blot_with(edit world: World, ice: Int, letters: Str) {
  clump(edit world, ice, letters)
  world.carry_moon_to_column()
  world.release()
}

// The words that haven't crumbled.
pub fn text_of(world: World) -> Text {
  words = world.stock.sentences.flat_map(it => it.words)
  words.filter(it => not it.is_empty()).map(it => spelled(it)).join(" ")
}

fn World.lost(self) -> Int { @issued - Census(@stock).total() }

fn World.places(self) -> List<Vector> {
  @stock.ring.fragments.map(it => it.orbit.position())
    + @stock.moons.flat_map(moon => moon.poses().map(it => it.position))
}

test "whatever the pupil does, all the debris ends up on the paper" (
  lesson: Lesson,
  is_tall: Bool,
  strokes: [(i8, i8, i8, i8); 3],
) {
  set_time_limit(120s)
  sheet = if is_tall { paper.tall } else { paper.wide }
  var world = World(lesson, paper.wide)

  // A small moon keeps each trial quick.
  world.stock.moons = [Moon.printed(lesson.moon_home(), 40)]
  world.pull_label(lesson.moon_home().with_length(90.0))
  for (x, y, dx, dy) in strokes {
    world.advance(2.0)
    from = world.stock.moons.last()?.body.position else Vector(F64(x), F64(y)) * 1.5
    world.stroke(from, from + Vector(F64(dx), F64(dy)) * 6.0)
  }

  world.change_paper(sheet)
  world.advance(3.0)
  expect world.places().all(place => sheet.confine(place, -1.0) == place)
}

test "a long and reckless session keeps every grain and letter on the paper" {
  set_time_limit(120s)
  var world = ruined(each(Lesson.all)), rng = random.new(each(1, 2, 3))
  issued = Census(world.stock).total()
  for turn in 0..60 {
    anywhere = Vector.polar(300.0 * rng.float(), 7.0 * rng.float())
    from = if turn % 3 == 0 {
      world.stock.moons.first()?.body.position else anywhere
    } else {
      anywhere
    }

    world.stroke(from, from + Vector.polar(400.0 * rng.float(), 7.0 * rng.float()))
    if turn % 10 == 5 {
      world.change_paper(if world.paper == paper.wide { paper.tall } else { paper.wide })
    }

    world.advance(rng.float())
  }

  world.advance(5.0)
  expect Census(world.stock).total() == issued
  expect world.places().all(place => world.paper.confine(place, -1.0) == place)
}
