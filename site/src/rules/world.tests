// The helpers that the tests in world/ share, and then the tests of a whole session. A helper that
// other modules' tests use is a `pub` function, since they can't see a method.
import random

import ./helpers { demonstrate, expect_show_me_to_sweep_clean }
import ./leaf { Leaf }
import ./matter { Matter, Pose, spelled }
import ./paper
import ./show_me

// A page whose moon has just become a ring.
fn ruined(lesson: Lesson) -> World {
  var world = World(lesson, paper.wide)
  world.pull_label(lesson.moon_home().with_length(90.0))
  world.advance(9.0)
  world
}

// A page with no moon, and this many grains spread round one orbit.
fn with_loose_ice(grains: Int, radius: F64, sheet: Paper) -> World {
  var world = World(:moon, sheet)
  world.stock.moons = []
  for i in 0..grains {
    world.stock.ring.put(:ice, Orbit(Planet {}, radius, F64(i)), 0.0, 0.5)
  }

  world
}

// A page whose moon, label and sentences are all in the ring.
pub fn blank(lesson: Lesson, sheet: Paper) -> World {
  var world = World(lesson, sheet)
  world.wind_in(range_of(world.stock.sentences.size))
  moon = world.stock.moons.remove(0)
  for i, matter in moon.grains.map(it => it.matter) + moon.name.map(it => Matter.letter(it)) {
    world.stock.ring.put(matter, Orbit(world.planets[0], 100.0, F64(i)), 0.0, 0.5)
  }

  world
}

// Winds in these sentences at once.
fn World.wind_in(edit self, sentences: [Int]) {
  for i in sentences {
    @snag(i)
    edit sentence = @stock.sentences[i]
    while sentence.thread is not none { sentence.advance(0.02, @planets, edit @stock.ring) }
  }

  @news = []
}

fn range_of(size: Int) -> List<Int> { List.filled_by(size, i => i) }

fn letters_in(text: Str) -> List<u8> { text.bytes.filter(it => not it.is_space()) }

// These are the letters of a moon that prints "The smell, colt".
pub const first_moon = "The smell, colt 4."

// Makes a new moon of this much of the ring, between the planet and the prose.
pub fn clump(edit world: World, ice: Int, letters: Str) {
  position = world.paper.column.with_length(300.0)
  var moon = Moon.seed(position), fragments = copy world.stock.ring.fragments
  for matter in List.filled(ice, Matter.ice) + letters_in(letters).map(it => Matter.letter(it)) {
    fragments.swap_remove(fragments.find_where(it => it.matter == matter) else panic("not loose"))
    moon.gather(matter, Pose { position })
  }

  world.stock.ring = Ring()
  for it in fragments { world.stock.ring.put(it.matter, it.orbit, it.tilt, it.whim) }
  moon.christen()
  moon.body.label.position = position + Vector(0.0, -150.0)
  world.stock.moons.insert(0, moon)
}

fn World.stroke(edit self, from: Vector, to: Vector) {
  @press(from)
  for i in 1..=20 {
    @drag(from.toward(to, F64(i) / 20.0))
    @advance(0.02)
  }

  @advance(0.1)
  @release()
}

fn World.pull_label(edit self, by: Vector) {
  label = @stock.moons[0].body.label.position
  @stroke(label, label + by)
}

fn World.carry_moon(edit self, to: Vector) {
  @press(@stock.moons[0].body.position)
  @drag(to)
  @advance(0.4)
}

fn World.carry_moon_to_column(edit self) { @carry_moon(@paper.column + Vector(200.0, 100.0)) }

pub fn blot_with(edit world: World, ice: Int, letters: Str) {
  clump(edit world, ice, letters)
  world.carry_moon_to_column()
  world.release()
}

// The words that haven't crumbled.
pub fn text_of(world: World) -> Text {
  words = world.stock.sentences.flat_map(it => it.words)
  words.filter(it => not it.is_empty()).map(it => spelled(it)).join(" ")
}

fn World.lost(self) -> Int { @issued - Census(@stock).total() }

fn World.places(self) -> List<Vector> {
  @stock.ring.fragments.map(it => it.orbit.position())
    + @stock.moons.flat_map(moon => moon.poses().map(it => it.position))
}

test "whatever the pupil does, all the debris ends up on the paper" (
  lesson: Lesson,
  is_tall: Bool,
  strokes: [(i8, i8, i8, i8); 3],
) {
  set_time_limit(120s)
  sheet = if is_tall { paper.tall } else { paper.wide }
  var world = World(lesson, paper.wide)

  // A small moon keeps each trial quick.
  world.stock.moons = [Moon.printed(lesson.moon_home(), 40)]
  world.pull_label(lesson.moon_home().with_length(90.0))
  for (x, y, dx, dy) in strokes {
    world.advance(2.0)
    from = world.stock.moons.last()?.body.position else Vector(F64(x), F64(y)) * 1.5
    world.stroke(from, from + Vector(F64(dx), F64(dy)) * 6.0)
  }

  world.change_paper(sheet)
  world.advance(3.0)
  expect world.places().all(place => sheet.confine(place, -1.0) == place)
}

test "a long and reckless session keeps every grain and letter on the paper" {
  set_time_limit(120s)
  var world = ruined(each(Lesson.all)), rng = random.new(each(1, 2, 3))
  issued = Census(world.stock).total()
  for turn in 0..60 {
    anywhere = Vector.polar(300.0 * rng.float(), 7.0 * rng.float())
    from = if turn % 3 == 0 {
      world.stock.moons.first()?.body.position else anywhere
    } else {
      anywhere
    }

    world.stroke(from, from + Vector.polar(400.0 * rng.float(), 7.0 * rng.float()))
    if turn % 10 == 5 {
      world.change_paper(if world.paper == paper.wide { paper.tall } else { paper.wide })
    }

    world.advance(rng.float())
  }

  world.advance(5.0)
  expect Census(world.stock).total() == issued
  expect world.places().all(place => world.paper.confine(place, -1.0) == place)
}

test "wherever a thin ring lies, Show me puts the needle on something to play" {
  var world = World(:gramophone, paper.wide)
  world.stock.ring.put(:ice, Orbit(Planet {}, F64(64 + 5 * each(0..=25)), 0.0), 0.0, 0.5)
  for _ in 0..2 {
    gesture = show_me.gesture_for(:play, world) else panic("there's a ring to play")
    world.stroke(gesture[0], gesture[1])
    _ = world.take_news()
    world.advance(12.0)
    expect world.take_news().has(:crackled)
  }
}

// Its height is a share of the way from the lowest orbit to the circle.
type Straggler { is_ice: Bool, height: u8, angle: u8, whim: u8 }

test "wherever the last fragments lie, and however hard they are to throw, Show me sweeps them up" (
  lesson: Lesson,
  stragglers: [Straggler; 3],
) {
  set_time_limit(120s)
  var world = World(lesson, paper.wide)
  world.stock.moons = []
  for i, it in stragglers {
    planet = world.planets[i % world.planets.size]
    room = planet.danger_radius - planet.lowest_orbit()
    orbit = Orbit(planet, planet.lowest_orbit() + room * F64(it.height) / 256.0, F64(it.angle))

    // The shepherds keep an "a" furthest in.
    world.stock.ring.put(
      if it.is_ice { :ice } else { :letter('a') },
      orbit,
      0.0,
      F64(it.whim) / 256.0,
    )
  }

  world.issued = Census(world.stock).total()
  var leaf = Leaf { ..Leaf(lesson, paper.wide), world }
  expect_show_me_to_sweep_clean(edit leaf, each(10, 60))
}

test "from any side, at any frame rate, Show me takes a moon safely round the circles" {
  set_time_limit(120s)
  (lesson, word) = each((Lesson.shepherds, "The"), (Lesson.twins, "It"))
  var world = blank(lesson, each(paper.wide, paper.tall))
  clump(edit world, 5, word)
  world.stock.ring = Ring()
  frame = each(0.016, 0.1)
  for degrees in 0..360 by 5 {
    var trial = copy world, position = Vector.polar(90.0, F64(degrees).to_radians())
    while any_endangers(world.planets, position) { position = position * 1.005 }

    // Every other time, its label lies over it.
    trial.stock.moons[0].body = Body(position, position.with_length(F64(degrees % 2) * 90.0))
    demonstrate(edit trial, :blot, frame)
    expect trial.take_news() == [:pulled, :reprinted] and text_of(trial) == word
  }
}

test "Show me takes the moon with the most letters that can print" {
  var world = blank(:shepherds, paper.wide)
  clump(edit world, 50, "no")
  clump(edit world, 0, "kkk")
  expect show_me.gesture_for(:blot, world) is none
  clump(edit world, 0, "The publishers")
  world.stock.moons[0].body.position = Vector(0.0, 260.0)
  clump(edit world, 200, "toe")
  world.stock.moons[0].body.position = Vector(260.0, 0.0)
  demonstrate(edit world, :blot, 0.02)
  expect text_of(world) == "The publishers"
}

test "Show me doesn't fire the moon if the ring snags the words that it was going to fill" {
  var world = blank(:moon, paper.wide)
  blot_with(edit world, 0, "The small, cold and entirely blameless body shown in Figure")
  world.advance(29.5)

  // This is enough for the next word, but not for the next sentence's first.
  clump(edit world, 0, "4")
  _ = world.take_news()
  demonstrate(edit world, :blot, 0.02)
  expect world.take_news() == [:pulled, :snagged] and world.stock.moons.size == 1
}

test "Show me doesn't offer to pull a moon that has printed, until it has drifted back" {
  var world = blank(:moon, paper.wide)
  blot_with(edit world, 100, first_moon)
  world.advance(1.0)
  expect world.stock.moons.size == 1 and show_me.gesture_for(:pull, world) is none
  world.advance(5.0)
  expect show_me.gesture_for(:pull, world) is not none
}
