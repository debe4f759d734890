import random

import ../helpers { count_thrown }
import ../matter { Matter }

test "pulling the label back makes a ring of the whole moon, and winds in the label" {
  world = ruined(each(Lesson.all))
  expect world.stock.moons.is_empty() and world.stock.ring.fragments.size == 904
}

test "a twang away from the planet misses, and the moon comes home" {
  var world = World(:moon, paper.wide)
  world.pull_label(Vector(-30.0, 30.0))
  world.advance(8.0)
  expect world.take_news() == [:pulled, :twanged]
  expect world.stock.moons[0].body.position.distance_to(Lesson.moon.moon_home()) < 1.0
}

test "a pull that's interrupted doesn't fire" {
  var world = World(:moon, paper.wide)
  label = world.stock.moons[0].body.label.position
  world.press(label)
  world.drag(label + Vector(80.0, -60.0))
  world.advance(0.5)
  world.let_slip()
  world.release()
  world.advance(5.0)
  expect world.take_news() == [:pulled]
}

test "a long pull that's interrupted doesn't spring the moon into the circle" {
  var world = World(:shepherds, paper.wide)
  world.press(Lesson.shepherds.moon_home())
  world.drag(Vector(430.0, -360.0))
  world.advance(0.5)
  world.let_slip()
  world.advance(5.0)
  expect world.take_news() == [:pulled]
}

test "wherever anything has been pulled to, an interruption does no harm" (
  is_tall: Bool,
  along: u8,
  to: (i8, i8),
) {
  set_time_limit(120s)
  var world = World(each(Lesson.all), if is_tall { paper.tall } else { paper.wide })
  bodies: List<Body> = match world.apparatus {
    :professor(professor) => [world.stock.moons[0].body, professor.body]
    else => [world.stock.moons[0].body]
  }

  body = each(bodies)
  world.press(body.position.toward(body.label.position, F64(along) / 255.0))

  // The hand goes round by the corner, so that it can reach the far side of the circle.
  end = Vector(F64(to.0), F64(to.1)) * 4.0
  for point in [Vector(end.x, 2.0 * body.position.y), end] {
    world.drag(point)
    world.advance(0.2)
  }

  if world.take_news().any(it => it != :pulled) { return }  // It was dragged in by hand.
  world.let_slip()
  world.advance(2.0)
  expect world.take_news() == []
}

test "a moon that's dragged into the circle slips from the hand, and shatters" {
  var world = World(:moon, paper.wide)
  world.stroke(Lesson.moon.moon_home(), Vector {})
  world.advance(3.5)
  expect world.take_news() == [:pulled, :stretched, :shattered]
}

test "a moon that's nothing but one letter can be pulled by its label, and the letter comes back" {
  var world = World(:moon, paper.wide)
  world.stock.ring.put(:letter('q'), Orbit(Planet {}, 200.0, 1.0), 0.0, 0.5)
  world.advance(2.0)
  body = world.stock.moons[1].body
  expect world.target_at(body.label.position) == :moon(1, :label)
  world.stroke(body.label.position, body.label.position + body.position.with_length(90.0))
  world.advance(8.0)
  expect world.stock.moons.size == 1
  expect world.stock.ring.fragments.map(it => it.matter) == [Matter.letter('q')]
}

test "sweeping outward makes a new moon, and sweeping inward doesn't" {
  var world = ruined(:moon)
  world.stroke(Vector(0.0, 260.0), Vector(0.0, 70.0))
  world.advance(3.0)
  expect world.stock.moons.is_empty()
  world.stroke(Vector(0.0, 70.0), Vector(0.0, 260.0))
  world.advance(3.0)
  expect world.stock.moons.sum(moon => Int(moon.grains.size)) > 50
}

test "plucking a trailing sentence whips ice out of the ring" {
  var world = ruined(:moon)
  thread = world.stock.sentences[0].thread else panic("the first sentence trails")
  middle = thread.point_at(thread.length * 0.3)
  world.stroke(middle, middle + Vector(0.0, 140.0))
  world.advance(4.0)
  expect world.take_news().has(:plucked)
  expect 20 < world.stock.moons.sum(moon => Int(moon.grains.size)) < 450
}

test "with 150 loose, a full pluck of any sentence, anywhere and any way, throws at least 20" {
  set_time_limit(120s)
  lesson = each(Lesson.all)
  seed = each(0..4)
  var world = World(lesson, each(paper.wide, paper.tall)), rng = random.new(seed), plucks = 0

  // The smallest ring that the rule covers is the easiest to miss.
  world.stock.moons = [Moon.printed(lesson.moon_home(), 150)]
  world.pull_label(lesson.moon_home().with_length(100.0).rotated(0.6 * rng.float() - 0.3))
  if seed % 2 == 1 { world.pick(rng.below(world.stock.sentences.size)) }
  world.advance(3.0)
  for attempt in 1..=40 {
    // The trials are closest together while the debris is still in a clump.
    world.advance(0.05 * F64(attempt) * rng.float())
    places = world.stock.sentences.flat_map(it => it.trail())
    if places.is_empty() or world.stock.ring.fragments.size < 150 { continue }
    from = places[rng.below(places.size)]
    if world.target_at(from) is not :thread(_) { continue }

    var trial = copy world
    trial.stroke(from, from + Vector.polar(170.0, 7.0 * rng.float()))
    expect count_thrown(edit trial) >= 20
    plucks += 1
  }

  expect plucks >= 10
}

test "a thread that's drawn 39 only rings, and one that's drawn 50 jerks 30 fragments outward" {
  (drawn, jerked) = each((39.0, 0), (50.0, 30))
  var world = with_loose_ice(150, 70.0, paper.tall)
  world.pick(0)
  world.advance(1.0)
  near_the_prose = world.stock.sentences[0].trail()[10]
  expect world.target_at(near_the_prose) == :thread(0)
  world.stroke(near_the_prose, near_the_prose + Vector(drawn, 0.0))
  expect world.stock.sentences[0].thread?.is_ringing() == true
  expect world.stock.ring.fragments.count(it => it.orbit.drift > 0.0) == jerked
}

test "with nothing loose, a plucked thread rings and leaves the printed moon alone" {
  var world = World(:moon, each(paper.wide, paper.tall))
  world.pick(0)
  world.advance(3.0)
  middle = world.stock.sentences[0].trail()[30]
  world.stroke(middle, middle + Vector(120.0, 120.0))
  expect world.stock.sentences[0].thread?.is_ringing() == true
  world.advance(2.0)
  expect world.stock.ring.fragments.is_empty()
  [moon] = world.stock.moons else panic("there's just the printed moon")
  expect moon.grains.size == 900 and moon.name == "Moon".bytes and moon.tide is none
}

test "in every circle that it crosses, a thread whips the debris, and doesn't catch the finger" {
  var world = ruined(each(Lesson.all))
  middle = world.stock.sentences[0].trail()[30]
  world.stroke(middle, middle + Vector(0.0, 40.0))
  world.advance(each(0.3, 0.9))

  thread = world.stock.sentences[0].thread else panic("the first sentence trails")
  for knot in thread.knots[..thread.knots.size - 1] {
    planet = world.planets.first_where(it => it.endangers(knot.position)) else continue
    world.stock.ring.put(:letter('#'), Orbit.through(planet, knot.position), 0.0, 0.5)
  }

  world.advance(0.001)
  markers = world.stock.ring.fragments.filter(it => it.matter == :letter('#'))
  expect markers.size > 5
  expect markers.count(it => it.orbit.drift == 0.0) == 0
  expect markers.count(it => world.target_at(it.orbit.position()) is :thread(_)) == 0
}

test "a printed sentence comes loose when it's tapped or dragged" {
  var world = World(:moon, paper.wide)
  word = world.stock.sentences[2].setting.point_at(10.0)
  world.stroke(word, word + Vector(each(0.0, 200.0), 0.0))
  expect world.stock.sentences[..4].map(it => it.is_in_place()) == [true, true, false, true]
}
