import random

import ./helpers { after_the_pull, demonstrate, run_for }
import ./leaf { Leaf }
import ./lesson { Lesson }
import ./orbit { Orbit }
import ./paper
import ./planet { Planet, any_endangers }
import ./ring { Ring }
import ./world { blank, blot_with, clump, first_moon, moonless, stock_of, text_of }

// Its height is a share of the way from the lowest orbit to the circle.
type Straggler { is_ice: Bool, height: u8, angle: u8, whim: u8 }

fn Leaf.in_prose(self) -> Int { @world.stock.sentences.sum(it => it.letter_count()) }

// Has Show me sweep every five seconds until it isn't offered, and at most 40 times.
fn expect_show_me_to_sweep_clean(edit leaf: Leaf, frame_rate: Int) {
  expect leaf.world.stock.ring.fragments.size > 0
  for _ in 0..40 {
    leaf.show(:sweep)
    if leaf.demonstration is none { break }
    run_for(edit leaf, 5, frame_rate: frame_rate)
  }

  census = leaf.world.census()
  expect (census.ice.in_ring, census.letters.in_ring) == (0, 0)
  expect census.total() == leaf.world.issued
}

test "every exercise can be shown, on either paper, and showing it ticks it" {
  set_time_limit(120s)
  lesson = each(Lesson.all)
  var leaf = Leaf(lesson, each(paper.wide, paper.tall))
  for shown in exercise.set_for(lesson) {
    expect not leaf.done.has(shown)

    // There are no empty words until a sentence has been wound in.
    if shown == :blot { run_for(edit leaf, 20) }
    leaf.show(shown)
    run_for(edit leaf, 8)
    expect leaf.done.has(shown) and leaf.demonstration is none
    expect leaf.world.census().total() == leaf.world.issued
  }
}

test "whenever Show me is offered it does that exercise, and nothing else is ever ticked" {
  set_time_limit(120s)
  var leaf = Leaf(each(Lesson.all), each(paper.wide, paper.tall)), rng = random.new(each(1, 2))
  for _ in 0..40 {
    shown = Exercise.all[rng.below(Exercise.all.size)]
    leaf.done = Set()
    leaf.show(shown)
    was_offered = leaf.demonstration is not none

    // The needle may have to wait a lap for something to play.
    run_for(edit leaf, if was_offered and shown == :play { 9 } else { 2 })
    if was_offered { expect leaf.done.has(shown) }

    // The hand that picks a sentence out plucks it by letting go, and a needle goes on playing.
    is_playing = leaf.world.apparatus is :gramophone(machine) and not machine.is_resting()
    for done in leaf.done {
      expect done == shown or (shown, done) == (:pick, :pluck) or (done == :play and is_playing)
    }
  }
}

test "there's nothing to pluck, sweep or blot on a fresh page" {
  var leaf = Leaf(:moon, paper.wide)
  leaf.show(each(Exercise.pluck, Exercise.sweep, Exercise.blot))
  expect leaf.demonstration is none
}

test "Show me doesn't offer to pull a moon that has printed, until it has drifted back" {
  var world = blank(:moon, paper.wide)
  blot_with(edit world, 100, first_moon)
  world.advance(1.0)
  expect world.stock.moons.size == 1 and not is_offered(:pull, world)
  world.advance(5.0)
  expect is_offered(:pull, world)
}

test "wherever a thin ring lies, Show me puts the needle on something to play" {
  var world = World(:gramophone, paper.wide)
  stock_of(edit world).ring.put(:ice, Orbit(Planet {}, F64(64 + 5 * each(0..=25)), 0.0), 0.0, 0.5)
  for _ in 0..2 {
    demonstrate(edit world, :play, 0.02)
    _ = world.take_news()
    world.advance(12.0)
    expect world.take_news().has(:crackled)
  }
}

test "the printed hand sweeps the ring even when the Professor is in the way" {
  var leaf = Leaf(:professor, paper.wide)
  leaf.show(:pull)
  run_for(edit leaf, each(5..11))
  leaf.show(:fling)
  for _ in 0..700 {
    _ = leaf.advance(0.02)
    gesture = first_plan(:sweep, leaf.world) else panic("there's a ring to sweep")
    expect leaf.world.target_at(gesture[0]) == :dust
  }
}

test "Show me sweeps up enough of the twins' letters, wherever their ring has turned to" {
  set_time_limit(120s)
  var leaf = after_the_pull(:twins, each(paper.wide, paper.tall), 98)
  for _ in 0..6 {
    run_for(edit leaf, 1)
    var trial = copy leaf
    trial.show(:sweep)
    run_for(edit trial, 8)
    trial.show(:blot)
    run_for(edit trial, 2)
    expect trial.in_prose() >= 120
  }
}

test "wherever the last fragments lie, and however hard they are to throw, Show me sweeps them up" (
  lesson: Lesson,
  stragglers: [Straggler; 3],
) {
  set_time_limit(120s)
  planets = lesson.planets()
  var ring = Ring()
  for i, it in stragglers {
    planet = planets[i % planets.size]
    room = planet.danger_radius - planet.lowest_orbit()
    orbit = Orbit(planet, planet.lowest_orbit() + room * F64(it.height) / 256.0, F64(it.angle))

    // The shepherds keep an "a" furthest in.
    ring.put(if it.is_ice { :ice } else { :letter('a') }, orbit, 0.0, F64(it.whim) / 256.0)
  }

  var leaf = Leaf { ..Leaf(lesson, paper.wide), world: moonless(lesson, paper.wide, ring) }
  expect_show_me_to_sweep_clean(edit leaf, each(10, 60))
}

test "once the prose has stopped crumbling, 40 of Show me's sweeps leave nothing loose" {
  set_time_limit(120s)
  var leaf = Leaf(each(Lesson.all), each(paper.wide, paper.tall))
  frame_rate = each(10, 60)
  leaf.show(each(Exercise.pull, Exercise.pick))
  run_for(edit leaf, 10, frame_rate: frame_rate)
  while leaf.world.stock.sentences.any(it => it.thread is not none) {
    run_for(edit leaf, 1, frame_rate: frame_rate)
  }

  expect_show_me_to_sweep_clean(edit leaf, frame_rate)
}

test "in Figure 5, Show me sweeps up everything, and a blot then earns the stamp" {
  set_time_limit(120s)
  var leaf = Leaf(:shepherds, each(paper.wide, paper.tall))
  leaf.show(each(Exercise.pull, Exercise.pick))
  run_for(edit leaf, 100, frame_rate: 10)
  expect_show_me_to_sweep_clean(edit leaf, 10)
  run_for(edit leaf, 60, frame_rate: 10)
  expect leaf.world.stock.moons.count(it => it.is_new_and_whole()) == 1
  leaf.show(:blot)
  run_for(edit leaf, 2, frame_rate: 10)
  expect leaf.world.stock.is_returned()
}

test "from any side, at any frame rate, Show me takes a moon safely round the circles" {
  set_time_limit(120s)
  (lesson, word) = each((Lesson.shepherds, "The"), (Lesson.twins, "It"))
  var world = blank(lesson, each(paper.wide, paper.tall))
  clump(edit world, 5, word)
  stock_of(edit world).ring = Ring()
  frame = each(0.016, 0.1)
  for degrees in 0..360 by 5 {
    var trial = copy world, position = Vector.polar(90.0, F64(degrees).to_radians())
    while any_endangers(world.planets, position) { position = position * 1.005 }

    // Every other time, its label lies over it.
    stock_of(edit trial).moons[0].body =
      Body(position, position.with_length(F64(degrees % 2) * 90.0))
    demonstrate(edit trial, :blot, frame)
    expect trial.take_news() == [:pulled, :reprinted] and text_of(trial) == word
  }
}

test "Show me takes the moon with the most letters that can print" {
  var world = blank(:shepherds, paper.wide)
  clump(edit world, 50, "no")
  clump(edit world, 0, "kkk")
  expect not is_offered(:blot, world)
  clump(edit world, 0, "The publishers")
  stock_of(edit world).moons[0].body.position = Vector(0.0, 260.0)
  clump(edit world, 200, "toe")
  stock_of(edit world).moons[0].body.position = Vector(260.0, 0.0)
  demonstrate(edit world, :blot, 0.02)
  expect text_of(world) == "The publishers"
}

test "Show me doesn't fire the moon if the ring snags the words that it was going to fill" {
  var world = blank(:moon, paper.wide)
  blot_with(edit world, 0, "The small, cold and entirely blameless body shown in Figure")
  world.advance(29.5)

  // This is enough for the next word, but not for the next sentence's first.
  clump(edit world, 0, "4")
  _ = world.take_news()
  demonstrate(edit world, :blot, 0.02)
  expect world.take_news() == [:pulled, :snagged] and world.stock.moons.size == 1
}

test "Show me reprints much of a blank page, which the ring leaves alone until it's dry" {
  set_time_limit(120s)
  (lesson, least) = each((Lesson.moon, 200), (Lesson.twins, 120))
  var leaf = after_the_pull(lesson, each(paper.wide, paper.tall), 100)
  expect not is_offered(:blot, leaf.world) and leaf.in_prose() == 0
  leaf.show(:sweep)
  run_for(edit leaf, 8)
  leaf.show(:blot)
  run_for(edit leaf, 2)
  printed = leaf.in_prose()
  expect printed >= least and not leaf.world.stock.sentences[0].words[0].is_empty()
  expect leaf.done.has(:blot)
  run_for(edit leaf, 29)
  expect leaf.world.stock.sentences.all(it => it.thread is none) and leaf.in_prose() == printed
  run_for(edit leaf, 9)
  expect leaf.world.stock.sentences[0].thread is not none
}
