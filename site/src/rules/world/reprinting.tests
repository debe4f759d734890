import random

import ../matter { Matter }

test "a moon prints until it has too few letters, and a later one carries on" {
  var world = blank(:moon, each(paper.wide, paper.tall))
  clump(edit world, 100, first_moon)
  world.carry_moon_to_column()
  expect world.marked_slots().map(it => it.word) == ["The", "small,", "cold"]
    and text_of(world) == ""
  world.release()
  expect text_of(world) == "The smell, colt" and world.marked_slots().is_empty()
  expect world.stock.misprints() == 2
  expect world.take_news() == [:pulled, :misprinted("smell,", "small,")]
  world.advance(6.0)
  [moon] = world.stock.moons else panic("it still has its ice")
  expect moon.grains.size == 102 and spelled(moon.letters().sorted()) == ".4"
  expect moon.name.is_empty() and moon.body.position.length() < 245.0
  expect not world.take_news().any(it => it is :twanged | :stretched)

  blot_with(edit world, 0, "dna")
  expect text_of(world) == "The smell, colt and" and world.stock.moons.size == 1
  expect world.stock.misprints() == 2 and world.lost() == 0
}

test "a reprint survives a change of paper, and crumbles into just its own letters" {
  var world = blank(:moon, paper.wide)
  blot_with(edit world, 100, first_moon)
  blot_with(edit world, 0, "dna")
  world.change_paper(paper.tall)
  expect text_of(world) == "The smell, colt and"
  slots = copy world.stock.sentences[0].setting.slots
  expect slots == World(:moon, paper.tall).stock.sentences[0].setting.slots
  world.advance(5.0)
  expect world.target_at(slots[5].left + Vector(20.0, 0.0)) == :dust

  loose = world.stock.ring.fragments.size
  world.stroke(slots[1].left, slots[1].left)
  expect world.stock.sentences[0].thread is not none and text_of(world) == "The smell, colt and"
  expect world.stock.misprints() == 2
  world.advance(25.0)
  expect world.stock.ring.fragments[loose..].map(it => it.matter)
    == "andcoltsmell,The".bytes.map(it => Matter.letter(it))
  expect text_of(world) == "" and world.stock.misprints() == 0 and world.lost() == 0
}

test "a letter goes to the place that needs it, before it stands in for another" {
  var world = blank(:moon, paper.wide)
  blot_with(edit world, 0, "Thw small,")
  expect text_of(world) == "Thw small," and world.stock.misprints() == 1
}

test "a moon that would print nothing fires" {
  (lesson, letters) = each((Lesson.moon, "no"), (Lesson.shepherds, "kkk"))
  var world = blank(lesson, paper.wide)
  clump(edit world, 50, letters)
  world.carry_moon_to_column()
  expect world.marked_slots().is_empty()
  world.release()
  expect world.take_news().filter(it => it != :combed) == [:pulled, :twanged]
  expect text_of(world) == ""
}

test "the printed moon fires from the column, whether or not there are empty words" {
  var world = World(:moon, paper.wide)
  world.wind_in(range_of(each(0, 1)))
  before = text_of(world)
  world.carry_moon(Vector(200.0, -300.0))
  world.drag(Vector(-600.0, -300.0))
  world.advance(0.4)
  world.drag(Vector(-600.0, 0.0))
  world.advance(0.4)
  expect world.is_over_column(world.stock.moons[0].body.position)
  world.release()
  expect world.take_news() == [:pulled, :twanged] and text_of(world) == before
}

test "a moon prints only if its middle is over the column" {
  var world = blank(:moon, paper.wide)
  (x, y, prints) = each(
    (-420.0, 0.0, true),
    (-412.0, 0.0, false),
    (-862.0, 0.0, true),
    (-870.0, 0.0, false),
    (-600.0, -205.0, true),
    (-600.0, -214.0, false),
    (-600.0, 162.0, true),
    (-600.0, 170.0, false),
  )
  clump(edit world, 100, first_moon)
  world.carry_moon(Vector(x, y))
  world.release()
  expect text_of(world).is_empty() != prints and world.take_news().has(:twanged) != prints
}

test "a moon that slips from the hand, or is carried into the circle, prints nothing" {
  var world = blank(:moon, paper.wide)
  clump(edit world, 100, first_moon)
  world.carry_moon_to_column()
  if each(false, true) { world.let_slip() } else { world.drag(Vector {}) }
  world.advance(0.4)
  world.drag(Vector(-600.0, 0.0))
  world.advance(0.4)
  world.release()
  [moon] = world.stock.moons else panic("it hasn't shattered yet")
  expect text_of(world) == "" and moon.letters().sorted() == letters_in(first_moon).sorted()
  expect moon.grains.count(it => it.matter == :ice) == 100
}

test "a moon of the letters of “coon” prints something else for “cold”" {
  var world = blank(:moon, paper.wide)
  blot_with(edit world, 0, "The small,")
  blot_with(edit world, 0, "coon")
  expect text_of(world) == "The small, cono"
}

test "a moon with everything restores the page, and is left with a name that isn't “Moon”" {
  lesson = each(Lesson.all)
  var world = blank(lesson, each(paper.wide, paper.tall))
  blot_with(edit world, 900, "Moon{lesson.prose()}")
  expect text_of(world) == lesson.prose().replace("\n", " ")
  [moon] = world.stock.moons else panic("it still has its ice")
  expect spelled(moon.name) == "Moo" and moon.grains.size == 901 and moon.letter_count() == 1
  expect world.stock.misprints() == 0 and world.stock.is_returned()
  expect world.take_news().last() == :restored
  world.pick(2)
  expect not world.stock.is_returned()
}

test "a page is returned only when a reprint puts back its last missing word" {
  var world = World(:moon, paper.wide)
  expect not world.stock.is_returned()
  world.wind_in([0])
  blot_with(edit world, 0, "The small, cold and entirely blameless body shown in Figure M is a")
  expect not world.stock.is_returned()
  blot_with(edit world, 0, "4oon.")
  expect world.stock.is_returned() and world.take_news().last() == :returned
  expect world.stock.misprints() == 2
}

test "a reprint passes over a sentence that's still on its thread" {
  var world = World(:moon, paper.wide)
  world.wind_in([0])
  world.snag(1)
  while world.stock.sentences[1].letter_count() > 30 { world.advance(0.1) }
  spare = world.stock.ring.fragments[..100].filter_map(it => if it.matter is :letter(l) {
    some(l)
  } else {
    none
  })

  clump(edit world, 0, spelled(spare))
  world.carry_moon_to_column()
  trailing = copy world.stock.sentences[1]
  world.release()
  expect world.stock.sentences[0].words.size == 14 and world.stock.sentences[0].letter_count() == 59
  expect world.stock.moons[0].letters().size == 41
  expect world.stock.sentences[1] == trailing and trailing.words.any(it => it.is_empty())
  expect not world.stock.is_returned()
}

test "from anywhere in the column, a moon drifts back without entering a circle" {
  set_time_limit(120s)
  var world = blank(each(Lesson.shepherds, Lesson.twins), each(paper.wide, paper.tall))
  clump(edit world, each(1, 900), "Theaet")
  world.stock.ring = Ring()
  (least, most) = world.column()
  var rng = random.new(world.stock.moons[0].grains.size)
  for attempt in 0..12 {
    var trial = copy world
    size = most - least
    trial.carry_moon(least + Vector(size.x * rng.float(), size.y * rng.float()))
    trial.release()
    trial.advance(2.0 * rng.float())
    if attempt % 2 == 1 {
      trial.change_paper(if trial.paper == paper.wide { paper.tall } else { paper.wide })
    }

    trial.advance(7.0)
    moon = trial.stock.moons[0]
    planet = nearest(trial.planets, moon.body.position)
    expect text_of(trial) != "" and moon.tide is none
    expect planet.center.distance_to(moon.body.position)
      < planet.danger_radius + moon.radius() + 30.0
  }
}

test "the ring leaves a reprint alone for 30 seconds, and then snags it" {
  var world = blank(:moon, paper.wide)
  blot_with(edit world, 0, "The smell, colt")
  world.advance(29.9)
  expect world.stock.sentences[0].is_in_place()
  world.advance(0.2)
  expect world.stock.sentences[0].thread is not none
}

test "a shattered moon's label passes over wet ink, and tugs out the next sentence" {
  var world = World(:moon, paper.wide)
  world.wind_in([0])
  blot_with(edit world, 0, "The small,")
  world.pull_label(Vector(70.0, -60.0))
  world.advance(5.0)
  expect world.stock.sentences[..3].map(it => it.is_in_place()) == [true, false, true]
}

test "a ring that has been swept away snags nothing, however long it had been waiting" {
  var world = blank(:moon, paper.wide)
  world.advance(9.0)
  blot_with(edit world, 900, "Moon{Lesson.moon.prose()}")
  world.advance(40.0)
  expect world.stock.sentences.all(it => it.is_in_place())
}
