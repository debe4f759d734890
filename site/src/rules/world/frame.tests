// Each fragment as it was before and after a frame, innermost first. Its whim tells it apart.
fn World.watch_frame(edit self, seconds: F64) -> List<(Orbit, Orbit)> {
  before = Map.of(@stock.ring.fragments, it => (it.whim.bits(), it.orbit))
  @advance(seconds)
  @stock.ring.fragments
    .filter_map(it => before.get(it.whim.bits()).map(was => (was, it.orbit)))
    .sorted_by(((was, _)) => was.radius)
}

test "nothing happens to a page that's left alone" {
  var world = World(each(Lesson.all), paper.wide)
  world.advance(10.0)
  expect world.take_news() == [] and world.stock.sentences.all(it => it.is_in_place())
}

test "a ring of 149 fragments snags nothing" {
  var world = with_loose_ice(149, 100.0, paper.wide)
  world.advance(60.0)
  expect world.stock.sentences.all(it => it.is_in_place())
}

test "a ring of 150 fragments snags the first sentence after eight seconds" {
  var world = with_loose_ice(150, 100.0, paper.wide)
  world.advance(7.9)
  expect world.stock.sentences.all(it => it.is_in_place())
  world.advance(0.2)
  expect world.stock.sentences[0].thread is not none
  expect world.stock.sentences[1..].all(it => it.is_in_place())
}

test "in the end, the ring has every letter on the page" {
  set_time_limit(120s)
  var world = ruined(:moon)
  world.advance(100.0)
  letters = "Moon{Lesson.moon.prose()}".bytes.filter(it => not it.is_space())
  found = world.stock.ring.fragments.filter_map(it => if it.matter is :letter(l) {
    some(l)
  } else {
    none
  })

  expect found.sorted() == letters.sorted()
  expect world.take_news().count(it => it == :page_emptied) == 1
}

test "in every figure, a whole frame turns inner fragments further, even while they're swept" {
  set_time_limit(120s)
  var world = ruined(each(Lesson.all))
  world.press(Vector(0.0, 70.0))
  for frame in 0..100 {
    world.drag(Vector(0.0, 70.0 + 4.0 * F64(frame)))
    moves = world.watch_frame(0.016)
    expect moves.size > 400
    for planet in world.planets {
      turns = moves
        .filter(((was, now)) => was.planet == planet and now.planet == planet)
        .map(((was, now)) => (was.radius, (now.angle - was.angle) * planet.spin.sign))
      for i in 1..turns.size {
        ((inner, inner_turn), (outer, outer_turn)) = (turns[i - 1], turns[i])
        if outer - inner > 1e-6 { expect inner_turn > outer_turn > 0.0 }
      }
    }
  }
}

test "a fragment 100 from the planet turns 1.4 radians a second, at any frame rate" {
  var world = World(:moon, paper.wide)
  world.stock.ring.put(:ice, Orbit(Planet {}, 100.0, 0.0), 0.0, 0.5)
  frames = each(10, 30, 60, 144)
  for _ in 0..frames { world.advance(1.0 / F64(frames)) }
  world.advance(0.0)
  expect world.stock.ring.fragments[0].orbit.angle.is_near(1.4, 1e-9)
}
