import ../body { half_label }

// The corners of a moon's label, as it's drawn.
fn label_corners(moon: Moon) -> List<Vector> {
  half = half_label(moon.name)
  corners = [half, -half, Vector(half.x, -half.y), Vector(-half.x, half.y)]
  corners.map(it => moon.body.label.position + it.rotated(moon.body.label_tilt()))
}

test "a moon that's nothing but its label has a body to take hold of" {
  var world = World(:moon, paper.wide)
  world.stock.ring.put(:letter('q'), Orbit(Planet {}, 200.0, 1.0), 0.0, 0.5)
  world.advance(2.0)
  moon = world.stock.moons[1]
  expect moon.grains.is_empty()
  expect world.target_at(moon.body.position + Vector.polar(20.0, F64(each(0..6))))
    == :moon(1, :body)
}

test "all round its orbit, a long label is on the paper, and any corner of it can be taken" {
  set_time_limit(120s)
  sheet = each(paper.wide, paper.tall)
  name = each("Hippopot", "mmmmmmmm")
  var world = blank(:moon, sheet)
  clump(edit world, 900, name)
  world.stock.ring = Ring()
  world.stock.moons[0] = world.stock.moons[0].relabelled(name)
  world.advance(3.0)
  for _ in 0..100 {
    world.advance(0.25)
    moon = world.stock.moons[0]
    for corner in label_corners(moon) {
      expect world.target_at(corner) == :moon(0, :label) and sheet.confine(corner, 0.0) == corner
      expect corner.distance_to(moon.body.position) > moon.radius()
    }
  }
}

test "where a thread passes through the other twin's ring, a finger still sweeps" {
  world = ruined(:twins)
  thread = world.stock.sentences[0].thread else panic("the first sentence trails")
  expect thread.hook.planet == world.planets[1]
  knot = thread.knots.first_where(it => world.planets[0].endangers(it.position))
    else panic("it crosses the left twin's circle")
  expect world.target_at(knot.position) == :dust
}

test "of two sentences that trail side by side, the finger takes the one that it's on" {
  var world = World(:moon, paper.tall)
  world.snag(0)
  world.snag(3)
  world.advance(6.0)
  near_the_circle = world.stock.sentences[3].trail().last_where(it => it.length() > 195.0)
    else panic("the sentence trails")
  expect world.target_at(near_the_circle) == :thread(3)
}

test "on a crowded page, a finger takes whatever it's right on" {
  set_time_limit(120s)
  var world = ruined(each(Lesson.moon, Lesson.twins))
  world.change_paper(each(paper.wide, paper.tall))
  world.advance(15.0)
  for turn in 0..30 {
    world.stroke(Vector.polar(70.0, F64(turn)), Vector.polar(260.0, F64(turn)))
    world.advance(0.5)
    for i, moon in world.stock.moons {
      if moon.tide is not none { continue }
      expect world.target_at(moon.body.position) is :moon(taken, _) and taken == i
      if moon.name.size > 0 {
        expect world.target_at(moon.body.label.position) == :moon(i, :label)
      }
    }

    for i, sentence in world.stock.sentences {
      for point in sentence.trail().filter(it => not any_endangers(world.planets, it)) {
        // A moon is in front of the threads.
        if world.target_at(point) is not :moon(_, _) { expect world.target_at(point) == :thread(i) }
      }
    }
  }
}
