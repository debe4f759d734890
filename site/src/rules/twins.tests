import ./lesson { Lesson }
import ./matter { Pose }
import ./vector { Vector }

// Where a grain goes in 20 seconds, if it starts this far above the left twin.
fn travels(height: F64) -> List<Vector> {
  twins = Lesson.twins.planets()
  var ring = Ring(), news = List<Incident>(), places = List<Vector>()
  ring.add(:ice, Pose { position: twins[0].center - Vector(0.0, height) }, twins[0], 0.0)
  for _ in 0..1000 {
    exchange(edit ring, twins, 0.02, edit news)
    ring.advance(0.02)
    places.push(ring.fragments[0].orbit.position())
  }

  places
}

test "a grain goes round both twins without a jump, always passing downward between them" {
  places = travels(each(75.0, 104.0, 135.0))
  expect places.any(it => it.x > 170.0) and places.any(it => it.x < -170.0)
  for i in 1..places.size {
    expect places[i].distance_to(places[i - 1]) < 7.0
    if places[i].length() < 40.0 { expect places[i].y > places[i - 1].y }
  }
}

test "a twin keeps what's too close for the other to reach" {
  expect travels(55.0).all(it => it.x < 0.0)
}

test "a clump smears until the twins have about half each" {
  twins = Lesson.twins.planets()
  var ring = Ring(), news = List<Incident>()
  for i in 0..200 {
    ring.add(:ice, Pose { position: Vector(-104.0, -80.0 - F64(i) / 4.0) }, twins[0], 0.0)
  }

  for step in 0..2500 {
    exchange(edit ring, twins, 0.02, edit news)
    ring.advance(0.02)
    if step > 2000 {
      expect 60 < ring.fragments.count(it => it.orbit.planet == twins[0]) < 140
    }
  }
}

test "a grain that's handed over doesn't skip ahead of one that's further in" {
  twins = Lesson.twins.planets()
  (giver, other) = each((twins[0], twins[1]), (twins[1], twins[0]))
  short_of_the_middle = each(0.001, 0.013, 0.026)
  angle = other.center.angle() - giver.spin.sign * short_of_the_middle
  var ring = Ring(), news = List<Incident>()
  ring.put(:ice, Orbit(giver, 104.0, angle), 0.0, 0.5)
  ring.put(:ice, Orbit(other, 100.0, 1.5), 0.0, 0.5)
  for _ in 0..5 {
    before = ring.fragments.map(it => it.orbit.position())
    exchange(edit ring, twins, 0.02, edit news)
    ring.advance(0.02)
    [outer, inner] = [0, 1].map(i => before[i].distance_to(ring.fragments[i].orbit.position()))
      else panic("there are two")
    expect 0.95 * inner < outer < inner
  }

  expect news == [:exchanged] and ring.fragments[0].orbit.planet == other
}
