import math { tau }

// A hundred grains in a row, from 70 to 169 away from the planet.
fn spoke() -> Ring {
  var ring = Ring()
  for x in 70..170 {
    ring.add(:ice, Pose { position: Vector(F64(x), 0.0) }, Planet {}, 0.0)
  }

  ring
}

test "a row of fragments smears into a ring by orbiting, with the inner ones ahead" {
  var ring = spoke()
  for _ in 0..500 { ring.advance(0.02) }
  angles = ring.fragments.map(fragment => fragment.orbit.angle)
  for i in 1..angles.size { expect angles[i - 1] > angles[i] }
  hours = angles.map(angle => (angle.floor_mod(tau) / tau * 12.0).floor().to_int_clamped())
  expect Set.of(hours).size == 12
}

test "a gust throws out just the fragments that it reaches" {
  var ring = spoke()
  ring.blow([Gust { center: Vector(160.0, 0.0), reach: 5.5, speed: 300.0 }])
  for _ in 0..100 { ring.advance(0.02) }
  expect ring.fragments.count(fragment => not fragment.orbit.is_in_danger()) == 11
}
