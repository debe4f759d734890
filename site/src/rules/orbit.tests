test "four times as far out, a lap takes eight times as long" {
  expect turn_rate(50.0).is_near(8.0 * turn_rate(200.0), 1e-9)
}

test "the inner of two orbits turns further, however they're shoved" (shoves: List<(i16, i16)>) {
  var first = Orbit(Planet {}, 100.0, 0.0), second = Orbit(Planet {}, 150.0, 0.0)
  for (one, other) in shoves {
    first.shove(F64(one))
    second.shove(F64(other))
    (gap, lead) = (second.radius - first.radius, first.angle - second.angle)
    first.advance(0.02)
    second.advance(0.02)
    if gap.abs() >= 0.01 { expect (first.angle - second.angle > lead) == (gap > 0.0) }
  }
}

test "no shove sends a fragment into the planet or out of the figure" (drift: i32) {
  var orbit = Orbit(Planet {}, 100.0, 0.0)
  orbit.shove(F64(drift))
  for _ in 0..60 {
    orbit.advance(0.02)
    expect 64.0 <= orbit.radius <= 330.0
  }
}

test "what's wound in ends up in the middle of the ring" {
  var orbit = Orbit.through(Planet {}, Vector(300.0, -200.0))
  for _ in 0..1000 { orbit.wind_in(0.02) }
  expect (orbit.radius - 127.0).abs() < 1.0
}
