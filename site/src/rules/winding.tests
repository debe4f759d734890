import math { pi }

const from = Vector(500.0, 0.0)

test "a line to a hook that's in sight is straight" {
  path = Winding(from, Orbit(Planet {}, 300.0, 0.0))
  expect path.length() == 200.0 and path.point_at(0.5) == Vector(400.0, 0.0)
}

test "a line to the far side goes round, by way of the tangent" {
  side = each(1.0, -1.0)
  path = Winding(from, Orbit(Planet {}, 300.0, side * pi))

  // The tangent makes a 3-4-5 triangle.
  expect path.point_at(400.0 / path.length()).distance_to(Vector(180.0, side * 240.0)) < 1e-6
  expect path.point_at(1.0).distance_to(Vector(-300.0, 0.0)) < 1e-6
}

test "a new hook is reached the short way, even where angles wrap round" {
  (start, point) = (Vector(-500.0, -10.0), Vector(-100.0, 10.0))
  path = Winding(start, hook_at(point, Planet {}, start))
  expect (path.length() - start.distance_to(point)).abs() < 1e-6
}
