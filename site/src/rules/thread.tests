import ./paper
import ./planet { Planet }

fn Thread.run(edit self, frames: Int) {
  for _ in 0..frames { @advance(0.02) }
}

fn Thread.widest_sway(self) -> F64 { @knots.map(knot => knot.sway.length()).max() else 0.0 }

fn trailing() -> Thread {
  var thread = Thread(Vector(600.0, 0.0), Orbit(Planet {}, 127.0, 0.0))
  thread.run(100)
  thread
}

test "a held thread follows the finger, and isn't reeled in" {
  var thread = trailing()
  before = thread.reeled
  thread.grab(Vector(400.0, 50.0))
  thread.drag(Vector(400.0, 300.0), paper.wide)
  thread.run(50)
  expect thread.knots.any(knot => knot.position.distance_to(Vector(400.0, 300.0)) < 1e-6)
  expect before > 0.0 and thread.reeled == before
}

test "a plucked thread rings and settles, with both ends tied" {
  var thread = trailing()
  thread.grab(Vector(400.0, 50.0))
  thread.drag(Vector(400.0, 400.0), paper.wide)
  thread.run(20)
  thread.pluck()
  expect thread.is_ringing() and thread.widest_sway() > 250.0
  thread.run(250)
  expect not thread.is_ringing() and thread.widest_sway() < 40.0
  expect thread.point_at(0.0) == Vector(600.0, 0.0)
  expect (thread.point_at(9999.0).length() - 127.0).abs() < 1e-6
}
