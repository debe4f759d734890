import ./paper

const start = Vector(260.0, 0.0)

fn labelled() -> Body { Body(start, Vector(0.0, -150.0)) }

fn Body.coast(edit self, frames: Int) {
  for _ in 0..frames { @fly(40.0, [Planet {}], paper.wide, 0.02) }
}

test "the body, the line and the label can each be taken hold of" {
  points = [0.0, -80.0, -150.0, 90.0].map(y => Vector(265.0, y))
  expect points.map(it => labelled().part_at(it, 40.0, true)) == [:body, :line, :label, none]
  expect points.map(it => labelled().part_at(it, 40.0, false)) == [:body, none, none, none]
}

test "whichever part is pulled back, the body flies the other way" {
  var body = labelled()
  body.grab(each(Part.body, Part.line, Part.label), start)
  body.drag(start + Vector(30.0, -40.0))
  expect body.let_fly()
  expect body.velocity == Vector(-240.0, 320.0)
  expect not body.let_fly()
}

test "a touch isn't a twang" {
  var body = labelled()
  body.grab(:body, start)
  expect not body.let_fly()
  expect body.hold is none
}

test "a printed body that misses springs back home" {
  var body = Body { ..labelled(), home: start, velocity: Vector(1800.0, 0.0) }
  body.coast(400)
  expect body.position.distance_to(start) < 1.0
}

test "a body with no home goes into orbit just outside the circle" {
  var body = Body { ..labelled(), velocity: Vector(600.0, 0.0) }
  body.coast(300)
  expect (body.position.length() - 250.0).abs() < 1.0 and body.position.y > 100.0
}

test "a body that's let fly from the very edge of the paper doesn't bounce off it" {
  var body = Body { ..labelled(), position: Vector(446.0, 0.0), velocity: Vector(-600.0, 0.0) }
  body.coast(1)
  expect body.velocity.x < -500.0
}
