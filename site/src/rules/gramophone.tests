import ./matter { Pose }
import ./planet { Planet }

// What's heard in a minute, from a ring with an "i" at 80 and an "o" at 180.
fn heard_at(groove: F64) -> Text {
  var ring = Ring(), gramophone = Gramophone {}, news = List<Incident>()
  ring.add(:letter('i'), Pose { position: Vector(80.0, 0.0) }, Planet {}, 0.0)
  ring.add(:letter('o'), Pose { position: Vector(180.0, 0.0) }, Planet {}, 0.0)
  gramophone.grab(place_of(resting_groove))
  gramophone.drag(place_of(groove))
  for _ in 0..3000 {
    gramophone.advance(ring, 0.02, edit news)
    ring.advance(0.02)
  }

  gramophone.transcript.utf8_lossy()
}

// The laps take 3.2 and 10.8 seconds.
test "the needle plays its own groove, once a lap" {
  expect heard_at(80.0) == "i".repeat(19)
  expect heard_at(180.0) == "o".repeat(6)
  expect heard_at(130.0) == ""
}
