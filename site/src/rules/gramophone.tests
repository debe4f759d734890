import ./matter { Matter, Pose }
import ./planet { Planet }
import ./rudeness

// What's heard in a minute, from a ring with an "i" at 80 and an "o" at 180.
fn heard_at(groove: F64) -> Text {
  var ring = Ring(), gramophone = Gramophone {}, news = List<Incident>()
  ring.add(:letter('i'), Pose { position: Vector(80.0, 0.0) }, Planet {}, 0.0)
  ring.add(:letter('o'), Pose { position: Vector(180.0, 0.0) }, Planet {}, 0.0)
  gramophone.grab(place_of(resting_groove))
  gramophone.drag(place_of(groove))
  for _ in 0..3000 {
    gramophone.advance(ring, 0.02, edit news)
    ring.advance(0.02)
  }

  gramophone.transcript.utf8_lossy()
}

// The laps take 3.2 and 10.8 seconds.
test "the needle plays its own groove, once a lap" {
  expect heard_at(80.0) == "i".repeat(19)
  expect heard_at(180.0) == "o".repeat(6)
  expect heard_at(130.0) == ""
}

// The line after each step, as the needle meets these letters in turn. Each has to sound its note,
// and stay in the ring.
fn lines_for(letters: Str) -> List<Text> {
  var ring = Ring(), gramophone = Gramophone { groove: 100.0 }, news = List<Incident>()
  for i, letter in letters.bytes {
    ring.put(:letter(letter), Orbit(Planet {}, 100.0, bearing - 0.101 * F64(i + 1)), 0.0, 0.5)
  }

  var lines = List<Text>()
  for _ in 0..220 {
    gramophone.advance(ring, 0.02, edit news)
    ring.advance(0.02)
    lines.push(gramophone.transcript.utf8_lossy())
  }

  expect news == letters.bytes.map(it => Incident.played(it))
  expect ring.fragments.map(it => it.matter) == letters.bytes.map(it => Matter.letter(it))
  lines
}

test "the line leaves out a letter that would finish a listed word, and no other" {
  (letters, line) = each(
    ("shiten", "shien"),
    ("ShIt", "ShI"),
    ("shittt", "shi"),
    ("polka", "polka"),
    ("td.entteceimsmelhabshiten.xyz", ".entteceimsmelhabshien.xyz"),
  )
  lines = lines_for(letters)
  expect not lines.any(it => rudeness.is_rude(it)) and lines.last() == line
}
