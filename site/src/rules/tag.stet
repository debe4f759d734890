// The label of a moon that has shattered. It's still tied to the ice, which winds it in.
import ./body { label_size }
import ./matter { Letter, Pose }
import ./orbit { Orbit }
import ./typeset { letter_width, word_width }
import ./vector { Vector }
import ./winding { Winding }

pub data Tag { letters: List<Letter>, orbit: Orbit, knot: Orbit, tilt: F64 = 0.0 }

pub fn Tag.advance(edit self, seconds: F64) {
  @orbit.wind_in(seconds)
  @knot.wind_in(seconds)
  @tilt += 0.3 * @orbit.planet.spin.sign * seconds
}

// The line that ties it to the ice.
pub fn Tag.line(self) -> Winding {
  // A line goes by the label's bearing, which forgets the laps that its angle counts.
  laps = @orbit.angle - (@orbit.position() - @orbit.planet.center).angle()
  Winding(@orbit.position(), Orbit(@knot.planet, @knot.radius, @knot.angle - laps))
}

// Where the middle of each letter is.
pub fn Tag.poses(self) -> List<Pose> {
  var poses = List<Pose>(), x = -word_width(@letters, label_size) / 2.0
  for letter in @letters {
    width = letter_width(letter, label_size)
    offset = Vector.polar(x + width / 2.0, @tilt)
    poses.push(Pose { position: @orbit.position() + offset, tilt: @tilt })
    x += width
  }

  poses
}
