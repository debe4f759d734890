// The flight of a reprinted word's letters, from the moon to their places.
import ./matter { Pose, scatter }
import ./vector { Vector }

// Each letter takes its own time, between these.
const least_seconds = 0.5
const most_seconds = 1.2

pub data Hop { word: Int, from: Vector, age: F64 = 0.0 }

pub fn Hop.is_over(self) -> Bool { @age >= most_seconds }

// Where a letter has got to, on its way to `place`. The seed keeps each from flying like the next.
pub fn Hop.pose(self, place: Pose, seed: F64) -> Pose {
  whim = scatter(seed)
  share = @age / (least_seconds + (most_seconds - least_seconds) * whim)
  if share >= 1.0 { return place }
  lift = (40.0 + 70.0 * whim) * 4.0 * share * (1.0 - share)
  Pose {
    position: @from.toward(place.position, share) - Vector(0.0, lift),
    tilt: place.tilt + 12.0 * (scatter(whim) - 0.5) * (1.0 - share),
  }
}
