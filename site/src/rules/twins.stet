// Twin planets turn opposite ways, like cogs. Each hands over what passes between them, so their
// ring is a figure of eight.
import math { tau }

import ./incident { Incident }
import ./matter { Kind }
import ./orbit { Orbit, friction, turn_rate }
import ./planet { Planet }
import ./ring { Ring }

const lanes_width = 44.0

pub fn exchange(edit ring: Ring, twins: [Planet], seconds: F64, edit news: List<Incident>) {
  proved require twins.size == 2 and twins[0] != twins[1]
  claim every kind: Kind { ring.amount(kind) == old ring.amount(kind) }

  for i in 0..ring.fragments.size {
    fragment = ring.fragments[i]
    other = if fragment.orbit.planet == twins[0] { twins[1] } else { twins[0] }
    orbit = handed_over(fragment.orbit, other, seconds) else continue

    // What's near one twin arrives far from the other, so every lap would take about as long, and a
    // clump would never smear. So each fragment drifts to a lane of its own.
    lane = twins[0].center.distance_to(twins[1].center) / 2.0 + lanes_width * (fragment.whim - 0.5)
    ring.hand_over(i, orbit)
    ring.shove(i, (lane - orbit.radius) * friction)
    news.push(:exchanged)
  }
}

fn handed_over(orbit: Orbit, other: Planet, seconds: F64) -> Orbit? {
  if not orbit.is_in_danger() {
    // It has been thrown out of one circle, and may have landed in the other.
    return if other.endangers(orbit.position()) {
      Orbit.through(other, orbit.position())
    } else {
      none
    }
  }

  between = other.center - orbit.planet.center
  to_go = ((between.angle() - orbit.angle) * orbit.planet.spin.sign).floor_mod(tau)
  radius = between.length() - orbit.radius
  if to_go >= turn_rate(orbit.radius) * seconds or radius >= other.danger_radius { return none }

  // It still has this step to take, so it starts just as long short of the line between the twins.
  seconds_to_go = to_go / turn_rate(orbit.radius)
  crossing = Orbit(other, radius, (-between).angle())
  Orbit(
    other,
    radius,
    crossing.angle - other.spin.sign * turn_rate(crossing.radius) * seconds_to_go,
  )
}
