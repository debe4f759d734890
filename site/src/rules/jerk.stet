// A ringing thread whips only the debris that it lies in, and it may lie in none. But it's tied to
// the ring, so letting go of it also jerks the nearest fragments outward, however far off they are.
import ./matter { Kind }
import ./orbit { Orbit }
import ./ring { Ring }
import ./thread { Thread }

// A ring that's thinner than this gives a thread nothing to pull on.
const thinnest_ring = 150
const fragments_jerked = 30

// A thread that's drawn this far throws them at full speed, and a smaller pluck is gentler.
const full_draw = 150.0
const full_speed = 220.0

// Each goes this much faster than the last, so that they fan out.
const fanning_speed = 3.0

pub fn jerk(edit ring: Ring, thread: Thread) {
  claim ring.is_unmoved_from(old ring)
  claim every kind: Kind { ring.amount(kind) == old ring.amount(kind) }

  if ring.fragments.size < thinnest_ring { return }
  strength = if thread.drawn() >= full_draw { 1.0 } else { thread.drawn() / full_draw }
  ranks = ring.fragments.map(it => rank(it.orbit, thread))
  order = List.filled_by(ranks.size, i => i).sorted_by(i => ranks[i])
  for place, i in order[..fragments_jerked] {
    speed = strength * (full_speed + fanning_speed * F64(place))
    ring.shove(i, max(ring.fragments[i].orbit.drift, speed))
  }
}

// The lowest are thrown. Between twins, the other would catch a fragment before it had gone far, so
// those there are a second choice, and the furthest from the middle go first. Last come any that
// have been thrown out already.
fn rank(orbit: Orbit, thread: Thread) -> (Int, F64) {
  if not orbit.is_in_danger() { return (2, orbit.radius) }
  (position, center) = (orbit.position(), orbit.planet.center)
  is_between_twins = (position - center).dot(center) < 0.0
  if is_between_twins { (1, -position.length()) } else { (0, thread.distance_to(position)) }
}
