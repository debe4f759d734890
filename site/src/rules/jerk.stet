// A ringing thread whips only the debris that it lies in, and it may lie in none. But it's tied to
// the ring, so letting go of it also jerks the nearest fragments outward, however far off they are.
import ./matter { Kind }
import ./orbit { Orbit }
import ./ring { Fragment, Ring }
import ./thread { Thread }

// A ring that's thinner than this gives a thread nothing to pull on.
const thinnest_ring = 150
const fragments_jerked = 30

// A tap jerks nothing. Beyond that, the speed grows with each unit that the thread is drawn.
const shortest_draw = 40.0
const longest_draw = 150.0
const spring = 1.5

// Each goes this much faster than the last, so that they fan out.
const fanning_speed = 3.0

pub fn jerk(edit ring: Ring, thread: Thread) {
  claim ring.is_unmoved_from(old ring)
  claim every kind: Kind { ring.amount(kind) == old ring.amount(kind) }
  claim ring.flying() >= old ring.flying()
  claim ring.has_none_newly_settled_since(old ring)
  claim if ring.fragments.size >= 150 and thread.drawn() >= 150.0 { ring.flying() >= 20 }

  if ring.fragments.size >= thinnest_ring and thread.drawn() >= shortest_draw {
    ranks = ring.fragments.map(it => rank(it.orbit, thread))
    throw_lowest(edit ring, ranks, spring * min(thread.drawn(), longest_draw))
  }
}

fn throw_lowest(edit ring: Ring, ranks: [(Int, F64)], least_speed: F64) {
  proved require ranks.size == ring.fragments.size
    and ranks.size >= fragments_jerked
    and least_speed >= 45.0
  claim ring.is_unmoved_from(old ring)
  claim every kind: Kind { ring.amount(kind) == old ring.amount(kind) }
  claim ring.flying() >= old ring.flying()
  claim if least_speed >= 200.0 { ring.flying() >= fragments_jerked }
  claim ring.has_none_newly_settled_since(old ring)

  order = List.filled_by(ranks.size, i => i).sorted_by(i => ranks[i])
  var speed = least_speed
  for place, i in order[..fragments_jerked] {
    invariant if least_speed >= 200.0 {
      speed >= 200.0 and every j in order[..place] { ring.fragments[j].is_flying() }
    }

    invariant speed >= 45.0 and ring.has_none_newly_settled_since(old ring)

    ring.speed_up(i, speed)
    speed += fanning_speed
  }

  proof if least_speed >= 200.0 { each_counts_once(ring.fragments, order, fragments_jerked) }
}

proof fn each_counts_once(fragments: [Fragment], order: [Int], count: Int) {
  require is_permutation(order, range_list(0, fragments.size)) and 0 <= count <= order.size
  require every i in order[..count] { fragments[i].is_flying() }
  claim fragments.count(it => it.is_flying()) >= count

  prove order[..count].count(i => fragments[i].is_flying()) == count
}

// The lowest are thrown. Between twins, the other would catch a fragment before it had gone far, so
// those there are a second choice, and the furthest from the middle go first. Last come any that
// have been thrown out already.
fn rank(orbit: Orbit, thread: Thread) -> (Int, F64) {
  if not orbit.is_in_danger() { return (2, orbit.radius) }
  (position, center) = (orbit.position(), orbit.planet.center)
  is_between_twins = (position - center).dot(center) < 0.0
  if is_between_twins { (1, -position.length()) } else { (0, thread.distance_to(position)) }
}
