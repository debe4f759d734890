// The loose fragments. Nothing here arranges them in a ring: each just follows its own Orbit.
import ./logbook { Logbook }
import ./matter { Kind, Letter, Matter, Pose, amount_in, scatter }
import ./orbit { Orbit, friction, turn_rate }
import ./planet { Planet }
import ./vector { Vector }

// `whim` is from 0 to 1, and keeps fragments from all being the same size or flying the same way.
pub data Fragment { matter: Matter, orbit: Orbit, tilt: F64, whim: F64, log: ProofOnly<Logbook> }

pub type Ring {
  pub readonly fragments: List<Fragment> = [],
  // How many seconds each of its steps has lasted.
  pub readonly steps: ProofOnly<List<F64>> = proof_only([]),
}
  // The first rule, which binds all code that touches a ring: nothing has ever turned a fragment
  // but the ring's own steps, each at the rate for its radius.
  claim every fragment in @fragments {
    identical(fragment.orbit.planet, fragment.log.planet)
      and identical(fragment.orbit.angle, fragment.log.angle_after(@steps))
  }

pub fn Ring.new() -> Ring { Ring {} }

// Something that throws the fragments near it away from their planet.
pub data Gust { center: Vector, reach: F64, speed: F64 }

pub fn Gust.reaches(self, point: Vector) -> Bool { @center.distance_to(point) < @reach }

pub spec fn Ring.amount(self, kind: Kind) -> Int {
  @fragments.count(fragment => kind.covers(fragment.matter))
}

// Whether it's going outward at a speed that's enough to carry it 90.
pub spec fn Fragment.is_flying(self) -> Bool { @orbit.drift >= 200.0 }

pub spec fn Ring.flying(self) -> Int { @fragments.count(it => it.is_flying()) }

// Whether every fragment is just where it was, so that at most its drift has changed.
pub spec fn Ring.is_unmoved_from(self, before: Ring) -> Bool {
  @fragments.size == before.fragments.size and every i, fragment in before.fragments {
    identical(@fragments[i].orbit.angle, fragment.orbit.angle)
      and @fragments[i].orbit.radius == fragment.orbit.radius
  }
}

// Whether every fragment is either as it was, or else rising too fast to clump.
pub spec fn Ring.has_none_newly_settled_since(self, before: Ring) -> Bool {
  @fragments.size == before.fragments.size and every i, fragment in @fragments {
    identical(fragment, before.fragments[i]) or fragment.orbit.drift >= 45.0
  }
}

// Adds a fragment, which sinks until it's inside the circle, and then by up to `depth` more.
pub fn Ring.add(edit self, added: Matter, pose: Pose, planet: Planet, depth: F64) {
  claim every kind: Kind {
    @amount(kind) == old @amount(kind) + if kind.covers(added) { 1 } else { 0 }
  }

  whim = scatter(pose.position.x + 7.0 * pose.position.y + F64(@fragments.size))
  var orbit = Orbit.through(planet, pose.position)
  overhang = max(orbit.radius - planet.danger_radius, 0.0)
  orbit.shove(-(overhang + depth * (0.15 + 0.85 * scatter(whim))) * friction)
  @put(added, orbit, pose.tilt, whim)
}

pub fn Ring.put(edit self, matter: Matter, orbit: Orbit, tilt: F64, whim: F64) {
  @fragments.push(Fragment { matter, orbit, tilt, whim, log: proof_only(logbook.opened_at(orbit)) })
}

// This is the only way out of a ring, so nothing clumps inside its planet's circle.
pub fn Ring.remove(edit self, index: Int) -> Fragment {
  proved require 0 <= index < @fragments.size
  proved require not (@fragments[index].orbit.radius < @fragments[index].orbit.planet.danger_radius)

  @fragments.remove(index)
}

pub fn Ring.shove(edit self, index: Int, drift: F64) {
  require 0 <= index < @fragments.size

  @fragments[index].orbit.shove(drift)
}

// Shoves a fragment, unless it's already going faster.
pub fn Ring.speed_up(edit self, index: Int, drift: F64) {
  require 0 <= index < @fragments.size and drift > 0.0
  claim @flying() >= old @flying()

  if @fragments[index].orbit.drift >= drift { return }
  @shove(index, drift)
}

// Only another planet can give a fragment a fresh start.
pub fn Ring.hand_over(edit self, index: Int, orbit: Orbit) {
  proved require 0 <= index < @fragments.size and orbit.planet != @fragments[index].orbit.planet

  @fragments[index].orbit = orbit
  @fragments[index].log = proof_only(logbook.opened_at(orbit))
}

// Adds each letter of a word, from its own pose.
pub fn Ring.add_word(edit self, word: [Letter], poses: [Pose], planet: Planet) {
  require poses.size == word.size
  claim every kind: Kind { @amount(kind) == old @amount(kind) + amount_in(word, kind) }

  for i, letter in word {
    @add(:letter(letter), poses[i], planet, 0.85 * (planet.danger_radius - planet.lowest_orbit()))
  }
}

pub fn Ring.advance(edit self, seconds: F64) {
  claim every kind: Kind { @amount(kind) == old @amount(kind) }
  claim @fragments.size == old @fragments.size
  claim identical(@steps, old @steps + [seconds])

  // Every fragment turns at the rate for its radius, and at no other.
  claim every i, before in old @fragments {
    identical(
      @fragments[i].orbit.angle,
      before.orbit.angle + before.orbit.planet.spin.sign * turn_rate(before.orbit.radius) * seconds,
    )
  }

  @steps = proof_only(@steps + [seconds])
  for edit fragment in @fragments {
    fragment.log = proof_only(fragment.log.with_step_at(fragment.orbit.radius))
    fragment.orbit.advance(seconds)
    fragment.tilt += (fragment.whim - 0.35) * 2.4 * seconds
  }
}

pub fn Ring.blow(edit self, gusts: [Gust]) {
  claim @is_unmoved_from(old self)
  claim every kind: Kind { @amount(kind) == old @amount(kind) }

  if gusts.is_empty() { return }
  for edit fragment in @fragments { fragment.orbit.shove(fragment.drift_in(gusts)) }
}

fn Fragment.drift_in(self, gusts: [Gust]) -> F64 {
  position = @orbit.position()
  var drift = @orbit.drift
  for gust in gusts {
    if gust.reaches(position) { drift = max(drift, gust.speed * (0.6 + 0.4 * @whim)) }
  }

  drift
}

pub fn Ring.letter_count(self) -> Int {
  claim result == @amount(:any_letter) and @fragments.size - result == @amount(:ice)

  @fragments.count(fragment => fragment.matter is :letter(_))
}
