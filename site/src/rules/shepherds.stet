// Two small moons that comb gaps in the ring, and sort its letters into three folds as they pass.
import ./incident { Incident }
import ./matter { Kind, Matter }
import ./orbit { Orbit, friction }
import ./planet { Planet }
import ./ring { Fragment, Ring }

pub table Fold | wording: Str | inner: F64 | outer: F64 {
  first        | "A to D"     | 58.0       | 82.0
  second       | "E to N"     | 112.0      | 136.0
  third        | "O to Z"     | 166.0      | 188.0
}

// A shepherd combs what's within this many radians of it.
const comb_reach = 0.15

// A fragment that's drifting faster than this has been thrown, and gets away.
const bolting_speed = 25.0

// One that keeps pace with a shepherd never meets the comb, and is nudged aside at this speed.
const nudging_speed = 2.0

pub data Shepherds { orbits: List<Orbit> }

pub fn Shepherds.new(planet: Planet) -> Shepherds {
  Shepherds { orbits: [Orbit(planet, 97.0, 2.0), Orbit(planet, 151.0, 4.0)] }
}

pub table fold_for(matter: Matter) -> Fold? {
  :letter('a'..='d' | 'A'..='D') => :first
  :letter('e'..='n' | 'E'..='N') => :second
  :letter('o'..='z' | 'O'..='Z') => :third
  else                           => none
}

fn Fold.distance_to(self, radius: F64) -> F64 { (radius - radius.clamp(@inner, @outer)).abs() }

fn nearest_fold(radius: F64) -> Fold {
  Fold.all.min_by(fold => fold.distance_to(radius)) else panic("there are folds")
}

pub fn Shepherds.advance(edit self, edit ring: Ring, seconds: F64, edit news: List<Incident>) {
  claim every kind: Kind { ring.amount(kind) == old ring.amount(kind) }
  claim ring.is_unmoved_from(old ring)

  for edit orbit in @orbits { orbit.advance(seconds) }

  for i in 0..ring.fragments.size {
    drift = @drift_for(ring.fragments[i]) else continue
    ring.shove(i, drift)
    if ring.fragments[i].matter != :ice { news.push(:combed) }
  }
}

fn Shepherds.drift_for(self, fragment: Fragment) -> F64? {
  orbit = fragment.orbit
  if not orbit.is_in_danger() or orbit.drift.abs() > bolting_speed { return none }
  fold = fold_for(fragment.matter) else nearest_fold(orbit.radius)
  if fold.distance_to(orbit.radius) == 0.0 { return none }

  way = fold.inner + (fold.outer - fold.inner) * fragment.whim - orbit.radius
  if @orbits.any(it => (it.angle - orbit.angle).cos() > comb_reach.cos()) { return way * friction }
  if orbit.drift.abs() < nudging_speed { nudging_speed.copysign(way) } else { none }
}
