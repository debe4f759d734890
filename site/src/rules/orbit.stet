// The first rule: inner fragments always orbit faster than outer ones.
//
// An orbit has no speed of its own for a shove to change. How fast it turns is worked out from its
// radius at every step, and all that another file can do is push it inward or outward.
import ./planet { Planet }
import ./vector { Vector }

// This makes a lap in the middle of a ring last about six seconds.
const gravity = 1400.0

// A shove dies away at this rate, so a drift of `d` carries a fragment about `d / friction` far.
pub const friction = 2.2

const least_radius = 10.0
const greatest_radius = 2000.0

pub type Radius = F64 where least_radius <= it <= greatest_radius

// Kepler's third law, in radians a second.
pub fn turn_rate(radius: Radius) -> F64 { speed(radius) / radius }

// The same law, as a distance along the orbit each second.
pub fn speed(radius: Radius) -> F64 { gravity / radius.sqrt() }

// The margin, a hundredth of a pixel, leaves room for rounding.
pub proof fn inner_is_faster(inner: Radius, outer: Radius) {
  require inner + 0.01 <= outer
  claim speed(inner) > speed(outer)
  claim turn_rate(inner) > turn_rate(outer)
  claim turn_rate(outer) > 0.0
}

pub type Orbit {
  pub readonly planet: Planet,
  pub readonly radius: Radius,
  // This goes on past a whole turn, so it also says how far a thread has been wound.
  pub readonly angle: F64,
  // The speed away from the planet.
  pub readonly drift: F64 = 0.0,
}

pub fn Orbit.new(planet: Planet, radius: F64, angle: F64) -> Orbit {
  Orbit { planet, radius: as_radius(radius), angle }
}

pub fn Orbit.through(planet: Planet, point: Vector) -> Orbit {
  offset = point - planet.center
  Orbit(planet, offset.length(), offset.angle())
}

fn as_radius(length: F64) -> Radius {
  if length > greatest_radius { return greatest_radius }
  if length >= least_radius { length } else { least_radius }
}

pub fn Orbit.position(self) -> Vector { @planet.center + Vector.polar(@radius, @angle) }
pub fn Orbit.is_in_danger(self) -> Bool { @radius < @planet.danger_radius }

pub fn Orbit.shove(edit self, drift: F64) {
  claim identical(self, Orbit { ..old self, drift })

  @drift = drift
}

pub fn Orbit.advance(edit self, seconds: F64) {
  claim identical(@angle, old @angle + @planet.spin.sign * turn_rate(old @radius) * seconds)

  @angle += @planet.spin.sign * turn_rate(@radius) * seconds
  drifted = @radius + @drift * seconds
  @radius = as_radius(min(max(drifted, @planet.lowest_orbit()), @planet.highest_orbit()))
  @drift *= max(1.0 - friction * seconds, 0.0)
}

// Spirals toward the middle of the ring, as anything does that's tied to it.
pub fn Orbit.wind_in(edit self, seconds: F64) {
  claim identical(@angle, old @angle + @planet.spin.sign * turn_rate(old @radius) * seconds)

  @angle += @planet.spin.sign * turn_rate(@radius) * seconds
  @radius = as_radius(@radius + (@planet.middle_orbit() - @radius) * min(0.4 * seconds, 1.0))
}
