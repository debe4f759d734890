// What the proofs remember of a fragment's travels. None of this is in the built page.
import ./orbit { Orbit, Radius, inner_is_faster, turn_rate }
import ./planet { Planet, Spin }

// Where a fragment joined its planet, and its radius at the start of each step since.
pub spec data Logbook { planet: Planet, first_angle: F64, radii: List<Radius> }

pub spec fn opened_at(orbit: Orbit) -> Logbook {
  Logbook { planet: orbit.planet, first_angle: orbit.angle, radii: [] }
}

pub spec fn Logbook.with_step_at(self, radius: Radius) -> Logbook {
  Logbook { ..self, radii: @radii + [radius] }
}

spec fn Logbook.without_last(self) -> Logbook {
  Logbook { ..self, radii: @radii[..max(@radii.size - 1, 0)] }
}

// Where Kepler's law alone would have taken it, if these are the lengths of the ring's steps.
pub spec fn Logbook.angle_after(self, steps: [F64]) -> F64 {
  radius = @radii.last() else return @first_angle
  seconds = steps.last() else return @first_angle
  @without_last().angle_after(steps[..steps.size - 1])
    + @planet.spin.sign * turn_rate(radius) * seconds
}

// However long they circle, a fragment that has kept further out never passes one that's further
// in.
pub proof fn outer_never_overtakes(inner: Logbook, outer: Logbook, steps: [F64]) {
  require inner.planet.spin == outer.planet.spin and inner.radii.size == outer.radii.size
  require every i, radius in inner.radii { radius + 0.01 <= outer.radii[i] }
  require every seconds in steps { 0.0 <= seconds <= 1.0 }
  require keeps_up(inner.planet.spin, inner.first_angle, outer.first_angle)
  claim keeps_up(inner.planet.spin, inner.angle_after(steps), outer.angle_after(steps))

  if inner.radii.last() is some(near)
      and outer.radii.last() is some(far)
      and steps.last() is some(seconds) {
    earlier = steps[..steps.size - 1]
    outer_never_overtakes(inner.without_last(), outer.without_last(), earlier)
    inner_is_faster(near, far)
    faster_keeps_up(
      inner.planet.spin,
      inner.without_last().angle_after(earlier),
      outer.without_last().angle_after(earlier),
      turn_rate(near),
      turn_rate(far),
      seconds,
    )
  }
}

spec fn keeps_up(spin: Spin, angle: F64, other: F64) -> Bool {
  if spin == :clockwise { angle >= other } else { angle <= other }
}

proof fn faster_keeps_up(spin: Spin, angle: F64, other: F64, fast: F64, slow: F64, seconds: F64) {
  require keeps_up(spin, angle, other) and 0.0 < slow < fast < 100.0 and 0.0 <= seconds <= 1.0
  claim keeps_up(spin, angle + spin.sign * fast * seconds, other + spin.sign * slow * seconds)

  (long, short) = (spin.sign * fast * seconds, spin.sign * slow * seconds)
  if spin == :clockwise {
    sums_keep_order(angle, other, long, short)
  } else {
    // Here the angles fall, so the two change places.
    sums_keep_order(other, angle, short, long)
  }
}

proof fn sums_keep_order(high: F64, low: F64, more: F64, less: F64) {
  require high >= low and -100.0 <= less <= more <= 100.0
  claim high + more >= low + less

  prove high + more >= low + more
}
