// The routes by which Show me can sweep the ring. show_me.stet chooses among them.
import math { tau }

import ./matter { scatter }
import ./orbit { Orbit }
import ./planet { Planet }
import ./show_me { Gesture }
import ./vector { Vector }
import ./world { World }

// Something may be lying where a sweep would start, so each comes with this many starts. They're a
// radian apart.
const starts = 6

// How many straight strokes a spiral, or one loop of a figure of eight, is made of.
const legs = 12

// A spiral starts at a radius, and `lead` radians ahead of a fragment. It goes against the ring's
// motion for `turn` radians, and ends `widening` further out.
type Spiral { radius: F64, lead: F64, turn: F64, widening: F64 }

// It goes from near the planet to just outside the circle, which gathers most from a full ring.
pub fn usual(world: World) -> List<Gesture> {
  orbit = (world.stock.ring.fragments.min_by(it => nearness_to_twin(it.orbit)) else return []).orbit
  lowest = orbit.planet.lowest_orbit()
  spiral = Spiral {
    radius: lowest + 30.0,
    lead: 1.0,
    turn: 4.0,
    widening: orbit.planet.danger_radius - lowest,
  }

  List.filled_by(starts, i => spiral.route(orbit, F64(i)))
}

// A twin catches much of what's swept toward it, so a sweep does best to start on the far side.
fn nearness_to_twin(orbit: Orbit) -> F64 {
  center = orbit.planet.center
  if center == Vector {} { 0.0 } else { -Vector.polar(1.0, orbit.angle).dot(center) }
}

// The usual sweep misses much of the inner ring, and can miss the same fragments every time. This
// one goes after the innermost that's left.
pub fn closer(world: World) -> List<Gesture> {
  orbit = (world.stock.ring.fragments.min_by(it => it.orbit.radius) else return []).orbit

  // It starts just ahead of the fragment, and comes round again to where it has thrown it, since
  // one throw may not be enough before a shepherd combs it back.
  spiral = Spiral { radius: orbit.radius, lead: 0.3, turn: 5.5, widening: 130.0 }
  List.filled_by(starts, i => match world.planets {
    [left, right] => figure_of_eight(left, right, orbit, F64(i))
    else => spiral.route(orbit, F64(i))
  })
}

fn Spiral.route(self, orbit: Orbit, extra_lead: F64) -> Gesture {
  planet = orbit.planet
  List.filled_by(legs + 1, i => {
    share = F64(i) / F64(legs)
    angle = orbit.angle + planet.spin.sign * (@lead + extra_lead - @turn * share)
    planet.center + Vector.polar(@radius + @widening * share, angle)
  })
}

// It starts anywhere on the way round, or else it could fall into step with a fragment, and throw
// it to the other twin every time.
fn figure_of_eight(left: Planet, right: Planet, orbit: Orbit, lead: F64) -> Gesture {
  List.filled_by(2 * legs + 1, i => {
    share = F64(i) / F64(2 * legs)
    turn = (lead + 2.0 * tau * (scatter(orbit.angle) + share)).floor_mod(2.0 * tau)
    offset = Vector.polar(orbit.radius, -turn)
    if turn < tau { left.center + offset } else { right.center + Vector(-offset.x, offset.y) }
  })
}
