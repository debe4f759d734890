// The path of a taut line from a place on the page to something in orbit. It runs straight until it
// meets the orbit, and then follows it round, like cotton onto a reel.
import ./orbit { Orbit }
import ./planet { Planet }
import ./vector { Vector, shortest_turn }

// Past this many radians, a line is lost among the ice.
const most_coil = 3.6

pub type Winding { from: Vector, touch: Vector, center: Vector, radius: F64, coil: F64 }

pub fn Winding.new(from: Vector, hook: Orbit) -> Winding {
  center = hook.planet.center
  bearing = (from - center).angle()
  turn = hook.angle - bearing
  horizon = min(hook.radius / from.distance_to(center), 1.0).acos()
  in_sight = turn.clamp(-horizon, horizon)
  Winding {
    from,
    touch: center + Vector.polar(hook.radius, bearing + in_sight),
    center,
    radius: hook.radius,
    coil: (turn - in_sight).clamp(-most_coil, most_coil),
  }
}

// An orbit through `point` that a line from `from` reaches by the shorter way round.
pub fn hook_at(point: Vector, planet: Planet, from: Vector) -> Orbit {
  bearing = (from - planet.center).angle()
  turn = shortest_turn(bearing, (point - planet.center).angle())
  Orbit(planet, planet.center.distance_to(point), bearing + turn)
}

pub fn Winding.length(self) -> F64 { @from.distance_to(@touch) + @coil.abs() * @radius }

// The point that's `share` of the way along.
pub fn Winding.point_at(self, share: F64) -> Vector {
  along = share * @length()
  straight = @from.distance_to(@touch)
  if along < straight { return @from.toward(@touch, along / straight) }
  @center + (@touch - @center).rotated(((along - straight) / @radius).copysign(@coil))
}
