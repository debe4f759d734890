// What the tide does to a moon inside the dashed circle. Its near side runs ahead of its far side,
// which draws it out like toffee, and then it cracks into shards.
import ./orbit { Orbit, turn_rate }
import ./vector { Vector, shortest_turn }

const seconds_to_shatter = 3.2

// How many times its own width a moon is drawn out by, along its orbit.
const most_stretch = 1.1

// The middles of the shards, in a moon of radius 1.
const shards = [
  Vector(0.05, 0.0), Vector(0.6, 0.3), Vector(0.1, 0.68), Vector(-0.55, 0.42),
  Vector(-0.62, -0.25), Vector(-0.05, -0.66), Vector(0.58, -0.38),
]

pub data Tide {
  // Where the middle of the moon is.
  orbit: Orbit,
  entry_angle: F64,
  // This goes from 0 as the moon crosses the circle, to 1 as it shatters.
  strain: F64 = 0.0,
}

pub fn Tide.new(orbit: Orbit) -> Tide { Tide { orbit, entry_angle: orbit.angle } }

pub fn Tide.follow(edit self, position: Vector, seconds: F64) {
  offset = position - @orbit.planet.center
  turn = shortest_turn(@orbit.angle, offset.angle())
  @orbit = Orbit(@orbit.planet, offset.length(), @orbit.angle + turn)
  @strain = min(@strain + seconds / seconds_to_shatter, 1.0)
}

// Where a grain has been dragged to, that was at `offset` from the middle of the round moon.
pub fn Tide.distort(self, offset: Vector, moon_radius: F64) -> Vector {
  planet = @orbit.planet

  // From here on, x is away from the planet and y is along the orbit.
  local = @crack(offset.rotated(-@entry_angle), moon_radius)
  rigid = Vector(@orbit.radius, 0.0) + local

  // It thins as it stretches, and a large moon stays squeezed, so that its ring is inside the
  // circle.
  room = 0.74 * (planet.danger_radius - planet.middle_orbit())
  waist = 1.0 - 1.4 * @strain * (1.0 - @strain)
  smeared = (@orbit.radius + local.x * waist * min(room / moon_radius, 1.2)).clamp(
    planet.lowest_orbit(),
    planet.danger_radius - 3.0,
  )
  radius =
    Orbit(planet, rigid.length() + (smeared - rigid.length()) * min(2.0 * @strain, 1.0), 0.0).radius

  // Each grain speeds up or slows down evenly, and has just its own rate as it comes loose.
  slip = (turn_rate(radius) - turn_rate(@orbit.radius)) * planet.spin.sign
  lead = slip * seconds_to_shatter * @strain * @strain / 2.0
  stretch = 1.0 + most_stretch * @strain * (2.0 - @strain)
  planet.center + Vector.polar(radius, @orbit.angle + rigid.angle() * stretch + lead)
}

fn Tide.crack(self, local: Vector, moon_radius: F64) -> Vector {
  opening = ((@strain - 0.5) / 0.3).clamp(0.0, 1.0) * moon_radius
  shard = shards.min_by(it => local.distance_to(it * moon_radius)) else panic("there are shards")
  local + Vector(shard.x * 0.35, shard.y * 0.9) * opening
}
