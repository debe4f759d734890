import ./vector { Vector }

// Fragments keep this far from a planet's surface.
const clearance = 8.0

// No fragment goes further than this from the middle of the figure.
pub const figure_radius = 330.0

pub table Spin  | sign: F64 {
  clockwise     | 1.0
  anticlockwise | -1.0
}

pub data Planet {
  center: Vector = Vector {},
  radius: F64 = 56.0,
  danger_radius: F64 = 190.0,
  spin: Spin = :clockwise,
}

// Whether a point is inside the dashed circle.
pub fn Planet.endangers(self, point: Vector) -> Bool { @center.distance_to(point) < @danger_radius }

pub fn any_endangers(planets: [Planet], point: Vector) -> Bool {
  planets.any(planet => planet.endangers(point))
}

pub fn Planet.lowest_orbit(self) -> F64 { @radius + clearance }
pub fn Planet.middle_orbit(self) -> F64 { (@lowest_orbit() + @danger_radius) / 2.0 }
pub fn Planet.highest_orbit(self) -> F64 { figure_radius - @center.length() }

// A figure has at least one.
pub type Planets = List<Planet> where it.size > 0

pub fn nearest(planets: Planets, point: Vector) -> Planet {
  planets.min_by(planet => planet.center.distance_to(point)) else panic("a figure has a planet")
}
