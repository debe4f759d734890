// The two shapes of the page. Everything is measured from the middle of the figure, so a change of
// shape moves only the prose.
import ./vector { Vector }

pub data Paper {
  top_left: Vector,
  size: Vector,
  // The left end of the first line of prose.
  column: Vector,
  column_width: F64,
  type_size: F64,
  // The type size of a letter in a ring.
  loose_size: F64,
}

pub const wide = Paper {
  top_left: Vector(-950.0, -405.0),
  size: Vector(1400.0, 860.0),
  column: Vector(-866.0, -196.0),
  column_width: 450.0,
  type_size: 20.0,
  loose_size: 17.0,
}

pub const tall = Paper {
  top_left: Vector(-380.0, -520.0),
  size: Vector(760.0, 1960.0),
  column: Vector(-326.0, 570.0),
  column_width: 660.0,
  type_size: 29.0,
  loose_size: 24.0,
}

// The nearest place to a point that's at least `margin` from every edge.
pub fn Paper.confine(self, point: Vector, margin: F64) -> Vector {
  (least, most) = (@top_left + margin, @top_left + @size - margin)
  Vector(point.x.clamp(least.x, most.x), point.y.clamp(least.y, most.y))
}
