// The shepherd moons, and the key to their folds.
import ../rules/shepherds { Fold, Shepherds }
import ../rules/vector { Vector }
import ./letters { Tint }
import ./pen { Pen, black, cream, orange, pale_teal, plate_offset }

pub table tint_of(fold: Fold?) -> Tint {
  some(:second) => :light
  else          => :warm
}

pub fn draw_key(pen: Pen) {
  for i, fold in Fold.all {
    note = Vector(-300.0 + 26.0 * F64(i), 190.0 + 48.0 * F64(i))
    pen.note(fold.wording, note, 22.0, tint_of(fold).color)
    start = note + Vector(38.0, -3.0)
    pen.line([start, start.with_length((fold.inner + fold.outer) / 2.0)])
    pen.stroke(pale_teal, 0.9)
    pen.circle(Vector {}, (fold.inner + fold.outer) / 2.0)
    pen.stroke("rgb(143 208 200 / 0.13)", fold.outer - fold.inner + 6.0)
  }
}

pub fn draw(pen: Pen, shepherds: Shepherds) {
  for orbit in shepherds.orbits {
    // Here x is away from the planet, and the comb trails behind.
    pen.face(orbit.position(), orbit.angle)
    pen.line([Vector {}, Vector(0.0, -20.0)])
    pen.line([Vector(-15.0, -20.0), Vector(15.0, -20.0)])
    for x in -15..=15 by 5 { pen.line([Vector(F64(x), -20.0), Vector(F64(x), -30.0)]) }
    pen.stroke(orange, 2.2)

    pen.disc(plate_offset * -0.4, 11.0, cream)
    pen.disc(Vector {}, 11.0, orange)
    for x in [-4.0, 4.0] { pen.disc(Vector(x, 4.0), 1.7, black) }
  }

  pen.face_front()
}
