// Hints: the printer's pointing hand, which gives the demonstrations, and a dare.
import browser

import ../rules/vector { Vector }
import ./pen { Pen, cream, orange, pale_orange }

const hand =
  "M-5 3a5 5 0 0 1 10 0v20q9-5 11 3q9-3 10 5q8 0 8 9q0 16-7 28h-28q-6-10-17-23q-4-9 4-9q5 2 9 7z"

const knuckles = "M5 23v12M16 26v10M26 31v8"
const cuff = "M-4 68h34v15h-34z"

pub fn draw_hand(pen: Pen, fingertip: Vector) {
  pen.face(fingertip, -0.35)
  pen.shape(hand + knuckles, cream)
  pen.shape(cuff, orange)
  pen.face_front()
}

// An older pupil has been at the figure with a crayon.
pub fn draw_dare(pen: Pen, label: Vector) {
  pen.face(label + Vector(-150.0, -38.0), -0.1)
  pen.note("go on, pull it", Vector(-14.0, 0.0), 1.2 * pen.paper.type_size, pale_orange)
  pen.context.move_to(20, 20)
  pen.context.quadratic_curve_to(50, 52, 98, 48)
  pen.arrowhead(Vector(98.0, 48.0), -0.05)
  pen.stroke(pale_orange, 1.8)
  pen.face_front()
}
