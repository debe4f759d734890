// The professor, who faces left and is drawn about his waistcoat.
import browser
import math { pi, tau }

import ../rules/matter { letters_of }
import ../rules/professor { Professor, girth, height, home, puff_seconds }
import ../rules/vector { Vector }
import ./labels
import ./pen { Pen, black, cream, orange, pale_orange, pale_teal }

const trousers = "M-22 24h44l-3 74h-15l-3-54l-4 54h-15z"
const shoes = "M-18 96h15v9h-30q0-8 15-9zM4 96h15q12 2 12 9h-27z"
const waistcoat = "M-10-52q-26 30-20 66l8 14h24v-80zM-24-4h2M-25 7h2M-21-15h2M-25 10q8 10 16 0"
const jacket = "M-9-54l22-2q17 12 15 46l4 50q-22 8-44 0q4-28-7-66zM-9-54l6 14l-7 3l3 6l-10 14"
const sleeve = "M6-42q14-2 13 14l-4 20q-4 8-14 4l-34-30l10-11l26 20z"
const head = "M-15-84q1-21 18-21q19 0 18 24q0 24-16 28q-16 2-20-16l-10-3z"
const whiskers = "M9-88q12-7 17 2q6 6 0 11q2 9-8 8q-8-6-9-21zM-17-71q14-3 17 8q-12 4-22-1zM-17-91q8-6 16 0q-8-1-16 0z"
const spectacles = "M-14-82a6 6 0 1 0 12 0a6 6 0 1 0-12 0M-2-83l12-2M-10-82h2"
const pipe = "M-15-62q-8 1-13 6q-6 4-10 0v-16h-14v16q2 11 16 9q8-2 11-6q4-6 10-7z"
const fist = "M-35-34q-11-4-9-13q4-6 12-3q8 1 9 6z"
const bow_tie = "M-19-55l16 8v-9l-16 10z"

const parts = [
  (trousers, pale_teal), (shoes, black), (waistcoat, cream), (jacket, orange), (head, pale_orange),
  (bow_tie, pale_teal), (pipe, orange), (whiskers, cream), (spectacles, cream), (sleeve, orange),
  (fist, pale_orange),
]

// The measuring line stays where it was printed, whatever becomes of him.
pub fn draw_scale(pen: Pen) {
  middle = home + Vector(62.0, 0.0)
  (top, bottom) = (middle - Vector(0.0, height / 2.0), middle + Vector(0.0, height / 2.0))
  pen.line([top, bottom])
  pen.arrowhead(top, -pi / 2.0)
  pen.arrowhead(bottom, pi / 2.0)
  pen.line([top - Vector(40.0, 0.0), top + Vector(10.0, 0.0)])
  pen.line([bottom - Vector(110.0, 0.0), bottom + Vector(10.0, 0.0)])
  pen.stroke(cream, 1.1)
  pen.face(middle + Vector(18.0, 0.0), -pi / 2.0)
  pen.note("90,000 miles", Vector {}, 20.0, cream)
  pen.face_front()
}

pub fn draw(pen: Pen, professor: Professor) {
  body = professor.body
  labels.draw_elastic(pen, body)
  pen.face(body.position, professor.tilt)
  pen.context.scale(1.0 / professor.stretch, professor.stretch)
  for (outline, color) in parts { pen.shape(outline, color) }

  pen.face_front()
  for puff in professor.puffs {
    (at, radius) = (puff.position, puff.radius())
    pen.context.ellipse(at.x, at.y, 0.55 * radius, radius, puff.velocity.angle(), 0, tau)
    pen.stroke("rgb(244 234 210 / {1.0 - puff.age / puff_seconds})", 2.0 + puff.age)
  }

  labels.draw_aim(pen, body, girth)
  labels.draw_label(pen, letters_of("Professor"), labels.label_pose(body))
}
