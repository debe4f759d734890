// The gramophone.
import browser

import ../rules/gramophone { Gramophone, needle_reach, note_seconds, place_of }
import ../rules/matter { scatter }
import ../rules/vector { Vector }
import ./pen { Pen, black, cream, orange, pale_orange, pale_teal, plate_offset }

// The shapes are drawn from here, where the arm joins the cabinet.
const pivot = Vector(250.0, 252.0)
const mouth = Vector(272.0, 104.0)

const crank = "M78 26h14v18h12v5h-17v-18h-9z"
const cabinet = "M-22 8h100v42h-100zM-12 17h80v24h-80z"
const moldings = "M-28 0h112v8h-112zM-30 50h116v9h-116z"
const horn = "M52 0q22-24 4-52q-16-26-84-52l100-76q-8 70 2 116q6 38-10 64z"
const bell = "M-28-104a63 30-37 0 1 100-76a63 30-37 0 1-100 76z"
const throat = "M14-121a24 10-37 0 1 38-29a24 10-37 0 1-38 29z"
const quaver = "M0 0a5 4 0 1 1-2-3v-19q3 6 9 8q3 4 0 9q0-7-7-8z"

const parts = [
  (crank, cream),
  (cabinet, orange),
  (moldings, pale_orange),
  (horn, orange),
  (bell, pale_orange),
  (throat, black),
]

pub fn draw_cabinet(pen: Pen) {
  pen.face(pivot, 0.0)
  for (outline, color) in parts { pen.shape(outline, color) }
  pen.face_front()
}

pub fn draw(pen: Pen, machine: Gramophone) {
  if not machine.is_resting() {
    pen.circle(Vector {}, machine.groove)
    pen.stroke("rgb(255 184 119 / 0.13)", 2.0 * needle_reach)
  }

  draw_arm(pen, machine.groove)

  for note in machine.notes {
    heading = -1.2 - 1.1 * scatter(F64(note.letter))
    pen.face(mouth + Vector.polar(90.0 * note.age, heading), 0.3 * (5.0 * note.age).sin())
    pen.dip("rgb(244 234 210 / {min(2.0 - 2.0 * note.age / note_seconds, 1.0)})")
    pen.context.fill(Path2D(quaver))
  }

  pen.face_front()
  if machine.transcript.is_empty() { return }
  pen.note("“{machine.transcript.utf8_lossy()}”", Vector(-50.0, 288.0), 30.0, cream)
}

fn draw_arm(pen: Pen, groove: F64) {
  head = place_of(groove + 24.0)
  reach = head - pivot

  // The arm is two rods, which fold as the needle comes home.
  rod = 135.0
  bend = max(rod * rod - reach.dot(reach) / 4.0, 0.0).sqrt()
  elbow = pivot + reach / 2.0 - reach.perpendicular().with_length(0.5 * bend)
  pen.line([pivot, elbow, head])
  pen.stroke(black, 8.5)
  pen.line([pivot, elbow, head])
  pen.stroke(pale_teal, 6.0)
  pen.disc(elbow, 6.0, orange)
  pen.disc(pivot, 7.0, orange)

  pen.line([head, place_of(groove)])
  pen.stroke(cream, 2.5)
  pen.disc(head + plate_offset * 0.6, 16.0, orange)
  pen.disc(head, 16.0, cream)
  pen.circle(head, 11.0)
  pen.stroke(black, 1.2)
  pen.disc(head, 5.0, orange)
}
