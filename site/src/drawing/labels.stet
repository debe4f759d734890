// Labels, and the elastic that they're tied on with.
import browser

import ../rules/body { Body, half_label, label_size }
import ../rules/matter { Letter, Pose, spelled }
import ../rules/typeset { word_width }
import ../rules/vector { Vector }
import ../rules/winding { Winding }
import ./pen { Pen, black, cream, orange, pale_orange, plate_offset, serif }

pub fn draw_label(pen: Pen, name: [Letter], pose: Pose) {
  width = word_width(name, label_size)
  half = half_label(name)
  pen.face(pose.position, pose.tilt)
  pen.box(plate_offset, half)
  pen.fill(orange)
  pen.box(Vector {}, half)
  pen.fill(cream)
  pen.box(Vector {}, half - 3.0)
  pen.stroke(black, 0.8)
  pen.context.font = "{label_size}px {serif}"
  pen.context.fill_style = black
  pen.context.fill_text(spelled(name), 0, 0.3 * label_size, width)
  pen.face_front()
}

pub fn label_pose(body: Body) -> Pose {
  Pose { position: body.label.position, tilt: body.label_tilt() }
}

pub fn draw_elastic(pen: Pen, body: Body) {
  (from, to) = (body.position, body.label.position)
  points = List.filled_by(17, i => {
    share = F64(i) / 16.0
    off_middle = (2.0 * share - 1.0).abs()

    // A line that's held makes a corner, and one that's free makes a curve.
    bulge = 1.0 - if body.hold is none { off_middle * off_middle } else { off_middle }
    from.toward(to, share) + body.bow.position * bulge
  })

  draw_line(pen, points, (330.0 / from.distance_to(to)).clamp(1.0, 2.4))
}

pub fn draw_winding(pen: Pen, path: Winding) {
  draw_line(pen, List.filled_by(61, i => path.point_at(F64(i) / 60.0)), 1.5)
}

fn draw_line(pen: Pen, points: [Vector], width: F64) {
  pen.line(points.map(point => point + plate_offset * 0.4))
  pen.stroke(orange, width)
  pen.line(points)
  pen.stroke(cream, width)
}

// A dotted arrow that shows which way a body will fly, and roughly how far.
pub fn draw_aim(pen: Pen, body: Body, radius: F64) {
  launch = body.launch() else return
  start = body.position + launch.with_length(radius + 8.0)
  tip = start + launch * 0.14
  pen.line([start, tip])
  pen.stroke(pale_orange, 3.0, dash: 0.1, gap: 9.0)
  pen.arrowhead(tip, launch.angle())
  pen.stroke(pale_orange, 2.5)
}
