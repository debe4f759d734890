// Turned text is slow to draw, so loose letters are stamped from a sheet that's drawn once.
import browser

import ../rules/matter { Letter, Pose }
import ../rules/typeset { letter_width }
import ./pen { CanvasRefused, Pen, black, cream, deep_orange, pale_orange, serif }

pub table Tint | color: Str {
  dark         | black
  light        | cream
  warm         | pale_orange
  wrong        | deep_orange
}

// `cell` is the side of each letter's square on the sheet, in pixels.
pub type Stamps { sheet: OffscreenCanvas, cell: F64 }

// A cell is this many ems across.
const cell_ems = 1.1

pub fn Stamps.new(pen: Pen) -> Stamps {
  cell = (1.5 * cell_ems * pen.paper.type_size * pen.scale).ceil()
  size = cell / cell_ems
  sheet = OffscreenCanvas(cell * 16.0, cell * 6.0 * F64(Tint.all.size))
  stamps = Stamps { sheet, cell }
  context = sheet.get_context("2d") else fail CanvasRefused {}
  context.font = "{size}px {serif}"
  context.text_align = :center
  for tint in Tint.all {
    context.fill_style = tint.color
    for letter in u8('!')..=u8('z') {
      (x, y) = stamps.corner(letter, tint)
      width = letter_width(letter, size)
      context.fill_text("{Char(letter)}", x + cell / 2.0, y + cell / 2.0 + size / 4.0, width)
    }
  }

  stamps
}

fn Stamps.corner(self, letter: Letter, tint: Tint) -> (F64, F64) {
  index = letter - ' '
  (F64(index % 16) * @cell, F64(Int(index / 16) + 6 * Int(tint)) * @cell)
}

// This leaves the pen turned, so call `face_front` after the last letter.
pub fn Stamps.stamp(
  self,
  pen: Pen,
  letter: Letter,
  tint: Tint,
  pose: Pose,
  size: F64,
  squeeze: F64 = 1.0,
) {
  (x, y) = @corner(letter, tint)
  side = size * cell_ems
  pen.face(pose.position, pose.tilt)
  width = side * squeeze
  pen.context.draw_image(@sheet, x, y, @cell, @cell, -width / 2.0, -side / 2.0, width, side)
}
