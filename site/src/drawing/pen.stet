// The printer's inks, and the few marks that everything is drawn with.
import browser
import math { tau }

import ../rules/paper { Paper }
import ../rules/typeset { Setting, Slot }
import ../rules/vector { Vector }

pub const cream = "#f4ead2"
pub const orange = "#f2762e"
pub const pale_orange = "#ffb877"

// The orange is too pale to read small type in, on the bare paper.
pub const deep_orange = "#c44a08"
pub const teal = "#0f6168"
pub const half_teal = "#58aaa6"
pub const pale_teal = "#8fd0c8"

// Orange printed over teal.
pub const black = "#22302e"

// How far the orange plate is from where it should have been.
pub const plate_offset = Vector(3.0, 2.2)

pub const serif = `"Times New Roman", "Liberation Serif", Times, serif`

// `scale` is how many of the canvas's pixels there are to a unit of the paper.
pub data Pen { context: CanvasRenderingContext2D, paper: Paper, scale: F64 }

// A browser may refuse to draw, as when it's short of memory.
pub data CanvasRefused {}

// Sizes a canvas to hold the paper, which also wipes it.
pub fn Pen.new(canvas: HTMLCanvasElement, paper: Paper, scale: F64) -> Pen {
  canvas.width = (paper.size.x * scale).round()
  canvas.height = (paper.size.y * scale).round()
  context = canvas.get_context("2d") else fail CanvasRefused {}
  context.line_cap = :round
  context.line_join = :round
  context.text_align = :center
  pen = Pen { context, paper, scale }
  pen.face_front()
  pen
}

// Moves the origin to a place on the paper, and turns the axes.
pub fn Pen.face(self, origin: Vector, tilt: F64) {
  axis = Vector.polar(@scale, tilt)
  pixel = (origin - @paper.top_left) * @scale
  @context.set_transform(axis.x, axis.y, -axis.y, axis.x, pixel.x, pixel.y)
}

pub fn Pen.face_front(self) { @face(Vector {}, 0.0) }

pub fn Pen.wipe(self) {
  @context.clear_rect(@paper.top_left.x, @paper.top_left.y, @paper.size.x, @paper.size.y)
}

// These add to a shape, which the next `fill` or `stroke` prints and finishes.
pub fn Pen.circle(self, center: Vector, radius: F64) {
  @context.move_to(center.x + radius, center.y)
  @context.arc(center.x, center.y, radius, 0, tau)
}

pub fn Pen.line(self, points: [Vector]) {
  for i, point in points {
    if i == 0 { @context.move_to(point.x, point.y) } else { @context.line_to(point.x, point.y) }
  }
}

pub fn Pen.box(self, center: Vector, half: Vector) {
  @context.rect(center.x - half.x, center.y - half.y, 2.0 * half.x, 2.0 * half.y)
}

pub fn Pen.arrowhead(self, tip: Vector, heading: F64) {
  @line([tip - Vector.polar(9.0, heading - 0.45), tip, tip - Vector.polar(9.0, heading + 0.45)])
}

pub fn Pen.fill(self, color: Str) {
  @context.fill_style = color
  @context.fill()
  @context.begin_path()
}

pub fn Pen.stroke(self, color: Str, width: F64, dash: F64 = 0.0, gap: F64 = 0.0) {
  @context.stroke_style = color
  @context.line_width = width
  @context.set_line_dash([dash, gap])
  @context.stroke()
  @context.begin_path()
}

pub fn Pen.dip(self, color: Str) { @context.fill_style = color }

// Prints a dot in the ink that the pen was last dipped in. A browser draws many of these much
// faster than one shape made of many circles.
pub fn Pen.dot(self, center: Vector, radius: F64) {
  @context.arc(center.x, center.y, radius, 0, tau)
  @context.fill()
  @context.begin_path()
}

pub fn Pen.disc(self, center: Vector, radius: F64, color: Str) {
  @dip(color)
  @dot(center, radius)
}

// Writes an annotation, in italics.
pub fn Pen.note(self, text: Str, center: Vector, size: F64, color: Str) {
  @context.font = "italic {size}px {serif}"
  @context.fill_style = color
  @context.fill_text(text, center.x, center.y + 0.25 * size)
}

// Prints a sentence where it was set.
pub fn Pen.print(self, setting: Setting, color: Str) {
  @print_words(setting.slots, setting.type_size, color)
}

// A font that's wider than Times is squeezed to fit.
pub fn Pen.print_words(self, slots: [Slot], size: F64, color: Str) {
  @context.font = "{size}px {serif}"
  @context.fill_style = color
  for slot in slots {
    baseline = slot.left.y + 0.25 * size
    @context.fill_text(slot.word, slot.left.x + slot.width / 2.0, baseline, slot.width + 0.5)
  }
}

// Fills and outlines a shape that's written as an SVG path.
pub fn Pen.shape(self, outline: Str, color: Str) {
  path = Path2D(outline)
  @dip(color)
  @context.fill(path)
  @context.stroke_style = black
  @context.line_width = 1.3
  @context.set_line_dash([0.0])
  @context.stroke(path)
}
