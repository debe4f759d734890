// All that never moves: the paper, the sky and the planets. It has a canvas of its own.
import browser
import math { pi, tau }

import ../rules/matter { Letter, letters_of, scatter }
import ../rules/planet { Planet }
import ../rules/typeset { letter_width, word_width }
import ../rules/vector { Vector }
import ../rules/world { World }
import ./flock
import ./machine
import ./pen { Pen, black, cream, orange, pale_orange, plate_offset, teal }
import ./portrait

// Half the size of the figure's sky.
const sky = Vector(362.0, 336.0)

pub fn is_on_sky(point: Vector) -> Bool { point.x.abs() < sky.x and point.y.abs() < sky.y }

pub fn draw(pen: Pen, world: World) {
  draw_paper(pen)
  draw_sky(pen, world.planets)
  draw_stars(pen, world.planets)
  match world.lesson {
    :shepherds => flock.draw_key(pen)
    :professor => portrait.draw_scale(pen)
    :gramophone => machine.draw_cabinet(pen)
    else => {}
  }

  for planet in world.planets {
    draw_danger(pen, planet)
    draw_planet(pen, planet)
  }
}

// A place in a box of this size, chosen by the seed.
fn somewhere(size: Vector, seed: F64) -> Vector {
  Vector(size.x * scatter(seed), size.y * scatter(seed + 0.5))
}

fn draw_paper(pen: Pen) {
  (corner, size) = (pen.paper.top_left, pen.paper.size)
  pen.box(corner + size / 2.0, size)
  pen.fill(cream)

  for i in 0..2500 {
    fiber = corner + somewhere(size, F64(i))
    pen.line([fiber, fiber + Vector.polar(4.0 * scatter(fiber.x), fiber.y)])
  }

  pen.stroke("rgb(130 95 50 / 0.13)", 0.7)

  for i in 0..34 {
    spot = corner + somewhere(size, F64(i) + 0.25)
    radius = 4.0 + 60.0 * scatter(spot.x).powi(4)
    foxing = pen.context.create_radial_gradient(spot.x, spot.y, 0, spot.x, spot.y, radius)
    foxing.add_color_stop(0, "rgb(175 115 45 / 0.13)")
    foxing.add_color_stop(1, "rgb(175 115 45 / 0)")
    pen.context.fill_style = foxing
    pen.context.fill_rect(spot.x - radius, spot.y - radius, 2.0 * radius, 2.0 * radius)
  }
}

// Prints a screen of dots over a box. `tone` says how much ink each place gets, from 0 to 1.
fn halftone(
  pen: Pen,
  center: Vector,
  half: Vector,
  pitch: F64,
  color: Str,
  tone: fn(Vector) -> F64,
) {
  columns = (half.x / pitch).floor().to_int_clamped(0, 999)
  rows = (2.0 * half.y / pitch).floor().to_int_clamped(0, 999)
  for row in 1 - rows..rows {
    for column in -columns..columns {
      point =
        center + Vector(F64(column) + 0.25 + F64(row.floor_mod(2)) / 2.0, F64(row) / 2.0) * pitch
      ink = min(tone(point), 1.0)
      if ink > 0.08 { pen.circle(point, 0.42 * pitch * ink) }
    }

    pen.fill(color)
  }
}

fn draw_sky(pen: Pen, planets: [Planet]) {
  pen.box(plate_offset * 1.4, sky)
  pen.fill(orange)
  pen.box(Vector {}, sky)
  pen.fill(teal)
  halftone(pen, Vector {}, sky, 8.0, "rgb(14 52 56 / 0.6)", point => {
    if planets.any(planet => planet.endangers(point - plate_offset)) { return 0.85 }
    (point.length() - 250.0) / 300.0
  })
}

fn draw_stars(pen: Pen, planets: [Planet]) {
  for i in 0..60 {
    star = somewhere(sky * 1.9, F64(i) + 0.125) - sky * 0.95
    if planets.any(it => it.center.distance_to(star) < it.danger_radius + 44.0) { continue }
    size = 1.5 + 5.0 * scatter(star.x).powi(3)
    pen.line([star - Vector(size, 0.0), star + Vector(size, 0.0)])
    pen.line([star - Vector(0.0, size), star + Vector(0.0, size)])
  }

  pen.stroke("rgb(143 208 200 / 0.7)", 1.0)
}

fn draw_danger(pen: Pen, planet: Planet) {
  pen.circle(planet.center, planet.danger_radius)
  dash = tau * planet.danger_radius / 56.0
  pen.stroke(cream, 2.2, dash: 0.55 * dash, gap: 0.45 * dash)
  pen.circle(planet.center + plate_offset * 0.5, planet.danger_radius)
  pen.stroke(orange, 2.6, dash: 0.55 * dash, gap: 0.45 * dash)
  write_under(pen, letters_of("DANGER"), planet.center, planet.danger_radius + 19.0)
}

// Writes round the bottom of a circle, widely spaced.
fn write_under(pen: Pen, word: [Letter], center: Vector, radius: F64) {
  spacing = 30.0
  var angle = pi / 2.0 + word_width(word, spacing) / radius / 2.0
  for letter in word {
    half = letter_width(letter, spacing) / radius / 2.0
    pen.face(center + Vector.polar(radius, angle - half), angle - half - pi / 2.0)
    pen.note("{Char(letter)}", Vector {}, 17.0, pale_orange)
    angle -= 2.0 * half
  }

  pen.face_front()
}

fn draw_planet(pen: Pen, planet: Planet) {
  (center, radius) = (planet.center, planet.radius)
  pen.disc(center - plate_offset * 0.5, radius, cream)
  pen.disc(center + plate_offset * 0.5, radius, orange)

  half = Vector(radius + 5.0, radius + 5.0)
  halftone(pen, center, half, 4.2, pale_orange, point => {
    place = (point - center) / radius
    if place.length() > 0.97 { return 0.0 }
    (9.0 * (place.y + 0.25 * place.x + 0.2 * place.x * place.x) + 1.0).sin() * 1.1
  })

  halftone(pen, center, half, 5.0, black, point => {
    place = (point - center) / radius
    if place.length() > 1.0 { 0.0 } else { place.distance_to(Vector(-0.45, -0.45)) - 0.8 }
  })
}
