// A moon is drawn as a blob for each grain. Where they overlap they look solid, so it stretches,
// cracks and crumbles just as its grains do.
import browser

import ../rules/matter { Pose }
import ../rules/moon { Moon }
import ../rules/vector { Vector }
import ../rules/winding { Winding }
import ./drawn
import ./labels
import ./letters { Stamps }
import ./pen { Pen, cream, half_teal, orange, plate_offset }

const speck = 1.7

// These are in a moon of radius 1.
const craters = [
  (Vector(-0.35, -0.3), 0.24), (Vector(0.3, -0.5), 0.14), (Vector(-0.2, 0.42), 0.18),
  (Vector(0.25, 0.02), 0.12),
]

pub fn draw(pen: Pen, stamps: Stamps, moon: Moon, can_fire: Bool) {
  claim drawn.has_moon(moon)

  if not moon.name.is_empty() {
    match moon.tide {
      some(tide) => labels.draw_winding(pen, Winding(moon.body.label.position, tide.orbit))
      none => labels.draw_elastic(pen, moon.body)
    }
  }

  poses = moon.poses()
  if poses.is_empty() { draw_bare_body(pen, moon) }
  draw_ice(pen, moon, poses)
  draw_letters(pen, stamps, moon, poses)
  if can_fire { labels.draw_aim(pen, moon.body, moon.radius()) }
  if not moon.name.is_empty() {
    labels.draw_label(pen, moon.name, labels.label_pose(moon.body))
  }
}

// This goes from 0 to 1 over a moon's last second.
fn crumbling(moon: Moon) -> F64 { (((moon.tide?.strain else 0.0) - 0.7) / 0.3).clamp(0.0, 1.0) }

// It isn't ice, so it dwindles to nothing as the moon crumbles.
fn draw_bare_body(pen: Pen, moon: Moon) {
  (center, solid) = (moon.body.position, 1.0 - crumbling(moon))
  radius = moon.radius() * solid
  pen.disc(center + plate_offset * (0.8 * solid), radius, orange)
  pen.disc(center, radius, cream)
  for (place, size) in craters { pen.disc(center + place * radius, size * radius, half_teal) }
}

fn draw_ice(pen: Pen, moon: Moon, poses: [Pose]) {
  require poses.size == moon.grains.size
  claim every pose in poses { drawn.has_dot(pose.position) }

  radius = moon.radius()
  solid = 1.0 - crumbling(moon)
  spacing = radius / F64(poses.size).sqrt()

  // A grain that's still flying in is a speck, and swells as it arrives.
  blobs = moon.grains.map(grain => {
    arrival = (2.0 - grain.pose.position.length() / radius).clamp(0.0, 1.0)
    speck + (2.0 * spacing - speck) * solid * arrival
  })

  pen.dip(orange)
  for i, pose in poses {
    pen.dot(pose.position + plate_offset * (0.8 * solid), blobs[i] * solid)
  }

  pen.dip(cream)
  for i, pose in poses {
    invariant every it in poses[..i] { drawn.has_dot(it.position) }

    pen.dot(pose.position, blobs[i])
  }

  pen.dip(half_teal)
  for i, grain in moon.grains {
    tone = shade(grain.pose.position / radius)
    if tone > 0.1 { pen.dot(poses[i].position, 0.52 * blobs[i] * tone) }
  }
}

fn shade(place: Vector) -> F64 {
  if craters.any(((center, size)) => center.distance_to(place) < size) { return 0.95 }
  (place.distance_to(Vector(-0.45, -0.45)) - 0.55).clamp(0.0, 1.0)
}

fn draw_letters(pen: Pen, stamps: Stamps, moon: Moon, poses: [Pose]) {
  require poses.size == moon.grains.size
  claim every i, grain in moon.grains {
    if grain.matter is :letter(letter) { drawn.has_letter(letter, poses[i].position) }
  }

  // Letters shrink to fit a crowded moon.
  packed = (3.4 * moon.radius() / F64(moon.letter_count() + 1).sqrt()).clamp(10.0, 17.0)
  loose = crumbling(moon)
  for i, grain in moon.grains {
    :letter(letter) = grain.matter else continue
    stamps.stamp(
      pen,
      letter,
      if loose > 0.6 { :warm } else { :dark },
      poses[i],
      packed + (pen.paper.loose_size - packed) * loose,
    )
  }

  pen.face_front()
}
