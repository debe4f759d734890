// All that moves, drawn afresh for each frame.
import browser

import ../rules/leaf { Leaf }
import ../rules/matter { Letter, Pose }
import ../rules/ring { Ring }
import ../rules/sentence { Sentence, trail_spacing }
import ../rules/shepherds { fold_for }
import ../rules/thread { Thread }
import ../rules/vector { Vector }
import ../rules/world { World, broom_reach }
import ./backdrop { is_on_sky }
import ./drawn
import ./flock
import ./hints
import ./labels
import ./letters { Stamps, loose_size }
import ./machine
import ./moons
import ./pen { Pen, black, cream, half_teal, orange, pale_teal, serif }
import ./portrait

pub fn draw(pen: Pen, stamps: Stamps, leaf: Leaf) {
  pen.wipe()
  draw_world(pen, stamps, leaf.world)
  if leaf.demonstration is some(showing) { hints.draw_hand(pen, showing.fingertip()) }

  is_untried = leaf.world.lesson == :moon and leaf.done.is_empty() and leaf.world.hand == :empty
  if is_untried and leaf.world.stock.moons is [moon] and moon.tide is none {
    hints.draw_dare(pen, moon.body.label.position)
  }
}

fn draw_world(pen: Pen, stamps: Stamps, world: World) {
  for sentence in world.stock.sentences {
    if sentence.is_in_place() { pen.print(sentence.setting, black) }
  }

  for sentence in reverse world.stock.sentences { draw_trailing(pen, stamps, sentence) }

  draw_ring(pen, stamps, world.stock.ring, world.lesson == :shepherds)
  match world.apparatus {
    :bare | :twins => {}
    :shepherds(shepherds) => flock.draw(pen, shepherds)
    :professor(professor) => portrait.draw(pen, professor)
    :gramophone(gramophone) => machine.draw(pen, gramophone)
  }

  for tag in world.stock.tags {
    labels.draw_winding(pen, tag.orbit.position(), tag.knot)
    labels.draw_label(pen, tag.letters, Pose { position: tag.orbit.position(), tilt: tag.tilt })
  }

  for moon in world.stock.moons { moons.draw(pen, stamps, moon) }

  if world.hand is :sweeping(broom, _) {
    pen.circle(broom, broom_reach)
    pen.stroke(pale_teal, 2.0, dash: 0.1, gap: 7.0)
  }
}

fn draw_trailing(pen: Pen, stamps: Stamps, sentence: Sentence) {
  thread = sentence.thread else return
  size = sentence.setting.type_size
  var lifted = List<(Letter, Pose)>()
  for i, word in sentence.words {
    for j, pose in sentence.poses(i) {
      // Only the letters that are still sliding along their line are dead level.
      if pose.tilt == 0.0 {
        stamps.stamp(pen, word[j], :dark, pose, size)
      } else {
        lifted.push((word[j], pose))
      }
    }
  }

  pen.face_front()
  draw_thread(pen, thread, sentence.trail(), size)
  for (letter, pose) in lifted {
    stamps.stamp(pen, letter, if is_on_sky(pose.position) { :light } else { :dark }, pose, size)
  }

  pen.face_front()
}

fn draw_thread(pen: Pen, thread: Thread, trail: [Vector], size: F64) {
  // A strip of bare paper keeps the sentence readable where it crosses the others.
  unlettered = (thread.cast * thread.length - thread.reeled) / trail_spacing
  lettered = trail[..trail.size - unlettered.to_int_clamped(0, trail.size)]
  pen.dip(cream)
  for point in lettered {
    if is_on_sky(point * 0.94) or point.distance_to(thread.anchor) < 0.7 * size { continue }
    pen.dot(point, 0.5 * size)
  }

  pen.line(wool(trail, 0.42 * size, thread.reeled))
  pen.stroke(orange, 1.7)
}

// Unravelled wool keeps its crimp. It runs `drop` below the middle of the letters.
fn wool(trail: [Vector], drop: F64, reeled: F64) -> List<Vector> {
  List.filled_by(max(trail.size - 1, 0), i => {
    crimp = 1.7 * ((F64(i) * trail_spacing - reeled) * 0.3).sin()
    trail[i] + (trail[i + 1] - trail[i]).perpendicular().with_length(drop + crimp)
  })
}

fn draw_ring(pen: Pen, stamps: Stamps, ring: Ring, is_sorted: Bool) {
  claim drawn.has_ring(ring)

  // Where the letters are the point, the ice is printed more faintly.
  (dim, bright) = if is_sorted { (half_teal, pale_teal) } else { (pale_teal, cream) }
  draw_loose_ice(pen, ring, false, dim)
  draw_loose_ice(pen, ring, true, bright)
  draw_loose_letters(pen, stamps, ring, is_sorted)
}

fn draw_loose_ice(pen: Pen, ring: Ring, is_large: Bool, color: Str) {
  claim every it in ring.fragments {
    if it.matter == :ice and (it.whim > 0.5) == is_large { drawn.has_dot(it.orbit.position()) }
  }

  pen.dip(color)
  for i, fragment in ring.fragments {
    invariant every it in ring.fragments[..i] {
      if it.matter == :ice and (it.whim > 0.5) == is_large { drawn.has_dot(it.orbit.position()) }
    }

    if fragment.matter == :ice and (fragment.whim > 0.5) == is_large {
      pen.dot(fragment.orbit.position(), 1.2 + 1.5 * fragment.whim.powi(3))
    }
  }
}

fn draw_loose_letters(pen: Pen, stamps: Stamps, ring: Ring, is_sorted: Bool) {
  claim every it in ring.fragments {
    if it.matter is :letter(letter) { drawn.has_letter(letter, it.orbit.position()) }
  }

  for i, fragment in ring.fragments {
    invariant every it in ring.fragments[..i] {
      if it.matter is :letter(letter) { drawn.has_letter(letter, it.orbit.position()) }
    }

    :letter(letter) = fragment.matter else continue
    tint = if is_sorted { flock.tint_of(fold_for(fragment.matter)) } else { :warm }
    stamps.stamp(
      pen,
      letter,
      tint,
      Pose { position: fragment.orbit.position(), tilt: fragment.tilt },
      loose_size,
    )
  }

  pen.face_front()
}
