// All that moves, drawn afresh for each frame.
import ../rules/leaf { Leaf }
import ../rules/matter { Letter, Pose }
import ../rules/moon { Moon }
import ../rules/ring { Ring }
import ../rules/sentence { Sentence, trail_spacing }
import ../rules/shepherds { fold_for }
import ../rules/tag { Tag }
import ../rules/thread { Thread }
import ../rules/typeset { Slot }
import ../rules/vector { Vector }
import ../rules/world { World, broom_reach }
import ./backdrop { is_on_sky }
import ./drawn
import ./flock
import ./hints
import ./labels
import ./letters { Stamps, Tint }
import ./machine
import ./moons
import ./pen { Pen, black, cream, half_teal, orange, pale_teal }
import ./portrait

pub fn draw(pen: Pen, stamps: Stamps, leaf: Leaf) {
  // Nothing is lost from the picture: each grain and letter is drawn where it is, after the wipe.
  claim drawn.has_stock(leaf.world.stock)
  claim before Pen.wipe(_) { draw_world never called }

  pen.wipe()
  draw_world(pen, stamps, leaf.world)
  if leaf.demonstration is some(showing) { hints.draw_hand(pen, showing.fingertip()) }

  is_untried = leaf.world.lesson == :moon and leaf.done.is_empty() and leaf.world.hand == :empty
  if is_untried and leaf.world.stock.moons is [moon] and moon.tide is none {
    hints.draw_dare(pen, moon.body.label.position)
  }
}

fn draw_world(pen: Pen, stamps: Stamps, world: World) {
  claim drawn.has_stock(world.stock)

  marked = world.marked_slots()
  draw_marks(pen, marked, world.paper.type_size)
  draw_ghosts(pen, world.stock.sentences)
  draw_prose(pen, stamps, world.stock.sentences)
  draw_ring(pen, stamps, world.stock.ring, world.lesson == :shepherds)
  match world.apparatus {
    :bare | :twins => {}
    :shepherds(shepherds) => flock.draw(pen, shepherds)
    :professor(professor) => portrait.draw(pen, professor)
    :gramophone(gramophone) => machine.draw(pen, gramophone)
  }

  draw_tags(pen, world.stock.tags)
  draw_moons(pen, stamps, world.stock.moons, marked.is_empty())
  if world.hand is :sweeping(broom, _) {
    pen.circle(broom, broom_reach)
    pen.stroke(pale_teal, 2.0, dash: 0.1, gap: 7.0)
  }
}

fn draw_tags(pen: Pen, tags: [Tag]) {
  claim every it in tags { drawn.has_label(it.letters, it.orbit.position()) }

  for i, tag in tags {
    invariant every it in tags[..i] { drawn.has_label(it.letters, it.orbit.position()) }

    labels.draw_winding(pen, tag.line())
    labels.draw_label(pen, tag.letters, Pose { position: tag.orbit.position(), tilt: tag.tilt })
  }
}

fn draw_moons(pen: Pen, stamps: Stamps, all: [Moon], can_fire: Bool) {
  claim every it in all { drawn.has_moon(it) }

  for moon in all { moons.draw(pen, stamps, moon, can_fire) }
}

// Marks the words that the moon in hand would fill.
fn draw_marks(pen: Pen, slots: [Slot], size: F64) {
  for slot in slots {
    pen.box(slot.left + Vector(slot.width / 2.0, 0.0), Vector(slot.width / 2.0 + 1.0, 0.52 * size))
  }

  pen.fill("rgb(242 118 46 / 0.3)")
}

// Type leaves a dent in the paper, so a sentence can just be read after it has gone.
fn draw_ghosts(pen: Pen, sentences: [Sentence]) {
  for sentence in sentences {
    pen.print_words(sentence.vacated(), sentence.setting.type_size, "rgb(140 105 55 / 0.2)")
  }
}

fn draw_prose(pen: Pen, stamps: Stamps, sentences: [Sentence]) {
  proved require every it in sentences { it.is_whole_if_in_place() }
  claim every it in sentences { drawn.has_printed(it) or drawn.has_spelled_out(it) }

  for i, sentence in sentences {
    invariant every it in sentences[..i] {
      if it.thread is none and it.amount(:any_letter) > 0 {
        drawn.has_printed(it) or drawn.has_spelled_out(it)
      }
    }

    if not sentence.is_in_place() { continue }
    if sentence.is_reprinted() {
      spell_out(pen, stamps, sentence)
    } else {
      pen.print(sentence.setting, black)
    }
  }

  for sentence in reverse sentences {
    if sentence.thread is not none { spell_out(pen, stamps, sentence) }
  }
}

// Draws a sentence letter by letter, with its thread if it has one.
fn spell_out(pen: Pen, stamps: Stamps, sentence: Sentence) {
  claim drawn.has_spelled_out(sentence)

  poses = List.filled_by(sentence.words.size, word => sentence.poses(word))
  stamp_words(pen, stamps, sentence, poses, false)
  if sentence.thread is some(thread) {
    draw_thread(pen, thread, sentence.trail(), sentence.setting.type_size)
  }

  stamp_words(pen, stamps, sentence, poses, true)
}

table tint_for(is_stand_in: Bool, is_over_sky: Bool) -> Tint {
  false | false => :dark
  false | true  => :light
  true  | false => :wrong
  true  | true  => :warm
}

// Only the letters that are still sliding along their line are dead level.
fn is_off_its_line(pose: Pose) -> Bool { pose.tilt != 0.0 }

spec fn has_layer(word: [Letter], poses: [Pose], is_lifted: Bool) -> Bool {
  every i, letter in word {
    if is_off_its_line(poses[i]) == is_lifted { drawn.has_letter(letter, poses[i].position) }
  }
}

// Stamps either the letters that have been lifted off their line, or the others.
fn stamp_words(pen: Pen, stamps: Stamps, sentence: Sentence, poses: [List<Pose>], is_lifted: Bool) {
  proved require poses.size == sentence.words.size
  proved require every i, word in sentence.words { poses[i].size == word.size }
  claim every i, word in sentence.words { has_layer(word, poses[i], is_lifted) }

  for i, word in sentence.words {
    squeeze = sentence.squeeze(i)
    for j, pose in poses[i] {
      if is_off_its_line(pose) != is_lifted { continue }
      tint = tint_for(sentence.is_stand_in(i, j), is_lifted and is_on_sky(pose.position))
      stamps.stamp(pen, word[j], tint, pose, sentence.setting.type_size, squeeze)
    }
  }

  pen.face_front()
}

fn draw_thread(pen: Pen, thread: Thread, trail: [Vector], size: F64) {
  // A strip of bare paper keeps the sentence readable where it crosses the others.
  unlettered = (thread.cast * thread.length - thread.reeled) / trail_spacing
  lettered = trail[..trail.size - unlettered.to_int_clamped(0, trail.size)]
  pen.dip(cream)
  for point in lettered {
    if is_on_sky(point * 0.94) or point.distance_to(thread.anchor) < 0.7 * size { continue }
    pen.dot(point, 0.5 * size)
  }

  pen.line(wool(trail, 0.42 * size, thread.reeled))
  pen.stroke(orange, 1.7)
}

// Unravelled wool keeps its crimp. It runs `drop` below the middle of the letters.
fn wool(trail: [Vector], drop: F64, reeled: F64) -> List<Vector> {
  List.filled_by(max(trail.size - 1, 0), i => {
    crimp = 1.7 * ((F64(i) * trail_spacing - reeled) * 0.3).sin()
    trail[i] + (trail[i + 1] - trail[i]).perpendicular().with_length(drop + crimp)
  })
}

fn draw_ring(pen: Pen, stamps: Stamps, ring: Ring, is_sorted: Bool) {
  claim drawn.has_ring(ring)

  // Where the letters are the point, the ice is printed more faintly.
  (dim, bright) = if is_sorted { (half_teal, pale_teal) } else { (pale_teal, cream) }
  draw_loose_ice(pen, ring, false, dim)
  draw_loose_ice(pen, ring, true, bright)
  draw_loose_letters(pen, stamps, ring, is_sorted)
}

fn draw_loose_ice(pen: Pen, ring: Ring, is_large: Bool, color: Str) {
  claim every it in ring.fragments {
    if it.matter == :ice and (it.whim > 0.5) == is_large { drawn.has_dot(it.orbit.position()) }
  }

  pen.dip(color)
  for i, fragment in ring.fragments {
    invariant every it in ring.fragments[..i] {
      if it.matter == :ice and (it.whim > 0.5) == is_large { drawn.has_dot(it.orbit.position()) }
    }

    if fragment.matter == :ice and (fragment.whim > 0.5) == is_large {
      pen.dot(fragment.orbit.position(), 1.2 + 1.5 * fragment.whim.powi(3))
    }
  }
}

fn draw_loose_letters(pen: Pen, stamps: Stamps, ring: Ring, is_sorted: Bool) {
  claim every it in ring.fragments {
    if it.matter is :letter(letter) { drawn.has_letter(letter, it.orbit.position()) }
  }

  for i, fragment in ring.fragments {
    invariant every it in ring.fragments[..i] {
      if it.matter is :letter(letter) { drawn.has_letter(letter, it.orbit.position()) }
    }

    :letter(letter) = fragment.matter else continue
    tint = if is_sorted { flock.tint_of(fold_for(fragment.matter)) } else { :warm }
    stamps.stamp(
      pen,
      letter,
      tint,
      Pose { position: fragment.orbit.position(), tilt: fragment.tilt },
      pen.paper.loose_size,
    )
  }

  pen.face_front()
}
