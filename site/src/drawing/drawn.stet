// What it means for ice and letters to be in the picture. These look back at the marks that have
// been made so far, for the scene's claims.
import ../rules/matter { Letter, Matter, Pose }
import ../rules/moon { Moon }
import ../rules/ring { Ring }
import ../rules/sentence { Sentence }
import ../rules/stock { Stock }
import ../rules/typeset { words_at }
import ../rules/vector { Vector }
import ./labels
import ./letters { Stamps }
import ./pen { Pen }

pub spec fn has_dot(place: Vector) -> Bool {
  any Pen.dot(_, center, _) returned _ { identical(center, place) }
}

pub spec fn has_letter(letter: Letter, place: Vector) -> Bool {
  any Stamps.stamp(_, _, stamped, _, pose, _, _) returned _ {
    stamped == letter and identical(pose.position, place)
  }
}

pub spec fn has_matter(matter: Matter, place: Vector) -> Bool {
  if matter is :letter(letter) { has_letter(letter, place) } else { has_dot(place) }
}

pub spec fn has_ring(ring: Ring) -> Bool {
  every fragment in ring.fragments { has_matter(fragment.matter, fragment.orbit.position()) }
}

pub spec fn has_label(letters: [Letter], place: Vector) -> Bool {
  any labels.draw_label(_, name, pose) returned _ {
    name == letters and identical(pose.position, place)
  }
}

pub spec fn has_moon(moon: Moon) -> Bool {
  (moon.name.is_empty() or has_label(moon.name, moon.body.label.position))
    and every grain in moon.grains {
      has_matter(grain.matter, moon.place_of(grain, moon.radius()))
    }
}

pub spec fn has_printed(sentence: Sentence) -> Bool {
  any Pen.print(_, setting, _) returned _ { words_at(setting.slots) == sentence.words }
}

pub spec fn has_word(word: [Letter], poses: [Pose]) -> Bool {
  every i, letter in word { has_letter(letter, poses[i].position) }
}

pub spec fn has_spelled_out(sentence: Sentence) -> Bool {
  every i, word in sentence.words { word.is_empty() or has_word(word, sentence.poses(i)) }
}

pub spec fn has_stock(stock: Stock) -> Bool {
  has_ring(stock.ring)
    and (every sentence in stock.sentences { has_printed(sentence) or has_spelled_out(sentence) })
    and (every tag in stock.tags { has_label(tag.letters, tag.orbit.position()) })
    and (every moon in stock.moons { has_moon(moon) })
}
