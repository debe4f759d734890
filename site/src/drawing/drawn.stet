// What it means for ice and letters to be in the picture. These look back at the marks that have
// been made so far, for the scene's claims.
import ../rules/matter { Letter, Matter }
import ../rules/moon { Moon }
import ../rules/ring { Ring }
import ../rules/sentence { Sentence }
import ../rules/vector { Vector }
import ./labels
import ./letters { Stamps }
import ./pen { Pen }

pub spec fn has_dot(place: Vector) -> Bool {
  any Pen.dot(_, center, _) returned _ { identical(center, place) }
}

pub spec fn has_letter(letter: Letter, place: Vector) -> Bool {
  any Stamps.stamp(_, _, stamped, _, pose, _) returned _ {
    stamped == letter and identical(pose.position, place)
  }
}

pub spec fn has_matter(matter: Matter, place: Vector) -> Bool {
  if matter is :letter(letter) { has_letter(letter, place) } else { has_dot(place) }
}

pub spec fn has_ring(ring: Ring) -> Bool {
  every fragment in ring.fragments { has_matter(fragment.matter, fragment.orbit.position()) }
}
