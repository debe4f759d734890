// A gramophone that plays the ring as a record. Inner grooves come round sooner, so they're
// quicker.
import math { tau }

import ./incident { Incident }
import ./orbit { Orbit, turn_rate }
import ./ring { Ring }
import ./rudeness { is_rude }
import ./vector { Vector }

// The needle slides in and out along this bearing from the planet.
const bearing = 0.85
const innermost_groove = 70.0
const resting_groove = 236.0
pub const needle_reach = 9.0

const transcript_size = 26
pub const note_seconds = 2.0

// A note on its way out of the horn. It's only the sound of a letter, which stays in the ring.
pub data Note { letter: u8, age: F64 = 0.0 }

pub type Gramophone {
  pub readonly groove: F64 = resting_groove,
  // While it's held, this is how much further out the needle is than the finger.
  pub grip: F64? = none,
  pub readonly notes: List<Note> = [],
  // The line of large letters under the ring.
  pub readonly transcript: List<u8> = [],
}
  claim not is_rude(@transcript)

pub fn Gramophone.new() -> Gramophone { Gramophone {} }

pub fn place_of(groove: F64) -> Vector { Vector.polar(groove, bearing) }

pub fn Gramophone.is_resting(self) -> Bool { @groove == resting_groove }

pub fn Gramophone.has_handle_at(self, point: Vector) -> Bool {
  point.distance_to(place_of(@groove + 16.0)) < 40.0
}

pub fn Gramophone.grab(edit self, at: Vector) { @grip = @groove - at.dot(place_of(1.0)) }

pub fn Gramophone.drag(edit self, to: Vector) {
  grip = @grip else return
  @groove = (to.dot(place_of(1.0)) + grip).clamp(innermost_groove, resting_groove)
}

// Plays each letter that's about to pass under the needle.
pub fn Gramophone.advance(edit self, ring: Ring, seconds: F64, edit news: List<Incident>) {
  for edit note in @notes { note.age += seconds }
  @notes.retain(note => note.age < note_seconds)
  if @is_resting() { return }

  for fragment in ring.fragments {
    if not @will_meet(fragment.orbit, seconds) { continue }
    match fragment.matter {
      :ice => news.push(:crackled)
      :letter(letter) => {
        news.push(:played(letter))
        @play(letter)
      }
    }
  }
}

fn Gramophone.will_meet(self, orbit: Orbit, seconds: F64) -> Bool {
  (orbit.radius - @groove).abs() < needle_reach
    and (bearing - orbit.angle).floor_mod(tau) < turn_rate(orbit.radius) * seconds
}

// A letter that would finish a listed word is heard, but left out of the line.
fn Gramophone.play(edit self, letter: u8) {
  @notes.push(Note { letter })
  var line = @transcript + [letter]
  if line.size > transcript_size { _ = line.remove(0) }
  if not is_rude(line) { @transcript = line }
}
