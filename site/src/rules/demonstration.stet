// A printed hand that does an exercise for the pupil, using the same gestures that they would.
import ./exercise { Exercise }
import ./show_me { Gesture }
import ./vector { Vector }
import ./world { World }

const moving_seconds = 0.9
const letting_go_at = 1.2

pub data Demonstration { shown: Exercise, gesture: Gesture, seconds: F64 = 0.0 }

pub fn Demonstration.fingertip(self) -> Vector {
  legs = @gesture.size - 1
  place = min(@seconds / moving_seconds, 1.0) * F64(legs)
  leg = place.floor().to_int_clamped(0, legs - 1)
  @gesture[leg].toward(@gesture[leg + 1], place - F64(leg))
}

pub fn Demonstration.is_over(self) -> Bool { @seconds >= letting_go_at }

pub fn Demonstration.advance(edit self, edit world: World, seconds: F64) {
  @seconds += seconds
  if not @is_over() {
    world.drag(@fingertip())
  } else if @shown == :blot and world.marked_slots().is_empty() {
    // The ring has snagged the words that it was going to fill, so the moon would only fire.
    world.let_slip()
  } else {
    world.release()
  }
}
