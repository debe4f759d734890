// What each incident sounds like.
import ./incident { Incident }

// A tone slides from its pitch, in hertz, to `bend` times that as it dies away.
pub data Tone { pitch: F64, bend: F64 = 1.0, seconds: F64, volume: F64, delay: F64 = 0.0 }

// Any notes of this scale sound well together, which matters when a ring chooses them.
const pentatonic = [0, 2, 4, 7, 9]

fn pitch_of(step: Size) -> F64 {
  196.0 * (F64(step / 5) + F64(pentatonic[step % 5]) / 12.0).exp2()
}

fn run(steps: [Size], volume: F64, gap: F64) -> List<Tone> {
  List.filled_by(steps.size, i => Tone {
    pitch: pitch_of(steps[i]),
    seconds: 0.4,
    volume,
    delay: gap * F64(i),
  })
}

pub fn tones_for(incident: Incident) -> List<Tone> {
  match incident {
    :twanged => [Tone { pitch: 90.0, bend: 2.6, seconds: 0.6, volume: 0.3 }]
    :plucked => [Tone { pitch: 208.0, bend: 0.9, seconds: 0.9, volume: 0.22 }]
    :stretched => [Tone { pitch: 170.0, bend: 0.4, seconds: 3.0, volume: 0.1 }]
    :shattered => run([19, 16, 18, 14, 17, 12, 15, 10], 0.05, 0.045)
    :label_crumbled | :word_crumbled => run([17, 15], 0.012, 0.05)
    :named(_) | :named_by_pupil(_) => run([5, 7, 8], 0.07, 0.1)
    :professor_caught => [Tone { pitch: 260.0, bend: 3.0, seconds: 1.2, volume: 0.12 }]
    :professor_freed => [Tone { pitch: 130.0, bend: 0.6, seconds: 0.4, volume: 0.25 }]
    :crackled => [Tone { pitch: 2400.0, bend: 0.3, seconds: 0.015, volume: 0.008 }]
    :played(letter) => note_for(letter)
    else => []
  }
}

// The alphabet climbs three octaves, and punctuation is the drum.
fn note_for(letter: u8) -> List<Tone> {
  place = "abcdefghijklmnopqrstuvwxyz".bytes.find([letter].lower_ascii()[0])
    else return [Tone { pitch: 140.0, bend: 0.4, seconds: 0.15, volume: 0.16 }]
  run([place * 3 / 5], 0.07, 0.0)
}

test "A is the lowest note and Z is three octaves higher, in either case" {
  expect "aAzZ".bytes.map(it => tones_for(:played(it))[0].pitch) == [196.0, 196.0, 1568.0, 1568.0]
}
