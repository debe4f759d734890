// The things that each page forbids, which is how a pupil finds out what to try.
import ./incident { Incident }
import ./lesson { Lesson }

pub table Exercise | wording: Str {
  pull             | "Do not pull the label back and let go."
  pluck            | "Do not pluck a trailing sentence."
  sweep            | "Do not sweep the ring with your finger."
  pick             | "Do not pick a sentence out of the text."
  blot             | "Do not blot the text with a moon."
  fling            | "Do not fling the Professor at the planet."
  play             | "Do not drag the needle onto the ring."
}

pub fn set_for(lesson: Lesson) -> List<Exercise> {
  match lesson {
    :moon | :twins => [:pull, :pluck, :sweep, :blot]
    :shepherds => [:pick, :pull, :sweep]
    :professor => [:pull, :fling, :pluck]
    :gramophone => [:pull, :play, :pick]
  }
}

// What else can be done on a page, though it isn't set as an exercise there.
pub fn others_for(lesson: Lesson) -> List<Exercise> {
  [Exercise.pull, :pluck, :sweep, :pick, :blot].filter(it => not set_for(lesson).has(it))
}

pub table done_by(incident: Incident) -> Exercise? {
  :twanged                        => :pull
  :plucked                        => :pluck
  :swept                          => :sweep
  :professor_caught               => :fling
  :picked                         => :pick
  :reprinted or :misprinted(_, _) => :blot
  :returned or :restored          => :blot
  :crackled or :played(_)         => :play
  else                            => none
}
