// The pages of the book, as they left the printer.
import ./planet { Planet, Planets, Spin }
import ./typeset { Prose }
import ./vector { Vector }

pub table Lesson | figure: Int | topic: Str  | title: Str {
  moon           | 4           | "The Moon"  | "Do Not Pull the Moon"
  shepherds      | 5           | "Shepherds" | "Do Not Feed the Flock"
  professor      | 6           | "Scale"     | "Do Not Fling the Staff"
  gramophone     | 7           | "Music"     | "Do Not Play the Rings"
  twins          | 8           | "Twins"     | "Do Not Tease the Twins"
}

pub fn Lesson.planets(self) -> Planets {
  match self {
    :moon | :professor | :gramophone => [Planet {}]
    :shepherds => [Planet { radius: 44.0, danger_radius: 200.0 }]
    :twins => [twin(-104.0, :clockwise), twin(104.0, :anticlockwise)]
  }
}

fn twin(x: F64, spin: Spin) -> Planet {
  Planet { center: Vector(x, 0.0), radius: 40.0, danger_radius: 142.0, spin }
}

pub fn Lesson.moon_home(self) -> Vector {
  if self == :twins { Vector(212.0, -182.0) } else { Vector(200.0, -168.0) }
}

pub fn Lesson.caption(self) -> Str {
  match self {
    :moon => "A moon, at a safe distance from its planet."
    :shepherds => "Two shepherd moons, with nothing to do."
    :professor => "A planet and its moon. (Professor shown for scale.)"
    :gramophone => "The music of the spheres. (Not audible.)"
    :twins => "Twin planets, sharing nicely."
  }
}

// The label tugs out the first sentence by its last word, so that word is always "Moon".
pub fn Lesson.prose(self) -> Prose {
  match self {
    :moon => moon_prose
    :shepherds => shepherds_prose
    :professor => professor_prose
    :gramophone => gramophone_prose
    :twins => twins_prose
  }
}

const moon_prose: Prose = """
  The small, cold and entirely blameless body shown in Figure 4 is a Moon. It is made of ice, and is held together by nothing more than its own good opinion of itself. A planet pulls harder upon its near side than upon its far side. Within the dashed circle the difference is more than any moon can bear.
  Were it to stray there, the inner pieces would hurry ahead and the outer pieces would dawdle, until the whole was smeared into a ring. Only outside the circle could they ever be gathered up again.
  Happily this cannot occur, as the moon has been securely fastened to its label. The line is not elastic, whatever older pupils may have told you. Nor is it attached in any way to this paragraph.
  """

const shepherds_prose: Prose = """
  The publishers have, at some expense, supplied the pupil with another Moon. The two lesser bodies are called shepherds. Being made of rock, and quite without imagination, they may go inside the circle unharmed. Each combs a neat gap in whatever it finds.
  A shepherd cannot abide disorder. Should any quantity of the alphabet be left lying about, it will be quickly judged, boxed up and driven to graze in its proper fold. Early letters are kept near the planet, and lazy ones such as Y and Z at the very back.
  On no account offer them a sentence. They have already had the index.
  """

const professor_prose: Prose = """
  It is difficult for the young mind to grasp the true size of a Moon. Professor Thrupp has therefore consented to stand beside one. He is a very big man in his field. All distances in this chapter are reckoned from him, and it is essential that he remain the same length.
  The Professor has nothing to fear from the dashed circle, being held together by tweed. His pipe, however, raises a considerable draught, and he smokes it faster when he is annoyed.
  His label is for identification only. He has a lecture at four, and cannot be kept going round.
  """

const gramophone_prose: Prose = """
  The ancients believed that a faint, sweet music was given off by the Moon. We now know this to be nonsense. A gramophone has been placed in the figure in order to show that there is nothing whatever to play.
  It is true that a ring, if there were one, would be flat, round and grooved. It is also true that each letter of the alphabet sounds a note, from a solemn A to a most unpleasant Z. The inner grooves, coming round sooner, would yield a polka, and the outer ones a hymn.
  These are coincidences. Dancing is not permitted in the library.
  """

const twins_prose: Prose = """
  It sometimes happens that two planets are obliged to make do with one Moon. They are alike in every respect, and cannot agree about anything. If one turns to the left, the other turns to the right on purpose. Whatever is given to the first is snatched by the second as it goes past, and then snatched back.
  The shape that a ring would take in such a household is too undignified to print. It has nothing to do with the number of this figure.
  Here the chapter ends. The pupil will return this book in the condition in which it was issued, with all of its letters in their original order.
  """
