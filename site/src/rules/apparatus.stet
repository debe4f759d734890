// What a later page adds to the planet and its moon.
import ./incident { Incident }
import ./lesson { Lesson }
import ./matter { Matter }
import ./ring { Ring }
import ./shepherds { Shepherds }

pub type Apparatus = bare | shepherds(Shepherds)

pub fn Apparatus.for_lesson(lesson: Lesson) -> Apparatus {
  planet = lesson.planets()[0]
  match lesson {
    :moon => :bare
    :shepherds => :shepherds(Shepherds(planet))
  }
}

pub fn Apparatus.advance(edit self, edit ring: Ring, seconds: F64, edit news: List<Incident>) {
  claim every matter: Matter { ring.amount(matter) == old ring.amount(matter) }

  match edit self {
    :bare => {}
    :shepherds(shepherds) => shepherds.advance(edit ring, seconds, edit news)
  }
}
