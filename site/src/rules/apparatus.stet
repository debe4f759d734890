// What a later page adds to the planet and its moon.
import ./gramophone { Gramophone }
import ./incident { Incident }
import ./lesson { Lesson }
import ./matter { Kind }
import ./paper { Paper }
import ./planet { Planet }
import ./professor { Professor }
import ./ring { Ring }
import ./shepherds { Shepherds }
import ./twins
import ./vector { Vector }

pub type Apparatus =
  | bare
  | shepherds(Shepherds)
  | professor(Professor)
  | gramophone(Gramophone)
  | twins

pub fn Apparatus.for_lesson(lesson: Lesson) -> Apparatus {
  planet = lesson.planets()[0]
  match lesson {
    :moon => :bare
    :shepherds => :shepherds(Shepherds(planet))
    :professor => :professor(Professor {})
    :gramophone => :gramophone(Gramophone())
    :twins => :twins
  }
}

pub spec fn Apparatus.suits(self, planets: [Planet]) -> Bool {
  if self is :twins { planets.size == 2 and planets[0] != planets[1] } else { planets.size == 1 }
}

pub fn Apparatus.advance(
  edit self,
  edit ring: Ring,
  planets: [Planet],
  paper: Paper,
  seconds: F64,
  edit news: List<Incident>,
) {
  proved require @suits(planets)
  claim @suits(planets)
  claim every kind: Kind { ring.amount(kind) == old ring.amount(kind) }

  match edit self {
    :bare => {}
    :shepherds(shepherds) => shepherds.advance(edit ring, seconds, edit news)
    :professor(professor) => {
      professor.advance(planets[0], paper, seconds, edit news)
      ring.blow(professor.gusts())
    }
    :gramophone(gramophone) => gramophone.advance(ring, seconds, edit news)
    :twins => twins.exchange(edit ring, planets, seconds, edit news)
  }
}

pub fn Apparatus.has_handle_at(self, point: Vector) -> Bool {
  match self {
    :professor(professor) => professor.part_at(point) is not none
    :gramophone(gramophone) => gramophone.has_handle_at(point)
    else => false
  }
}

pub fn Apparatus.grab(edit self, point: Vector) {
  match edit self {
    :professor(professor) => if professor.part_at(point) is some(part) {
      professor.body.grab(part, point)
    }
    :gramophone(gramophone) => gramophone.grab(point)
    else => {}
  }
}

pub fn Apparatus.drag(edit self, to: Vector) {
  match edit self {
    :professor(professor) => professor.body.drag(to)
    :gramophone(gramophone) => gramophone.drag(to)
    else => {}
  }
}

pub fn Apparatus.release(edit self) {
  match edit self {
    :professor(professor) => _ = professor.body.let_fly()
    :gramophone(gramophone) => gramophone.grip = none
    else => {}
  }
}

pub fn Apparatus.let_slip(edit self) {
  match edit self {
    :professor(professor) => professor.body.let_slip()
    :gramophone(gramophone) => gramophone.grip = none
    else => {}
  }
}
