import ./lesson { Lesson }
import ./paper
import ./typeset
import ./winding { hook_at }

const planets: List<Planet> = [Planet {}]

fn snagged(prose: Str) -> Sentence {
  var sentence = Sentence(typeset.set(prose, paper.wide)[0])
  sentence.snag(hook_at(Vector(-120.0, 0.0), Planet {}, sentence.setting.end()))
  sentence
}

test "words crumble one by one as they cross the circle, last word first" {
  var sentence = snagged("Do not pull."), ring = Ring()
  for _ in 0..2000 {
    before = ring.fragments.size
    sentence.advance(0.02, planets, edit ring)
    expect ring.fragments[before..].all(fragment => (fragment.orbit.radius - 190.0).abs() < 25.0)
  }

  expect ring.fragments.map(it => it.matter)
    == "pull.notDo".bytes.map(it => matter.Matter.letter(it))
  expect sentence.letter_count() == 0 and sentence.thread is none and not sentence.is_in_place()
}

test "a sentence that's snagged twice doesn't start again" {
  var sentence = snagged("Do not pull."), ring = Ring()
  for _ in 0..100 { sentence.advance(0.02, planets, edit ring) }
  before = sentence.poses(0)
  sentence.snag(Orbit(Planet {}, 100.0, 0.0))
  expect sentence.poses(0) == before
}

test "“cold” stays whole as it comes to the margin" {
  var sentence = snagged(Lesson.moon.prose()), ring = Ring()
  for _ in 0..330 {
    sentence.advance(0.02, planets, edit ring)
    [c, _, _, d] = sentence.poses(2) else panic("the third word is “cold”")
    expect c.position.y == d.position.y
  }
}
