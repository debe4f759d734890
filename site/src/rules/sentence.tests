import ./lesson { Lesson }
import ./paper
import ./typeset
import ./winding { hook_at }

const planets: List<Planet> = [Planet {}]

fn snagged(prose: Str) -> Sentence {
  var sentence = Sentence(typeset.set(prose, paper.wide)[0])
  sentence.snag(hook_at(Vector(-120.0, 0.0), Planet {}, sentence.setting.end()))
  sentence
}

test "words crumble one by one as they cross the circle, last word first" {
  var sentence = snagged("Do not pull."), ring = Ring()
  for _ in 0..2000 {
    before = ring.fragments.size
    sentence.advance(0.02, planets, edit ring)
    expect ring.fragments[before..].all(fragment => (fragment.orbit.radius - 190.0).abs() < 25.0)
  }

  expect ring.fragments.map(it => it.matter)
    == "pull.notDo".bytes.map(it => matter.Matter.letter(it))
  expect sentence.letter_count() == 0 and sentence.thread is none and not sentence.is_in_place()
  expect sentence.vacated() == sentence.setting.slots
}

test "a sentence that's snagged twice doesn't start again" {
  var sentence = snagged("Do not pull."), ring = Ring()
  for _ in 0..100 { sentence.advance(0.02, planets, edit ring) }
  before = sentence.poses(0)
  sentence.snag(Orbit(Planet {}, 100.0, 0.0))
  expect sentence.poses(0) == before
}

test "“cold” stays whole as it comes to the margin" {
  var sentence = snagged(Lesson.moon.prose()), ring = Ring()
  for _ in 0..330 {
    sentence.advance(0.02, planets, edit ring)
    [c, _, _, d] = sentence.poses(2) else panic("the third word is “cold”")
    expect c.position.y == d.position.y
  }
}

// Each sentence of a page, at every stage of being pulled out.
fn sliding_stages(lesson: Lesson, sheet: Paper) -> List<Sentence> {
  var stages = List<Sentence>(), sentences = print(lesson.prose(), sheet)
  for edit sentence in sentences {
    sentence.snag(Orbit(Planet {}, 127.0, 0.0))
    for reeled in 0..sentence.setting.length.to_int_clamped() + 10 by 3 {
      if edit sentence.thread is some(thread) { thread.reeled = F64(reeled) }
      stages.push(sentence)
    }
  }

  stages
}

type Extent { left: F64, right: F64, y: F64 }

// The room that's taken by each letter of a word that's still in the paragraph.
fn Sentence.extents(self, word: Int) -> List<Extent> {
  var extents = List<Extent>()
  for i, pose in @poses(word) {
    (middle, half) = (pose.position, letter_width(@words[word][i], @setting.type_size) / 2.0)

    // Nothing crumbles in these stages, so letters pile up level at the hook.
    if pose.tilt == 0.0 and not planets[0].endangers(middle) {
      extents.push(Extent { left: middle.x - half, right: middle.x + half, y: middle.y })
    }
  }

  extents
}

test "sliding words stay whole, apart, in order and inside the column" {
  set_time_limit(120s)
  sheet = each(paper.wide, paper.tall)
  for sentence in sliding_stages(each(Lesson.all), sheet) {
    var before: Extent? = none
    for word in 0..sentence.words.size {
      for i, letter in sentence.extents(word) {
        // A letter that's about to be lifted off may be half over the margin.
        end = if letter.y == sentence.setting.end().y { letter.left } else { letter.right }
        expect letter.left > sheet.column.x - 0.01
          and end < sheet.column.x + sheet.column_width + 0.01
        if before is some(last) and i > 0 {
          expect letter.y == last.y and (letter.left - last.right).abs() < 0.01
        } else if before is some(last) {
          expect (letter.y, letter.left) > (last.y, last.right + 0.2 * sheet.type_size)
        }

        before = letter
      }
    }
  }
}

test "a sentence has vacated just the places that come before its first letter" {
  set_time_limit(120s)
  for sentence in sliding_stages(each(Lesson.all), each(paper.wide, paper.tall)) {
    tail = sentence.extents(0).first() else continue
    for slot in sentence.setting.slots {
      end = slot.left.x + slot.width
      if sentence.vacated().has(slot) {
        expect (slot.left.y, end) < (tail.y, tail.left + 0.01)
      } else {
        expect (slot.left.y, end) > (tail.y, tail.left - 0.01)
      }
    }
  }
}
