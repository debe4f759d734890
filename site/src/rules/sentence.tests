import ./lesson { Lesson }
import ./paper
import ./typeset
import ./winding { hook_at }

const planets: List<Planet> = [Planet {}]

fn snagged(prose: Str) -> Sentence {
  var sentence = Sentence(typeset.set(prose, paper.wide)[0])
  sentence.snag(hook_at(Vector(-120.0, 0.0), Planet {}, sentence.setting.end()))
  sentence
}

test "words crumble one by one as they cross the circle, last word first" {
  var sentence = snagged("Do not pull."), ring = Ring()
  for _ in 0..2000 {
    before = ring.fragments.size
    sentence.advance(0.02, planets, edit ring)
    expect ring.fragments[before..].all(fragment => (fragment.orbit.radius - 190.0).abs() < 25.0)
  }

  expect ring.fragments.map(it => it.matter)
    == "pull.notDo".bytes.map(it => matter.Matter.letter(it))
  expect sentence.letter_count() == 0 and sentence.thread is none and not sentence.is_in_place()
  expect sentence.vacated() == sentence.setting.slots
}

test "a sentence that's snagged twice doesn't start again" {
  var sentence = snagged("Do not pull."), ring = Ring()
  for _ in 0..100 { sentence.advance(0.02, planets, edit ring) }
  before = sentence.poses(0)
  sentence.snag(Orbit(Planet {}, 100.0, 0.0))
  expect sentence.poses(0) == before
}

test "“cold” stays whole as it comes to the margin" {
  var sentence = snagged(Lesson.moon.prose()), ring = Ring()
  for _ in 0..330 {
    sentence.advance(0.02, planets, edit ring)
    [c, _, _, d] = sentence.poses(2) else panic("the third word is “cold”")
    expect c.position.y == d.position.y
  }
}

// Each sentence of a page, at every stage of being pulled out.
fn sliding_stages(lesson: Lesson, sheet: Paper) -> List<Sentence> {
  var stages = List<Sentence>(), sentences = print(lesson.prose(), sheet)
  for edit sentence in sentences {
    sentence.snag(Orbit(Planet {}, 127.0, 0.0))
    for reeled in 0..sentence.setting.length.to_int_clamped() + 10 by 3 {
      if edit sentence.thread is some(thread) { thread.reeled = F64(reeled) }
      stages.push(sentence)
    }
  }

  stages
}

type Extent { left: F64, right: F64, y: F64 }

// The room that's taken by each letter of a word that's still in the paragraph.
fn Sentence.extents(self, word: Int) -> List<Extent> {
  var extents = List<Extent>()
  for i, pose in @poses(word) {
    (middle, half) = (pose.position, letter_width(@words[word][i], @setting.type_size) / 2.0)

    // Nothing crumbles in these stages, so letters pile up level at the hook.
    if pose.tilt == 0.0 and not planets[0].endangers(middle) {
      extents.push(Extent { left: middle.x - half, right: middle.x + half, y: middle.y })
    }
  }

  extents
}

test "sliding words stay whole, apart, in order and inside the column" {
  set_time_limit(120s)
  sheet = each(paper.wide, paper.tall)
  for sentence in sliding_stages(each(Lesson.all), sheet) {
    var before: Extent? = none
    for word in 0..sentence.words.size {
      for i, letter in sentence.extents(word) {
        // A letter that's about to be lifted off may be half over the margin.
        end = if letter.y == sentence.setting.end().y { letter.left } else { letter.right }
        expect letter.left > sheet.column.x - 0.01
          and end < sheet.column.x + sheet.column_width + 0.01
        if before is some(last) and i > 0 {
          expect letter.y == last.y and (letter.left - last.right).abs() < 0.01
        } else if before is some(last) {
          expect (letter.y, letter.left) > (last.y, last.right + 0.2 * sheet.type_size)
        }

        before = letter
      }
    }
  }
}

test "a sentence has vacated just the places that come before its first letter" {
  set_time_limit(120s)
  for sentence in sliding_stages(each(Lesson.all), each(paper.wide, paper.tall)) {
    tail = sentence.extents(0).first() else continue
    for slot in sentence.setting.slots {
      end = slot.left.x + slot.width
      if sentence.vacated().has(slot) {
        expect (slot.left.y, end) < (tail.y, tail.left + 0.01)
      } else {
        expect (slot.left.y, end) > (tail.y, tail.left - 0.01)
      }
    }
  }
}

fn Sentence.run(edit self, edit ring: Ring, frames: Int) {
  for _ in 0..frames { @advance(0.02, planets, edit ring) }
}

// Figure 4's first sentence, which has been wound in and then given these words. "_" is empty.
fn reprinted(words: Str, sheet: Paper) -> Sentence {
  var sentence = snagged(Lesson.moon.prose()), ring = Ring()
  sentence.run(edit ring, 2000)
  sentence.reset_as(typeset.set(Lesson.moon.prose(), sheet)[0])
  for i, word in words.words().list() {
    if word != "_" { sentence.reprint(i, letters_of(word), Vector {}) }
  }

  sentence.run(edit ring, 61)
  sentence
}

test "a reprinted word hides its ghost, and can be clicked, unlike the empty ones" {
  sentence = reprinted("The _ colt", each(paper.wide, paper.tall))
  slots = sentence.setting.slots
  expect sentence.is_in_place() and sentence.vacated() == [slots[1]] + slots[3..]
  expect slots[..4].map(it => sentence.covers(it.left + Vector(it.width / 2.0, 0.0)))
    == [true, false, true, false]
  expect [0, 1, 2, 3].map(it => sentence.is_stand_in(2, it)) == [false, false, false, true]
}

test "however wide or narrow a misprint is, it's in the middle of the original's place" {
  sheet = each(paper.wide, paper.tall)
  sentence = reprinted("WWW mmmmmm iiii and", sheet)
  for word in 0..4 {
    (slot, poses) = (sentence.setting.slots[word], sentence.poses(word))
    halves = sentence.words[word].map(
      it => letter_width(it, sheet.type_size) * sentence.squeeze(word) / 2.0
    )
    before = poses[0].position.x - halves[0] - slot.left.x
    after = slot.left.x + slot.width - poses[poses.size - 1].position.x - halves[poses.size - 1]
    expect before > -0.01 and before.is_near(after, 0.01) and (before > 0.01) == (word == 2)
    expect poses.all(it => it.position.y == slot.left.y)
  }
}

test "part of a sentence is pulled by its last word, and crumbles into just its own letters" {
  var sentence = reprinted("The _ colt and", each(paper.wide, paper.tall)), ring = Ring()
  sentence.snag(Orbit(Planet {}, 127.0, 0.0))
  sentence.run(edit ring, 1)
  sentence.reset_as(typeset.set(Lesson.moon.prose(), each(paper.wide, paper.tall))[0])
  slots = sentence.setting.slots
  thread = sentence.thread else panic("it has been snagged")
  expect thread.anchor.distance_to(slots[3].left + Vector(slots[3].width, 0.0)) < 0.01
  expect sentence.vacated() == slots[4..]
  sentence.run(edit ring, 1500)
  expect ring.fragments.map(it => it.matter)
    == "andcoltThe".bytes.map(it => matter.Matter.letter(it))
  expect sentence.thread is none and sentence.vacated() == slots
}

test "ink is wet for 30 seconds after a sentence was last printed on" {
  var sentence = reprinted("The", paper.wide), ring = Ring()
  sentence.run(edit ring, 1000)
  sentence.reprint(1, letters_of("smell,"), Vector {})
  sentence.run(edit ring, 1499)
  expect sentence.is_wet()
  sentence.run(edit ring, 2)
  expect not sentence.is_wet() and sentence.is_in_place()
}

test "letters hop from the moon to their places, and leave those that are in print alone" {
  var sentence = reprinted("The", paper.wide), ring = Ring()
  (moon, in_print) = (Vector(-500.0, 100.0), sentence.poses(0))
  sentence.reprint(1, letters_of("smell,"), moon)
  expect sentence.poses(1).all(it => it.position == moon)
  for _ in 0..61 {
    before = sentence.poses(1)
    sentence.run(edit ring, 1)
    for i, pose in sentence.poses(1) { expect pose.position.distance_to(before[i].position) < 30.0 }
    expect sentence.poses(0) == in_print
  }

  expect sentence.poses(1) == reprinted("The smell,", paper.wide).poses(1)
}
