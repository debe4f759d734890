// One page of the book as it is now, and what a pupil's hand can do to it.
//
// This file has a page's state and the claims on it. Its parts, in world/, have the frame and the
// gestures, and share these imports. No other code can change a World, and every function here or
// there has to keep its claims.
import ./apparatus { Apparatus }
import ./body { Body, Part, overhang_of }
import ./census { Census }
import ./hold { Pointer }
import ./incident { Incident }
import ./lesson { Lesson }
import ./matter { Kind, amount_in, spelled }
import ./moon { Moon, grains_of_ice }
import ./orbit { Orbit }
import ./paper { Paper }
import ./planet { Planet, Planets, any_endangers, nearest }
import ./printing
import ./ring { Gust, Ring }
import ./sentence
import ./spelling
import ./stock { Stock, stays_clumped }
import ./typeset { Slot }
import ./vector { Vector }
import ./wording { amount_printed, sentences_in }

part world/frame, world/target, world/gestures, world/reprinting, world/naming

// What a fresh page has: a moon's worth of ice, the letters on its label, and those of the prose.
pub spec fn amount_issued(lesson: Lesson, kind: Kind) -> Int {
  if kind == :ice {
    grains_of_ice
  } else {
    amount_in("Moon", kind) + amount_printed(lesson.prose(), kind)
  }
}

pub type World {
  pub readonly lesson: Lesson,
  pub readonly paper: Paper,
  pub readonly planets: Planets,
  pub readonly stock: Stock,
  pub readonly apparatus: Apparatus,
  // How many grains and letters it was printed with.
  pub readonly issued: Int,
  pub readonly hand: Hand = :empty,
  since_snag: F64 = 0.0,
  news: List<Incident> = [],
}
  claim @apparatus.suits(@planets)
  claim @stock.sentences.map(it => typeset.words_at(it.setting.slots))
    == sentences_in(@lesson.prose())
  claim @stock.has_whole_sentences_in_place()
  claim if @hand is :picking(sentence, _) | :touching(sentence) {
    0 <= sentence < @stock.sentences.size
  }
  // The second rule: it still has all that it was printed with, and nothing else.
  claim every kind: Kind { @stock.amount(kind) == amount_issued(@lesson, kind) }
  claim @issued == amount_issued(@lesson, :ice) + amount_issued(@lesson, :any_letter)
  // The third rule: what has settled outside the circle has clumped into a new moon, and no new
  // moon can spell.
  claim @stock.has_clumped_outside(@planets)
  claim @stock.has_printed_moon_as_issued()
  claim @stock.has_no_new_moon_that_can_spell()
  claim @stock.has_no_new_moon_that_is_rude()
  claim @stock.has_no_moon_that_lacks_label()

pub fn World.new(lesson: Lesson, paper: Paper) -> World {
  stock = Stock {
    sentences: sentence.print(lesson.prose(), paper),
    moons: [Moon.printed(lesson.moon_home(), grains_of_ice)],
  }

  prove every kind: Kind { stock.amount(kind) == amount_issued(lesson, kind) }

  issued = Census(stock).total()
  World {
    lesson,
    paper,
    planets: lesson.planets(),
    stock,
    apparatus: Apparatus.for_lesson(lesson),
    issued,
  }
}

pub fn World.census(self) -> Census {
  claim result.total() == @issued

  Census(@stock)
}

// Returns what has happened since it was last asked.
pub fn World.take_news(edit self) -> List<Incident> {
  claim @stock.has_same_matter_as(old @stock)

  replace(edit @news, [])
}

pub fn World.change_paper(edit self, paper: Paper) {
  claim @stock.has_same_matter_as(old @stock)
  claim @stock.has_kept_names_since(old @stock)

  if paper == @paper { return }
  @let_slip()
  @paper = paper
  for i, setting in typeset.set(@lesson.prose(), paper) { @stock.sentences[i].reset_as(setting) }
}
