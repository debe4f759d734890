// One page of the book as it is now, and what a pupil's hand can do to it.
import ./apparatus { Apparatus }
import ./body { Body, Part, overhang_of }
import ./census { Census }
import ./incident { Incident }
import ./lesson { Lesson }
import ./matter { Kind, amount_in, spelled }
import ./moon { Moon, grains_of_ice }
import ./orbit { Orbit }
import ./paper { Paper }
import ./planet { Planet, Planets, any_endangers, nearest }
import ./printing
import ./ring { Gust, Ring }
import ./sentence
import ./spelling
import ./stock { Stock, stays_clumped }
import ./typeset { Slot }
import ./vector { Vector }
import ./wording { amount_printed, sentences_in }

part world/target, world/gestures, world/reprinting, world/naming

// The springs are stable for steps up to this long.
const longest_step = 0.02

// A ring of this many fragments snags another sentence every so often.
const hungry_ring = 150
const seconds_between_snags = 8.0

// What a fresh page has: a moon's worth of ice, the letters on its label, and those of the prose.
pub spec fn amount_issued(lesson: Lesson, kind: Kind) -> Int {
  if kind == :ice {
    grains_of_ice
  } else {
    amount_in("Moon", kind) + amount_printed(lesson.prose(), kind)
  }
}

pub type World {
  pub readonly lesson: Lesson,
  pub readonly paper: Paper,
  pub readonly planets: Planets,
  pub readonly stock: Stock,
  pub readonly apparatus: Apparatus,
  // How many grains and letters it was printed with.
  pub readonly issued: Int,
  pub readonly hand: Hand = :empty,
  since_snag: F64 = 0.0,
  news: List<Incident> = [],
}
  claim @apparatus.suits(@planets)
  claim @stock.sentences.map(it => typeset.words_at(it.setting.slots))
    == sentences_in(@lesson.prose())
  claim @stock.has_whole_sentences_in_place()
  claim if @hand is :picking(sentence, _) | :touching(sentence) {
    0 <= sentence < @stock.sentences.size
  }
  // The second rule: it still has all that it was printed with, and nothing else.
  claim every kind: Kind { @stock.amount(kind) == amount_issued(@lesson, kind) }
  claim @issued == amount_issued(@lesson, :ice) + amount_issued(@lesson, :any_letter)
  // The third rule: what has settled outside the circle has clumped into a new moon, and no new
  // moon can spell.
  claim @stock.has_clumped_outside(@planets)
  claim @stock.has_printed_moon_as_issued()
  claim @stock.has_no_new_moon_that_can_spell()
  claim @stock.has_no_new_moon_that_is_rude()
  claim @stock.has_no_moon_that_lacks_label()

pub fn World.new(lesson: Lesson, paper: Paper) -> World {
  stock = Stock {
    sentences: sentence.print(lesson.prose(), paper),
    moons: [Moon.printed(lesson.moon_home(), grains_of_ice)],
  }

  prove every kind: Kind { stock.amount(kind) == amount_issued(lesson, kind) }

  issued = Census(stock).total()
  World {
    lesson,
    paper,
    planets: lesson.planets(),
    stock,
    apparatus: Apparatus.for_lesson(lesson),
    issued,
  }
}

pub fn World.census(self) -> Census {
  claim result.total() == @issued

  Census(@stock)
}

// Returns what has happened since it was last asked.
pub fn World.take_news(edit self) -> List<Incident> {
  claim @stock.has_same_matter_as(old @stock)

  replace(edit @news, [])
}

pub fn World.change_paper(edit self, paper: Paper) {
  claim @stock.has_same_matter_as(old @stock)
  claim @stock.has_kept_names_since(old @stock)

  if paper == @paper { return }
  @let_slip()
  @paper = paper
  for i, setting in typeset.set(@lesson.prose(), paper) { @stock.sentences[i].reset_as(setting) }
}

// A frame's time, shared equally among as few steps as keep the springs stable.
pub spec fn steps_in(seconds: F64) -> List<F64> {
  count = (seconds / longest_step).ceil().to_int_clamped(0)
  range_list(0, count).map(_ => seconds / F64(count))
}

pub fn World.advance(edit self, seconds: F64) {
  claim @stock.has_same_matter_as(old @stock)
  claim @stock.has_kept_names_since(old @stock)
  claim identical(@stock.ring.steps, old @stock.ring.steps + steps_in(seconds))
  claim @stock.printed_moons() <= old @stock.printed_moons()
  claim @stock.has_spared_wet_ink_since(old @stock)

  steps = (seconds / longest_step).ceil().to_int_clamped(0)
  for _ in 0..steps { @step(seconds / F64(steps)) }
}

fn World.step(edit self, seconds: F64) {
  claim @stock.has_same_matter_as(old @stock)
  claim @stock.has_kept_names_since(old @stock)
  claim identical(@stock.ring.steps, old @stock.ring.steps + [seconds])
  claim @stock.printed_moons() <= old @stock.printed_moons()
  claim @stock.has_spared_wet_ink_since(old @stock)

  @stock.ring.blow(@stock.sentences.flat_map(sentence => sentence.thread?.gusts(@planets) else []))
  @hand.sweep(edit @stock.ring, @planets, seconds, edit @news)
  @apparatus.advance(edit @stock.ring, @planets, @paper, seconds, edit @news)
  @stock.advance(@planets, @paper, seconds, edit @news)

  if @stock.ring.fragments.size < hungry_ring { return }
  @since_snag += seconds
  if @since_snag > seconds_between_snags and @stock.first_dry_sentence() is some(next) {
    @snag(next)
  }
}

fn World.snag(edit self, index: Int) {
  require 0 <= index < @stock.sentences.size

  edit sentence = @stock.sentences[index]
  anchor = sentence.end()
  planet = nearest(@planets, anchor)
  catch_point = planet.center + (anchor - planet.center).with_length(planet.middle_orbit())
  sentence.snag(Orbit.through(planet, catch_point))
  @since_snag = 0.0
  @news.push(:snagged)
}
