// The second rule: no ice or letter is ever lost.
//
// A Stock is all the matter on a page, and these are the ways that it changes hands.
import ./compositor { Reprint, compose }
import ./incident { Incident }
import ./jerk { jerk }
import ./matter { Kind, Pose, amount_in, spelled }
import ./moon { Moon }
import ./orbit { Orbit }
import ./paper { Paper }
import ./planet { Planet, Planets, nearest }
import ./printing
import ./ring { Fragment, Ring }
import ./rudeness { is_rude }
import ./sentence { Sentence }
import ./spelling
import ./tag { Tag }

// A fragment outside the circle clumps once it's rising slower than this, unless it's falling back
// in.
const settling_speed = 45.0

// It joins a moon whose surface is this near, or else starts a new one.
const clumping_reach = 130.0

// A small moon orbits lower, and so faster. This is enough to bring back one that's ahead.
const moon_attraction = 250.0

pub data Stock {
  sentences: List<Sentence>,
  moons: List<Moon>,
  tags: List<Tag> = [],
  ring: Ring = Ring(),
}

// How many there are on the page of one kind of matter, such as the letter "e".
pub spec fn Stock.amount(self, kind: Kind) -> Int {
  @sentences.sum(sentence => sentence.amount(kind))
    + @moons.sum(moon => moon.amount(kind))
    + @tags.sum(tag => amount_in(tag.letters, kind))
    + @ring.amount(kind)
}

pub spec fn Stock.has_same_matter_as(self, other: Stock) -> Bool {
  every kind: Kind { @amount(kind) == other.amount(kind) }
}

// All that's still loose is inside a circle, falling back toward one, or rising fast. This is
// written apart from `is_stray`, so that a slip there is noticed.
pub spec fn Stock.has_clumped_outside(self, planets: [Planet]) -> Bool {
  every fragment in @ring.fragments {
    fragment.orbit.radius < fragment.orbit.planet.danger_radius
      or planets.any(it => it.center.distance_to(fragment.orbit.position()) < it.danger_radius)
      or not (-1.0 < fragment.orbit.drift < 45.0)
  }
}

pub proof fn stays_clumped(before: Stock, after: Stock, planets: [Planet]) {
  require before.has_clumped_outside(planets)
  require after.ring.has_none_newly_settled_since(before.ring)
  claim after.has_clumped_outside(planets)
}

// Only the moon that was printed has a home to spring back to.
pub spec fn Stock.printed_moons(self) -> Int { @moons.count(moon => moon.body.home is not none) }

pub spec fn Stock.has_no_new_moon_that_can_spell(self) -> Bool {
  every moon in @moons {
    moon.body.home is not none or not spelling.is_correct(moon.name)
  }
}

pub spec fn Stock.has_no_new_moon_that_is_rude(self) -> Bool {
  every moon in @moons { moon.body.home is not none or not is_rude(moon.name) }
}

pub spec fn Stock.has_no_moon_that_lacks_label(self) -> Bool {
  every moon in @moons { not moon.lacks_label() }
}

// The printed moon has just the ice and the label that it came with, so whatever clumps is in a new
// one.
pub spec fn Stock.has_printed_moon_as_issued(self) -> Bool {
  every moon in @moons { moon.body.home is none or moon.is_as_issued() }
}

// No other moon has come to pass for the printed one, that one hasn't been tampered with, and no
// new moon has come to be spelled right or to be rude. Whatever changes the moons has to keep this.
pub spec fn Stock.has_kept_moons_proper_since(self, before: Stock) -> Bool {
  @printed_moons() <= before.printed_moons()
    and (if before.has_printed_moon_as_issued() { @has_printed_moon_as_issued() })
    and (if before.has_no_new_moon_that_can_spell() { @has_no_new_moon_that_can_spell() })
    and (if before.has_no_new_moon_that_is_rude() { @has_no_new_moon_that_is_rude() })
}

spec fn Stock.has_moon_in_hand(self) -> Bool { @moons.any(moon => moon.is_in_hand()) }

pub spec fn Stock.has_whole_sentences_in_place(self) -> Bool {
  every sentence in @sentences { sentence.is_whole_if_in_place() }
}

pub spec fn Stock.has_no_sentence_come_loose_since(self, before: Stock) -> Bool {
  @sentences.size == before.sentences.size and every i, was in before.sentences {
    @sentences[i].words == was.words and (was.thread is not none or @sentences[i].thread is none)
  }
}

// Whatever is still wet, and was in place, hasn't been disturbed.
pub spec fn Stock.has_spared_wet_ink_since(self, before: Stock) -> Bool {
  @sentences.size == before.sentences.size
    and every i, sentence in @sentences { sentence.is_spared_if_wet(before.sentences[i]) }
}

// Each name that the pupil had given is still on a moon, unless a moon of that name has since been
// swallowed, shattered or printed with.
pub spec fn Stock.has_kept_names_since(self, before: Stock) -> Bool {
  every was in before.moons {
    not was.was_given(was.name) or @moons.any(it => it.was_given(was.name)) or has_gone(was.name)
  }
}

spec fn has_gone(name: [u8]) -> Bool {
  (any Moon.swallow(_, other) returned _ { other.name == name })
    or (any Moon.shatter_into(moon, _, _) returned _ { moon.name == name })
    or (printing.print called and any Stock.reprint_by(_, moon) returned _ { moon.name == name })
}

pub fn Stock.advance(
  edit self,
  planets: Planets,
  paper: Paper,
  seconds: F64,
  edit news: List<Incident>,
) {
  claim @has_same_matter_as(old self)
  claim @has_clumped_outside(planets)
  claim @has_no_moon_that_lacks_label()
  claim @has_kept_moons_proper_since(old self)
  claim if old @has_whole_sentences_in_place() { @has_whole_sentences_in_place() }
  claim @has_spared_wet_ink_since(old self)
  claim identical(@ring.steps, old @ring.steps + [seconds])
  claim @has_kept_names_since(old self)

  // Only the tide takes a moon out of the pupil's hand.
  claim if old @has_moon_in_hand() { @has_moon_in_hand() or news.has(:stretched) }

  // The `prove` lines lead the proof about names past each stage that adds or removes a moon.
  @ring.advance(seconds)
  @move_moons(planets, paper, seconds, edit news)
  @shatter_a_moon(edit news)
  prove @has_kept_names_since(old self)
  @wind_tags(planets, seconds, edit news)
  @reel_sentences(planets, seconds, edit news)
  @clump(planets, edit news)
  prove @has_kept_names_since(old self)
  @merge_two_moons()
  prove @has_kept_names_since(old self)
  @name_moons(edit news)
}

fn Stock.move_moons(
  edit self,
  planets: Planets,
  paper: Paper,
  seconds: F64,
  edit news: List<Incident>,
) {
  claim @has_same_matter_as(old self)
  claim @has_kept_moons_proper_since(old self)
  claim if old @has_moon_in_hand() { @has_moon_in_hand() or news.has(:stretched) }

  // New moons drift toward the largest, so that they end up as one. Twins carry them all to one
  // place anyway, and the shorter way round one twin may be through the other's circle.
  largest = @moons
    .filter_map(moon => if moon.is_adrift() {
      some((moon.grains.size, moon.body.position))
    } else {
      none
    })
    .max_by(((size, _)) => size)
  for i, edit moon in @moons {
    invariant news.has(:stretched) or every j in 0..i {
      if (old @moons)[j].is_in_hand() { @moons[j].is_in_hand() }
    }

    if planets is [planet] and moon.is_adrift() and largest is some((_, target)) {
      moon.body.sidle_toward(target, planet, moon_attraction * seconds)
    }

    was_safe = moon.tide is none
    moon.advance(planets, paper, seconds)
    if was_safe and moon.tide is not none { news.push(:stretched) }
  }
}

fn Stock.shatter_a_moon(edit self, edit news: List<Incident>) {
  claim @has_same_matter_as(old self)
  claim @has_spared_wet_ink_since(old self)
  claim @has_kept_moons_proper_since(old self)

  at = @moons.find_where(moon => moon.tide?.strain == 1.0) else return
  moon = @moons.remove(at)
  tide = moon.tide else panic("only the tide strains a moon")
  moon.shatter_into(edit @ring, tide.orbit.planet)
  news.push(:shattered)
  if moon.name.is_empty() { return }

  orbit = Orbit.through(tide.orbit.planet, moon.body.label.position)
  @tags.push(Tag { letters: moon.name, orbit, knot: tide.orbit })
  if @first_dry_sentence() is some(sentence) { @sentences[sentence].snag(orbit) }
}

// The first that a label or the ring can pull loose. Only the pupil can pull wet ink.
pub fn Stock.first_dry_sentence(self) -> Size? {
  @sentences.find_where(it => it.is_in_place() and not it.is_wet())
}

fn Stock.wind_tags(edit self, planets: Planets, seconds: F64, edit news: List<Incident>) {
  claim @has_same_matter_as(old self)

  for edit tag in @tags { tag.advance(seconds) }

  at = @tags.find_where(tag => is_in_a_circle(tag.orbit, planets)) else return
  tag = @tags.remove(at)
  @ring.add_word(tag.letters, tag.poses(), nearest(planets, tag.orbit.position()))
  news.push(:label_crumbled)
}

fn Stock.reel_sentences(edit self, planets: Planets, seconds: F64, edit news: List<Incident>) {
  claim @has_same_matter_as(old self)
  claim @has_spared_wet_ink_since(old self)
  claim if old @has_whole_sentences_in_place() { @has_whole_sentences_in_place() }

  before = @ring.fragments.size
  for edit sentence in @sentences { sentence.advance(seconds, planets, edit @ring) }

  if @ring.fragments.size == before { return }
  news.push(:word_crumbled)
  if @sentences.all(sentence => sentence.letter_count() == 0) { news.push(:page_emptied) }
}

pub fn Stock.pluck_held_threads(edit self, edit news: List<Incident>) {
  claim @has_same_matter_as(old self)
  claim if old @has_whole_sentences_in_place() { @has_whole_sentences_in_place() }
  claim @ring.has_none_newly_settled_since(old @ring)
  claim if old @sentences.any(it => it.is_fully_drawn()) and @ring.fragments.size >= 150 {
    @ring.flying() >= 20
  }

  for edit sentence in @sentences {
    if edit sentence.thread is some(thread) and thread.is_held() {
      jerk(edit @ring, thread)
      thread.pluck()
      news.push(:plucked)
    }
  }
}

// What a moon would print just now, if anything.
pub fn Stock.reprint_by(self, moon: Moon) -> Reprint? {
  claim if result is some(reprint) {
    moon.body.home is none and printing.fits(reprint, @sentences)
  }

  claim if result is some(reprint) {
    every kind: Kind {
      reprint.amount(kind) == if kind == :ice { 0 } else { moon.amount(kind) }
    }
  }

  if not moon.is_new_and_whole() { return none }
  reprint = compose(printing.blanks_in(@sentences), moon.letters())
  if reprint.fillings.is_empty() { none } else { reprint }
}

pub fn Stock.print_with(edit self, at: Int, edit news: List<Incident>) {
  require 0 <= at < @moons.size
  claim @has_same_matter_as(old self)
  claim @has_kept_names_since(old self)
  claim printing.has_only_filled_blanks(old @sentences, @sentences)
  claim identical(@ring, old @ring)
  claim if old @has_whole_sentences_in_place() { @has_whole_sentences_in_place() }
  claim if old @has_no_moon_that_lacks_label() { @has_no_moon_that_lacks_label() }
  claim @has_kept_moons_proper_since(old self)

  reprint = @reprint_by(@moons[at]) else return
  printing.print(edit @sentences, reprint, @moons[at].body.position)
  @moons[at].keep_only(reprint.spare)
  if @moons[at].grains.is_empty() and @moons[at].name.is_empty() { @moons.remove(at) }
  news.push(@news_of(reprint))
}

// The longest misprint makes the best quotation.
fn Stock.news_of(self, reprint: Reprint) -> Incident {
  if @is_returned() {
    return if @misprints() == 0 { :restored } else { :returned }
  }

  worst = reprint.fillings.filter(it => it.letters != it.blank.right).max_by(it => it.letters.size)
    else return :reprinted
  :misprinted(spelled(worst.letters), spelled(worst.blank.right))
}

// How many stand-ins haven't yet crumbled.
pub fn Stock.misprints(self) -> Int { @sentences.flat_map(it => it.stand_ins()).size }

// Whether a reprint has left every word in place. Nothing else can put back one that has come
// loose.
pub fn Stock.is_returned(self) -> Bool {
  @sentences.any(it => it.is_reprinted())
    and @sentences.all(it => it.thread is none and it.words.all(word => not word.is_empty()))
}

fn is_in_a_circle(orbit: Orbit, planets: [Planet]) -> Bool {
  orbit.is_in_danger() or planets.any(planet => planet.endangers(orbit.position()))
}

fn is_stray(fragment: Fragment, planets: [Planet]) -> Bool {
  not is_in_a_circle(fragment.orbit, planets) and -1.0 < fragment.orbit.drift < settling_speed
}

fn Stock.clump(edit self, planets: Planets, edit news: List<Incident>) {
  claim @has_same_matter_as(old self)
  claim @has_kept_moons_proper_since(old self)

  // All that has settled outside the circle leaves the ring, and nothing that's inside does.
  claim not @ring.fragments.any(it => is_stray(it, planets))
  claim @ring.fragments.count(it => is_in_a_circle(it.orbit, planets))
    == old @ring.fragments.count(it => is_in_a_circle(it.orbit, planets))

  while @ring.fragments.find_where(it => is_stray(it, planets)) is some(at) {
    @add_to_a_moon(@ring.remove(at), edit news)
  }
}

fn Stock.add_to_a_moon(edit self, stray: Fragment, edit news: List<Incident>) {
  claim every kind: Kind {
    @amount(kind) == old @amount(kind) + if kind.covers(stray.matter) { 1 } else { 0 }
  }

  claim identical(@ring, old @ring)

  pose = Pose { position: stray.orbit.position(), tilt: stray.tilt }
  if @moons.find_where(moon => moon.can_gather(pose.position, clumping_reach)) is some(at) {
    @moons[at].gather(stray.matter, pose)
    return
  }

  var moon = Moon.seed(pose.position)
  moon.gather(stray.matter, pose)
  @moons.push(moon)
  news.push(:clumped)
}

fn Stock.merge_two_moons(edit self) {
  claim @has_same_matter_as(old self)
  claim @has_kept_moons_proper_since(old self)
  claim if old @has_moon_in_hand() { @has_moon_in_hand() }

  (kept, gone) = @touching_moons() else return
  swallowed = @moons.remove(gone)
  @moons[if kept > gone { kept - 1 } else { kept }].swallow(swallowed)
}

// The first is the one that swallows, because it's carried or else because it's larger. One that's
// held is never swallowed.
fn Stock.touching_moons(self) -> (Int, Int)? {
  for i, moon in @moons {
    for j, other in @moons {
      if i == j or not other.is_adrift() or not moon.can_swallow(other) { continue }
      if moon.can_gather(other.body.position, other.radius()) { return (i, j) }
    }
  }

  none
}

fn Stock.name_moons(edit self, edit news: List<Incident>) {
  claim @has_no_moon_that_lacks_label()
  claim @has_same_matter_as(old self)
  claim @has_kept_moons_proper_since(old self)
  claim if old @has_moon_in_hand() { @has_moon_in_hand() }
  claim if old news.has(:stretched) { news.has(:stretched) }

  for at in 0..@moons.size {
    if not @moons[at].wants_name() { continue }
    @moons[at].christen()

    // A lesser moon's name isn't news, since it will soon be swallowed.
    named = @moons[at]
    if @moons.all(it => it.grains.size <= named.grains.size) {
      news.push(:named(spelled(named.name)))
    }
  }
}
