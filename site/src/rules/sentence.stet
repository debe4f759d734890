// A sentence is pulled by its end, so it slides out of its paragraph the right way up.
import ./compositor { may_stand_for }
import ./hop { Hop }
import ./matter { Kind, Letter, Pose, amount_in, letters_of }
import ./orbit { Orbit }
import ./paper { Paper }
import ./planet { Planet, Planets, nearest }
import ./ring { Ring }
import ./thread { Thread }
import ./typeset { Prose, Setting, Slot, letter_width, word_width, words_at }
import ./vector { Vector }
import ./wording { amount_printed, sentences_have_every_letter, sentences_in }

pub const trail_spacing = 6.0

const drying_seconds = 30.0

pub type Sentence {
  // There's a word for each of the setting's slots. One that has crumbled is empty.
  pub readonly words: List<List<Letter>>,
  pub readonly setting: Setting,
  pub thread: Thread? = none,
  // Only part of a sentence may have been reprinted, and then it ends early.
  last_word: Size,
  // How long its ink will be wet for, if it has ever been reprinted.
  wet_for: F64? = none,
  hops: List<Hop> = [],
} where words.size == setting.slots.size and last_word < words.size
  // Every word has its original length, and no misprint is rude.
  claim every i, word in @words {
    word.is_empty() or may_stand_for(word, @setting.slots[i].word.bytes)
  }

pub fn Sentence.new(take setting: Setting) -> Sentence {
  claim result.words == words_at(setting.slots)

  Sentence {
    words: setting.slots.map(slot => letters_of(slot.word)),
    last_word: setting.slots.size - 1,
    setting,
  }
}

// A passage as the printer left it.
pub fn print(prose: Prose, paper: Paper) -> List<Sentence> {
  claim result.map(it => it.words) == sentences_in(prose)
  claim every it in result { it.words == words_at(it.setting.slots) }
  claim every kind: Kind {
    result.sum(it => it.amount(kind)) == amount_printed(prose, kind)
  } by {
    sentences_have_every_letter(prose, kind)
  }

  typeset.set(prose, paper).map(setting => Sentence(setting))
}

pub spec fn Sentence.amount(self, kind: Kind) -> Int { @words.sum(word => amount_in(word, kind)) }

pub fn Sentence.letter_count(self) -> Int {
  claim result == @amount(:any_letter)

  @words.sum(word => Int(word.size))
}

// Whether any of it is in print, where the printer put it.
pub fn Sentence.is_in_place(self) -> Bool { @thread is none and @letter_count() > 0 }

pub fn Sentence.is_reprinted(self) -> Bool { @wet_for is not none }
pub fn Sentence.is_wet(self) -> Bool { @wet_for is some(seconds) and seconds > 0.0 }

pub spec fn Sentence.is_spared_if_wet(self, before: Sentence) -> Bool {
  if @is_wet() {
    before.is_wet() and if before.thread is none { @thread is none and @words == before.words }
  }
}

// Until it's reprinted, one that's in place is drawn from its setting, so it must still have just
// those words.
pub spec fn Sentence.is_whole_if_in_place(self) -> Bool {
  if @thread is none and @amount(:any_letter) > 0 and not @is_reprinted() {
    @words == words_at(@setting.slots)
  }
}

pub fn Sentence.reprint(edit self, word: Int, take letters: List<Letter>, from: Vector) {
  proved require 0 <= word < @words.size and @words[word].is_empty() and @thread is none
  proved require may_stand_for(letters, @setting.slots[word].word.bytes)
  claim every kind: Kind {
    @amount(kind) == old @amount(kind) + amount_in(old letters, kind)
  }

  claim @words.size == old @words.size and @words[word] == old letters
  claim every i, it in old @words { i == word or @words[i] == it }
  claim identical(@setting, old @setting) and @thread is none and @is_reprinted()

  @words[word] = letters
  @last_word = @words.find_last_where(it => not it.is_empty()) else word
  @wet_for = drying_seconds
  @hops.push(Hop { word, from })
}

pub fn Sentence.is_stand_in(self, word: Int, place: Int) -> Bool {
  require 0 <= word < @words.size and 0 <= place < @words[word].size

  @words[word][place] != @setting.slots[word].word[place]
}

pub fn Sentence.stand_ins(self) -> List<Letter> {
  var found = List<Letter>()
  for word, letters in @words {
    for place, letter in letters {
      if @is_stand_in(word, place) { found.push(letter) }
    }
  }

  found
}

// How far along its track it ended, before it was pulled.
fn Sentence.length(self) -> F64 { @setting.slots[@last_word].end() }

pub fn Sentence.end(self) -> Vector { @setting.point_at(@length()) }

// Whether a point is on one of the words that it has in place.
pub fn Sentence.covers(self, point: Vector) -> Bool {
  if @thread is not none { return false }
  for i, slot in @setting.slots {
    if not @words[i].is_empty() and slot.covers(point, @setting.type_size) { return true }
  }

  false
}

// Show me draws a thread 170.
pub spec fn Sentence.is_fully_drawn(self) -> Bool {
  @thread is some(held) and held.drawn() >= 150.0
}

pub fn Sentence.snag(edit self, hook: Orbit) {
  claim @words == old @words

  if @is_in_place() { @thread = Thread(@end(), hook) }
}

// Moves it to where it's printed on paper of another shape.
pub fn Sentence.reset_as(edit self, take setting: Setting) {
  proved require words_at(setting.slots) == words_at(@setting.slots)
  claim @words == old @words

  old_length = @length()
  @setting = setting
  @hops = []
  (end, length) = (@end(), @length())
  if edit @thread is some(thread) {
    thread.move_anchor(end)
    thread.reeled *= length / old_length
  }
}

pub fn Sentence.advance(edit self, seconds: F64, planets: Planets, edit ring: Ring) {
  claim if old @is_whole_if_in_place() { @is_whole_if_in_place() }
  claim @is_spared_if_wet(old self)
  claim every kind: Kind {
    @amount(kind) + ring.amount(kind) == old @amount(kind) + old ring.amount(kind)
  }

  for edit hop in @hops { hop.age += seconds }
  @hops.retain(hop => not hop.is_over())
  if @wet_for is some(left) and left > 0.0 { @wet_for = left - seconds }
  if edit @thread is some(thread) { thread.advance(seconds) } else { return }
  for i in 0..@words.size { @crumble_if_in_danger(i, planets, edit ring) }
  if @is_wound_in() { @thread = none }
}

fn Sentence.is_wound_in(self) -> Bool {
  thread = @thread else return false
  @letter_count() == 0 and thread.reeled > @length() + thread.length
}

fn Sentence.crumble_if_in_danger(edit self, word: Int, planets: Planets, edit ring: Ring) {
  require 0 <= word < @words.size
  claim every kind: Kind {
    @amount(kind) + ring.amount(kind) == old @amount(kind) + old ring.amount(kind)
  }

  if @words[word].is_empty() { return }
  middle = @pose_at(@start_of(word) + @setting.slots[word].width / 2.0).position
  planet = nearest(planets, middle)
  if not planet.endangers(middle) { return }
  ring.add_word(@words[word], @poses(word), planet)
  @words[word] = []
}

// A misprint that's wider than the original is squeezed to this share of its width.
pub fn Sentence.squeeze(self, word: Int) -> F64 {
  require 0 <= word < @words.size

  (room, width) = (@setting.slots[word].width, word_width(@words[word], @setting.type_size))
  if width > room { room / width } else { 1.0 }
}

// Where the middle of each letter of a word is. A narrow misprint is in the middle of its slot.
pub fn Sentence.poses(self, word: Int) -> List<Pose> {
  require 0 <= word < @words.size
  claim result.size == @words[word].size

  size = @setting.type_size * @squeeze(word)
  slack = @setting.slots[word].width - word_width(@words[word], size)
  var poses = List<Pose>(), along = @start_of(word) + slack / 2.0
  for letter in @words[word] {
    width = letter_width(letter, size)
    poses.push(@pose_at(along + width / 2.0))
    along += width
  }

  if @hops.first_where(it => it.word == word) is some(hop) {
    for i, edit pose in poses { pose = hop.pose(pose, @setting.slots[word].start + F64(i)) }
  }

  poses
}

// A sentence's track runs through the places where it was printed, and then along its thread. This
// is how far along that a word begins.
fn Sentence.start_of(self, word: Int) -> F64 {
  require 0 <= word < @words.size

  @setting.start_when_pulled(word, @last_word, @thread?.reeled else 0.0)
}

// The places that have no word in them, and that none has yet to slide through.
pub fn Sentence.vacated(self) -> List<Slot> {
  first = @words.find_where(it => not it.is_empty()) else return @setting.slots
  tail = @start_of(first)
  var slots = List<Slot>()
  for i, slot in @setting.slots {
    is_bare = if @thread is none {
      @words[i].is_empty()
    } else {
      slot.end() <= tail or i > @last_word
    }

    if is_bare { slots.push(slot) }
  }

  slots
}

// The place that's `along` its track.
fn Sentence.pose_at(self, along: F64) -> Pose {
  thread = @thread else return Pose { position: @setting.point_at(along) }
  outside = along - @length()
  if outside <= 0.0 { return Pose { position: @setting.point_at(along) } }

  heading = thread.point_at(outside + 8.0) - thread.point_at(outside - 8.0)
  Pose { position: thread.point_at(outside), tilt: heading.angle() }
}

// Points along as much of its thread as can be seen, from the tail of the sentence to the hook.
pub fn Sentence.trail(self) -> List<Vector> {
  thread = @thread else return []
  (from, to) = (max(thread.reeled - @length(), 0.0), thread.cast * thread.length)
  count = ((to - from) / trail_spacing).ceil().to_int_clamped(0)
  List.filled_by(count, i => thread.point_at(from + F64(i) * trail_spacing))
}

// How far a finger is from its thread, if it's near enough to catch it.
pub fn Sentence.reach_from(self, point: Vector) -> F64? {
  @trail().map(it => it.distance_to(point)).filter(it => it < 1.1 * @setting.type_size).min()
}
