import ./body { Body, Part, overhang_of }
import ./matter { Kind, Letter, Matter, Pose, amount_in, letters_of }
import ./paper { Paper }
import ./planet { Planet, Planets, nearest }
import ./ring { Ring }
import ./rudeness { is_rude }
import ./spelling
import ./tide { Tide }
import ./vector { Vector }
import ./winding { hook_at }

pub const grains_of_ice = 900

const golden_angle = 2.399963229728653

// A letter takes up as much room as this many grains of ice.
const letter_bulk = 4

// A moon whose letters are all on its label still has this much to take hold of.
const bare_radius = 12.0

// The pose is measured from the middle of the moon.
pub data Grain { matter: Matter, pose: Pose }

pub data Moon {
  body: Body,
  grains: List<Grain> = [],
  // The letters on its label, which are as real as any others.
  name: List<Letter> = [],
  // How many letters it had to choose its name from.
  named_from: Size = 0,
  is_named_by_pupil: Bool = false,
  // It knows this for itself, since it may be gone before the name has been typed.
  is_being_named: Bool = false,
  tide: Tide? = none,
}

pub spec fn Moon.amount(self, kind: Kind) -> Int {
  @grains.count(grain => kind.covers(grain.matter)) + amount_in(@name, kind)
}

pub spec fn Moon.is_as_issued(self) -> Bool {
  @name == "Moon".bytes
    and @grains.size == grains_of_ice
    and every grain in @grains { grain.matter == :ice }
}

// The moon as the printer left it.
pub fn Moon.printed(home: Vector, ice: Size) -> Moon {
  claim every kind: Kind {
    result.amount(kind) == if kind == :ice { ice } else { amount_in("Moon", kind) }
  }

  radius = radius_for(ice)
  grains =
    List.filled_by(ice, i => Grain { matter: :ice, pose: Pose { position: seat(i, ice) * radius } })
  Moon {
    body: Body { ..Body(home, label_offset(home, radius)), home },
    grains,
    name: letters_of("Moon"),
  }
}

// A moon with nothing in it yet.
pub fn Moon.seed(position: Vector) -> Moon { Moon { body: Body(position, Vector {}) } }

fn radius_for(bulk: Int) -> F64 { 5.0 * F64(max(bulk, 1)).cbrt() }

// Grains are seated like a sunflower's seeds, in a circle of radius 1, with the newest outermost.
fn seat(index: Int, count: Int) -> Vector {
  Vector.polar(((F64(index) + 0.5) / F64(count)).sqrt(), F64(index) * golden_angle)
}

fn label_offset(toward: Vector, radius: F64) -> Vector { toward.with_length(radius + 76.0) }

pub fn Moon.letter_count(self) -> Int {
  claim result + @name.size == @amount(:any_letter) and @grains.size - result == @amount(:ice)

  @grains.count(grain => grain.matter is :letter(_))
}

pub fn Moon.radius(self) -> F64 {
  if @grains.is_empty() { return bare_radius }
  radius_for(@grains.size + (letter_bulk - 1) * @letter_count())
}

// Where each grain is on the page.
pub fn Moon.poses(self) -> List<Pose> {
  claim result.size == @grains.size
  claim every i, grain in @grains { identical(result[i].position, @place_of(grain, @radius())) }

  radius = @radius()
  @grains.map(grain => Pose { ..grain.pose, position: @place_of(grain, radius) })
}

// The radius is passed in, since it takes a count of all the grains.
pub fn Moon.place_of(self, grain: Grain, radius: F64) -> Vector {
  match @tide {
    some(tide) => tide.distort(grain.pose.position, radius)
    none => @body.position + grain.pose.position
  }
}

pub fn Moon.advance(edit self, planets: Planets, paper: Paper, seconds: F64) {
  claim every kind: Kind { @amount(kind) == old @amount(kind) }

  radius = @radius()
  count = @grains.size
  for i, edit grain in @grains {
    grain.pose.position = grain.pose.position.toward(seat(i, count) * radius, 2.5 * seconds)
  }

  if edit @tide is some(tide) {
    @body.wallow(tide.orbit.planet, min(tide.strain * 6.0, 1.0), seconds)
    tide.follow(@body.position, seconds)
  } else {
    @roam(radius, planets, paper, seconds)
  }

  // A label that's printed in the figure stays put until it's torn off.
  if @body.hold is none and (@tide is none or @body.home is not none) {
    // In orbit, it trails behind, which keeps it off the caption.
    overhang = overhang_of(@name)
    offset = label_offset(@body.home else -@body.position.perpendicular(), radius + overhang)
    @body.trail_label(offset, paper, seconds, overhang)
  }
}

fn Moon.roam(edit self, radius: F64, planets: Planets, paper: Paper, seconds: F64) {
  if @body.hold is none {
    @body.fly(radius, planets, paper, seconds)
  } else {
    @body.follow_hand(paper, seconds)
  }

  planet = nearest(planets, @body.position)
  if planet.endangers(@body.position) {
    @body.hold = none
    @tide = Tide(hook_at(@body.position, planet, @body.label.position))
  }
}

// Takes in a piece of matter that's at `pose` on the page.
pub fn Moon.gather(edit self, added: Matter, pose: Pose) {
  claim every kind: Kind {
    @amount(kind) == old @amount(kind) + if kind.covers(added) { 1 } else { 0 }
  }

  @grains.push(Grain {
    matter: added,
    pose: Pose { ..pose, position: pose.position - @body.position },
  })
}

fn Moon.gather_word(edit self, word: [Letter], position: Vector) {
  claim every kind: Kind { @amount(kind) == old @amount(kind) + amount_in(word, kind) }

  claim @name == old @name
  claim if old @has_a_letter() { @has_a_letter() }

  for letter in word { @gather(:letter(letter), Pose { position }) }
}

// One that's only pressed is out of its orbit, so it doesn't win a tie that it might have lost.
pub fn Moon.can_swallow(self, other: Moon) -> Bool {
  hold = @body.hold else return other.grains.size <= @grains.size
  hold.is_pulled or other.grains.size < @grains.size
}

pub fn Moon.swallow(edit self, other: Moon) {
  // A larger moon is lost only to one that the pupil has really pulled or carried.
  proved require other.grains.size <= @grains.size or (@body.hold is some(hold) and hold.is_pulled)
  claim every kind: Kind { @amount(kind) == old @amount(kind) + other.amount(kind) }

  poses = other.poses()
  for i, grain in other.grains { @gather(grain.matter, poses[i]) }
  @gather_word(other.name, other.body.label.position)
}

// Puts every grain into the ring. The label is left for the caller.
pub fn Moon.shatter_into(self, edit ring: Ring, planet: Planet) {
  claim every kind: Kind {
    ring.amount(kind) + amount_in(@name, kind) == old ring.amount(kind) + @amount(kind)
  }

  poses = @poses()
  for i, grain in @grains { ring.add(grain.matter, poses[i], planet, 2.0) }
}

// All that it could print with, including its label.
pub fn Moon.letters(self) -> List<Letter> {
  claim every kind: Kind {
    if kind != :ice { amount_in(result, kind) == @amount(kind) }
  }

  @grains.filter_map(grain => if grain.matter is :letter(letter) { some(letter) } else { none })
    + @name
}

// It has printed with all but these of its letters.
pub fn Moon.keep_only(edit self, spare: [Letter]) {
  claim every kind: Kind {
    @amount(kind) == if kind == :ice { old @amount(kind) } else { amount_in(spare, kind) }
  }

  claim not spelling.is_correct(@name) and not is_rude(@name) and not @lacks_label()
  claim identical(@body.home, old @body.home)

  @grains.retain(grain => grain.matter == :ice)
  @name = []
  @is_named_by_pupil = false
  @is_being_named = false
  @gather_word(spare, @body.position)
  @christen()
  @body.drift_back()
}

// A moon tries for a name with each new letter, until it has enough for a whole one. After that, it
// tries again whenever it has twice the letters to choose from, unless the pupil has named it.
pub fn Moon.wants_name(self) -> Bool {
  if not @is_new_and_whole() { return false }
  spare = @spare_letters()
  if @name.is_empty() { return spare > 0 }
  if @is_named_by_pupil { return false }
  if @named_from < spelling.usual_size { return spare + @name.size > @named_from }
  spare >= 2 * @named_from
}

fn Moon.spare_letters(self) -> Int { @grains.count(grain => grain.appeal([]) > 0) }

fn Grain.appeal(self, so_far: [u8]) -> Int {
  if @matter is :letter(letter) { spelling.appeal(letter, so_far) } else { 0 }
}

spec fn Moon.has_a_letter(self) -> Bool {
  @grains.any(grain => grain.matter is :letter('a'..='z' | 'A'..='Z'))
}

pub spec fn Moon.lacks_label(self) -> Bool {
  @body.home is none and @tide is none and @has_a_letter() and @name.is_empty()
}

// Spells a new name for its label, out of its own letters.
pub fn Moon.christen(edit self) {
  claim every kind: Kind { @amount(kind) == old @amount(kind) }
  claim not spelling.is_correct(@name)
  claim not is_rude(@name)
  claim every letter in @name { letter is 'a'..='z' | 'A'..='Z' }

  // It can't get out of that by saying nothing.
  claim if old @has_a_letter() { @name.size > 0 }

  @gather_word(replace(edit @name, []), @body.label.position)
  @named_from = @spare_letters()
  for place in 0..spelling.name_size(@named_from) {
    invariant if old @has_a_letter() { @name.size > 0 or (place == 0 and @has_a_letter()) }

    @add_to_name()
  }
}

fn Moon.add_to_name(edit self) {
  claim if old @has_a_letter() or old @name.size > 0 { @name.size > 0 }

  best = @grains.map(grain => grain.appeal(@name)).max() else return
  at = @grains.find_where(grain => grain.appeal(@name) >= max(best, 1)) else return
  :letter(letter) = @grains.swap_remove(at).matter else panic("ice has no appeal")
  @name.push(letter)
}

pub spec fn Moon.differs_only_in_field_from(self, before: Moon) -> Bool {
  identical(self, Moon { ..before, is_being_named: @is_being_named })
}

pub spec fn Moon.was_given(self, name: [u8]) -> Bool {
  @is_named_by_pupil and @name.size > 0 and @name == name
}

pub fn Moon.can_be_named(self) -> Bool { @is_new_and_whole() and not @name.is_empty() }

// Whether its label is pressed and not pulled, so that letting go now would ask for its name.
pub fn Moon.would_open_field(self) -> Bool {
  @can_be_named() and @body.hold is some(hold) and hold.part == :label and not hold.is_pulled
}

// The moon with as much of what was typed on its label as its letters will spell, which may be
// nothing.
pub fn Moon.relabelled(self, typed: Str) -> Moon {
  claim every kind: Kind { result.amount(kind) == @amount(kind) }
  claim result.name.size <= 8 and every letter in result.name { letter is 'a'..='z' | 'A'..='Z' }
  claim result.is_named_by_pupil and identical(result.body, @body) and identical(result.tide, @tide)

  var moon = Moon { ..self, name: [], is_named_by_pupil: true }
  moon.gather_word(@name, @body.label.position)
  for wanted in typed.bytes {
    if moon.name.size == spelling.longest_size { break }
    if wanted is not 'a'..='z' | 'A'..='Z' { continue }
    at = moon.find_letter(wanted) else moon.find_letter(spelling.other_case(wanted)) else continue
    :letter(letter) = moon.grains.swap_remove(at).matter else panic("a letter was found")
    moon.name.push(letter)
  }

  moon
}

// The old label's letters are last, so they're used first, and the body is disturbed least.
fn Moon.find_letter(self, wanted: u8) -> Size? {
  @grains.find_last_where(grain => grain.matter is :letter(letter) and letter == wanted)
}

pub spec fn Moon.is_in_hand(self) -> Bool { @body.hold is not none and @tide is none }

pub fn Moon.is_new_and_whole(self) -> Bool { @body.home is none and @tide is none }

// Whether it's in an orbit of its own, outside the circle.
pub fn Moon.is_adrift(self) -> Bool { @is_new_and_whole() and @body.hold is none }

// Whether it's new and whole, and has its surface within `reach` of a point.
pub fn Moon.can_gather(self, point: Vector, reach: F64) -> Bool {
  @is_new_and_whole() and @body.position.distance_to(point) < @radius() + reach
}

// A moon that the tide has got can't be taken hold of.
pub fn Moon.part_at(self, point: Vector) -> Part? {
  if @tide is not none { return none }
  @body.part_at(point, @radius(), not @name.is_empty(), overhang_of(@name))
}
