// What the pupil's hand does as it presses, drags and lets go.
part of world

pub const broom_reach = 44.0

// A printed sentence comes loose if a mouse drags it this far, or when it's let go.
const tearing_distance = 40.0

// A moon or a thread knows for itself that it's held, since it may be gone before it's let go.
pub type Hand =
  | empty
  | holding
  | picking(sentence: Int, from: Vector)
  // A finger is on a sentence. Until it's lifted, it may yet turn out to be scrolling or zooming.
  | touching(sentence: Int)
  | sweeping(broom: Vector, toward: Vector)

pub fn World.press(edit self, point: Vector, by: Pointer = :mouse) {
  claim @stock.has_same_matter_as(old @stock)
  claim @stock.has_kept_names_since(old @stock)
  claim @stock.has_no_sentence_come_loose_since(old @stock)
  claim if by != :mouse { @hand is not :picking(_, _) }

  @let_slip()
  @hand = :holding
  match @target_at(point) {
    :moon(i, part) => {
      edit moon = @stock.moons[i]
      moon.body.grab(part, point, by: by, can_be_named: moon.can_be_named())
      @news.push(:pulled)
    }
    :apparatus => @apparatus.grab(point)
    :thread(i) => @grab_thread(i, point)
    :sentence(i) => @hand = if by == :mouse { :picking(i, point) } else { :touching(i) }
    :dust => @hand = :sweeping(point, point)
  }
}

pub fn World.drag(edit self, point: Vector) {
  claim @stock.has_same_matter_as(old @stock)
  claim @stock.has_kept_names_since(old @stock)
  claim @stock.printed_moons() <= old @stock.printed_moons()

  // However far a finger goes, it pulls no sentence loose while it's down.
  claim if old @hand is not :picking(_, _) {
    @hand is not :picking(_, _) and @stock.has_no_sentence_come_loose_since(old @stock)
  }

  to = @paper.confine(point, 4.0)
  match @hand {
    :sweeping(broom, _) => @hand = :sweeping(broom, to)
    :picking(i, from) if from.distance_to(to) > tearing_distance => {
      @pick(i)
      @grab_thread(i, to)
      @hand = :holding
    }
    else => {}
  }

  @apparatus.drag(point)
  for edit moon in @stock.moons { moon.body.drag(point) }
  for edit sentence in @stock.sentences {
    if edit sentence.thread is some(thread) { thread.drag(point, @paper) }
  }
}

pub fn World.release(edit self) {
  claim @stock.has_same_matter_as(old @stock)
  claim @stock.has_kept_names_since(old @stock)
  claim @stock.printed_moons() <= old @stock.printed_moons()
  claim printing.has_only_filled_blanks(old @stock.sentences, @stock.sentences)

  // No full pluck is a dud, wherever the thread lies.
  claim if old @stock.sentences.any(it => it.is_fully_drawn())
      and old @stock.ring.fragments.size >= 150 {
    @stock.ring.flying() >= 20
  }

  // A click or a tap on a label fires no moon.
  claim if old @stock.moons.all(it => it.body.hold is none or it.would_open_field()) {
    every i, was in old @stock.moons {
      identical(@stock.moons[i].body, Body { ..was.body, hold: none })
    }
  }

  @print_if_over_column()
  if @stock.moons.find_where(it => it.would_open_field()) is some(at) { @open_field_for(at) }
  if @hand is :picking(i, _) | :touching(i) { @pick(i) }
  @apparatus.release()
  for edit moon in @stock.moons {
    if moon.body.let_fly() { @news.push(:twanged) }
  }

  @stock.pluck_held_threads(edit @news)
  proof stays_clumped(old @stock, @stock, @planets)
  @hand = :empty
}

// Ends a gesture that was interrupted, without twanging anything.
pub fn World.let_slip(edit self) {
  claim @stock.has_same_matter_as(old @stock)
  claim @stock.has_kept_names_since(old @stock)
  claim @stock.printed_moons() <= old @stock.printed_moons()
  claim @stock.has_no_sentence_come_loose_since(old @stock)

  @apparatus.let_slip()
  for edit moon in @stock.moons { moon.body.let_slip() }
  for edit sentence in @stock.sentences {
    if edit sentence.thread is some(thread) { thread.let_slip() }
  }

  @hand = :empty
}

fn World.grab_thread(edit self, sentence: Int, point: Vector) {
  require 0 <= sentence < @stock.sentences.size

  if edit @stock.sentences[sentence].thread is some(thread) { thread.grab(point) }
}

fn World.pick(edit self, sentence: Int) {
  require 0 <= sentence < @stock.sentences.size
  claim @stock.has_same_matter_as(old @stock)
  claim identical(@stock.ring, old @stock.ring)
    and @stock.sentences.size == old @stock.sentences.size
  claim every i, it in old @stock.sentences {
    if it.is_fully_drawn() { @stock.sentences[i].is_fully_drawn() }
  }

  @snag(sentence)
  @news.push(:picked)
}

// The broom throws fragments hardest when it moves outward, and not at all when it moves inward.
fn Hand.sweep(
  edit self,
  edit ring: Ring,
  planets: Planets,
  seconds: F64,
  edit news: List<Incident>,
) {
  :sweeping(from, toward) = self else return
  velocity = ((toward - from) * 25.0).limited_to(1600.0)
  broom = from + velocity * seconds
  self = :sweeping(broom, toward)

  outward = (broom - nearest(planets, broom).center).with_length(1.0)
  speed = min(0.6 * velocity.length() + 0.9 * velocity.dot(outward), 400.0)
  if speed < 20.0 { return }
  gust = Gust { center: broom, reach: broom_reach, speed }
  if ring.fragments.any(it => gust.reaches(it.orbit.position())) { news.push(:swept) }
  ring.blow([gust])
}
