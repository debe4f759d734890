// How a page moves on by one frame.
part of world

// The springs are stable for steps up to this long.
const longest_step = 0.02

// A ring of this many fragments snags another sentence every so often.
const hungry_ring = 150
const seconds_between_snags = 8.0

// A frame's time, shared equally among as few steps as keep the springs stable.
pub spec fn steps_in(seconds: F64) -> List<F64> {
  count = (seconds / longest_step).ceil().to_int_clamped(0)
  range_list(0, count).map(_ => seconds / F64(count))
}

pub fn World.advance(edit self, seconds: F64) {
  claim @stock.has_same_matter_as(old @stock)
  claim @stock.has_kept_names_since(old @stock)
  claim identical(@stock.ring.steps, old @stock.ring.steps + steps_in(seconds))
  claim @stock.printed_moons() <= old @stock.printed_moons()
  claim @stock.has_spared_wet_ink_since(old @stock)

  steps = (seconds / longest_step).ceil().to_int_clamped(0)
  for _ in 0..steps { @step(seconds / F64(steps)) }
}

fn World.step(edit self, seconds: F64) {
  claim @stock.has_same_matter_as(old @stock)
  claim @stock.has_kept_names_since(old @stock)
  claim identical(@stock.ring.steps, old @stock.ring.steps + [seconds])
  claim @stock.printed_moons() <= old @stock.printed_moons()
  claim @stock.has_spared_wet_ink_since(old @stock)

  @stock.ring.blow(@stock.sentences.flat_map(sentence => sentence.thread?.gusts(@planets) else []))
  @hand.sweep(edit @stock.ring, @planets, seconds, edit @news)
  @apparatus.advance(edit @stock.ring, @planets, @paper, seconds, edit @news)
  @stock.advance(@planets, @paper, seconds, edit @news)

  if @stock.ring.fragments.size < hungry_ring { return }
  @since_snag += seconds
  if @since_snag > seconds_between_snags and @stock.first_dry_sentence() is some(next) {
    @snag(next)
  }
}

fn World.snag(edit self, index: Int) {
  require 0 <= index < @stock.sentences.size

  edit sentence = @stock.sentences[index]
  anchor = sentence.end()
  planet = nearest(@planets, anchor)
  catch_point = planet.center + (anchor - planet.center).with_length(planet.middle_orbit())
  sentence.snag(Orbit.through(planet, catch_point))
  @since_snag = 0.0
  @news.push(:snagged)
}
