// The wool that a sentence leaves its paragraph on. It's a string of knots that sway about a
// Winding, so it can be plucked, and a wave runs along it.
import ./orbit { Orbit }
import ./paper { Paper }
import ./planet { Planet, any_endangers }
import ./ring { Gust }
import ./vector { Vector }
import ./winding { Winding, hook_at }

const spans = 48
const stiffness = 20000.0
const damping = 2.6
const ring_grip = 260.0
const most_lift = 11000.0
const flutter = 22000.0

// A string this stiff flies apart if it's moved on by much more than this at once.
const longest_step = 0.004

const reel_speed = 62.0
const casting_seconds = 0.8
const ringing_seconds = 1.2

pub data Knot { position: Vector, sway: Vector = Vector {}, velocity: Vector = Vector {} }

// The knots at the ends are tied, and can't be pinched.
data Pinch { knot: Int, from: Vector, at: Vector, drawn: F64 = 0.0 } where 0 < knot < spans

pub type Thread {
  pub readonly anchor: Vector,
  pub readonly hook: Orbit,
  pub readonly knots: List<Knot>,
  pub readonly length: F64,
  // A new thread runs out to its hook before it starts to pull. This goes from 0 to 1 as it does.
  pub readonly cast: F64 = 0.0,
  // How much has been pulled out of the paragraph.
  pub reeled: F64 = 0.0,
  pinch: Pinch? = none,
  ringing_left: F64 = 0.0,
} where knots.size == spans + 1

// It runs from the anchor to what has caught it, by the shorter way round.
pub fn Thread.new(anchor: Vector, caught_by: Orbit) -> Thread {
  hook = hook_at(caught_by.position(), caught_by.planet, anchor)
  path = Winding(anchor, hook)
  knots = List.filled_by(spans + 1, i => Knot { position: path.point_at(F64(i) / spans) })
  Thread { anchor, hook, knots, length: path.length() }
}

pub fn Thread.move_anchor(edit self, anchor: Vector) {
  @anchor = anchor

  // One that's already wound into the ring keeps its coil.
  if not @hook.is_in_danger() { @hook = hook_at(@hook.position(), @hook.planet, anchor) }
}

pub fn Thread.advance(edit self, seconds: F64) {
  @hook.wind_in(seconds)
  @cast = min(@cast + seconds / casting_seconds, 1.0)
  @ringing_left = max(@ringing_left - seconds, 0.0)
  if @cast == 1.0 and not @is_held() { @reeled += reel_speed * seconds }

  path = Winding(@anchor, @hook)
  @length = path.length()
  steps = (seconds / longest_step).ceil().to_int_clamped(1)
  for _ in 0..steps {
    @vibrate(seconds / F64(steps))
    if @pinch is some(pinch) {
      sway = pinch.at - path.point_at(F64(pinch.knot) / spans)
      @knots[pinch.knot] = Knot { position: pinch.at, sway }
    }
  }

  for i, edit knot in @knots { knot.position = path.point_at(F64(i) / spans) + knot.sway }
}

fn Thread.vibrate(edit self, seconds: F64) {
  // A thread floats higher as it's reeled out, which keeps it clear of the next one.
  up = (@anchor - @hook.planet.center).perpendicular().with_length(@hook.planet.spin.sign)
  lift = min(@reeled * 14.0 - 4500.0, most_lift)
  for i in 1..spans {
    tension = (@knots[i - 1].sway + @knots[i + 1].sway - @knots[i].sway * 2.0) * stiffness
    breeze = flutter * (F64(i) * 0.38 - @reeled * 0.035).sin()
    edit knot = @knots[i]
    is_wound = @hook.planet.endangers(knot.position - knot.sway)
    push = if is_wound { knot.sway * -ring_grip } else { up * (lift + breeze) }
    knot.velocity += (tension + push - knot.velocity * damping) * seconds
  }

  for edit knot in @knots { knot.sway += knot.velocity * seconds }
}

// The point that's `along` from the anchor. Anything that's past the end stays at the hook.
pub fn Thread.point_at(self, along: F64) -> Vector {
  place = (along / @length).clamp(0.0, 1.0) * spans
  span = place.floor().to_int_clamped(0, spans - 1)
  @knots[span].position.toward(@knots[span + 1].position, place - F64(span))
}

pub fn Thread.is_held(self) -> Bool { @pinch is not none }

// Whether it was plucked a moment ago.
pub fn Thread.is_ringing(self) -> Bool { @ringing_left > 0.0 }

// Of those that can be pinched.
fn Thread.nearest_knot(self, at: Vector) -> Int {
  var knot = 1
  for i in 2..spans {
    if @knots[i].position.distance_to(at) < @knots[knot].position.distance_to(at) { knot = i }
  }

  knot
}

pub fn Thread.distance_to(self, point: Vector) -> F64 {
  @knots[@nearest_knot(point)].position.distance_to(point)
}

pub fn Thread.grab(edit self, at: Vector) {
  @pinch = Pinch { knot: @nearest_knot(at), from: at, at }
}

// A pluck goes on counting past the edge of the paper, though the thread doesn't follow it there.
pub fn Thread.drag(edit self, to: Vector, paper: Paper) {
  if edit @pinch is some(pinch) {
    pinch.at = paper.confine(to, 4.0)
    pinch.drawn = pinch.from.distance_to(to)
  }
}

// How far the finger that holds it is from where it took hold.
pub fn Thread.drawn(self) -> F64 { @pinch?.drawn else 0.0 }

// Lets go without whipping anything.
pub fn Thread.let_slip(edit self) { @pinch = none }

// Lets go with a flick, so that even a tap sets it ringing.
pub fn Thread.pluck(edit self) {
  pinch = @pinch.take() else return
  across = (@knots[pinch.knot + 1].position - @knots[pinch.knot - 1].position).perpendicular()
  for i in max(pinch.knot - 4, 1)..min(pinch.knot + 5, spans) {
    @knots[i].velocity += across.with_length(700.0)
  }

  @ringing_left = ringing_seconds
}

// While it rings, whatever part is inside a circle whips the fragments around it.
pub fn Thread.gusts(self, planets: [Planet]) -> List<Gust> {
  if not @is_ringing() { return [] }
  @knots.filter(knot => any_endangers(planets, knot.position)).map(knot => Gust {
    center: knot.position,
    reach: 16.0,
    speed: min(0.2 * knot.velocity.length(), 330.0),
  })
}
