// Something that's joined to a label by an elastic line, and so can be twanged.
import ./hold { Hold, Pointer }
import ./matter { Letter }
import ./orbit { Orbit, turn_rate }
import ./paper { Paper }
import ./planet { Planet, Planets, nearest }
import ./typeset { word_width }
import ./vector { Vector }

// The speed of a launch, for each unit of the pull.
const spring = 8.0
const longest_pull = 230.0

const drifting_speed = 320.0

pub const label_size = 23.0

// From the middle of a label to the corner of its frame.
pub fn half_label(name: [Letter]) -> Vector {
  Vector(word_width(name, label_size) / 2.0 + 11.0, 17.0)
}

// How much further to each side a long name reaches than an ordinary label has room for.
pub fn overhang_of(name: [Letter]) -> F64 { max(half_label(name).x - 50.0, 0.0) }

// Each part drags the body and the label along by its own share of the pull.
pub table Part | body_share: F64 | label_share: F64 {
  body         | 1.0             | 0.0
  line         | 0.25            | 0.15
  label        | 0.35            | 1.0
}

// A point on the end of a spring.
pub data Bob { position: Vector = Vector {}, velocity: Vector = Vector {} }

fn Bob.chase(edit self, target: Vector, stiffness: F64, damping: F64, seconds: F64) {
  @velocity += ((target - @position) * stiffness - @velocity * damping) * seconds
  @position += @velocity * seconds
}

pub data Body {
  position: Vector,
  // This is on top of the orbital motion at its distance from the planet.
  velocity: Vector = Vector {},
  // Where it was printed, and springs back to. A body with no home goes into orbit.
  home: Vector? = none,
  label: Bob,
  // How far the middle of the line is from straight.
  bow: Bob = Bob {},
  hold: Hold? = none,
  // Whether it's on its way back to orbit from the prose.
  is_returning: Bool = false,
}

pub fn Body.new(position: Vector, label_offset: Vector) -> Body {
  Body { position, label: Bob { position: position + label_offset } }
}

// A label swings as it moves.
pub fn Body.label_tilt(self) -> F64 { (@label.velocity.x / 1800.0).clamp(-0.5, 0.5) }

// Where a point is from the middle of the label. A long label's middle is a line.
fn Body.off_label(self, point: Vector, overhang: F64) -> Vector {
  (offset, along) = (point - @label.position, Vector.polar(1.0, @label_tilt()))
  offset - along * max(min(offset.dot(along), overhang), -overhang)
}

pub fn Body.part_at(
  self,
  point: Vector,
  radius: F64,
  has_label: Bool,
  overhang: F64 = 0.0,
) -> Part? {
  off_label = @off_label(point, overhang)
  if has_label and off_label.x.abs() < 56.0 and off_label.y.abs() < 30.0 { return :label }
  if point.distance_to(@position) < radius + 10.0 { return :body }
  if has_label and point.distance_to_line(@position, @label.position) < 20.0 { return :line }
  none
}

pub fn Body.distance_to(self, part: Part, point: Vector, overhang: F64) -> F64 {
  match part {
    :body => point.distance_to(@position)
    :line => point.distance_to_line(@position, @label.position)
    // A label may lie over its own body.
    :label => min(@off_label(point, overhang).length(), point.distance_to(@position))
  }
}

pub fn Body.grab(
  edit self,
  part: Part,
  at: Vector,
  by: Pointer = :mouse,
  can_be_named: Bool = false,
) {
  @hold = Hold(self, part, at, by, can_be_named)
  @velocity = Vector {}
}

pub fn Body.drag(edit self, to: Vector) {
  if edit @hold is some(hold) { hold.drag(to) }
}

// The velocity that it would get if it were let go now.
pub fn Body.launch(self) -> Vector? {
  hold = try @hold
  if not hold.would_fire() { return none }
  (hold.from - hold.to).limited_to(longest_pull) * spring
}

// Returns whether it had been pulled far enough to fly.
pub fn Body.let_fly(edit self) -> Bool {
  launch = @launch()
  @hold = none
  @velocity = launch else return false
  @is_returning = false
  @bow.velocity += @velocity.perpendicular() * 0.8
  true
}

// Lets go of it without firing, and leaves it to find its own way back.
pub fn Body.drift_back(edit self) {
  @hold = none
  @is_returning = true
}

// Puts it back where it was picked up, since springing back could carry it into the circle.
pub fn Body.let_slip(edit self) {
  if @hold.take() is some(hold) { @position = hold.body_from }
}

// A pull goes on counting past the edge of the paper, though nothing follows it there.
pub fn Body.follow_hand(edit self, paper: Paper, seconds: F64) {
  hold = @hold else return
  (stretch, ease) = (hold.to - hold.from, min(30.0 * seconds, 1.0))
  @position =
    @position.toward(paper.confine(hold.body_from + stretch * hold.part.body_share, 40.0), ease)
  label = @label.position.toward(
    paper.confine(hold.label_from + stretch * hold.part.label_share, 30.0),
    ease,
  )
  @label = Bob { position: label }
  @bow = Bob { position: if hold.part == :line { stretch * 0.8 } else { Vector {} } }
}

pub fn Body.trail_label(
  edit self,
  offset: Vector,
  paper: Paper,
  seconds: F64,
  overhang: F64 = 0.0,
) {
  place = paper.confine((@home else @position) + offset, 52.0 + overhang)
  @label.chase(place, 260.0, 11.0, seconds)
  @bow.chase(Vector {}, 1500.0, 5.0, seconds)
}

// Moves it outside the dashed circle.
pub fn Body.fly(edit self, radius: F64, planets: Planets, paper: Paper, seconds: F64) {
  if @home is some(home) {
    @velocity += ((home - @position) * 5.5 - @velocity * 2.0) * seconds
  } else {
    @circle(radius, planets, seconds)
  }

  unconfined = @position + @velocity * seconds
  @position = paper.confine(unconfined, radius)
  overshoot = unconfined - @position
  if overshoot.x * @velocity.x > 0.0 { @velocity.x *= -0.6 }
  if overshoot.y * @velocity.y > 0.0 { @velocity.y *= -0.6 }
}

// Settles into an orbit that just clears the dashed circle.
fn Body.circle(edit self, radius: F64, planets: Planets, seconds: F64) {
  planet = nearest(planets, @position)
  height = planet.danger_radius + radius + 20.0
  @steer_to(planet, height, 3.2, seconds)

  // It goes ever slower as it gets nearer, so it can't overshoot, even if the paper changes.
  if @is_returning {
    to_go = planet.center.distance_to(@position) - height
    @velocity = @velocity.limited_to((2.0 * to_go).clamp(0.0, drifting_speed))
    @is_returning = to_go > 5.0
  }

  // Each twin carries it round toward the other, so it comes to rest where it's as far from both.
  ahead = (@position - planet.center).perpendicular() * planet.spin.sign
  pace = planets
      .filter(other => other != planet and ahead.dot(other.center - @position) > 0.0)
      .map(
        other => (other.center.distance_to(@position) - planet.center.distance_to(@position)) / 80.0
      )
      .min()
    else 1.0
  @revolve(planet, min(pace, 1.0) * seconds)
}

// Moves it inside the dashed circle, where the tide is like treacle. It takes a moment to take
// hold, so `grip` goes from 0 to 1.
pub fn Body.wallow(edit self, planet: Planet, grip: F64, seconds: F64) {
  @steer_to(planet, planet.middle_orbit(), 3.0 + @velocity.length() / 110.0, seconds)
  offset = @position + @velocity * seconds - planet.center
  height = offset.length().clamp(planet.radius + 36.0, planet.danger_radius - 1.0)
  @position = planet.center + Vector.polar(height, offset.angle())
  @revolve(planet, grip * seconds)
}

fn Body.steer_to(edit self, planet: Planet, height: F64, drag: F64, seconds: F64) {
  offset = @position - planet.center
  @velocity += (offset.with_length(height - offset.length()) * 4.0 - @velocity * drag) * seconds
}

fn Body.revolve(edit self, planet: Planet, seconds: F64) {
  turn = planet.spin.sign * turn_rate(Orbit.through(planet, @position).radius) * seconds
  @position = planet.center + (@position - planet.center).rotated(turn)
}

// Pushes it round its planet toward a point. A straight line might lead it into the circle.
pub fn Body.sidle_toward(edit self, target: Vector, planet: Planet, speed: F64) {
  ahead = (@position - planet.center).perpendicular()
  @velocity += ahead.with_length(speed * ahead.dot(target - @position).sign())
}
