// Plans the route that the printed hand takes for each exercise. demonstration.stet follows it.
import ./body { Body }
import ./exercise { Exercise }
import ./gramophone { place_of }
import ./planet { nearest }
import ./sweeps
import ./vector { Vector, shortest_turn }
import ./world { Target, World }

// This far from the middle of the figure, a moon clears every circle, and picks up any smaller
// moons that are in its way.
const safe_distance = 275.0

// The points that a finger passes through.
pub type Gesture = List<Vector> where it.size >= 2

// Each page has one, which remembers how its last sweep went.
pub type Planner { loose_at_last_sweep: Size? = none }

pub fn Planner.new() -> Planner { Planner {} }

// The gesture that Show me is about to make, or none if the exercise can't be done just now.
pub fn Planner.plan(edit self, exercise: Exercise, world: World) -> Gesture? {
  ways = match exercise {
    :pull => pull_a_moon(world)
    :pluck => pluck_a_sentence(world)
    :sweep => return @sweep_the_ring(world)
    :play => move_the_needle(world)
    :fling => fling_the_professor(world)
    :pick => pick_a_sentence(world)
    :blot => blot_with_a_moon(world)
  }

  first_clear(exercise, ways, world)
}

// What Show me would do if it had never swept this page.
pub fn first_plan(exercise: Exercise, world: World) -> Gesture? {
  var planner = Planner()
  planner.plan(exercise, world)
}

// An earlier sweep can change which gesture is planned, but never whether one is.
pub fn is_offered(exercise: Exercise, world: World) -> Bool {
  first_plan(exercise, world) is not none
}

// The first way that starts on the right thing, with nothing else in front of it.
fn first_clear(exercise: Exercise, ways: [Gesture], world: World) -> Gesture? {
  ways.first_where(way => is_done_with(exercise, world.target_at(way[0])))
}

table is_done_with(exercise: Exercise, target: Target) -> Bool {
  :pull or :blot  | :moon(_, _)  => true
  :pluck          | :thread(_)   => true
  :sweep          | :dust        => true
  :pick           | :sentence(_) => true
  :fling or :play | :apparatus   => true
  _               | _            => false
}

fn pull_a_moon(world: World) -> List<Gesture> {
  world.stock.moons.filter_map(moon => {
    // One that's still on its way back from the prose might print again.
    if moon.tide is not none or moon.body.is_returning { return none }
    some(pull_back(moon.body, not moon.name.is_empty(), world))
  })
}

fn fling_the_professor(world: World) -> List<Gesture> {
  :professor(professor) = world.apparatus else return []
  if professor.mood != :calm { return [] }
  [false, true].map(by_label => pull_back(professor.body, by_label, world))
}

fn pull_back(body: Body, by_label: Bool, world: World) -> Gesture {
  from = if by_label { body.label.position } else { body.position }
  away = body.position - nearest(world.planets, body.position).center
  stroke(from, away.with_length(100.0).rotated(-0.35))
}

fn stroke(from: Vector, offset: Vector) -> Gesture { [from, from + offset] }

fn pluck_a_sentence(world: World) -> List<Gesture> {
  world.stock.sentences.filter_map(sentence => {
    thread = try sentence.thread
    from = thread.point_at(0.3 * thread.length)
    some(stroke(from, from.perpendicular().with_length(-170.0)))
  })
}

// It sweeps more closely if the ring hasn't lost a quarter since it last tried.
fn Planner.sweep_the_ring(edit self, world: World) -> Gesture? {
  usual = try first_clear(:sweep, sweeps.usual(world), world)
  loose = world.stock.ring.fragments.size
  is_missing = @loose_at_last_sweep is some(before) and 4 * loose > 3 * before
  @loose_at_last_sweep = loose
  if is_missing { first_clear(:sweep, sweeps.closer(world), world) else usual } else { usual }
}

fn pick_a_sentence(world: World) -> List<Gesture> {
  ends = world.stock.sentences.map(it => it.end() - Vector(12.0, 0.0))
  ends.reversed().map(end => stroke(end, Vector(150.0, 40.0)))
}

// It takes the moon with the most letters, of those that could print.
fn blot_with_a_moon(world: World) -> List<Gesture> {
  moons = world.stock.moons
  order = List.filled_by(moons.size, i => i).sorted_by(i => -moons[i].letters().size)
  best = order.first_where(i => world.stock.reprint_by(moons[i]) is not none) else return []
  from = moons[best].body.position
  :moon(taken, part) = world.target_at(from) else return []
  if taken != best { return [] }

  // Its label may be in the way, and then the finger has further to go.
  (least, most) = world.column()
  route = way_round(from, least.toward(most, 0.5))
  [route.map(point => from.toward(point, 1.0 / part.body_share))]
}

// It goes straight out from the figure, round the circles by the shorter way, and then straight on.
fn way_round(from: Vector, to: Vector) -> List<Vector> {
  turn = shortest_turn(from.angle(), to.angle())
  arc = List.filled_by(9, i => Vector.polar(safe_distance, from.angle() + turn * F64(i) / 8.0))
  [from] + arc + List.filled_by(4, i => arc[8].toward(to, F64(i + 1) / 4.0))
}

fn move_the_needle(world: World) -> List<Gesture> {
  :gramophone(machine) = world.apparatus else return []

  // A thin ring may have nothing in just that groove.
  wanted = if machine.groove > 125.0 { 100.0 } else { 150.0 }
  closest = world.stock.ring.fragments.min_by(it => (it.orbit.radius - wanted).abs()) else return []
  [[place_of(machine.groove), place_of(closest.orbit.radius)]]
}
