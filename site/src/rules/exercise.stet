// The things that each page forbids, which is how a pupil finds out what to try.
import ./body { Body }
import ./gramophone { place_of }
import ./incident { Incident }
import ./lesson { Lesson }
import ./planet { nearest }
import ./vector { Vector }
import ./world { World }

pub table Exercise | wording: Str {
  pull             | "Do not pull the label back and let go."
  pluck            | "Do not pluck a trailing sentence."
  sweep            | "Do not sweep the ring with your finger."
  pick             | "Do not pick a sentence out of the text."
  fling            | "Do not fling the Professor at the planet."
  play             | "Do not drag the needle onto the ring."
}

pub fn set_for(lesson: Lesson) -> List<Exercise> {
  match lesson {
    :moon | :twins => [:pull, :pluck, :sweep]
    :shepherds => [:pick, :pull, :sweep]
    :professor => [:pull, :fling, :pluck]
    :gramophone => [:pull, :play, :pick]
  }
}

pub table done_by(incident: Incident) -> Exercise? {
  :twanged                => :pull
  :plucked                => :pluck
  :swept                  => :sweep
  :professor_caught       => :fling
  :picked                 => :pick
  :crackled or :played(_) => :play
  else                    => none
}

// The points that a finger would pass through to do it, or none if it can't be done just now.
pub fn Exercise.gesture(self, world: World) -> List<Vector>? {
  match self {
    :pull => pull_a_moon(world)
    :pluck => pluck_a_sentence(world)
    :sweep => sweep_the_ring(world)
    :play => move_the_needle(world)
    :fling => fling_the_professor(world)
    :pick => pick_a_sentence(world)
  }
}

fn pull_a_moon(world: World) -> List<Vector>? {
  moon = try world.stock.moons.first_where(it => it.tide is none)
  pull_back(moon.body, not moon.name.is_empty(), world)
}

fn fling_the_professor(world: World) -> List<Vector>? {
  :professor(professor) = world.apparatus else return none
  if professor.mood == :calm { pull_back(professor.body, false, world) } else { none }
}

fn pull_back(body: Body, has_label: Bool, world: World) -> List<Vector> {
  from = if has_label { body.label.position } else { body.position }
  away = body.position - nearest(world.planets, body.position).center
  [from, from + away.with_length(100.0).rotated(-0.35)]
}

fn pluck_a_sentence(world: World) -> List<Vector>? {
  for sentence in world.stock.sentences {
    thread = sentence.thread else continue
    from = thread.point_at(0.3 * thread.length)
    if world.target_at(from) is not :thread(_) { continue }
    return [from, from - from.perpendicular().with_length(170.0)]
  }

  none
}

// A spiral from the planet to the circle, starting just ahead of some of the ring.
fn sweep_the_ring(world: World) -> List<Vector>? {
  orbit = (try world.stock.ring.fragments.first()).orbit
  planet = orbit.planet
  List.filled_by(13, i => {
    share = F64(i) / 12.0
    radius = planet.lowest_orbit() + 30.0 + share * (planet.danger_radius - planet.lowest_orbit())
    planet.center + Vector.polar(radius, orbit.angle + planet.spin.sign * (1.0 - 4.0 * share))
  })
}

fn pick_a_sentence(world: World) -> List<Vector>? {
  ends = world.stock.sentences.map(it => it.setting.point_at(it.setting.length - 12.0))
  from = try ends.last_where(end => world.target_at(end) is :sentence(_))
  [from, from + Vector(150.0, 40.0)]
}

fn move_the_needle(world: World) -> List<Vector>? {
  :gramophone(machine) = world.apparatus else return none
  if world.stock.ring.fragments.is_empty() { return none }
  [place_of(machine.groove), place_of(if machine.groove > 125.0 { 100.0 } else { 150.0 })]
}
