// The professor is shown for scale. He can be twanged like a moon, and stretches, but doesn't
// break.
import math { pi }

import ./body { Body, Part }
import ./incident { Incident }
import ./paper { Paper }
import ./planet { Planet }
import ./ring { Gust }
import ./vector { Vector, shortest_turn }

pub const home = Vector(246.0, 186.0)
pub const height = 210.0
pub const girth = 62.0

const label_offset = Vector(-136.0, 106.0)
const pipe_bowl = Vector(-45.0, -78.0)

// He puts up with being in orbit for this long, and then gets off as he next passes his place.
const patience_seconds = 13.0
const stepping_distance = 195.0

pub const puff_seconds = 3.2

pub table Mood | seconds_between_puffs: F64 | puff_speed: F64 {
  calm         | 1.9                        | 12.0
  orbiting     | 0.55                       | 75.0
  leaving      | 0.55                       | 75.0
}

// A smoke ring, which blows fragments about at `speed`.
pub data Puff { position: Vector, velocity: Vector, speed: F64, age: F64 = 0.0 }

pub fn Puff.radius(self) -> F64 { 4.0 + 7.0 * @age }

pub data Professor {
  body: Body = Body { ..Body(home, label_offset), home },
  mood: Mood = :calm,
  seconds_in_orbit: F64 = 0.0,
  // How many times his proper height he is.
  stretch: F64 = 1.0,
  tilt: F64 = 0.0,
  puffs: List<Puff> = [],
}

pub fn Professor.advance(
  edit self,
  planet: Planet,
  paper: Paper,
  seconds: F64,
  edit news: List<Incident>,
) {
  if @body.hold is not none {
    @body.follow_hand(paper, seconds)
  } else {
    @body.trail_label(label_offset, paper, seconds)
    match @mood {
      :orbiting => @body.wallow(planet, min(2.0 * @seconds_in_orbit, 1.0), seconds)
      :calm | :leaving => @body.fly(girth, [planet], paper, seconds)
    }
  }

  @reconsider(planet.endangers(@body.position), seconds, edit news)
  @bear_tide(planet, seconds)
  @smoke(seconds)
}

fn Professor.reconsider(edit self, is_inside: Bool, seconds: F64, edit news: List<Incident>) {
  @seconds_in_orbit = if is_inside { @seconds_in_orbit + seconds } else { 0.0 }
  if is_inside == (@mood == :calm) {
    @mood = if is_inside { :orbiting } else { :calm }
    news.push(if is_inside { :professor_caught } else { :professor_freed })
  }

  is_passing = @body.position.distance_to(home) < stepping_distance
  if @seconds_in_orbit > patience_seconds and is_passing { @mood = :leaving }
}

// In orbit he goes head first, and is drawn out.
fn Professor.bear_tide(edit self, planet: Planet, seconds: F64) {
  (stretch, tilt) = match @mood {
    :orbiting => (1.35, (@body.position - planet.center).angle() + pi)
    :calm | :leaving => (1.0, (@body.position.x - home.x) / 300.0)
  }

  @stretch += (stretch - @stretch) * 2.0 * seconds
  @tilt += shortest_turn(@tilt, tilt) * 9.0 * seconds
}

fn Professor.smoke(edit self, seconds: F64) {
  for edit puff in @puffs {
    puff.position += puff.velocity * seconds
    puff.age += seconds
  }

  @puffs.retain(puff => puff.age < puff_seconds)
  if @puffs.any(puff => puff.age < @mood.seconds_between_puffs) { return }
  bowl = Vector(pipe_bowl.x / @stretch, pipe_bowl.y * @stretch)
  @puffs.push(Puff {
    position: @body.position + bowl.rotated(@tilt),
    velocity: Vector(-16.0, -36.0).rotated(@tilt),
    speed: @mood.puff_speed,
  })
}

pub fn Professor.gusts(self) -> List<Gust> {
  @puffs.map(puff => Gust { center: puff.position, reach: puff.radius() + 16.0, speed: puff.speed })
}

// He's tall, so he can be taken hold of anywhere from his head to his feet.
pub fn Professor.part_at(self, point: Vector) -> Part? {
  half = Vector(0.0, 0.4 * height * @stretch).rotated(@tilt)
  if point.distance_to_line(@body.position - half, @body.position + half) < 36.0 { return :body }
  part = try @body.part_at(point, 0.0, true)

  // His line lies across the ring while he's in orbit, where it would get in the way of sweeping.
  if part == :line and @mood != :calm { none } else { part }
}
