// What's under the pointer.
part of world

// What a hand would take hold of. Where there's nothing else, it sweeps.
pub type Target =
  | moon(index: Int, part: Part)
  | apparatus
  | thread(index: Int)
  | sentence(index: Int)
  | dust

pub fn World.target_at(self, point: Vector) -> Target {
  if @moon_at(point) is some((i, part)) { return :moon(i, part) }
  if @apparatus.has_handle_at(point) { return :apparatus }

  // Among the ice, a finger sweeps instead of catching a thread.
  if any_endangers(@planets, point) { return :dust }
  if @thread_at(point) is some(i) { return :thread(i) }
  printed = @stock.sentences.find_where(it => it.covers(point))
  if printed is some(i) { :sentence(i) } else { :dust }
}

// The nearest moon or label that's within reach, or else the nearest line.
fn World.moon_at(self, point: Vector) -> (Int, Part)? {
  claim if result is some((i, _)) { 0 <= i < @stock.moons.size }

  var found = List<(Int, Part, F64)>()
  for i, moon in @stock.moons {
    part = moon.part_at(point) else continue
    found.push((i, part, moon.body.distance_to(part, point, overhang_of(moon.name))))
  }

  (i, part, _) = try found.min_by(((_, part, distance)) => (part == :line, distance))
  (i, part)
}

// The sentence whose thread is the nearest within reach.
fn World.thread_at(self, point: Vector) -> Int? {
  claim if result is some(i) { 0 <= i < @stock.sentences.size }

  var found = List<(Int, F64)>()
  for i, sentence in @stock.sentences {
    if sentence.reach_from(point) is some(distance) { found.push((i, distance)) }
  }

  (i, _) = try found.min_by(((_, distance)) => distance)
  i
}
