import ./demonstration { Demonstration }
import ./exercise { Exercise }
import ./leaf { Leaf }
import ./lesson { Lesson }
import ./paper { Paper }
import ./show_me
import ./world { World }

// How many fragments get 40 further from their planet in the next two seconds, having set off too
// fast for it to be a pipe's doing, or a twin's. Their whims tell them apart.
pub fn count_thrown(edit world: World) -> Int {
  before = Map.of(world.stock.ring.fragments, it => (it.whim.bits(), it.orbit))
  var fast = Set<u64>(), thrown = Set<u64>()
  for _ in 0..20 {
    world.advance(0.1)
    for fragment in world.stock.ring.fragments {
      (id, now) = (fragment.whim.bits(), fragment.orbit)
      was = before.get(id) else continue
      if now.planet != was.planet { continue }
      if now.drift > 80.0 { fast.add(id) }
      if fast.has(id) and now.radius > was.radius + 40.0 { thrown.add(id) }
    }
  }

  thrown.size
}

// Has Show me do an exercise from start to finish, in frames of this length.
pub fn demonstrate(edit world: World, shown: Exercise, frame: F64) {
  gesture = show_me.first_plan(shown, world) else panic("it should be offered")
  world.press(gesture[0])
  var showing = Demonstration { shown, gesture }
  while not showing.is_over() {
    showing.advance(edit world, frame)
    world.advance(frame)
  }
}

pub fn run_for(edit leaf: Leaf, seconds: Int, frame_rate: Int = 50) {
  for _ in 0..seconds * frame_rate { _ = leaf.advance(1.0 / F64(frame_rate)) }
}

pub fn after_the_pull(lesson: Lesson, sheet: Paper, seconds: Int) -> Leaf {
  var leaf = Leaf(lesson, sheet)
  leaf.show(:pull)
  run_for(edit leaf, seconds)
  leaf
}
