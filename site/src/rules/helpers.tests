import ./demonstration { Demonstration }
import ./exercise { Exercise }
import ./leaf { Leaf }
import ./show_me
import ./world { World }

// How many fragments get 40 further from their planet in the next two seconds, having set off too
// fast for it to be a pipe's doing, or a twin's. Their whims tell them apart.
pub fn count_thrown(edit world: World) -> Int {
  before = Map.of(world.stock.ring.fragments, it => (it.whim.bits(), it.orbit))
  var fast = Set<u64>(), thrown = Set<u64>()
  for _ in 0..20 {
    world.advance(0.1)
    for fragment in world.stock.ring.fragments {
      (id, now) = (fragment.whim.bits(), fragment.orbit)
      was = before.get(id) else continue
      if now.planet != was.planet { continue }
      if now.drift > 80.0 { fast.add(id) }
      if fast.has(id) and now.radius > was.radius + 40.0 { thrown.add(id) }
    }
  }

  thrown.size
}

// Has Show me do an exercise from start to finish, in frames of this length.
pub fn demonstrate(edit world: World, shown: Exercise, frame: F64) {
  gesture = show_me.gesture_for(shown, world) else panic("it should be offered")
  world.press(gesture[0])
  var showing = Demonstration { shown, gesture }
  while not showing.is_over() {
    showing.advance(edit world, frame)
    world.advance(frame)
  }
}

pub fn run_for(edit leaf: Leaf, seconds: Int, frame_rate: Int = 50) {
  for _ in 0..seconds * frame_rate { _ = leaf.advance(1.0 / F64(frame_rate)) }
}

// Has Show me sweep every five seconds until it isn't offered, and at most 40 times.
pub fn expect_show_me_to_sweep_clean(edit leaf: Leaf, frame_rate: Int) {
  expect leaf.world.stock.ring.fragments.size > 0
  for _ in 0..40 {
    leaf.show(:sweep)
    if leaf.demonstration is none { break }
    run_for(edit leaf, 5, frame_rate: frame_rate)
  }

  census = leaf.world.census()
  expect (census.ice.in_ring, census.letters.in_ring) == (0, 0)
  expect census.total() == leaf.world.issued
}
