import ./world { World }

// How many fragments get 40 further from their planet in the next two seconds, having set off too
// fast for it to be a pipe's doing, or a twin's. Their whims tell them apart.
pub fn count_thrown(edit world: World) -> Int {
  before = Map.of(world.stock.ring.fragments, it => (it.whim.bits(), it.orbit))
  var fast = Set<u64>(), thrown = Set<u64>()
  for _ in 0..20 {
    world.advance(0.1)
    for fragment in world.stock.ring.fragments {
      (id, now) = (fragment.whim.bits(), fragment.orbit)
      was = before.get(id) else continue
      if now.planet != was.planet { continue }
      if now.drift > 80.0 { fast.add(id) }
      if fast.has(id) and now.radius > was.radius + 40.0 { thrown.add(id) }
    }
  }

  thrown.size
}
