import random

test "it's a Map that's emptied at its limit, and never reuses an id" (seed: u32) {
  limit = each(1, 32, 33, 10_000)
  var rng = random.new(seed)
  var chains = Chains(u32(limit))
  var model = Map<(Int, u32), Chain>()
  var added = 0
  for _ in 0..1000 {
    parent = rng.below(30)
    class = u32(rng.below(30))
    expect chains.find(parent, class) == model.get((parent, class))
    if model.has((parent, class)) { continue }

    added += 1
    chain = Chain { id: added, repeats_class: rng.chance(0.5) }
    expect chains.add(parent, class, chain.repeats_class) == chain
    if model.size == limit { model.clear() }
    model[(parent, class)] = chain
  }

  expect chains.slots.size <= max(64, 8 * limit)
}

test "a limit of 0 remembers nothing" {
  var chains = Chains(0)
  expect chains.add(empty, 0, false).id == 1
  expect chains.find(empty, 0) is none
}
