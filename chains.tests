import random

// The model numbers its chains for good, and `ids` has the table's id for each that's still in use.
test "it's a Map that's emptied at its limit, and never reuses an id that's in use" (seed: u32) {
  limit = each(1, 32, 33, 10_000)
  var rng = random.new(seed), chains = Chains(u32(limit))
  var model = Map<(Int, u32), (Int, Marks)>()
  var ids = Map.of_pairs([(0, empty)])
  var usable: List<Int> = [0]
  for _ in 0..1000 {
    parent = usable[rng.below(min(usable.size, rng.between(1, 200)))]
    class = u32(if rng.chance(0.9) { rng.below(30) } else { class_mask - 64 * rng.below(3) })
    expect chains.find(unknown, class) is none
    found = chains.find(ids[parent], class)
    quickly = chains.find_quickly(ids[parent], class, filter(1 << 30))
    if model.get((parent, class)) is some((number, marks)) {
      expect found == ids[number] and chains.marks(ids[number]) == marks
      expect quickly is none or (quickly == found and marks & (1 << 30) == 0)
      continue
    }

    expect found is none and quickly is none
    expect chains.is_at_limit() == (model.size == limit)
    if chains.is_at_limit() {
      usable.retain(number => number == 0 or number == parent or rng.chance(0.3))
      ids.retain((number, _) => usable.has(number))
      if not chains.forget_without_freeing() { chains.forget(ids.values()) }
      model.clear()
    }

    if chains.is_crowded() {
      new_ids = chains.grow()
      for number in usable { ids[number] = new_ids[ids[number]] }
    }

    number = chains.added + 1
    marks = u32(rng.below(16)) << 28
    id = chains.add(ids[parent], class, marks)
    expect chains.added == number and id != unknown and not ids.any((_, other) => other == id)
    model[(parent, class)] = (number, marks)
    ids[number] = id
    usable.push(number)
  }

  expect chains.slots.size <= max(64, 8 * limit)
}

// So none of a chain's tries is wasted on a slot that it has passed over.
test "a chain can try every slot" {
  var chains = Chains(1)
  for _ in 0..8 {
    size = chains.slots.size
    tried = Set.of(List.filled_by(size, passed => chains.slot_for(empty, 5, u64(passed))))
    expect tried.size == size
    _ = chains.grow()
  }
}

// The proofs are about calls that return, and `find_vacancy` panics if no slot is vacant.
test "slots stay vacant, however many ids are kept in use" {
  var chains = Chains(each(1, 7)), in_use: List<Id> = [empty]
  for class in 0..300 {
    if chains.is_at_limit() and not chains.forget_without_freeing() { chains.forget(in_use) }
    if chains.is_crowded() {
      new_ids = chains.grow()
      for edit id in in_use { id = new_ids[id] }
    }

    id = chains.add(in_use[in_use.size - 1], u32(class), 0)
    if class % 3 != 0 { in_use.push(id) }

    // The two fixed ids aren't counted as filled.
    expect chains.slots.count(entry => entry != vacant) == chains.filled + 2
    expect chains.filled * 8 <= chains.slots.size * 5
  }
}

test "a limit of 0 remembers nothing" {
  var chains = Chains(0)
  id = chains.add(empty, 0, 1 << 31)
  expect chains.added == 1 and chains.marks(id) == 1 << 31
  expect chains.find(empty, 0) is none and chains.find(id, 0) is none
}

test "a chain that passes over too many slots is forgotten, and not confused" {
  var chains = Chains(1000)
  for _ in 0..4 { _ = chains.grow() }

  // These all try the same slots.
  classes = List.filled_by(70, at => u32(at * chains.slots.size))
  ids = classes.map(class => chains.add(empty, class, 0))
  expect Set.of(ids).size == 70 and chains.find_quickly(empty, 0, filter(0)) == ids[0]
  for at, class in classes {
    expect chains.find(empty, class) == if at <= max_passed { ids[at] } else { none }
  }
}

// It's the time limit that fails this test, if adding a chain costs more for each rival before it.
test "chains that all try the same slots are added, forgotten and moved quickly" {
  set_time_limit(30s)
  var rng = random.new(1), chains = Chains(each(1000, 100_000, 1 << 20))
  while chains.slots.size < 1 << 18 { _ = chains.grow() }

  // They may be a few that keep coming back, or nearly all different.
  var parents = List.filled_by(each(10, 900), class => chains.add(empty, u32(class), 0))
  for _ in 0..220_000 {
    if chains.is_at_limit() and not chains.forget_without_freeing() { chains.forget(parents) }
    if chains.is_crowded() {
      new_ids = chains.grow()
      for edit id in parents { id = new_ids[id] }
    }

    size = chains.slots.size
    parent = parents[rng.below(parents.size)]
    class = u32(size * rng.between(1, class_mask / size) - chains.slot_for(parent, 0, 0))
    expect chains.slot_for(parent, class, 0) == 0
    if chains.find(parent, class) is none { _ = chains.add(parent, class, 0) }
  }

  expect chains.added > 100_000
  expect chains.slots.count(entry => entry != vacant) == chains.filled + 2
}

test "growing keeps every chain, however new or deep it is" {
  set_time_limit(120s)
  var rng = random.new(1), chains = Chains(1 << 20), ids: List<Id> = [empty]
  var keys = Map<(Int, u32), Int>()
  while ids.size < 3 * max_oldest {
    parent = if rng.chance(0.9) { ids.size - 1 } else { rng.below(ids.size) }
    class = u32(rng.below(600))
    if keys.has((parent, class)) { continue }
    if chains.is_crowded() {
      new_ids = chains.grow()
      for edit id in ids { id = new_ids[id] }
    }

    keys[(parent, class)] = ids.size
    ids.push(chains.add(ids[parent], class, u32(ids.size % 16) << 28))
  }

  expect chains.filled == keys.size and Set.of(ids).size == ids.size
  for (parent, class), number in keys {
    expect chains.find(ids[parent], class) == ids[number]
    expect chains.marks(ids[number]) == u32(number % 16) << 28
  }
}
