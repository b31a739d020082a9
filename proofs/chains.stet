// Why the table of chains never takes one chain for another.

part of chains

// The slot that a chain tries after passing over some others, in a table of this size.
spec fn slot_at(size: Size, stride: u64, parent: Id, class: u32, passed: u64) -> Int {
  opaque

  require size > 0
  claim 0 <= result < size

  Int((u64(parent) *% stride +% u64(class) +% detour(passed)) & u64(size - 1))
}

proof fn parent_is_recovered(
  size: Size,
  stride: u64,
  undo: u64,
  parent: Id,
  class: u32,
  passed: u64,
) {
  require size.is_power_of_two(), parent < size, stride *% undo == 1
  claim parent_for(size, undo, slot_at(size, stride, parent, class, passed), class, passed)
    == parent

  wrapping.hash_is_undone(u64(parent), stride, undo, u64(class) +% detour(passed), size)
}

// This is why a slot needn't hold its chain's parent.
proof fn parents_never_share_a_slot(
  size: Size,
  stride: u64,
  a: Id,
  b: Id,
  class: u32,
  passed: u64,
) {
  require size.is_power_of_two(), stride % 2 == 1, a < size, b < size
  claim if slot_at(size, stride, a, class, passed) == slot_at(size, stride, b, class, passed) {
    a == b
  }

  parent_is_recovered(size, stride, inverse(stride), a, class, passed)
  parent_is_recovered(size, stride, inverse(stride), b, class, passed)
}

// The parts of a slot. They're opaque to keep reasoning about bits out of the larger proofs.
spec fn class_of(entry: u32) -> u32 {
  opaque
  entry & class_mask
}

spec fn passed_of(entry: u32) -> u32 {
  opaque
  (entry & key_mask) >> class_bits
}

spec fn marks_of(entry: u32) -> Marks {
  opaque
  entry & ~key_mask
}

spec fn is_named(entry: u32) -> Bool {
  opaque

  claim if result { entry != vacant and not is_nameless(entry) }

  passed_of(entry) <= max_passed
}

spec fn is_nameless(entry: u32) -> Bool {
  opaque

  claim if result { entry != vacant }
  claim if entry == nameless { result }

  entry & key_mask == nameless
}

spec fn named_count(slots: [u32]) -> Int { slots.count(entry => is_named(entry)) }

spec fn no_meanings(size: Int) -> [Meaning] {
  claim result.size == max(size, 0)
  claim every meaning in result { meaning.chain.is_empty() }

  range_list(0, size).map(_ => Meaning { chain: [], parent: empty })
}

// Whether a chain is in a slot that its parent and its class lead to.
spec fn is_linked(slots: [u32], stride: u64, meanings: [Meaning], id: Int) -> Bool {
  require 0 <= id < slots.size == meanings.size, slots.size <= 1 << 56

  parent = meanings[id].parent
  class = class_of(slots[id])
  is_named(slots[id])
    and parent < slots.size
    and parent != unknown
    and slots[parent] != vacant
    and id == slot_at(slots.size, stride, parent, class, u64(passed_of(slots[id])))
    and meanings[id].chain == meanings[parent].chain + [class]
}

proof fn key_has_parts(entry: u32, class: ClassIndex, passed: u32) {
  require passed <= max_passed, entry & key_mask == class | (passed << class_bits)
  claim is_named(entry) and class_of(entry) == class and passed_of(entry) == passed
}

proof fn filter_tests_key_and_marks(entry: u32, class: ClassIndex, wanted: Filter) {
  require wanted & key_mask == key_mask
  claim if entry & wanted == class {
    entry & key_mask == class | (u32(0) << class_bits) and (entry & ~key_mask) & wanted == 0
  }
}

proof fn match_is_child(table: Chains, parent: Id, class: ClassIndex, passed: u32) {
  spec slot = slot_at(table.slots.size, table.stride, parent, class, u64(passed))

  require table.is_in_use(parent), passed <= max_passed

  claim if table.slots[slot] & key_mask == class | (passed << class_bits) {
    table.is_child(u32(slot), parent, class)
  }

  if table.slots[slot] & key_mask == class | (passed << class_bits) {
    key_has_parts(table.slots[slot], class, passed)
    parents_never_share_a_slot(
      table.slots.size,
      table.stride,
      parent,
      table.meanings[slot].parent,
      class,
      u64(passed),
    )
  }
}

// The id that a chain waits for when the table grows. A forgotten one needn't wait.
spec fn Chains.parent_of(self, id: Id) -> Id {
  claim @is_in_use(result)

  if @remembers(id) { @meanings[id].parent } else { empty }
}

// This is less for a chain's parent, so no chain waits for itself.
spec fn Chains.depth(self, id: Id) -> Int {
  if id == empty { 0 } else { @chain(id).size + 1 }
}

spec fn OldTable.is_moving_to(self, larger: Chains) -> Bool {
  @slots.size == @original.slots.size
    and @left.size == @slots.size
    and @original.stride *% @undo_stride == 1
    and @left[empty] == vacant
    and @left[unknown] == vacant
    and larger.is_drawn_from(@original)
    and named_count(larger.slots) + named_count(@left) <= larger.remembered
    and every id: Id {
      if id < @slots.size {
        if @has_placed(id) {
          larger.renames(@original, id, @slots[id])
        } else {
          @slots[id] == @original.slots[id] and @left[id] == @slots[id]
        }
      }
    }
}

spec fn OldTable.has_placed(self, id: Id) -> Bool {
  @original.is_in_use(id) and @left.get(id) == vacant
}

spec fn OldTable.is_at_rest(self) -> Bool {
  @waiting.is_empty() and every id: Id { @moved.has(id) == @has_placed(id) }
}

// Whether those that are waiting are a line of descent, and the last one's parent is this.
spec fn OldTable.is_waiting_for(self, ancestor: Id) -> Bool {
  @original.is_in_use(ancestor)
    and (every id: Id { @moved.has(id) == (@has_placed(id) or @waiting.has(id)) })
    and (every at, id in @waiting {
      @original.is_in_use(id)
        and not @has_placed(id)
        and @original.depth(id) > @original.depth(ancestor)
        and @original.parent_of(id) == (@waiting.get(at + 1) else ancestor)
        and every earlier in 0..at { @original.depth(@waiting[earlier]) > @original.depth(id) }
    })
}
