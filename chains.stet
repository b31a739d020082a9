// Remembers the chains that have been checked. A chain is the classes of the locks that one piece
// of code holds, in the order that it took them.
//
// A chain is found by its last class and the id of the chain before that, its parent, so a lookup
// costs the same at any depth. Its id is its slot in a hash table, and the slot is only 32 bits. It
// has the class and how many slots were passed over, but not the parent. Given the other two, each
// parent leads to a different slot, so no two chains are ever confused, as they could be if only a
// hash were kept.
part proofs/chains

import bitset { BitSet }
import ./proofs/wrapping

pub type Id = u32

// The chain with no locks, and a stand-in for one that hasn't been looked up, which has no
// children.
pub const empty: Id = 1
pub const unknown: Id = 2

// From its lowest bit, a slot has a class, a count of slots passed over, and its user's marks.
const class_bits = 22
const class_mask: u32 = (1 << class_bits) - 1
const max_passed = 62
const key_mask: u32 = (1 << 28) - 1

// This many classes would need over 1 TB for their graph.
pub type ClassIndex = u32 where it <= class_mask

// Any of the four top bits.
pub type Marks = u32

// No lookup passes over enough slots to match either of these. A nameless slot keeps an id in use.
const vacant: u32 = key_mask
const nameless: u32 = key_mask - 1

const first_size = 64
const max_oldest = 8192
const golden_ratio: u64 = 0x9e37_79b9

// The chain that an id stands for, and the id that it was added under.
spec data Meaning { chain: List<u32>, parent: Id }

pub type Chains {
  // It's at most five eighths full.
  slots: List<u32>,

  // An odd number that spreads the parents evenly over this many slots.
  stride: u64,

  // How many slots are filled, and the first to be filled since chains were last forgotten. The
  // busy chains are among those.
  filled: Size = 0,
  oldest: List<Id> = [],
  remembered: Size = 0,
  pub readonly limit: u32,

  // The search for a spare slot has got this far.
  swept: Size = 0,

  // Ids aren't freed again until this many chains have been added.
  next_freeing: Size = 0,

  // How many chains have ever been added.
  pub readonly added: Size = 0,

  // There's one for each slot, though a vacant slot's is stale.
  meanings: ProofOnly<List<Meaning>>,
} where slots.size.is_power_of_two(), slots.size <= 1 << 32
  // The two fixed ids are in use, and each remembered chain is where its parent and class lead.
  claim @slots.size >= first_size and @meanings.size == @slots.size and @stride % 2 == 1
  claim is_nameless(@slots[empty]) and is_nameless(@slots[unknown])
  claim @meanings[empty].chain.is_empty()
  claim every id, entry in @slots {
    entry == vacant
      or is_nameless(entry)
      or (@limit > 0 and is_linked(@slots, @stride, @meanings, id))
  }

  // Until the list of the oldest is full, it has every remembered chain.
  claim every id in @oldest {
    id < @slots.size and @slots[id] != vacant and id != empty and id != unknown
  }

  claim @oldest.size <= max_oldest
  claim if @oldest.size < max_oldest {
    every id, entry in @slots {
      if is_named(entry) { @oldest.has(u32(id)) }
    }
  }

  // The search for a spare slot leaves none behind, so it never has to go back.
  claim @swept < @slots.size and every id in 0..@swept { @slots[id] != vacant }

  // It keeps to its limit.
  claim named_count(@slots) <= @remembered <= @limit

// An id that's in use keeps its meaning, even once its chain has been forgotten.
pub spec fn Chains.is_in_use(self, id: Id) -> Bool { id < @slots.size and @slots[id] != vacant }

// Whether a lookup could return this id.
pub spec fn Chains.remembers(self, id: Id) -> Bool { id < @slots.size and is_named(@slots[id]) }

pub spec fn Chains.chain(self, id: Id) -> [u32] {
  if id < @meanings.size { @meanings[id].chain } else { [] }
}

pub spec fn Chains.marks_at(self, id: Id) -> Marks { marks_of(@slots.get(id) else vacant) }

// The bits of a number that the table keeps as marks.
pub spec fn kept(marks: u32) -> Marks { marks & ~key_mask }

// A table with a limit of 0 gives every chain the same id, by which nothing can be found.
pub spec fn Chains.stands_for(self, id: Id, chain: [u32]) -> Bool {
  @is_in_use(id) and id != unknown and (@limit == 0 or @chain(id) == chain)
}

// Whether an id is the right answer to a lookup.
pub spec fn Chains.is_child(self, id: Id, parent: Id, class: u32) -> Bool {
  @remembers(id) and parent != unknown and @chain(id) == @chain(parent) + [class]
}

// Whether a lookup could return this chain with these marks.
pub spec fn Chains.has(self, chain: [u32], marks: Marks) -> Bool {
  any id: Id {
    @remembers(id) and @chain(id) == chain and @marks_at(id) == marks
  }
}

// Whether an id of an earlier table has become another in this one, with the same meaning.
pub spec fn Chains.renames(self, earlier: Chains, from: Id, to: Id) -> Bool {
  @is_in_use(to) and (to == unknown) == (from == unknown) and @chain(to) == earlier.chain(from)
}

pub spec fn Chains.renames_all(self, earlier: Chains, new_ids: [Id]) -> Bool {
  every id: Id {
    if earlier.is_in_use(id) { id < new_ids.size and @renames(earlier, id, new_ids[id]) }
  }
}

// An id that wasn't in use had no meaning to keep.
pub spec fn Chains.carries_over(self, earlier: Chains, from: Id, to: Id) -> Bool {
  if earlier.is_in_use(from) { @renames(earlier, from, to) }
}

// Whether each id that an earlier table had in use still is, for the same chain.
pub spec fn Chains.keeps_ids_of(self, earlier: Chains) -> Bool {
  @limit == earlier.limit and every id: Id { @carries_over(earlier, id, id) }
}

pub spec fn Chains.differs_only_at(self, earlier: Chains, id: Id) -> Bool {
  @limit == earlier.limit and every other: Id {
    if other != id {
      @is_in_use(other) == earlier.is_in_use(other)
        and @remembers(other) == earlier.remembers(other)
        and @chain(other) == earlier.chain(other)
        and if @is_in_use(other) { @marks_at(other) == earlier.marks_at(other) }
    }
  }
}

// Whether all that it remembers, marks included, was remembered by an earlier table.
pub spec fn Chains.is_drawn_from(self, earlier: Chains) -> Bool {
  @limit == earlier.limit and every id: Id {
    if @remembers(id) { earlier.has(@chain(id), @marks_at(id)) }
  }
}

pub fn Chains.new(limit: u32) -> Chains {
  claim result.limit == limit
  claim every id: Id { not result.remembers(id) }

  Chains {
    slots: vacant_slots(first_size),
    stride: stride_for(first_size),
    limit,
    meanings: proof_only(no_meanings(first_size)),
  }
}

fn vacant_slots(size: Size) -> List<u32> {
  claim result.size == size and named_count(result) == 0
  claim every id, entry in result {
    entry == if id == empty or id == unknown { nameless } else { vacant }
  }

  var slots = List.filled(size, vacant)
  slots[empty] = nameless
  slots[unknown] = nameless
  slots
}

fn stride_for(size: Size) -> u64 {
  claim result % 2 == 1

  ((golden_ratio * u64(size)) >> 32) | 1
}

// The slot to try after passing over some others. In time that gives every slot.
inline fn Chains.slot_for(self, parent: Id, class: u32, passed: u64) -> Size {
  claim result == slot_at(@slots.size, @stride, parent, class, passed)

  hash = u64(parent) *% @stride +% u64(class) +% detour(passed)
  Int(hash & u64(@slots.size - 1))
}

inline fn detour(passed: u64) -> u64 { ((passed *% (passed +% 1)) >> 1) *% golden_ratio }

// Says which bits of a slot `find_quickly` compares: its key, and the marks that rule a chain out.
pub type Filter = u32

pub fn filter(unwanted: Marks) -> Filter { key_mask | unwanted }

// Finds a chain if it's in the first slot that it tried, as most are, and passes the filter.
pub inline fn Chains.find_quickly(self, parent: Id, class: ClassIndex, wanted: Filter) -> Id? {
  proved require @is_in_use(parent), wanted & key_mask == key_mask
  claim if result is some(id) { @is_child(id, parent, class) and @marks_at(id) & wanted == 0 }

  slot = @slot_for(parent, class, 0)
  proof match_is_child(self, parent, class, 0)
  proof filter_tests_key_and_marks(@slots[slot], class, wanted)
  if @slots[slot] & wanted == class { u32(slot) } else { none }
}

pub inline fn Chains.find(self, parent: Id, class: ClassIndex) -> Id? {
  // One chain is never taken for another.
  proved require @is_in_use(parent)
  claim if result is some(id) { @is_child(id, parent, class) }

  for passed in 0..=max_passed {
    slot = @slot_for(parent, class, u64(passed))
    proof match_is_child(self, parent, class, u32(passed))
    if @slots[slot] & key_mask == class | (u32(passed) << class_bits) { return u32(slot) }
    if @slots[slot] == vacant { break }
  }

  none
}

pub fn Chains.marks(self, id: Id) -> Marks {
  claim result == @marks_at(id)

  @slots[id] & ~key_mask
}

pub fn Chains.set_marks(edit self, id: Id, marks: Marks) {
  proved require @is_in_use(id)
  claim @marks_at(id) == kept(marks) and @keeps_ids_of(old self)
  claim every other: Id {
    @is_in_use(other) == (old self).is_in_use(other)
      and @remembers(other) == (old self).remembers(other)
      and @chain(other) == (old self).chain(other)
      and if other != id and @is_in_use(other) { @marks_at(other) == (old self).marks_at(other) }
  }

  @slots[id] = with_marks(@slots[id], marks)
}

inline fn with_marks(entry: u32, marks: Marks) -> u32 {
  claim class_of(result) == class_of(entry) and passed_of(result) == passed_of(entry)
  claim is_named(result) == is_named(entry) and is_nameless(result) == is_nameless(entry)
  claim marks_of(result) == kept(marks)

  (entry & key_mask) | (marks & ~key_mask)
}

// Adds a chain that wasn't found. There has to be room for it.
pub fn Chains.add(edit self, parent: Id, class: ClassIndex, marks: Marks) -> Id {
  proved require @is_in_use(parent), parent != unknown, not @is_at_limit()

  // It keeps what it's told, under an id that wasn't in use, and no other chain changes.
  claim @is_in_use(result) and result != unknown and @marks_at(result) == kept(marks)
  claim if @limit > 0 {
    not (old self).is_in_use(result) and @chain(result) == (old self).chain(parent) + [class]
  } else {
    not @remembers(result)
  }

  claim @differs_only_at(old self, result) and @keeps_ids_of(old self)

  @added += 1

  // With no chains in the table, none can be found by this id. It only carries the marks.
  if @limit == 0 {
    @set_marks(empty, marks)
    return empty
  }

  @remembered += 1
  @place(parent, first_try(class, marks), proof_only(@chain(parent) + [class]))
}

// Gives an id to a chain whose parent has none. It can't be found, but its children can. It counts
// toward the limit, so that its slot is freed in time. Any other id says where to look for a slot.
pub fn Chains.add_nameless(edit self, near: Id, chain: ProofOnly<List<u32>>) -> Id {
  proved require not @is_at_limit()
  claim @stands_for(result, chain) and @keeps_ids_of(old self) and @is_drawn_from(old self)

  @added += 1
  if @limit == 0 { return empty }

  @remembered += 1
  @place(near, nameless, chain)
}

// What a slot holds for a chain that passed over no others.
inline fn first_try(class: ClassIndex, marks: Marks) -> u32 {
  claim is_named(result) and class_of(result) == class and passed_of(result) == 0
  claim marks_of(result) == kept(marks)

  class | (marks & ~key_mask)
}

// A chain that would pass over too many slots is left nameless, and so is checked again next time.
// It keeps its marks, which still say what's left to check this time.
inline fn after_passing(entry: u32, passed: u64) -> u32 {
  proved require entry == nameless or passed_of(entry) == 0
  claim marks_of(result) == marks_of(entry)
  claim is_nameless(result)
    or (entry != nameless
      and is_named(result)
      and class_of(result) == class_of(entry)
      and passed_of(result) == passed)

  if entry != nameless and passed <= max_passed {
    entry | (u32(passed) << class_bits)
  } else {
    nameless | (entry & ~key_mask)
  }
}

fn Chains.place(edit self, parent: Id, entry: u32, chain: ProofOnly<List<u32>>) -> Id {
  proved require entry == nameless
    or (passed_of(entry) == 0
      and @limit > 0
      and @is_in_use(parent)
      and parent != unknown
      and chain == @chain(parent) + [class_of(entry)])
  proved require entry == nameless or named_count(@slots) < @remembered
  claim named_count(@slots) <= named_count(old @slots) + Int(entry != nameless)
  claim @is_in_use(result) and not (old self).is_in_use(result)
  claim @chain(result) == chain and @marks_at(result) == marks_of(entry)
  claim if entry == nameless { not @remembers(result) }
  claim @differs_only_at(old self, result)

  (slot, passed) = @find_vacancy(parent, entry & class_mask)
  @slots[slot] = after_passing(entry, passed)
  @meanings = proof_only(@meanings.with_item_at(slot, Meaning { chain, parent }))
  @filled += 1
  if @oldest.size < max_oldest { @oldest.push(u32(slot)) }
  u32(slot)
}

// Returns a vacant slot for a chain, and how many it passed over. One that no lookup would reach
// takes any spare slot, so that it needn't pass over its earlier copies each time it comes back.
inline fn Chains.find_vacancy(edit self, parent: Id, class: u32) -> (Size, u64) {
  claim @slots.get(result.0) == vacant
  claim result.1 > max_passed or result.0 == slot_at(@slots.size, @stride, parent, class, result.1)
  claim @swept >= old @swept
  claim terminates

  for passed in 0..=max_passed {
    slot = @slot_for(parent, class, u64(passed))
    if @slots[slot] == vacant { return (slot, u64(passed)) }
  }

  while @slots[@swept] != vacant { @swept += 1 }
  (@swept, max_passed + 1)
}

pub fn Chains.is_at_limit(self) -> Bool { @remembered == @limit and @limit > 0 }

// Listing the ids in use takes a visit to every core, which is too slow to do often under a low
// limit. So until it's due, this forgets every chain but leaves all ids in use, and returns true.
pub fn Chains.forget_without_freeing(edit self) -> Bool {
  claim if result {
    every id: Id { not @remembers(id) }
  } else {
    identical(self, old self)
  }

  claim @keeps_ids_of(old self)

  claim if result { not @is_at_limit() }

  if @added >= @next_freeing or @oldest.size == max_oldest { return false }
  for done, id in @oldest {
    invariant every at, entry in @slots {
      entry == (old @slots)[at] or (entry == nameless and (old @slots)[at] != vacant)
    }

    invariant every at in 0..done { @slots[@oldest[at]] == nameless }

    @slots[id] = nameless
  }

  @oldest.clear()
  @remembered = 0

  // Otherwise a chain that came back would have to pass over each slot that it had before.
  @stride = @stride *% golden_ratio
  true
}

// Forgets every chain, and frees the ids that aren't in use to be given to other chains.
pub fn Chains.forget(edit self, in_use: [Id]) {
  claim every id: Id { not @remembers(id) }
  claim every id in in_use { @renames(old self, id, id) }
  claim not @is_at_limit()

  @slots.fill(vacant)
  @slots[empty] = nameless
  @slots[unknown] = nameless
  @filled = 0
  @swept = 0
  @oldest.clear()
  @remembered = 0
  @stride = stride_for(@slots.size)
  @next_freeing = @added + in_use.size
  for done, id in in_use {
    invariant every entry in @slots { entry == vacant or entry == nameless }
    invariant @slots[empty] == nameless and @slots[unknown] == nameless
    invariant every at in 0..done { in_use[at] < @slots.size and @slots[in_use[at]] == nameless }

    if @slots[id] != vacant { continue }
    @slots[id] = nameless
    @filled += 1
  }
}

pub fn Chains.is_crowded(self) -> Bool { @filled * 8 >= @slots.size * 5 }

// A table whose chains are being moved to a larger one. Each slot is replaced by its chain's new
// id.
type OldTable {
  slots: List<u32>,
  undo_stride: u64,
  moved: BitSet,
  waiting: List<Id> = [],

  // The table as it was, and its slots without the chains that have been placed.
  original: ProofOnly<Chains>,
  left: ProofOnly<List<u32>>,
}

// Doubles the table, and returns the new id for each old one. The oldest chains move first, so that
// the busy ones get the first slots that they try.
pub fn Chains.grow(edit self) -> List<Id> {
  // Each id that was in use has a new one for the same chain, and nothing is made up.
  claim @renames_all(old self, result)
  claim @is_drawn_from(old self) and @is_at_limit() == (old self).is_at_limit()

  size = @slots.size
  var table = OldTable {
    original: proof_only(self),
    left: proof_only(@slots.with_item_at(empty, vacant).with_item_at(unknown, vacant)),
    slots: replace(edit @slots, vacant_slots(size * 2)),
    undo_stride: inverse(@stride),
    moved: BitSet.of([empty, unknown]),
  }

  table.slots[empty] = empty
  table.slots[unknown] = unknown
  @stride = stride_for(size * 2)
  @meanings = proof_only(no_meanings(size * 2).with_item_at(unknown, @meanings[unknown]))
  @filled = 0
  @swept = 0
  for id in @oldest.take() { @move_from(edit table, id) }

  for id in 0..size {
    // Between moves, no chain is left waiting for its parent.
    invariant identical(table.original, old self)
      and table.is_moving_to(self)
      and table.is_at_rest()
    invariant every at in 0..id { table.left[at] == vacant }

    if table.slots[id] != vacant { @move_from(edit table, u32(id)) }
  }

  table.slots
}

// A chain's new slot depends on its parent's, so it waits for any ancestors that haven't moved.
fn Chains.move_from(edit self, edit table: OldTable, id: Id) {
  proved require table.is_moving_to(self), table.is_at_rest(), table.original.is_in_use(id)
  claim table.is_moving_to(self) and table.is_at_rest() and table.left[id] == vacant
  claim identical(table.original, old table.original)
  claim every at, entry in old table.left {
    if entry == vacant { table.left[at] == vacant }
  }

  var ancestor = id
  while table.moved.add(ancestor) {
    invariant table.is_waiting_for(ancestor)
    invariant (table.waiting.first() else ancestor) == id

    table.waiting.push(ancestor)
    ancestor = table.parent(ancestor)
  }

  var parent = table.slots[ancestor]
  while table.waiting.pop() is some(child) {
    invariant table.is_moving_to(self) and table.is_waiting_for(ancestor)
    invariant table.left[ancestor] == vacant and parent == table.slots[ancestor]
    invariant (table.waiting.first() else ancestor) == id
    invariant every at, entry in old table.left {
      if entry == vacant { table.left[at] == vacant }
    }

    parent = @move_one(edit table, child, parent)
    ancestor = child
  }
}

// Moves a chain whose parent has been given this id, and returns its own.
inline fn Chains.move_one(edit self, edit table: OldTable, id: Id, parent: Id) -> Id {
  spec old_parent = (old table.original).parent_of(id)

  proved require table.is_moving_to(self), table.original.is_in_use(id), table.left[id] != vacant
  proved require table.left[old_parent] == vacant, parent == table.slots[old_parent]
  claim table.is_moving_to(self) and table.slots[id] == result
  claim table.left == (old table.left).with_item_at(id, vacant)

  entry = table.slots[id]
  prove is_nameless(entry) == (entry & key_mask == nameless)
  prove class_of(entry) == entry & class_mask and marks_of(entry) == entry & ~key_mask
  moved = if entry & key_mask == nameless {
    @place(id, nameless, proof_only(table.original.chain(id)))
  } else {
    @place(parent, first_try(entry & class_mask, entry), proof_only(table.original.chain(id)))
  }

  table.slots[id] = moved
  table.left = proof_only(table.left.with_item_at(id, vacant))
  moved
}

fn OldTable.parent(self, id: Id) -> Id {
  proved require @original.is_in_use(id), @slots.size == @original.slots.size
  proved require @slots[id] == @original.slots[id], @original.stride *% @undo_stride == 1
  claim result == @original.parent_of(id)

  entry = @slots[id]
  if entry & key_mask == nameless { return empty }
  passed = u64((entry & key_mask) >> class_bits)
  proof parent_is_recovered(
    @slots.size,
    @original.stride,
    @undo_stride,
    @original.parent_of(id),
    entry & class_mask,
    passed,
  )
  u32(parent_for(@slots.size, @undo_stride, id, entry & class_mask, passed))
}

// Undoes `slot_for`.
inline fn parent_for(size: Size, undo_stride: u64, slot: Size, class: u32, passed: u64) -> u64 {
  require size > 0

  ((u64(slot) -% u64(class) -% detour(passed)) *% undo_stride) & u64(size - 1)
}

// Returns the number whose wrapping product with an odd one is 1, by Newton's method.
fn inverse(odd: u64) -> u64 {
  claim if odd % 2 == 1 { odd *% result == 1 }

  var guess = odd
  for round in 0..5 {
    invariant if odd % 2 == 1 { wrapping.is_near_inverse(odd, guess, round) }

    proof wrapping.newton_doubles_the_bits(odd, guess, round)
    guess = guess *% (2 -% odd *% guess)
  }

  guess
}
