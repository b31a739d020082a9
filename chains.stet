// Remembers the chains that have been checked. A chain is the classes of the locks that one piece
// of code holds, in the order that it took them.
//
// A chain is found by its last class and the id of the chain before that, its parent, so a lookup
// costs the same at any depth. Its id is its slot in a hash table, and the slot is only 32 bits. It
// has the class and how many slots were passed over, but not the parent. Given the other two, each
// parent leads to a different slot, so no two chains are ever confused, as they could be if only a
// hash were kept.
part proofs/chains

import bitset { BitSet }
import ./proofs/wrapping

pub type Id = u32

// The chain with no locks, and a stand-in for one that hasn't been looked up, which has no
// children.
pub const empty: Id = 1
pub const unknown: Id = 2

// From its lowest bit, a slot has a class, a count of slots passed over, and its user's marks.
const class_bits = 23
const class_mask: u32 = (1 << class_bits) - 1
const max_passed = 62
const key_mask: u32 = (1 << 29) - 1

// This many classes would need over 4 TB for their graph.
pub type ClassIndex = u32 where it <= class_mask

// Any of the three top bits.
pub type Marks = u32

// No lookup passes over enough slots to match either of these. A nameless slot keeps an id in use.
const vacant: u32 = key_mask
const nameless: u32 = key_mask - 1

const first_size = 64
const max_oldest = 8192
const golden_ratio: u64 = 0x9e37_79b9

pub type Chains {
  // It's at most five eighths full.
  slots: List<u32>,

  // An odd number that spreads the parents evenly over this many slots.
  stride: u64,

  // How many slots are filled, and the first to be filled since chains were last forgotten. The
  // busy chains are among those.
  filled: Size = 0,
  oldest: List<Id> = [],
  remembered: Size = 0,
  limit: u32,

  // Ids aren't freed again until this many chains have been added.
  next_freeing: Size = 0,

  // How many chains have ever been added.
  pub readonly added: Size = 0,
} where slots.size.is_power_of_two()

pub fn Chains.new(limit: u32) -> Chains {
  Chains { slots: vacant_slots(first_size), stride: stride_for(first_size), limit }
}

fn vacant_slots(size: Size) -> List<u32> {
  var slots = List.filled(size, vacant)
  slots[empty] = nameless
  slots[unknown] = nameless
  slots
}

fn stride_for(size: Size) -> u64 {
  claim result % 2 == 1

  ((golden_ratio * u64(size)) >> 32) | 1
}

// The slot to try after passing over some others. In time that gives every slot.
inline fn Chains.slot_for(self, parent: Id, class: u32, passed: u64) -> Size {
  claim result == slot_at(@slots.size, @stride, parent, class, passed)

  hash = u64(parent) *% @stride +% u64(class) +% detour(passed)
  Int(hash & u64(@slots.size - 1))
}

inline fn detour(passed: u64) -> u64 { ((passed *% (passed +% 1)) >> 1) *% golden_ratio }

// Says which bits of a slot `find_quickly` compares: its key, and the marks that rule a chain out.
pub type Filter = u32

pub fn filter(unwanted: Marks) -> Filter { key_mask | unwanted }

// Finds a chain if it's in the first slot that it tried, as most are, and passes the filter.
pub inline fn Chains.find_quickly(self, parent: Id, class: ClassIndex, wanted: Filter) -> Id? {
  slot = @slot_for(parent, class, 0)
  if @slots[slot] & wanted == class { u32(slot) } else { none }
}

pub inline fn Chains.find(self, parent: Id, class: ClassIndex) -> Id? {
  for passed in 0..=max_passed {
    slot = @slot_for(parent, class, u64(passed))
    if @slots[slot] & key_mask == class | (u32(passed) << class_bits) { return u32(slot) }
    if @slots[slot] == vacant { break }
  }

  none
}

pub fn Chains.marks(self, id: Id) -> Marks { @slots[id] & ~key_mask }

pub fn Chains.set_marks(edit self, id: Id, marks: Marks) {
  @slots[id] = (@slots[id] & key_mask) | (marks & ~key_mask)
}

// Adds a chain that wasn't found. There has to be room for it.
pub fn Chains.add(edit self, parent: Id, class: ClassIndex, marks: Marks) -> Id {
  @added += 1

  // With no chains in the table, none can be found by this id. It only carries the marks.
  if @limit == 0 {
    @set_marks(empty, marks)
    return empty
  }

  @remembered += 1
  @place(parent, class | (marks & ~key_mask))
}

// A chain that would pass over too many slots is left nameless, and so is checked again next time.
// It keeps its marks, which still say what's left to check this time.
fn Chains.place(edit self, parent: Id, entry: u32) -> Id {
  var passed: u64 = 0
  while @slots[@slot_for(parent, entry & class_mask, passed)] != vacant { passed += 1 }

  slot = @slot_for(parent, entry & class_mask, passed)
  is_named = entry != nameless and passed <= max_passed
  @slots[slot] = if is_named {
    entry | (u32(passed) << class_bits)
  } else {
    nameless | (entry & ~key_mask)
  }

  @filled += 1
  if @oldest.size < max_oldest { @oldest.push(u32(slot)) }
  u32(slot)
}

pub fn Chains.is_at_limit(self) -> Bool { @remembered == @limit and @limit > 0 }

// Listing the ids in use takes a visit to every core, which is too slow to do often under a low
// limit. So until it's due, this forgets every chain but leaves all ids in use, and returns true.
pub fn Chains.forget_without_freeing(edit self) -> Bool {
  if @added >= @next_freeing or @oldest.size == max_oldest { return false }
  for id in @oldest { @slots[id] = nameless }
  @oldest.clear()
  @remembered = 0

  // Otherwise a chain that came back would have to pass over each slot that it had before.
  @stride = @stride *% golden_ratio
  true
}

// Forgets every chain, and frees the ids that aren't in use to be given to other chains.
pub fn Chains.forget(edit self, in_use: [Id]) {
  @slots.fill(vacant)
  @slots[empty] = nameless
  @slots[unknown] = nameless
  @filled = 0
  @oldest.clear()
  @remembered = 0
  @stride = stride_for(@slots.size)
  @next_freeing = @added + in_use.size
  for id in in_use {
    if @slots[id] != vacant { continue }
    @slots[id] = nameless
    @filled += 1
  }
}

pub fn Chains.is_crowded(self) -> Bool { @filled * 8 >= @slots.size * 5 }

// A table whose chains are being moved to a larger one. Each slot is replaced by its chain's new
// id.
type OldTable { slots: List<u32>, undo_stride: u64, moved: BitSet, waiting: List<Id> = [] }

// Doubles the table, and returns the new id for each old one. The oldest chains move first, so that
// the busy ones get the first slots that they try.
pub fn Chains.grow(edit self) -> List<Id> {
  size = @slots.size
  var table = OldTable {
    slots: replace(edit @slots, vacant_slots(size * 2)),
    undo_stride: inverse(@stride),
    moved: BitSet.of([empty, unknown]),
  }

  table.slots[empty] = empty
  table.slots[unknown] = unknown
  @stride = stride_for(size * 2)
  @filled = 0
  for id in @oldest.take() { @move_from(edit table, id) }
  for id in 0..size {
    if table.slots[id] != vacant { @move_from(edit table, u32(id)) }
  }

  table.slots
}

// A chain's new slot depends on its parent's, so it waits for any ancestors that haven't moved.
fn Chains.move_from(edit self, edit table: OldTable, id: Id) {
  var ancestor = id
  while table.moved.add(ancestor) {
    table.waiting.push(ancestor)
    ancestor = table.parent(ancestor)
  }

  var parent = table.slots[ancestor]
  while table.waiting.pop() is some(child) {
    entry = table.slots[child]
    parent = if entry & key_mask == nameless {
      @place(child, nameless)
    } else {
      @place(parent, entry & (class_mask | ~key_mask))
    }

    table.slots[child] = parent
  }
}

fn OldTable.parent(self, id: Id) -> Id {
  entry = @slots[id]
  if entry & key_mask == nameless { return empty }
  passed = u64((entry & key_mask) >> class_bits)
  u32(parent_for(@slots.size, @undo_stride, id, entry & class_mask, passed))
}

// Undoes `slot_for`.
inline fn parent_for(size: Size, undo_stride: u64, slot: Size, class: u32, passed: u64) -> u64 {
  require size > 0

  ((u64(slot) -% u64(class) -% detour(passed)) *% undo_stride) & u64(size - 1)
}

// Returns the number whose wrapping product with an odd one is 1, by Newton's method.
fn inverse(odd: u64) -> u64 {
  claim if odd % 2 == 1 { odd *% result == 1 }

  var guess = odd
  for round in 0..5 {
    invariant if odd % 2 == 1 { wrapping.is_near_inverse(odd, guess, round) }

    proof wrapping.newton_doubles_the_bits(odd, guess, round)
    guess = guess *% (2 -% odd *% guess)
  }

  guess
}
