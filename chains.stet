// Remembers the chains that have been checked. A chain is the classes of the locks that one piece
// of code holds, in the order that it took them.
//
// A chain is found by its last class and the id of the chain before that, so a lookup costs the
// same at any depth. Both are compared in full, so no two chains are ever confused, as they could
// be if only a hash were kept.

// The id of the chain with no locks, which no other chain has.
pub const empty = 0

// The chain repeats its class if its last class also comes earlier in it.
pub data Chain { id: Size, repeats_class: Bool }

type Entry { parent: Size, class: u32, repeats_class: Bool }

const vacant: u32 = 0xffff_ffff

pub type Chains {
  // These are in the order of their ids, which go on from those of the forgotten chains. An id is
  // never reused, since a core may still have it.
  entries: List<Entry> = [],
  forgotten: Size = 0,
  limit: u32,

  // A hash table of positions in `entries`, with linear probing. It's at most a quarter full.
  slots: List<u32> = List.filled(64, vacant),
} where slots.size.is_power_of_two()
  claim @entries.size <= @limit

pub fn Chains.new(limit: u32) -> Chains { Chains { limit } }

// How many chains have ever been added, which is also the latest id.
pub fn Chains.added(self) -> Size { @forgotten + @entries.size }

// What's remembered about the chain with an id.
spec fn Chains.entry(self, id: Int) -> Entry? { @entries.get(id - @forgotten - 1) }

pub inline fn Chains.find(self, parent: Size, class: u32) -> Chain? {
  // One chain is never taken for another.
  claim if result is some(chain) {
    @entry(chain.id) == Entry { parent, class, repeats_class: chain.repeats_class }
  }

  // A routine's chains are first seen one after another, so the entry after the parent's is usually
  // the one. Trying that first saves a cache miss.
  var at = parent - @forgotten
  if not (@entries.get(at) is some(next) and next.parent == parent and next.class == class) {
    at = @slots[slot_for(@slots, @entries, parent, class)]
    if at == vacant { return none }
  }

  Chain { id: @forgotten + at + 1, repeats_class: @entries[at].repeats_class }
}

// Adds a chain that wasn't found. If that would pass the limit, all the others are forgotten.
pub fn Chains.add(edit self, parent: Size, class: u32, repeats_class: Bool) -> Chain {
  // An id is never reused, and its chain may be forgotten but never changes.
  claim result.id == (old self).added() + 1 and @added() == result.id
  claim result.repeats_class == repeats_class
  claim every id: Int {
    if @entry(id) is some(entry) {
      entry
        == if id == result.id {
          Entry { parent, class, repeats_class }
        } else {
          (old self).entry(id)
        }
    }
  }

  if @limit == 0 {
    @forgotten += 1
  } else {
    @make_room()
    @slots[slot_for(@slots, @entries, parent, class)] = u32(@entries.size)
    @entries.push(Entry { parent, class, repeats_class })
  }

  Chain { id: @added(), repeats_class }
}

fn Chains.make_room(edit self) {
  if @entries.size == @limit {
    @forgotten += @entries.size
    @entries.clear()
    @slots.fill(vacant)
  } else if @entries.size * 4 == @slots.size {
    @slots = List.filled(@slots.size * 2, vacant)
    for at, entry in @entries {
      @slots[slot_for(@slots, @entries, entry.parent, entry.class)] = u32(at)
    }
  }
}

// Returns the slot that has this chain, or else the vacant one where it belongs.
fn slot_for(slots: [u32], entries: [Entry], parent: Size, class: u32) -> Size {
  require slots.size.is_power_of_two()

  hash = u64(parent) *% 0x9e37_79b9_7f4a_7c15 +% u64(class) *% 0xc2b2_ae3d_27d4_eb4f
  var slot = Int(hash.mul_high(u64(slots.size)))
  loop {
    at = slots[slot]
    if at == vacant or (entries[at].parent == parent and entries[at].class == class) { return slot }
    slot = (slot + 1) & (slots.size - 1)
  }
}
