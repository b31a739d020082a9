// Remembers the chains that have been checked. A chain is the classes of the locks that one piece
// of code holds, in the order that it took them.
//
// A chain is found by its last class and the id of the chain before that, so a lookup costs the
// same at any depth. Both are compared in full, so no two chains are ever confused, as they could
// be if only a hash were kept.

// The id of the chain with no locks. No other chain has it, so it also marks a vacant slot.
pub const empty = 0

// The chain repeats its class if its last class also comes earlier in it.
pub data Chain { id: Size, repeats_class: Bool }

type Slot { parent: Size = empty, id: Size = empty, class: u32 = 0, repeats_class: Bool = false }

// A hash table with linear probing, which is never more than half full.
pub type Chains {
  slots: List<Slot> = List.filled(64, Slot {}),
  size: Size = 0,
  limit: Size,

  // How many chains have ever been added, which is also the latest id. Ids are never reused, so one
  // that a core still has can't come to mean another chain after its own is forgotten.
  pub readonly added: Size = 0,
} where slots.size.is_power_of_two()

pub fn Chains.new(limit: Size) -> Chains { Chains { limit } }

pub fn Chains.find(self, parent: Size, class: u32) -> Chain? {
  slot = @slots[position(@slots, parent, class)]
  if slot.id == empty { none } else { Chain { id: slot.id, repeats_class: slot.repeats_class } }
}

// Adds a chain that wasn't found. If that would pass the limit, all the others are forgotten.
pub fn Chains.add(edit self, parent: Size, class: u32, repeats_class: Bool) -> Chain {
  @added += 1
  if @limit > 0 {
    @make_room()
    @slots[position(@slots, parent, class)] = Slot { parent, id: @added, class, repeats_class }
    @size += 1
  }

  Chain { id: @added, repeats_class }
}

fn Chains.make_room(edit self) {
  if @size == @limit {
    @slots.fill(Slot {})
    @size = 0
  } else if @size * 2 == @slots.size {
    var larger = List.filled(@slots.size * 2, Slot {})
    for slot in @slots {
      if slot.id != empty { larger[position(larger, slot.parent, slot.class)] = slot }
    }

    @slots = larger
  }
}

// Returns the slot that has this chain, or else the vacant one where it belongs.
fn position(slots: [Slot], parent: Size, class: u32) -> Size {
  require slots.size.is_power_of_two()

  hash = (u64(parent).rotate_left(32) ^ u64(class)) *% 0x9e37_79b9_7f4a_7c15
  var at = Int(hash.mul_high(u64(slots.size)))
  loop {
    slot = slots[at]
    if (slot.parent == parent and slot.class == class) or slot.id == empty { return at }
    at = (at + 1) & (slots.size - 1)
  }
}
