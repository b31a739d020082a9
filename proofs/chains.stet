// Why the table of chains never takes one chain for another.

part of chains

// The slot that a chain tries after passing over some others, in a table of this size.
spec fn slot_at(size: Size, stride: u64, parent: Id, class: u32, passed: u64) -> Int {
  opaque

  require size > 0
  claim 0 <= result < size

  Int((u64(parent) *% stride +% u64(class) +% detour(passed)) & u64(size - 1))
}

proof fn parent_is_recovered(
  size: Size,
  stride: u64,
  undo: u64,
  parent: Id,
  class: u32,
  passed: u64,
) {
  require size.is_power_of_two(), parent < size, stride *% undo == 1
  claim parent_for(size, undo, slot_at(size, stride, parent, class, passed), class, passed)
    == parent

  unfold slot_at(size, stride, parent, class, passed)
  wrapping.hash_is_undone(u64(parent), stride, undo, u64(class) +% detour(passed), size)
}
