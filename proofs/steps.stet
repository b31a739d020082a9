// How a step is laid out in the log.

part of lockorder

// The event of the step before one, or 0 for the first.
spec fn event_before<Site: Owned + Copy>(steps: [Step<Site>], number: Int) -> Int {
  if 0 < number <= steps.size { steps[number - 1].taken.event } else { 0 }
}

spec fn last_bytes_in(bytes: [u8]) -> Int { bytes.count(byte => byte < 128) }

spec fn varint(n: Int) -> [u8] {
  claim result.size > 0 and result[result.size - 1] < 128 and last_bytes_in(result) == 1 by {
    has_one_last_byte(max(n, 0))
  }

  leb128.encoding(max(n, 0))
}

proof fn has_one_last_byte(n: Int) {
  spec bytes = leb128.encoding(n)

  require n >= 0
  decreases n

  claim bytes[bytes.size - 1] < 128 and last_bytes_in(bytes) == 1

  if n >= 128 { has_one_last_byte(n / 128) }
}

spec fn has_varint(bytes: [u8], at: Int, n: Int) -> Bool {
  n >= 0 and 0 <= at <= bytes.size - varint(n).size and bytes[at..at + varint(n).size] == varint(n)
}

// A step's bytes after its first varint.
spec fn rest_of<Site: Owned + Copy>(step: Step<Site>) -> [u8] {
  varint(step.taken.core)
    + varint(step.taken.event - step.held.event)
    + varint(leb128.zigzag(step.held.lock.rank))
    + varint(leb128.zigzag(step.taken.lock.rank))
}

spec fn is_packed<Site: Owned + Copy>(
  bytes: [u8],
  start: Int,
  end: Int,
  step: Step<Site>,
  last_event: Int,
) -> Bool {
  opaque

  0 <= start <= end <= bytes.size
    and step.held.core == step.taken.core
    and 0 <= last_event <= step.taken.event
    and step.held.event <= step.taken.event
    and bytes[start..end] == varint(step.taken.event - last_event) + rest_of(step)
}

proof fn varints_are_in_place<Site: Owned + Copy>(
  bytes: [u8],
  start: Int,
  end: Int,
  step: Step<Site>,
  last_event: Int,
) {
  spec core_at = start + varint(step.taken.event - last_event).size
  spec wait_at = core_at + varint(step.taken.core).size
  spec held_at = wait_at + varint(step.taken.event - step.held.event).size
  spec taken_at = held_at + varint(leb128.zigzag(step.held.lock.rank)).size

  require is_packed(bytes, start, end, step, last_event)

  claim step.held.core == step.taken.core and last_event >= 0
  claim has_varint(bytes, start, step.taken.event - last_event)
  claim has_varint(bytes, core_at, step.taken.core)
  claim has_varint(bytes, wait_at, step.taken.event - step.held.event)
  claim has_varint(bytes, held_at, leb128.zigzag(step.held.lock.rank))
  claim has_varint(bytes, taken_at, leb128.zigzag(step.taken.lock.rank))
  claim core_at < end <= bytes.size and bytes[end - 1] < 128
  claim last_bytes_in(bytes[core_at..end]) == varints_per_step - 1

  prove bytes[core_at..end] == rest_of(step)
}
