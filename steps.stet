// Keeps the step behind each edge of the graph. There can be one for every pair of classes, and few
// are ever read, so they're packed. Their classes are left out, since the edge has those.

part of lockorder

// Reading a step unpacks those before it in its block.
const steps_per_block = 16

// Where a block's bytes start, and the event of the step before it.
type Block { start: Size, event: Size }

// Steps are numbered from 0, and are added in the order that their second locks were taken.
type StepLog<Site: Owned + Copy> {
  // Each step is five varints: the events since the last step, its core, how many events its first
  // lock had been held for, and its two ranks.
  bytes: List<u8> = [],
  blocks: List<Block> = [],
  sites: List<(Site, Site)> = [],
  last_event: Size = 0,

  // The steps as they were added, and where each one's bytes start, followed by where they end.
  added: ProofOnly<List<Step<Site>>> = proof_only([]),
  starts: ProofOnly<List<Int>> = proof_only([0]),
}
  claim @sites.size == @added.size and @starts.size == @added.size + 1
  claim @starts[@added.size] == @bytes.size and @last_event == event_before(@added, @added.size)
  claim every number, step in @added {
    is_packed(@bytes, @starts[number], @starts[number + 1], step, event_before(@added, number))
      and identical(@sites[number], (step.held.site, step.taken.site))
  }

  claim every number, step in @added {
    every earlier in 0..number { @added[earlier].taken.event <= step.taken.event }
  }

  claim @blocks.size == (@added.size + steps_per_block - 1) / steps_per_block
  claim every at, block in @blocks {
    block.start == @starts[at * steps_per_block]
      and block.event == event_before(@added, at * steps_per_block)
  }

const varints_per_step = 5

fn StepLog.add(edit self, take step: Step<Site>) {
  proved require step.held.core == step.taken.core
  claim identical(@added, old @added + [step])

  spec whole = step
  if @sites.size % steps_per_block == 0 {
    @blocks.push(Block { start: @bytes.size, event: @last_event })
  }

  pack(edit @bytes, step, @last_event)
  prove every number, earlier in @added {
    is_packed(@bytes, @starts[number], @starts[number + 1], earlier, event_before(@added, number))
  }

  @added = proof_only(@added + [whole])
  @starts = proof_only(@starts + [@bytes.size])
  @last_event = step.taken.event
  @sites.push((take step.held.site, take step.taken.site))
}

inline fn pack<Site: Owned + Copy>(edit bytes: List<u8>, step: Step<Site>, last_event: Size) {
  proved require step.held.core == step.taken.core
  claim (old bytes).is_prefix_of(bytes) and last_event <= step.taken.event
  claim is_packed(bytes, old bytes.size, bytes.size, step, last_event)

  leb128.put(edit bytes, u64(step.taken.event - last_event))
  leb128.put(edit bytes, u64(step.taken.core))
  leb128.put(edit bytes, u64(step.taken.event - step.held.event))
  leb128.put_zigzag(edit bytes, step.held.lock.rank)
  leb128.put_zigzag(edit bytes, step.taken.lock.rank)
}

fn StepLog.get(self, number: Size, held: Class, taken: Class) -> Step<Site> {
  // A step comes back just as it was added.
  proved require number < @added.size
  claim if @added[number].held.lock.class == held and @added[number].taken.lock.class == taken {
    identical(result, @added[number])
  }

  block = @blocks[number / steps_per_block]
  var at: Int = block.start, event = block.event
  spec first = number - number % steps_per_block
  for skipped in 0..number % steps_per_block {
    invariant at == @starts[first + skipped] and event == event_before(@added, first + skipped)

    event += @skip_step(edit at, proof_only(first + skipped))
  }

  proof varints_are_in_place(@bytes, at, @starts[number + 1], @added[number], event)
  event += Int(@read(edit at))
  core = Int(@read(edit at))
  held_event = event - Int(@read(edit at))
  held_lock = Lock { class: held, rank: leb128.from_zigzag(@read(edit at)) }
  taken_lock = Lock { class: taken, rank: leb128.from_zigzag(@read(edit at)) }
  Step {
    held: Acquisition { event: held_event, core, lock: held_lock, site: @sites[number].0 },
    taken: Acquisition { event, core, lock: taken_lock, site: @sites[number].1 },
  }
}

// How many steps there were just after an event.
fn StepLog.count_at(self, event: Size) -> Size {
  claim result <= @added.size
  claim every number, step in @added { (number < result) == (step.taken.event <= event) }

  block = @blocks.partition_point(block => block.event <= event) - 1
  if block < 0 { return 0 }

  var at: Int = @blocks[block].start, reached = @blocks[block].event
  for number in block * steps_per_block..@sites.size {
    invariant at == @starts[number] and reached == event_before(@added, number) and reached <= event

    reached += @skip_step(edit at, proof_only(number))
    if reached > event { return number }
  }

  @sites.size
}

// Returns how many events the step came after the one before it.
inline fn StepLog.skip_step(self, edit at: Int, number: ProofOnly<Int>) -> Int {
  proved require 0 <= number < @added.size, at == @starts[number]
  claim at == @starts[number + 1]
  claim result == @added[number].taken.event - event_before(@added, number)

  spec end = @starts[number + 1]
  proof varints_are_in_place(@bytes, at, end, @added[number], event_before(@added, number))
  events = Int(@read(edit at))

  // Only a varint's last byte is below 128.
  var left = varints_per_step - 1
  while left > 0 {
    invariant 0 <= at <= end and left == last_bytes_in(@bytes[at..end])

    left -= Int(@bytes[at] < 128)
    at += 1
  }

  events
}

inline fn StepLog.read(self, edit at: Int) -> u64 {
  claim every n: u64 {
    if has_varint(@bytes, old at, n) { result == n and at == old at + varint(n).size }
  }

  leb128.read(@bytes, edit at) else panic("the log has only whole steps")
}
