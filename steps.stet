// Keeps the step behind each edge of the graph. There can be one for every pair of classes, and few
// are ever read, so they're packed. Their classes are left out, since the edge has those.

part of lockorder

// Reading a step unpacks those before it in its block.
const steps_per_block = 16

// Where a block's bytes start, and the event of the step before it.
type Block { start: Size, event: Size }

// Steps are numbered from 0, and are added in the order that their second locks were taken.
type StepLog<Site: Owned + Copy> {
  // Each step is five varints: the events since the last step, its core, how many events its first
  // lock had been held for, and its two ranks.
  bytes: List<u8> = [],
  blocks: List<Block> = [],
  sites: List<(Site, Site)> = [],
  last_event: Size = 0,
}

const varints_per_step = 5

fn StepLog.add(edit self, take step: Step<Site>) {
  if @sites.size % steps_per_block == 0 {
    @blocks.push(Block { start: @bytes.size, event: @last_event })
  }

  leb128.put(edit @bytes, u64(step.taken.event - @last_event))
  leb128.put(edit @bytes, u64(step.taken.core))
  leb128.put(edit @bytes, u64(step.taken.event - step.held.event))
  leb128.put_zigzag(edit @bytes, step.held.lock.rank)
  leb128.put_zigzag(edit @bytes, step.taken.lock.rank)
  @last_event = step.taken.event
  @sites.push((take step.held.site, take step.taken.site))
}

fn StepLog.get(self, number: Size, held: Class, taken: Class) -> Step<Site> {
  block = @blocks[number / steps_per_block]
  var at: Int = block.start, event = block.event
  for _ in 0..number % steps_per_block { event += @skip_step(edit at) }

  event += Int(@read(edit at))
  core = Int(@read(edit at))
  held_event = event - Int(@read(edit at))
  held_lock = Lock { class: held, rank: leb128.from_zigzag(@read(edit at)) }
  taken_lock = Lock { class: taken, rank: leb128.from_zigzag(@read(edit at)) }
  Step {
    held: Acquisition { event: held_event, core, lock: held_lock, site: @sites[number].0 },
    taken: Acquisition { event, core, lock: taken_lock, site: @sites[number].1 },
  }
}

// How many steps there were just after an event.
fn StepLog.count_at(self, event: Size) -> Size {
  block = @blocks.partition_point(block => block.event <= event) - 1
  if block < 0 { return 0 }

  var at: Int = @blocks[block].start, reached = @blocks[block].event
  for number in block * steps_per_block..@sites.size {
    reached += @skip_step(edit at)
    if reached > event { return number }
  }

  @sites.size
}

// Returns how many events the step came after the one before it.
inline fn StepLog.skip_step(self, edit at: Int) -> Int {
  events = Int(@read(edit at))

  // Only a varint's last byte is below 128.
  var left = varints_per_step - 1
  while left > 0 {
    left -= Int(@bytes[at] < 128)
    at += 1
  }

  events
}

inline fn StepLog.read(self, edit at: Int) -> u64 {
  leb128.read(@bytes, edit at) else panic("the log has only whole steps")
}
