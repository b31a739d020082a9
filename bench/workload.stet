// Makes up a long test run of firmware, as the events that its cores would report.
import lockorder { Lock }
import random

pub const cores = 8
pub const class_count = 600

// The last classes are the handlers', so tasks may lead to them and they lead to no task's.
const first_handler_class = 450

// The first routines are the busy ones, which make nine runs in ten.
const busy_routines = 300

pub type Kind = acquire | release | disable | enable | enter | exit

// Only an acquisition or a release has a lock. The site is the number of the routine.
pub data Event { kind: Kind, core: u8 = 0, class: u16 = 0, rank: u8 = 0, site: u16 }

pub fn Event.lock(self, locks: [Lock]) -> Lock { Lock { ..locks[@class], rank: @rank } }

type Context = task | masked | handler
type Mistake = reversed | falling_rank | task_lock_in_handler

const mistakes: List<Mistake> = [
  :reversed,
  :reversed,
  :reversed,
  :falling_rank,
  :task_lock_in_handler,
]

// Its events are those from `start` to `end` in the firmware's code.
type Routine { context: Context, start: u32, end: u32 }

pub type Workload {
  rng: random.Rng,
  code: List<Event> = [],
  routines: List<Routine> = [],

  // What each core will do next, last first.
  plans: List<List<Event>> = List.filled(cores, List<Event>()),
}

pub fn Workload.new(seed: Int, routine_count: u16) -> Workload {
  require routine_count >= busy_routines + mistakes.size

  var workload = Workload { rng: random.new(seed) }
  for site in 0..routine_count { workload.add_routine(mistakes.get(routine_count - 1 - site)) }
  workload
}

fn Workload.add_routine(edit self, mistake: Mistake?) {
  site = u16(@routines.size)
  context: Context = match @rng.below(6) {
    _ if mistake == :task_lock_in_handler => :handler
    _ if mistake is not none => :task
    0 => :handler
    1 => :masked
    else => :task
  }

  var locks = @choose_locks(context, site, mistake)
  start = u32(@code.size)
  if context == :masked { @code.push(Event { kind: :disable, site }) }
  if context == :handler { @code.push(Event { kind: :enter, site }) }
  @code.extend(locks)

  // One in ten lets go of its first lock first, and of the rest in any order.
  if @rng.chance(0.1) { @rng.shuffle(edit locks[1..]) } else { locks.reverse() }
  for lock in locks { @code.push(Event { ..lock, kind: :release }) }
  if context == :masked { @code.push(Event { kind: :enable, site }) }
  if context == :handler { @code.push(Event { kind: :exit, site }) }
  @routines.push(Routine { context, start, end: u32(@code.size) })
}

// Returns a routine's acquisitions, which go by rising class and rank unless it has a mistake.
fn Workload.choose_locks(edit self, context: Context, site: u16, mistake: Mistake?) -> List<Event> {
  (low, high) = match context {
    :task => (0, first_handler_class)
    :masked => (0, class_count)
    :handler => (first_handler_class, class_count)
  }

  var depth = if @rng.chance(0.9) { @rng.between(1, 3) } else { @rng.between(4, 12) }
  is_ranked = @rng.chance(0.05) or mistake == :falling_rank
  if is_ranked or mistake is not none { depth = max(depth, 2) }

  var classes = List<Int>()
  while classes.size < depth { classes.push_unique(low + @rng.below(high - low)) }
  if is_ranked { classes[..min(depth, @rng.between(2, 4))].fill(classes[0]) }
  classes.sort()
  if mistake == :task_lock_in_handler { classes[0] = @rng.below(first_handler_class) }

  var locks = List<Event>()
  for at, class in classes {
    rank = classes[..at].count(earlier => earlier == class)
    locks.push(Event { kind: :acquire, class: u16(class), rank: u8(rank), site })
  }

  if mistake == :reversed or mistake == :falling_rank { locks.reverse() }
  locks
}

// Returns the next event of a core that's chosen at random.
pub fn Workload.next(edit self) -> Event {
  core = @rng.below(cores)
  if @plans[core].is_empty() { @plan(core) }
  event = @plans[core].pop() else panic("every routine has events")
  Event { ..event, core: u8(core) }
}

// Plans a core's next routine. A handler arrives at any point of the one after it, if that's a
// task.
fn Workload.plan(edit self, core: Size) {
  first = @choose_routine()
  if first.context != :handler { return @plan_events(core, first.start, first.end) }

  second = @choose_routine()
  size = if second.context == :task { second.end - second.start } else { 1 }
  arrival = second.start + @rng.below(size)
  @plan_events(core, arrival, second.end)
  @plan_events(core, first.start, first.end)
  @plan_events(core, second.start, arrival)
}

fn Workload.choose_routine(edit self) -> Routine {
  @routines[@rng.below(if @rng.chance(0.9) { busy_routines } else { @routines.size })]
}

fn Workload.plan_events(edit self, core: Size, start: Int, end: Int) {
  for event in reverse @code[start..end] { @plans[core].push(event) }
}
