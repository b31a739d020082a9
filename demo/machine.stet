// A controller with several cores, spinlocks and interrupts, which tells a validator all that it
// does. Its locks really do block, so it can really deadlock. A seed decides all of its timing.
import lockorder { Level, Lock, Priority, Validator }
import random
import ./bridge { Action, Bridge }

pub type Op =
  | lock(Lock)
  | unlock(Lock)
  | mask
  | unmask
  | set_level(Level)
  | work(ticks: Int)
  | act(Action)

// A task starts when its core is idle, and a handler whenever its core has interrupts enabled at a
// level below its priority. No level holds back one that has no priority.
pub type Kind = task | handler(Priority?)

// A routine is due about once in each period, which is counted in ticks from its last start.
pub data Routine { name: Text, core: Size, kind: Kind, period: Int, ops: List<Op> }

// A routine that has started. It wants a lock from when it first tries it until it has it.
// Its level starts at its floor, and never falls below that.
type Frame {
  routine: Size,
  floor: Level,
  level: Level,
  next_op: Size = 0,
  work_done: Int = 0,
  wanted: Lock? = none,
}

// Each frame after the first has interrupted the one before it.
type Core { frames: List<Frame> = [], is_masked: Bool = false }

pub data Wait { core: Size, routine: Text, lock: Lock, owner: Size }

pub type Machine {
  pub readonly validator: Validator<Text>,
  pub readonly bridge: Bridge = Bridge(),
  routines: List<Routine>,
  due_at: List<Int>,
  cores: List<Core>,
  owners: Map<Lock, Size> = Map(),
  now: Int = 0,
  rng: random.Rng,
}

pub const core_count = 4

// The validator has to know the classes of the routines' locks.
pub fn Machine.new(
  take validator: Validator<Text>,
  take routines: List<Routine>,
  seed: Int,
) -> Machine {
  var rng = random.new(seed)
  due_at = routines.map(routine => rng.below(routine.period))
  Machine { validator, routines, due_at, cores: List.filled(core_count, Core {}), rng }
}

// Gives each core a turn. A core sometimes loses its turn, as if to a slow bus.
pub fn Machine.tick(edit self) {
  @now += 1
  for index in 0..@routines.size {
    if @due_at[index] <= @now { @try_to_start(index) }
  }

  for core in 0..core_count {
    if not @cores[core].frames.is_empty() and @rng.below(4) > 0 { @step(core) }
  }
}

fn Machine.try_to_start(edit self, index: Size) {
  routine = @routines[index]
  edit core = @cores[routine.core]
  var level: Level = core.frames.last()?.level else 0
  match routine.kind {
    :task => if not core.frames.is_empty() { return }
    :handler(none) => {
      if core.is_masked { return }
      core.is_masked = true
      @validator.enter_interrupt(routine.core)
    }
    :handler(some(priority)) => {
      if core.is_masked or priority <= level { return }
      level = priority
      @validator.enter_interrupt(routine.core, priority)
    }
  }

  core.frames.push(Frame { routine: index, floor: level, level })
  @due_at[index] = @now + 1 + @rng.below(2 * routine.period)
}

fn Machine.step(edit self, core: Size) {
  edit state = @cores[core]
  edit frame = state.frames[state.frames.size - 1]
  routine = @routines[frame.routine]
  op = routine.ops.get(frame.next_op) else {
    _ = state.frames.pop()
    if routine.kind is :handler(_) {
      state.is_masked = false
      @validator.exit_interrupt(core)
    }

    return
  }

  match op {
    :lock(lock) => {
      if frame.wanted is none { @validator.acquire(core, lock, routine.name) }
      frame.wanted = lock
      if @owners.has(lock) { return }
      @owners[lock] = core
      frame.wanted = none
    }
    :unlock(lock) => {
      @validator.release(core, lock)
      _ = @owners.swap_remove(lock)
    }
    :mask => {
      state.is_masked = true
      @validator.disable_interrupts(core)
    }
    :unmask => {
      state.is_masked = false
      @validator.enable_interrupts(core)
    }
    :set_level(level) => {
      frame.level = max(level, frame.floor)
      @validator.set_level(core, level)
    }
    :work(ticks) => {
      frame.work_done += 1
      if frame.work_done < ticks { return }
      frame.work_done = 0
    }
    :act(action) => @bridge.perform(action)
  }

  frame.next_op += 1
}

// Returns a ring of cores that each wait for the next, if there is one. This looks only at the real
// locks, and not at the validator.
pub fn Machine.deadlock(self) -> List<Wait>? {
  for start in 0..core_count {
    var ring = List<Wait>(), core = start
    while ring.size < core_count and @wait_of(core) is some(wait) {
      core = wait.owner
      ring.push(wait)
      if core == start { return ring }
    }
  }

  none
}

fn Machine.wait_of(self, core: Size) -> Wait? {
  frame = try @cores[core].frames.last()
  lock = try frame.wanted
  Wait { core, routine: @routines[frame.routine].name, lock, owner: try @owners.get(lock) }
}

// Holds a lock around some other operations.
pub fn holding(lock: Lock, ops: [Op]) -> List<Op> { between(:lock(lock), ops, :unlock(lock)) }

pub fn masked(ops: [Op]) -> List<Op> { between(:mask, ops, :unmask) }

// Raises the level around some operations, and then drops it as far as it goes.
pub fn at_level(level: Level, ops: [Op]) -> List<Op> {
  between(:set_level(level), ops, :set_level(0))
}

fn between(first: Op, ops: [Op], last: Op) -> List<Op> {
  var all: List<Op> = [first]
  all.extend(ops)
  all.push(last)
  all
}
