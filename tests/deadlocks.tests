// Runs random firmware with watchdogs, which can't be masked, on cores whose locks really block.
// The firmware is otherwise careful: it waits only in order, and holds locks only with interrupts
// disabled. Nothing here knows the validator's rules.
import lockorder { Lock, Validator }
import random

const core_count = 2
const lock_count = 3

// A task or a handler. Locks go by their numbers, and one is wanted until it has been got.
type Frame {
  is_watchdog: Bool = false,
  is_enabled: Bool,
  held: List<Int> = [],
  wanted: Int? = none,
}

type Board {
  validator: Validator<Int>,
  locks: List<Lock>,

  // On each core, each frame after the first has interrupted the one before it.
  cores: List<List<Frame>> = List.filled(core_count, [Frame { is_enabled: true }]),
  owners: Map<Int, Int> = Map(),
  do_watchdogs_wait: Bool,
  rng: random.Rng,
}

fn Board.new(seed: Int, do_watchdogs_wait: Bool) -> Board {
  var validator = Validator<Int>.new(core_count)
  locks = List.filled_by(lock_count, at => Lock { class: validator.add_class("lock {at}") })
  Board { validator, locks, do_watchdogs_wait, rng: random.new(seed) }
}

fn Board.running(self, core: Int) -> edit Frame { @cores[core][@cores[core].size - 1] }

fn Board.tick(edit self) {
  core = @rng.below(core_count)
  if @rng.chance(0.05) {
    @validator.enter_unmaskable_interrupt(core)
    @cores[core].push(Frame { is_watchdog: true, is_enabled: false })
  } else if @running(core).is_enabled and @rng.chance(0.3) {
    @validator.enter_interrupt(core)
    @cores[core].push(Frame { is_enabled: false })
  } else if @running(core).wanted is some(number) {
    if not @owners.has(number) { @give(core, number) }
  } else {
    @step(core)
  }
}

fn Board.step(edit self, core: Int) {
  edit frame = @running(core)
  if frame.is_watchdog and @rng.chance(0.1) {
    @validator.enable_interrupts(core)
  } else if frame.is_enabled {
    @validator.disable_interrupts(core)
    frame.is_enabled = false
  } else if @rng.chance(0.5) {
    @ask(core, @rng.below(lock_count))
  } else if not frame.held.is_empty() {
    number = frame.held.remove(@rng.below(frame.held.size))
    @validator.release(core, @locks[number])
    _ = @owners.swap_remove(number)
  } else if @cores[core].size > 1 {
    @validator.exit_interrupt(core)
    _ = @cores[core].pop()
  } else {
    @validator.enable_interrupts(core)
    @running(core).is_enabled = true
  }
}

// Waits for a lock if that's allowed, and otherwise tries it.
fn Board.ask(edit self, core: Int, number: Int) {
  edit frame = @running(core)
  if frame.held.all(held => held < number) and (@do_watchdogs_wait or not frame.is_watchdog) {
    @validator.acquire(core, @locks[number], 0)
    frame.wanted = number
  } else if not @owners.has(number) {
    @validator.acquire_by_try(core, @locks[number], 0)
    @give(core, number)
  }
}

fn Board.give(edit self, core: Int, number: Int) {
  @owners[number] = core
  edit frame = @running(core)
  frame.held.push(number)
  frame.wanted = none
}

// Whether following a core's wait to the lock's owner, and so on, never comes to one that can run.
fn Board.is_stuck(self, start: Int) -> Bool {
  var core = start
  for _ in 0..core_count {
    number = @running(core).wanted else return false
    core = @owners.get(number) else return false
  }

  true
}

test "firmware with watchdogs is never refused, and never deadlocks without a warning" {
  set_time_limit(120s)
  do_watchdogs_wait = each(true, false)
  var deadlocks = 0, warned = 0
  for seed in 0..500 {
    var board = Board(seed, do_watchdogs_wait)
    for _ in 0..100 {
      board.tick()
      if board.is_stuck(0) or board.is_stuck(1) {
        expect not board.validator.warnings.is_empty()
        deadlocks += 1
        break
      }
    }

    if not board.validator.warnings.is_empty() { warned += 1 }
  }

  // The test would show nothing if none deadlocked, or if those that only try were warned too.
  expect if do_watchdogs_wait { deadlocks > 200 } else { deadlocks == 0 and warned == 0 }
}
