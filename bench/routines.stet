// Firmware as routines that each run to their end, and the timing that the benchmarks share.
import lockorder { Lock, Validator }
import random

pub const cores = 8

const events = 20_000_000

// How a routine starts and ends. The last two set a level while they hold their locks.
pub type Context =
  | task
  | masked
  | handler
  | task_at(level: u8)
  | handler_at(priority: u8, level: u8)

// Gets its locks in turn, and then releases them, either last first or hand over hand.
pub data Routine {
  locks: List<Lock>,
  context: Context = :task,
  is_hand_over_hand: Bool = false,
  site: u32 = 0,

  // Has a bit for each position in `locks` that's tried and not waited for. A flag beside each lock
  // would make routines half as large again, and add cache misses to the largest loads' times.
  tried: u64 = 0,
}

pub fn Routine.run(self, edit validator: Validator<u32>, core: Int) {
  match @context {
    :task => {}
    :masked => validator.disable_interrupts(core)
    :handler => validator.enter_interrupt(core)
    :task_at(level) => validator.set_level(core, level)
    :handler_at(priority, level) => {
      validator.enter_interrupt(core, Int(priority))
      validator.set_level(core, level)
    }
  }

  var tried = @tried
  for lock in @locks {
    if tried & 1 == 0 {
      validator.acquire(core, lock, @site)
    } else {
      validator.acquire_by_try(core, lock, @site)
    }

    tried >>= 1
  }

  if @is_hand_over_hand {
    for lock in @locks { validator.release(core, lock) }
  } else {
    for lock in reverse @locks { validator.release(core, lock) }
  }

  match @context {
    :task => {}
    :masked => validator.enable_interrupts(core)
    :task_at(_) => validator.set_level(core, 0)
    :handler | :handler_at(_, _) => validator.exit_interrupt(core)
  }
}

// Runs routines that are picked at random, until there have been 20 million events.
pub fn run_at_random(edit validator: Validator<u32>, edit rng: random.Rng, routines: [Routine]) {
  while validator.events < events {
    pick = rng.below(routines.size)
    routines[pick].run(edit validator, pick % cores)
  }
}

// Returns a lock from each of this many new classes.
pub fn add_locks(edit validator: Validator<u32>, count: Size) -> List<Lock> {
  List.filled_by(count, index => Lock { class: validator.add_class("lock {index}") })
}

// Returns from 1 to `depth` numbers, each at least `low` and below `high`. They may repeat.
pub fn pick_any(edit rng: random.Rng, depth: Int, low: Int, high: Int) -> List<Int> {
  List.filled_by(1 + rng.below(depth), _ => low + rng.below(high - low))
}

// The same, but in rising order and without repeats.
pub fn pick_in_order(edit rng: random.Rng, depth: Int, low: Int, high: Int) -> List<Int> {
  var picks = pick_any(edit rng, depth, low, high)
  picks.sort()
  picks.dedup()
  picks
}

// Prints a load's results. Its time goes to the log, since that differs in each run.
pub fn report(start: MonotonicTime, results: Str) {
  elapsed = Clock.monotonic() - start
  Console.print(results)
  Log.line("that took {elapsed.ms()} ms")
}
