// Times the validator on millions of events from firmware that goes against its order by tries.
import lockorder { Lock, Validator }
import random

const cores = 8
const class_count = 600
const events = 20_000_000

data Use { lock: Lock, is_try: Bool }

// Gets its locks in turn, and then releases them, either last first or hand over hand.
data Routine { locks: List<Use>, is_handler: Bool = false, is_hand_over_hand: Bool = false }

// A task waits only for a lock that comes after all that it holds. Tasks never mask interrupts, so
// a handler waits for none.
fn careful_routine(edit rng: random.Rng, locks: [Lock], depth: Int) -> Routine {
  is_handler = rng.chance(0.2)
  picks = List.filled_by(1 + rng.below(depth), _ => rng.below(class_count))
  used = List.filled_by(picks.size, at => Use {
    lock: locks[picks[at]],
    is_try: is_handler or picks[..at].any(held => held >= picks[at]),
  })

  Routine { locks: used, is_handler, is_hand_over_hand: rng.chance(0.1) }
}

fn run(edit validator: Validator<u32>, core: Int, routine: Routine) {
  if routine.is_handler { validator.enter_interrupt(core) }
  for use in routine.locks {
    if use.is_try {
      validator.acquire_by_try(core, use.lock, 0)
    } else {
      validator.acquire(core, use.lock, 0)
    }
  }

  if routine.is_hand_over_hand {
    for use in routine.locks { validator.release(core, use.lock) }
  } else {
    for use in reverse routine.locks { validator.release(core, use.lock) }
  }

  if routine.is_handler { validator.exit_interrupt(core) }
}

// Gets one lock inside another, and then waits for a third.
fn nested_routine(outer: Lock, inner: Lock, last: Lock, is_try: Bool) -> Routine {
  Routine {
    locks: [
      Use { lock: outer, is_try: false },
      Use { lock: inner, is_try },
      Use { lock: last, is_try: false },
    ],
  }
}

fn time(routine_count: Size, depth: Int, max_chains: u32) {
  var rng = random.new(1), validator = Validator<u32>.new(cores, max_chains)
  locks = List.filled_by(class_count, index => Lock { class: validator.add_class("lock {index}") })
  routines = List.filled_by(routine_count, _ => careful_routine(edit rng, locks, depth))

  start = Clock.monotonic()
  while validator.events < events {
    pick = rng.below(routines.size)
    run(edit validator, pick % cores, routines[pick])
  }

  // The last mistake waits for a chain that has just been made by a try.
  run(edit validator, 0, nested_routine(locks[0], locks[1], locks[2], is_try: false))
  run(edit validator, 0, nested_routine(locks[1], locks[0], locks[2], is_try: true))
  warned = validator.warnings.size
  run(edit validator, 0, nested_routine(locks[1], locks[0], locks[2], is_try: false))
  Console.print(
    "up to {depth} locks, remembering {max_chains} chains: {warned} warnings,"
      + " and {validator.warnings.size - warned} for a last mistake"
  )

  Log.line("that took {(Clock.monotonic() - start).ms()} ms")
}

fn main() {
  for max_chains in [lockorder.default_max_chains, 0] {
    time(routine_count: 5000, depth: 8, max_chains: max_chains)
    time(routine_count: 1000, depth: 48, max_chains: max_chains)
  }
}
