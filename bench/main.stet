// Times the validator on millions of events over several hundred classes.
import lockorder { Lock, Validator }
import random

const cores = 8
const class_count = 600

// The last classes are the handlers', so tasks may lead to them and they lead to no task's.
const first_handler_class = 500

// Takes its locks in order, and then releases them, either last first or hand over hand.
data Routine { locks: List<Lock>, context: Context, is_hand_over_hand: Bool = false }
type Context = task | masked | handler

fn run(edit validator: Validator<u32>, core: Int, routine: Routine, site: u32) {
  match routine.context {
    :task => {}
    :masked => validator.disable_interrupts(core)
    :handler => validator.enter_interrupt(core)
  }

  for lock in routine.locks { validator.acquire(core, lock, site) }
  if routine.is_hand_over_hand {
    for lock in routine.locks { validator.release(core, lock) }
  } else {
    for lock in reverse routine.locks { validator.release(core, lock) }
  }

  match routine.context {
    :task => {}
    :masked => validator.enable_interrupts(core)
    :handler => validator.exit_interrupt(core)
  }
}

// A routine that keeps to the order of the locks, and to the rule about interrupts.
fn careful_routine(edit rng: random.Rng, locks: [Lock], depth: Int) -> Routine {
  context = Context.all[rng.below(3)]
  (low, high) = match context {
    :task => (0, first_handler_class)
    :masked => (0, class_count)
    :handler => (first_handler_class, class_count)
  }

  var picks = List.filled_by(1 + rng.below(depth), _ => low + rng.below(high - low))
  picks.sort()
  picks.dedup()
  Routine { locks: picks.map(pick => locks[pick]), context, is_hand_over_hand: rng.chance(0.1) }
}

fn reckless_routine(edit rng: random.Rng, locks: [Lock], depth: Int) -> Routine {
  var routine = careful_routine(edit rng, locks, depth)
  routine.context = Context.all[rng.below(3)]
  rng.shuffle(edit routine.locks)
  routine
}

const events = 20_000_000

table Load | routines: Size | depth: Int | is_reckless: Bool {
  firmware | 5_000          | 8          | false  // Nearly every chain is remembered.
  deep     | 1_000          | 48         | false  // The same, with many more locks held at once.
  varied   | 500_000        | 8          | false  // There are too many chains to remember.
  tangled  | 500_000        | 8          | true   // Nearly every pair of classes is a hazard.
}

fn time(load: Load, max_chains: u32) {
  var rng = random.new(1), validator = Validator<u32>.new(cores, max_chains)
  locks = List.filled_by(class_count, index => Lock { class: validator.add_class("lock {index}") })
  routines = List.filled_by(load.routines, _ => {
    if load.is_reckless {
      reckless_routine(edit rng, locks, load.depth)
    } else {
      careful_routine(edit rng, locks, load.depth)
    }
  })

  start = Clock.monotonic()
  while validator.events < events {
    pick = rng.below(routines.size)
    run(edit validator, pick % cores, routines[pick], u32(pick))
  }

  // One mistake at the very end mustn't be lost among all that came before.
  warned = validator.warnings.size
  reversed = Routine { locks: [locks[first_handler_class - 1], locks[0]], context: :task }
  run(edit validator, 0, reversed, 0)

  elapsed = (Clock.monotonic() - start).ms()
  Console.print(
    "{load.name}, remembering {max_chains} chains: {validator.events} events"
      + " in {elapsed} ms, {validator.chains_checked()} chains checked, {warned} warnings"
      + " and {validator.warnings.size - warned} for a last mistake"
  )
}

fn main() {
  for load in Load.all {
    for max_chains in [lockorder.default_max_chains, 0] { time(load, max_chains) }
  }
}
