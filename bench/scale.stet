// Times the validator on millions of events over several hundred classes.
import lockorder { Lock, Validator }
import random
import ./routines { Context, Routine, add_locks, cores, pick_in_order, report, run_at_random }

const class_count = 600

// The last classes are the handlers', so tasks may lead to them and they lead to no task's.
const first_handler_class = 500

// Code in each context keeps to the rule about interrupts if it takes only these classes.
data Zone { context: Context, low: Int, high: Int }

const zones = [
  Zone { context: :task, low: 0, high: first_handler_class },
  Zone { context: :masked, low: 0, high: class_count },
  Zone { context: :handler, low: first_handler_class, high: class_count },
]

table Load | routines: Size | depth: Int | is_reckless: Bool {
  firmware | 5_000          | 8          | false  // Nearly every chain is remembered.
  deep     | 1_000          | 48         | false  // The same, with many more locks held at once.
  varied   | 500_000        | 8          | false  // There are too many chains to remember.
  tangled  | 500_000        | 8          | true   // Nearly every pair of classes is a hazard.
}

// Unless the load is reckless, the routine keeps to the order of the locks, and to its zone.
fn Load.routine(self, edit rng: random.Rng, locks: [Lock], site: u32) -> Routine {
  zone = zones[rng.below(zones.size)]
  var routine = Routine {
    locks: pick_in_order(edit rng, @depth, zone.low, zone.high).map(pick => locks[pick]),
    context: zone.context,
    is_hand_over_hand: rng.chance(0.1),
    site,
  }

  if @is_reckless {
    routine.context = zones[rng.below(zones.size)].context
    rng.shuffle(edit routine.locks)
  }

  routine
}

fn time(load: Load, max_chains: u32) {
  var rng = random.new(1), validator = Validator<u32>.new(cores, max_chains)
  locks = add_locks(edit validator, class_count)
  firmware = List.filled_by(load.routines, site => load.routine(edit rng, locks, u32(site)))

  start = Clock.monotonic()
  run_at_random(edit validator, edit rng, firmware)

  // One mistake at the very end mustn't be lost among all that came before.
  warned = validator.warnings.size
  Routine { locks: [locks[first_handler_class - 1], locks[0]] }.run(edit validator, 0)
  report(
    start,
    "{load.name}, remembering {max_chains} chains: {validator.events} events,"
      + " {validator.chains_checked()} chains checked, {warned} warnings"
      + " and {validator.warnings.size - warned} for a last mistake",
  )
}

fn main() {
  for load in Load.all {
    for max_chains in [lockorder.default_max_chains, 0] { time(load, max_chains) }
  }
}
