// Times the validator on millions of events from firmware that goes against its order by tries.
import lockorder { Lock, Validator }
import random
import ./routines { Routine, add_locks, cores, pick_any, report, run_at_random }

const class_count = 600

// A task waits only for a lock that comes after all that it holds. Tasks never mask interrupts, so
// a handler waits for none.
fn routine_with_tries(edit rng: random.Rng, locks: [Lock], depth: Int) -> Routine {
  is_handler = rng.chance(0.2)
  picks = pick_any(edit rng, depth, 0, class_count)
  var tried: u64 = 0
  for at, pick in picks {
    if is_handler or picks[..at].any(held => held >= pick) { tried |= 1 << at }
  }

  Routine {
    locks: picks.map(pick => locks[pick]),
    context: if is_handler { :handler } else { :task },
    is_hand_over_hand: rng.chance(0.1),
    tried,
  }
}

fn time(routine_count: Size, depth: Int, max_chains: u32) {
  var rng = random.new(1), validator = Validator<u32>.new(cores, max_chains)
  locks = add_locks(edit validator, class_count)
  firmware = List.filled_by(routine_count, _ => routine_with_tries(edit rng, locks, depth))

  start = Clock.monotonic()
  run_at_random(edit validator, edit rng, firmware)

  // The last mistake waits for a chain that has just been made by a try.
  mistake = Routine { locks: [locks[1], locks[0], locks[2]] }
  Routine { locks: [locks[0], locks[1], locks[2]] }.run(edit validator, 0)
  Routine { ..mistake, tried: 0b010 }.run(edit validator, 0)
  warned = validator.warnings.size
  mistake.run(edit validator, 0)
  report(
    start,
    "up to {depth} locks, remembering {max_chains} chains: {warned} warnings,"
      + " and {validator.warnings.size - warned} for a last mistake",
  )
}

fn main() {
  for max_chains in [lockorder.default_max_chains, 0] {
    time(routine_count: 5000, depth: 8, max_chains: max_chains)
    time(routine_count: 1000, depth: 48, max_chains: max_chains)
  }
}
