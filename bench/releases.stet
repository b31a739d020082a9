// Times the validator on firmware that holds many locks, and seldom the same ones twice.
import lockorder { Lock, Validator }
import random
import ./routines { add_locks, report }

const class_count = 600
const events = 2_000_000

// Each pass goes up the classes, skips a tenth at random, and releases its oldest lock whenever it
// holds the most that it may. Then it releases the rest, and may use a log's lock before each.
table Load         | most_held: Int | uses_log: Bool | is_oldest_first: Bool {
  holding_64       | 64             | false          | true
  holding_256      | 256            | false          | true
  log_oldest_first | class_count    | true           | true
  log_newest_first | class_count    | true           | false
}

fn run_pass(
  edit validator: Validator<u32>,
  edit rng: random.Rng,
  load: Load,
  locks: [Lock],
  log: Lock,
) {
  var held = Deque<Lock>()
  for lock in locks {
    if rng.chance(0.1) { continue }
    validator.acquire(0, lock, 0)
    held.push_back(lock)
    if held.size == load.most_held and held.pop_front() is some(oldest) {
      validator.release(0, oldest)
    }
  }

  while (if load.is_oldest_first { held.pop_front() } else { held.pop_back() }) is some(lock) {
    if load.uses_log {
      validator.acquire(0, log, 0)
      validator.release(0, log)
    }

    validator.release(0, lock)
  }
}

fn time(load: Load) {
  var rng = random.new(1), validator = Validator<u32>.new(2)
  log = Lock { class: validator.add_class("log") }
  locks = add_locks(edit validator, class_count)

  start = Clock.monotonic()
  while validator.events < events { run_pass(edit validator, edit rng, load, locks, log) }

  // The last mistake is to wait for an earlier class, just after an early release.
  warned = validator.warnings.size
  for lock in [locks[0], locks[2]] { validator.acquire(0, lock, 0) }
  validator.release(0, locks[0])
  validator.acquire(0, locks[1], 0)
  report(
    start,
    "{load.name}: {warned} warnings, and {validator.warnings.size - warned} for a last mistake",
  )
}

fn main() {
  for load in Load.all { time(load) }
}
