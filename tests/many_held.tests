// Checks that holding many locks doesn't multiply the work on chains, which costs far more than a
// look at each lock. Counting it shows that on any machine, however fast.
import lockorder { Lock, Validator }
import random
import ./driver
import ./history { Event }

const most_added = 100

// Returns one or more events that leave the core with this many locks, or nearer to it.
fn next_events(
  edit rng: random.Rng,
  edit held: List<Lock>,
  locks: [Lock],
  most: Int,
) -> List<Event> {
  lock = locks[rng.below(locks.size)]
  if held.size < most {
    held.push(lock)
    return [if rng.chance(0.01) { :acquire(lock) } else { :acquire_by_try(lock) }]
  }

  match rng.below(6) {
    0 => [:release(held.remove(0))]
    1 => [:release(held.remove(rng.below(held.size)))]
    2 => [:enter, :exit]
    3 => [:enter_unmaskable, :exit]
    else => [:acquire(lock), :release(lock)]
  }
}

test "no event adds a chain for each held lock, however they're taken and released" (seed: u32) {
  set_time_limit(120s)
  var rng = random.new(seed), held = List<Lock>()
  var validator = Validator<Int>.new(1, each(0, 50, lockorder.default_max_chains))
  locks = List.filled_by(20, at => Lock { class: validator.add_class("lock {at}") })
  most = rng.between(most_added, 4 * most_added)
  for _ in 0..most + 50 {
    for event in next_events(edit rng, edit held, locks, most) {
      checked = validator.chains_checked()
      driver.tell(edit validator, 0, event, 0)
      expect validator.chains_checked() - checked <= most_added
    }
  }
}

test "a lock that's used again and again under many others is checked only the first time" {
  var validator = Validator<Int>.new(1)
  locks = List.filled_by(300, at => Lock { class: validator.add_class("lock {at}") })
  log = Lock { class: validator.add_class("log") }
  for lock in locks { validator.acquire(0, lock, 0) }
  validator.release(0, locks[0])
  counts = List.filled_by(10, _ => {
    validator.acquire(0, log, 0)
    validator.release(0, log)
    validator.chains_checked()
  })

  expect counts.last() == counts.first()
}
