// Times the validator on millions of events from firmware whose handlers have priorities.
import lockorder { Lock, Validator }
import random

const cores = 8
const class_count = 400
const events = 20_000_000

// A task has a priority of 0. Its locks are in order, and are all held at one level.
data Routine { priority: Int, level: Int, locks: List<Lock> }

// Each class may be taken by code of up to this priority. Later classes allow more.
fn ceiling(index: Int, priorities: Int) -> Int { index * (priorities + 1) / class_count }

fn careful_routine(edit rng: random.Rng, locks: [Lock], priorities: Int) -> Routine {
  var picks = List.filled_by(1 + rng.below(8), _ => rng.below(class_count))
  picks.sort()
  picks.dedup()
  Routine {
    priority: rng.between(0, ceiling(picks[0], priorities)),
    level: ceiling(picks[picks.size - 1], priorities),
    locks: picks.map(pick => locks[pick]),
  }
}

fn run(edit validator: Validator<u32>, core: Int, routine: Routine) {
  if routine.priority > 0 { validator.enter_interrupt(core, routine.priority) }
  validator.set_level(core, routine.level)
  for lock in routine.locks { validator.acquire(core, lock, 0) }
  for lock in reverse routine.locks { validator.release(core, lock) }
  if routine.priority > 0 { validator.exit_interrupt(core) } else { validator.set_level(core, 0) }
}

fn time_careful(priorities: Int) {
  var rng = random.new(1), validator = Validator<u32>.new(cores)
  locks = List.filled_by(class_count, index => Lock { class: validator.add_class("lock {index}") })
  routines = List.filled_by(5000, _ => careful_routine(edit rng, locks, priorities))

  start = Clock.monotonic()
  while validator.events < events {
    pick = rng.below(routines.size)
    run(edit validator, pick % cores, routines[pick])
  }

  // The last class is held one level too low for a handler that takes it.
  warned = validator.warnings.size
  last: List<Lock> = [locks[class_count - 1]]
  run(edit validator, 0, Routine { priority: priorities, level: priorities, locks: last })
  run(edit validator, 1, Routine { priority: 0, level: priorities - 1, locks: last })
  is_caught =
    validator.warnings.any(warning => warning.hazard == :interrupt(last[0].class, last[0].class))
  Console.print("{priorities} priorities: {warned} warnings, last mistake caught: {is_caught}")
  Log.line("that took {(Clock.monotonic() - start).ms()} ms")
}

// The most work that priorities can make. Every class leads to each later one, and is taken at
// every priority from the lowest, and held at every level from the highest.
fn time_creeping() {
  var validator = Validator<u32>.new(1)
  locks = List.filled_by(class_count, index => Lock { class: validator.add_class("lock {index}") })
  var task = Routine { priority: 0, level: 255, locks }

  start = Clock.monotonic()
  for priority in 1..=255 {
    validator.enter_interrupt(0, priority)
    validator.disable_interrupts(0)
    for lock in locks { validator.acquire(0, lock, 0) }
    for lock in reverse locks { validator.release(0, lock) }
    validator.exit_interrupt(0)
    task.level = 255 - priority
    run(edit validator, 0, task)
  }

  explained =
    validator.warnings.count(warning => validator.explain(warning).contains("of priority 128"))
  Console.print("creeping: {validator.warnings.size} warnings, {explained} at priority 128")
  Log.line("that took {(Clock.monotonic() - start).ms()} ms")
}

fn main() {
  time_careful(3)
  time_careful(255)
  time_creeping()
}
