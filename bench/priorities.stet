// Times the validator on millions of events from firmware whose handlers have priorities.
import lockorder { Lock, Validator }
import random
import ./routines { Context, Routine, add_locks, cores, pick_in_order, report, run_at_random }

const class_count = 400

// Each class may be taken by code of up to this priority. Later classes allow more.
fn ceiling(index: Int, priorities: Int) -> Int { index * (priorities + 1) / class_count }

// A priority of 0 makes it a task.
fn routine_at(priority: Int, level: Int, take locks: List<Lock>) -> Routine {
  context: Context = if priority == 0 {
    :task_at(u8(level))
  } else {
    :handler_at(u8(priority), u8(level))
  }

  Routine { locks, context }
}

// Its locks are in order, and are held at the highest of their ceilings.
fn routine_within_ceilings(edit rng: random.Rng, locks: [Lock], priorities: Int) -> Routine {
  picks = pick_in_order(edit rng, 8, 0, class_count)
  priority = rng.between(0, ceiling(picks[0], priorities))
  routine_at(priority, ceiling(picks[picks.size - 1], priorities), picks.map(pick => locks[pick]))
}

fn time_careful(priorities: Int) {
  var rng = random.new(1), validator = Validator<u32>.new(cores)
  locks = add_locks(edit validator, class_count)
  firmware = List.filled_by(5000, _ => routine_within_ceilings(edit rng, locks, priorities))

  start = Clock.monotonic()
  run_at_random(edit validator, edit rng, firmware)

  // The last class is held one level too low for a handler that takes it.
  warned = validator.warnings.size
  last = locks[class_count - 1]
  routine_at(priorities, priorities, [last]).run(edit validator, 0)
  routine_at(0, priorities - 1, [last]).run(edit validator, 1)
  is_caught =
    validator.warnings.any(warning => warning.hazard == :interrupt(last.class, last.class))
  report(start, "{priorities} priorities: {warned} warnings, last mistake caught: {is_caught}")
}

// The most work that priorities can make. Every class leads to each later one, and is taken at
// every priority from the lowest, and held at every level from the highest.
fn time_creeping() {
  var validator = Validator<u32>.new(1)
  var routine = Routine { locks: add_locks(edit validator, class_count) }

  start = Clock.monotonic()
  for priority in 1..=255 {
    validator.enter_interrupt(0, priority)
    validator.disable_interrupts(0)
    routine.context = :task
    routine.run(edit validator, 0)
    validator.exit_interrupt(0)
    routine.context = :task_at(u8(255 - priority))
    routine.run(edit validator, 0)
  }

  explained =
    validator.warnings.count(warning => validator.explain(warning).contains("of priority 128"))
  report(start, "creeping: {validator.warnings.size} warnings, {explained} at priority 128")
}

fn main() {
  time_careful(3)
  time_careful(255)
  time_creeping()
}
