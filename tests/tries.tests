// Examples of try-locks, as a user of the package sees them.
import lockorder { Hazard, Lock, Validator }

data Locks { motor: Lock, pump: Lock, log: Lock, first_barrier: Lock }

fn Locks.barrier(self, rank: Int) -> Lock { Lock { ..@first_barrier, rank } }

// A validator for two cores. Each test runs with no chains remembered, with few and with all.
fn setup() -> (Validator<Text>, Locks) {
  var validator = Validator<Text>.new(2, each(0, 2, lockorder.default_max_chains))
  motor = Lock { class: validator.add_class("motor") }
  pump = Lock { class: validator.add_class("pump") }
  log = Lock { class: validator.add_class("log") }
  first_barrier = Lock { class: validator.add_class("barrier") }
  (validator, Locks { motor, pump, log, first_barrier })
}

// Takes the locks in order, and then releases them all.
fn nest(edit validator: Validator<Text>, core: Int, locks: [Lock], site: Str) {
  for lock in locks { validator.acquire(core, lock, site) }
  for lock in reverse locks { validator.release(core, lock) }
}

// Core 1 is left holding the pump and then the motor, against the order that core 0 took them in.
fn try_against_the_order(edit validator: Validator<Text>, locks: Locks) {
  nest(edit validator, 0, [locks.motor, locks.pump], "swing")
  validator.acquire(1, locks.pump, "check")
  validator.acquire_by_try(1, locks.motor, "check")
}

fn explained(validator: Validator<Text>) -> Text {
  validator.warnings.map(warning => validator.explain(warning)).join("\n")
}

fn hazards(validator: Validator<Text>) -> List<Hazard> {
  validator.warnings.map(warning => warning.hazard)
}

test "a try closes no cycle" {
  var (validator, locks) = setup()
  try_against_the_order(edit validator, locks)
  expect validator.events == 6 and validator.warnings.is_empty()
}

test "a tried lock can be the held one in a cycle" {
  var (validator, locks) = setup()
  try_against_the_order(edit validator, locks)
  validator.acquire(1, locks.log, "check")
  for lock in [locks.log, locks.motor, locks.pump] { validator.release(1, lock) }
  nest(edit validator, 0, [locks.log, locks.motor], "upload")
  expect explained(validator) == """
    Possible deadlock at event 12: taking motor while holding log closes a cycle
      core 1 held motor (check, event 6) and took log (check, event 7)
      core 0 held log (upload, event 11) and took motor (upload, event 12)
    """
}

test "a try is no nesting hazard, and is released in the usual way" {
  var (validator, locks) = setup()
  validator.acquire(0, locks.barrier(2), "lamps")
  validator.acquire_by_try(0, locks.barrier(1), "lamps")
  validator.release(0, locks.barrier(1))
  expect validator.release(0, locks.barrier(1)) fails :not_held
  expect validator.acquire_by_try(2, locks.motor, "lamps") fails :unknown_core
  expect validator.events == 3 and validator.warnings.is_empty()
}

test "a tried lock can be the held one in a nesting" {
  var (validator, locks) = setup()
  validator.acquire_by_try(0, locks.barrier(2), "lamps")
  validator.acquire(0, locks.barrier(1), "lamps")
  expect explained(validator) == """
    Possible deadlock at event 2: locks of class barrier are nested, and not by rising rank
      core 0 held barrier[2] (lamps, event 1) and took barrier[1] (lamps, event 2)
    """
}

test "a handler's try doesn't count as its taking the class" {
  var (validator, locks) = setup()
  nest(edit validator, 1, [locks.motor, locks.pump], "swing")
  validator.enter_interrupt(0, priority: 3)
  validator.acquire_by_try(0, locks.motor, "stop")
  validator.acquire(0, locks.log, "stop")
  expect validator.events == 7 and validator.warnings.is_empty()
  expect validator.safe_level(locks.motor.class) == :level(0)
  expect validator.safe_level(locks.pump.class) == :level(0)
  expect validator.safe_level(locks.log.class) == :level(3)

  validator.release(0, locks.log)
  expect validator.exit_interrupt(0) fails :still_holding
}

test "a tried lock can be the held one in an interrupt hazard" {
  var (validator, locks) = setup()
  validator.enter_interrupt(0, priority: 3)
  nest(edit validator, 0, [locks.motor], "stop")
  validator.exit_interrupt(0)
  validator.set_level(1, 1)
  validator.acquire_by_try(1, locks.motor, "poll")
  expect explained(validator) == """
    Possible deadlock at event 6: motor is taken in a handler, and is held with interrupts enabled
      core 0 took motor (stop, event 2) in a handler of priority 3
      core 1 held motor (poll, event 6) with interrupts enabled at level 1 at event 6
    """
}

test "a chain that a try made doesn't hide the same chain being waited for" {
  var (validator, locks) = setup()
  try_against_the_order(edit validator, locks)
  nest(edit validator, 1, [locks.log], "check")
  expect validator.warnings.is_empty()

  nest(edit validator, 0, [locks.pump, locks.motor], "hurry")
  expect hazards(validator) == [:cycle(locks.pump.class, locks.motor.class)]
}

test "an early release neither orders a tried lock, nor hides its being waited for" {
  var (validator, locks) = setup()
  validator.acquire(1, locks.barrier(0), "check")
  try_against_the_order(edit validator, locks)
  validator.release(1, locks.barrier(0))
  nest(edit validator, 1, [locks.log], "check")
  expect validator.warnings.is_empty()

  nest(edit validator, 0, [locks.pump, locks.motor], "hurry")
  expect hazards(validator) == [:cycle(locks.pump.class, locks.motor.class)]
}

test "a lock that's taken after a try is ordered after those before the try too" {
  var (validator, locks) = setup()
  try_against_the_order(edit validator, locks)
  nest(edit validator, 1, [locks.log], "check")
  nest(edit validator, 0, [locks.log, locks.pump], "upload")
  expect hazards(validator) == [:cycle(locks.log.class, locks.pump.class)]
}

test "a try of a low rank doesn't hide a higher one that's held" {
  var (validator, locks) = setup()
  validator.acquire(0, locks.barrier(5), "lamps")
  validator.acquire_by_try(0, locks.barrier(1), "lamps")
  validator.acquire(0, locks.barrier(3), "lamps")
  expect explained(validator) == """
    Possible deadlock at event 3: locks of class barrier are nested, and not by rising rank
      core 0 held barrier[5] (lamps, event 1) and took barrier[3] (lamps, event 3)
    """
}

test "a lock that's tried while it's held is held twice" {
  var (validator, locks) = setup()
  validator.acquire(0, locks.motor, "swing")
  validator.acquire_by_try(0, locks.motor, "swing")
  for _ in 0..2 { validator.release(0, locks.motor) }
  expect validator.release(0, locks.motor) fails :not_held
  expect validator.warnings.is_empty()
}
