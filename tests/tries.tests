// Examples of try-locks, as a user of the package sees them.
import lockorder { Lock, Validator }
import ./helpers { explained, hazards, nest, nest_in_handler, ranked, setup }

// Core 1 is left holding the pump and then the motor, against the order that core 0 took them in.
fn try_against_the_order(edit validator: Validator<Text>, motor: Lock, pump: Lock) {
  nest(edit validator, 0, [motor, pump], "swing")
  validator.acquire(1, pump, "check")
  validator.acquire_by_try(1, motor, "check")
}

test "a try closes no cycle" {
  var (validator, motor, pump, _) = setup()
  try_against_the_order(edit validator, motor, pump)
  expect validator.events == 6 and validator.warnings.is_empty()
}

test "a tried lock can be the held one in a cycle" {
  var (validator, motor, pump, log) = setup()
  try_against_the_order(edit validator, motor, pump)
  validator.acquire(1, log, "check")
  for lock in [log, motor, pump] { validator.release(1, lock) }
  nest(edit validator, 0, [log, motor], "upload")
  expect explained(validator) == """
    Possible deadlock at event 12: taking motor while holding log closes a cycle
      core 1 held motor (check, event 6) and took log (check, event 7)
      core 0 held log (upload, event 11) and took motor (upload, event 12)
    """
}

test "a try is no nesting hazard, and is released in the usual way" {
  var (validator, barrier, motor, _) = setup("barrier", "motor")
  validator.acquire(0, ranked(barrier, 2), "lamps")
  validator.acquire_by_try(0, ranked(barrier, 1), "lamps")
  validator.release(0, ranked(barrier, 1))
  expect validator.release(0, ranked(barrier, 1)) fails :not_held
  expect validator.acquire_by_try(2, motor, "lamps") fails :unknown_core
  expect validator.events == 3 and validator.warnings.is_empty()
}

test "a tried lock can be the held one in a nesting" {
  var (validator, barrier, _, _) = setup("barrier")
  validator.acquire_by_try(0, ranked(barrier, 2), "lamps")
  validator.acquire(0, ranked(barrier, 1), "lamps")
  expect explained(validator) == """
    Possible deadlock at event 2: locks of class barrier are nested, and not by rising rank
      core 0 held barrier[2] (lamps, event 1) and took barrier[1] (lamps, event 2)
    """
}

test "a handler's try doesn't count as its taking the class" {
  var (validator, motor, pump, log) = setup()
  nest(edit validator, 1, [motor, pump], "swing")
  validator.enter_interrupt(0, priority: 3)
  validator.acquire_by_try(0, motor, "stop")
  validator.acquire(0, log, "stop")
  expect validator.events == 7 and validator.warnings.is_empty()
  expect validator.safe_level(motor.class) == :level(0)
  expect validator.safe_level(pump.class) == :level(0)
  expect validator.safe_level(log.class) == :level(3)

  validator.release(0, log)
  expect validator.exit_interrupt(0) fails :still_holding
}

test "a tried lock can be the held one in an interrupt hazard" {
  var (validator, motor, _, _) = setup()
  nest_in_handler(edit validator, 0, [motor], "stop", priority: 3)
  validator.set_level(1, 1)
  validator.acquire_by_try(1, motor, "poll")
  expect explained(validator) == """
    Possible deadlock at event 6: motor is taken in a handler, and is held with interrupts enabled
      core 0 took motor (stop, event 2) in a handler of priority 3
      core 1 held motor (poll, event 6) with interrupts enabled at level 1 at event 6
    """
}

test "a chain that a try made doesn't hide the same chain being waited for" {
  var (validator, motor, pump, log) = setup()
  try_against_the_order(edit validator, motor, pump)
  nest(edit validator, 1, [log], "check")
  expect validator.warnings.is_empty()

  nest(edit validator, 0, [pump, motor], "hurry")
  expect hazards(validator) == [:cycle(pump.class, motor.class)]
}

test "an early release neither orders a tried lock, nor hides its being waited for" {
  var (validator, motor, pump, log) = setup()
  barrier = Lock { class: validator.add_class("barrier") }
  validator.acquire(1, barrier, "check")
  try_against_the_order(edit validator, motor, pump)
  validator.release(1, barrier)
  nest(edit validator, 1, [log], "check")
  expect validator.warnings.is_empty()

  nest(edit validator, 0, [pump, motor], "hurry")
  expect hazards(validator) == [:cycle(pump.class, motor.class)]
}

test "a lock that's taken after a try is ordered after those before the try too" {
  var (validator, motor, pump, log) = setup()
  try_against_the_order(edit validator, motor, pump)
  nest(edit validator, 1, [log], "check")
  nest(edit validator, 0, [log, pump], "upload")
  expect hazards(validator) == [:cycle(log.class, pump.class)]
}

test "a try of a low rank doesn't hide a higher one that's held" {
  var (validator, barrier, _, _) = setup("barrier")
  validator.acquire(0, ranked(barrier, 5), "lamps")
  validator.acquire_by_try(0, ranked(barrier, 1), "lamps")
  validator.acquire(0, ranked(barrier, 3), "lamps")
  expect explained(validator) == """
    Possible deadlock at event 3: locks of class barrier are nested, and not by rising rank
      core 0 held barrier[5] (lamps, event 1) and took barrier[3] (lamps, event 3)
    """
}

test "a lock that's tried while it's held is held twice" {
  var (validator, motor, _, _) = setup()
  validator.acquire(0, motor, "swing")
  validator.acquire_by_try(0, motor, "swing")
  for _ in 0..2 { validator.release(0, motor) }
  expect validator.release(0, motor) fails :not_held
  expect validator.warnings.is_empty()
}

test "releasing a lock that's held twice lets go of the later one" {
  var (validator, motor, pump, _) = setup()
  validator.acquire(0, motor, "swing")
  validator.acquire_by_try(0, motor, "retry")
  validator.release(0, motor)
  nest(edit validator, 0, [pump], "swing")
  validator.release(0, motor)
  for lock in [pump, motor] { validator.acquire(1, lock, "check") }
  expect explained(validator) == """
    Possible deadlock at event 8: taking motor while holding pump closes a cycle
      core 0 held motor (swing, event 1) and took pump (swing, event 4)
      core 1 held pump (check, event 7) and took motor (check, event 8)
    """
}
