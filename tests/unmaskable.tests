// Examples of handlers that can't be masked, as a user of the package sees them.
import lockorder { Refusal }
import ./helpers { explained, nest, nest_in_handler, nest_masked, ranked, setup }

test "a watchdog's wait is warned of, though tasks disable interrupts and a handler came first" {
  var (validator, motor, pump, _) = setup()
  nest_in_handler(edit validator, 1, [motor], "stop")
  validator.disable_interrupts(0)
  validator.acquire(0, motor, "swing")
  validator.enter_unmaskable_interrupt(0)
  validator.acquire(0, motor, "bark")
  expect explained(validator) == """
    Possible deadlock at event 8: motor is waited for in a handler that can't be masked
      core 0 took motor (bark, event 8) in a handler that can't be masked
    """

  expect validator.safe_level(motor.class) == :never_safe
  expect validator.safe_level(pump.class) == :level(0)
}

test "a watchdog's wait is warned of once, and also counts as that of a handler with no priority" {
  var (validator, motor, pump, log) = setup()
  nest_masked(edit validator, 1, [motor, pump], "swing")
  validator.enter_unmaskable_interrupt(0)
  for _ in 0..2 { nest(edit validator, 0, [motor], "bark") }
  validator.exit_interrupt(0)
  validator.acquire(1, pump, "poll")
  expect explained(validator) == """
    Possible deadlock at event 8: motor is waited for in a handler that can't be masked
      core 0 took motor (bark, event 8) in a handler that can't be masked
    Possible deadlock at event 13: motor is taken in a handler, and leads to pump, which is held with interrupts enabled
      core 0 took motor (bark, event 8) in a handler
      core 1 held motor (swing, event 2) and took pump (swing, event 3)
      core 1 held pump (poll, event 13) with interrupts enabled at event 13
    """

  expect validator.safe_level(motor.class) == :never_safe
  expect validator.safe_level(pump.class) == :never_safe
  expect validator.safe_level(log.class) == :level(0)
}

test "a watchdog arrives at any time, keeps interrupts disabled, and may try locks" {
  var (validator, motor, pump, log) = setup()
  validator.set_level(0, 2)
  validator.disable_interrupts(0)
  validator.acquire(0, motor, "swing")
  validator.enter_unmaskable_interrupt(0)
  validator.enable_interrupts(0)
  expect validator.enter_interrupt(0, priority: 9) fails :interrupts_disabled
  validator.acquire_by_try(0, log, "bark")
  validator.enter_unmaskable_interrupt(0)
  validator.exit_interrupt(0)
  validator.release(0, log)
  validator.exit_interrupt(0)
  expect validator.enter_interrupt(0, priority: 9) fails :interrupts_disabled
  validator.enable_interrupts(0)
  expect validator.enter_interrupt(0, priority: 2) fails :masked
  expect validator.enter_unmaskable_interrupt(each(2, -1)) fails :unknown_core
  expect validator.events == 11 and validator.warnings.is_empty()
  for lock in [motor, pump, log] { expect validator.safe_level(lock.class) == :level(0) }
}

test "code that had interrupts enabled gets them back, and its own level" {
  var (validator, _, _, _) = setup()
  validator.set_level(0, 2)
  validator.enter_unmaskable_interrupt(0)
  validator.set_level(0, 200)
  validator.exit_interrupt(0)
  expect validator.enter_interrupt(0, priority: 2) fails :masked
  validator.enter_interrupt(0, priority: 3)
}

test "a watchdog's wait is warned of though nothing else takes the class, and later edges count" {
  var (validator, motor, pump, log) = setup()
  validator.enter_unmaskable_interrupt(0)
  validator.acquire_by_try(0, log, "bark")
  validator.acquire(0, ranked(motor, 2), "bark")
  expect validator.safe_level(pump.class) == :level(0)

  validator.disable_interrupts(1)
  nest(edit validator, 1, [motor, pump], "swing")
  expect validator.safe_level(pump.class) == :never_safe
  expect validator.safe_level(log.class) == :level(0)
  expect explained(validator) == """
    Possible deadlock at event 3: motor is waited for in a handler that can't be masked
      core 0 took motor[2] (bark, event 3) in a handler that can't be masked
    """
}

test "the warning of a watchdog's wait comes after the others that the wait completes" {
  var (validator, motor, pump, _) = setup()
  nest(edit validator, 1, [motor, pump], "swing")
  validator.enter_unmaskable_interrupt(0)
  validator.acquire_by_try(0, pump, "bark")
  validator.acquire(0, motor, "bark")
  for lock in [motor, pump] { expect validator.safe_level(lock.class) == :never_safe }
  expect explained(validator) == """
    Possible deadlock at event 7: taking motor while holding pump closes a cycle
      core 1 held motor (swing, event 1) and took pump (swing, event 2)
      core 0 held pump (bark, event 6) and took motor (bark, event 7)
    Possible deadlock at event 7: motor is taken in a handler, and is held with interrupts enabled
      core 0 took motor (bark, event 7) in a handler
      core 1 held motor (swing, event 1) with interrupts enabled at event 1
    Possible deadlock at event 7: motor is taken in a handler, and leads to pump, which is held with interrupts enabled
      core 0 took motor (bark, event 7) in a handler
      core 1 held motor (swing, event 1) and took pump (swing, event 2)
      core 1 held pump (swing, event 2) with interrupts enabled at event 2
    Possible deadlock at event 7: motor is waited for in a handler that can't be masked
      core 0 took motor (bark, event 7) in a handler that can't be masked
    """
}

test "a watchdog doesn't replace an earlier handler with no priority as evidence" {
  var (validator, motor, _, _) = setup()
  nest_in_handler(edit validator, 1, [motor], "stop")
  validator.enter_unmaskable_interrupt(1)
  nest(edit validator, 1, [motor], "bark")
  validator.exit_interrupt(1)
  validator.acquire(0, motor, "swing")
  expect explained(validator) == """
    Possible deadlock at event 6: motor is waited for in a handler that can't be masked
      core 1 took motor (bark, event 6) in a handler that can't be masked
    Possible deadlock at event 9: motor is taken in a handler, and is held with interrupts enabled
      core 1 took motor (stop, event 2) in a handler
      core 0 held motor (swing, event 9) with interrupts enabled at event 9
    """
}

// Returns the words of a call's refusal, or none if it's accepted.
fn refusal_of(call: fn() fails Refusal) -> Text? {
  call() catch refusal { return "{refusal}" }
  none
}

test "a watchdog releases its own locks and no others, even inside another" {
  var (validator, motor, _, log) = setup()
  not_held = "the lock isn't held by the code that's releasing it"
  validator.acquire(0, motor, "swing")
  validator.enter_unmaskable_interrupt(0)
  expect refusal_of(() => validator.release(0, motor)) == not_held
  validator.acquire_by_try(0, log, "bark")

  validator.enter_unmaskable_interrupt(0)
  expect refusal_of(() => validator.release(0, log)) == not_held
  validator.exit_interrupt(0)

  expect refusal_of(() => validator.exit_interrupt(0))
    == "an interrupt handler returned while it held a lock"
  validator.release(0, log)
  validator.exit_interrupt(0)
  expect refusal_of(() => validator.exit_interrupt(0)) == "the core isn't in an interrupt handler"
  validator.release(0, motor)
  expect validator.events == 8 and validator.warnings.is_empty()
}
