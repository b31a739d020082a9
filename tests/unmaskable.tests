// Examples of handlers that can't be masked, as a user of the package sees them.
import lockorder { Lock, Validator }

// A validator for two cores, and a motor, a pump and a log. Each test runs with no chains
// remembered, with few and with all.
fn setup() -> (Validator<Text>, Lock, Lock, Lock) {
  var validator = Validator<Text>.new(2, each(0, 2, lockorder.default_max_chains))
  motor = Lock { class: validator.add_class("motor") }
  pump = Lock { class: validator.add_class("pump") }
  log = Lock { class: validator.add_class("log") }
  (validator, motor, pump, log)
}

// Takes the locks in order, and then releases them all.
fn nest(edit validator: Validator<Text>, core: Int, locks: [Lock], site: Str) {
  for lock in locks { validator.acquire(core, lock, site) }
  for lock in reverse locks { validator.release(core, lock) }
}

fn explained(validator: Validator<Text>) -> Text {
  validator.warnings.map(warning => validator.explain(warning)).join("\n")
}

test "a watchdog's wait is warned of, though tasks disable interrupts and a handler came first" {
  var (validator, motor, pump, _) = setup()
  validator.enter_interrupt(1)
  nest(edit validator, 1, [motor], "stop")
  validator.exit_interrupt(1)
  validator.disable_interrupts(0)
  validator.acquire(0, motor, "swing")
  validator.enter_interrupt(0)  // This is the nearest that there is to a watchdog.
  validator.acquire(0, motor, "bark")
  expect explained(validator) == """
    Possible deadlock at event 8: motor is waited for in a handler that can't be masked
      core 0 took motor (bark, event 8) in a handler that can't be masked
    """

  expect validator.safe_level(motor.class) != :interrupts_disabled
  expect validator.safe_level(pump.class) == :level(0)
}

test "a watchdog's wait is warned of once, and also counts as that of a handler with no priority" {
  var (validator, motor, pump, log) = setup()
  validator.disable_interrupts(1)
  nest(edit validator, 1, [motor, pump], "swing")
  validator.enable_interrupts(1)
  validator.enter_interrupt(0)  // This is the nearest that there is to a watchdog.
  for _ in 0..2 { nest(edit validator, 0, [motor], "bark") }
  validator.exit_interrupt(0)
  validator.acquire(1, pump, "poll")
  expect explained(validator) == """
    Possible deadlock at event 8: motor is waited for in a handler that can't be masked
      core 0 took motor (bark, event 8) in a handler that can't be masked
    Possible deadlock at event 13: motor is taken in a handler, and leads to pump, which is held with interrupts enabled
      core 0 took motor (bark, event 8) in a handler
      core 1 held motor (swing, event 2) and took pump (swing, event 3)
      core 1 held pump (poll, event 13) with interrupts enabled at event 13
    """

  expect validator.safe_level(motor.class) != :interrupts_disabled
  expect validator.safe_level(pump.class) != :interrupts_disabled
  expect validator.safe_level(log.class) == :level(0)
}
