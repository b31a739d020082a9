// Examples of handing a lock over, as README.md says to report it.
import lockorder { Lock, Validator }

// A validator for two cores, and a motor and a pump. It also has a log.
fn setup() -> (Validator<Text>, Lock, Lock) {
  var validator = Validator<Text>.new(2)
  motor = Lock { class: validator.add_class("motor") }
  pump = Lock { class: validator.add_class("pump") }
  _ = validator.add_class("log")
  (validator, motor, pump)
}

fn use(edit validator: Validator<Text>, core: Int, lock: Lock) {
  validator.acquire(core, lock, "poll")
  validator.release(core, lock)
}

test "a lock that's handed to another core isn't left held by the giver" {
  var (validator, motor, pump) = setup()
  validator.acquire(0, motor, "swing")
  expect validator.release(1, motor) fails :not_held
  validator.release(0, motor)
  validator.acquire_by_try(1, motor, "finish_swing")
  validator.release(1, motor)
  use(edit validator, 0, pump)
  for lock in [pump, motor] { validator.acquire(1, lock, "check") }
  expect validator.events == 8 and validator.warnings.is_empty()
}

test "a handler that hands a lock to a task can return" {
  var (validator, motor, pump) = setup()
  validator.set_level(1, 3)
  validator.enter_interrupt(0, priority: 3)
  validator.acquire(0, motor, "stop")
  expect validator.exit_interrupt(0) fails :still_holding
  validator.release(0, motor)
  validator.exit_interrupt(0)
  validator.acquire_by_try(1, motor, "finish_stop")
  validator.release(1, motor)
  validator.set_level(1, 0)
  for core in 0..2 { use(edit validator, core, pump) }
  validator.enter_interrupt(0, priority: 3)
  expect validator.events == 13 and validator.warnings.is_empty()
  expect validator.safe_level(motor.class) == :level(3)
  expect validator.safe_level(pump.class) == :level(0)
}

test "a lock that's handed over is judged as the receiver's" {
  var (validator, motor, _) = setup()
  validator.enter_interrupt(0, priority: 3)
  use(edit validator, 0, motor)
  validator.exit_interrupt(0)
  validator.acquire_by_try(0, motor, "finish_stop")
  expect validator.warnings.map(warning => warning.hazard) == [:interrupt(motor.class, motor.class)]
}
