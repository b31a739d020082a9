// Examples of handing a lock over, as README.md says to report it.
import ./helpers { hazards, nest, setup }

test "a lock that's handed to another core isn't left held by the giver" {
  var (validator, motor, pump, _) = setup()
  validator.acquire(0, motor, "swing")
  expect validator.release(1, motor) fails :not_held
  validator.release(0, motor)
  validator.acquire_by_try(1, motor, "finish_swing")
  validator.release(1, motor)
  nest(edit validator, 0, [pump], "poll")
  for lock in [pump, motor] { validator.acquire(1, lock, "check") }
  expect validator.events == 8 and validator.warnings.is_empty()
}

test "a handler that hands a lock to a task can return" {
  var (validator, motor, pump, _) = setup()
  validator.set_level(1, 3)
  validator.enter_interrupt(0, priority: 3)
  validator.acquire(0, motor, "stop")
  expect validator.exit_interrupt(0) fails :still_holding
  validator.release(0, motor)
  validator.exit_interrupt(0)
  validator.acquire_by_try(1, motor, "finish_stop")
  validator.release(1, motor)
  validator.set_level(1, 0)
  for core in 0..2 { nest(edit validator, core, [pump], "poll") }
  validator.enter_interrupt(0, priority: 3)
  expect validator.events == 13 and validator.warnings.is_empty()
  expect validator.safe_level(motor.class) == :level(3)
  expect validator.safe_level(pump.class) == :level(0)
}

test "a lock that's handed over is judged as the receiver's" {
  var (validator, motor, _, _) = setup()
  validator.enter_interrupt(0, priority: 3)
  nest(edit validator, 0, [motor], "poll")
  validator.exit_interrupt(0)
  validator.acquire_by_try(0, motor, "finish_stop")
  expect hazards(validator) == [:interrupt(motor.class, motor.class)]
}
