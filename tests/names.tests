// Examples of adding a class's name more than once, as a user of the package sees them.
import lockorder { Lock }
import ./helpers { explained, setup }

test "a name that's added again keeps the order that was learned of it" {
  var (validator, motor, pump, _) = setup()
  for lock in [motor, pump] { validator.acquire(0, lock, "swing") }
  for lock in [pump, motor] { validator.release(0, lock) }
  again = Lock { class: validator.add_class("motor") }
  for lock in [pump, again] { validator.acquire(1, lock, "check") }
  expect explained(validator) == """
    Possible deadlock at event 6: taking motor while holding pump closes a cycle
      core 0 held motor (swing, event 1) and took pump (swing, event 2)
      core 1 held pump (check, event 5) and took motor (check, event 6)
    """
}

test "a name that's added again is still held, and only the very same name matches" {
  var (validator, motor, _, _) = setup()
  validator.acquire(0, motor, "swing")
  again = Lock { class: validator.add_class("motor") }
  other = Lock { class: validator.add_class(each("Motor", "motor ", "moto", "")) }
  validator.acquire(0, other, "swing")
  validator.release(0, other)
  validator.release(0, again)
  expect validator.events == 4 and validator.warnings.is_empty()
}
