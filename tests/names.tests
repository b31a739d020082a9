// Examples of adding a class's name more than once, as a user of the package sees them.
import lockorder { Lock, Validator }

// A validator for two cores, and a motor and a pump. It also has a log.
fn setup() -> (Validator<Text>, Lock, Lock) {
  var validator = Validator<Text>.new(2)
  motor = Lock { class: validator.add_class("motor") }
  pump = Lock { class: validator.add_class("pump") }
  _ = validator.add_class("log")
  (validator, motor, pump)
}

test "a name that's added again keeps the order that was learned of it" {
  var (validator, motor, pump) = setup()
  for lock in [motor, pump] { validator.acquire(0, lock, "swing") }
  for lock in [pump, motor] { validator.release(0, lock) }
  again = Lock { class: validator.add_class("motor") }
  for lock in [pump, again] { validator.acquire(1, lock, "check") }
  expect validator.warnings.map(warning => validator.explain(warning)).join("\n") == """
    Possible deadlock at event 6: taking motor while holding pump closes a cycle
      core 0 held motor (swing, event 1) and took pump (swing, event 2)
      core 1 held pump (check, event 5) and took motor (check, event 6)
    """
}

test "a name that's added again is still held, and only the very same name matches" {
  var (validator, motor, _) = setup()
  validator.acquire(0, motor, "swing")
  again = Lock { class: validator.add_class("motor") }
  other = Lock { class: validator.add_class(each("Motor", "motor ", "moto", "")) }
  validator.acquire(0, other, "swing")
  validator.release(0, other)
  validator.release(0, again)
  expect validator.events == 4 and validator.warnings.is_empty()
}
