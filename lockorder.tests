// A validator for two cores, and a lock from each of its three classes.
fn setup() -> (Validator<Text>, Lock, Lock, Lock) {
  var validator = Validator<Text>.new(2)
  a = Lock { class: validator.add_class("a") }
  b = Lock { class: validator.add_class("b") }
  c = Lock { class: validator.add_class("c") }
  (validator, a, b, c)
}

test "a lock is released once, by the core that holds it, in any order" {
  var (validator, a, b, _) = setup()
  validator.acquire(0, a, "here")
  validator.acquire(0, b, "here")
  expect validator.release(1, a) fails :not_held
  expect validator.release(0, Lock { ..a, rank: 1 }) fails :not_held
  validator.release(0, a)
  expect validator.release(0, a) fails :not_held
  validator.release(0, b)
  expect validator.events == 4
}

test "an unknown core or class is refused" {
  var (validator, a, _, _) = setup()
  core = each(-1, 2)
  expect validator.acquire(core, a, "here") fails :unknown_core
  expect validator.release(core, a) fails :unknown_core

  var other = Validator<Text>.new(1)
  expect other.acquire(0, a, "here") fails :unknown_class
  expect "{Refusal.unknown_class}" == "the lock's class isn't from this validator"
  expect validator.events == 0 and other.events == 0
}
