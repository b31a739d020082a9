import random

// Four routines that each take one or two locks, chosen at random.
fn random_machine(seed: Int, has_priorities: Bool) -> Machine {
  var rng = random.new(seed), validator = Validator<Text>.new(core_count)
  classes = List.filled_by(5, index => validator.add_class("class {index}"))
  routines = List.filled_by(4, index => {
    var ops: List<Op> = [:work(2)]
    for _ in 0..=rng.below(2) {
      ops = holding(Lock { class: classes[rng.below(5)], rank: rng.below(2) }, ops)
    }

    name = "routine {index}"
    if has_priorities {
      routine_with_priorities(edit rng, name, ops)
    } else {
      routine_without_priorities(edit rng, name, ops)
    }
  })

  Machine(validator, routines, seed)
}

// Half the tasks mask interrupts, so that a machine often has just one hazard, or none.
fn routine_without_priorities(edit rng: random.Rng, name: Str, take ops: List<Op>) -> Routine {
  kind: Kind = if rng.chance(0.3) { :handler(none) } else { :task }
  if kind == :task and rng.chance(0.5) { ops = masked(ops) }
  Routine { name, core: rng.below(3), kind, period: 15, ops }
}

// Most are handlers that can preempt each other, and most raise their level.
fn routine_with_priorities(edit rng: random.Rng, name: Str, take ops: List<Op>) -> Routine {
  if rng.chance(0.9) { ops = at_level(rng.between(2, 5), ops) }
  kind: Kind = if rng.chance(0.3) { :task } else { :handler(Priority.of(rng.below(5))) }
  if kind == :handler(none) and rng.chance(0.2) { ops.insert(0, :unmask) }
  Routine { name, core: rng.below(2), kind, period: 30, ops }
}

test "random firmware never deadlocks without a warning" {
  set_time_limit(120s)
  has_priorities = each(false, true)
  var deadlocks = 0, unwarned = 0
  for seed in 0..1000 {
    var machine = random_machine(seed, has_priorities)
    for _ in 0..500 {
      machine.tick()
      if machine.deadlock() is not none {
        expect not machine.validator.warnings.is_empty()
        deadlocks += 1
        break
      }
    }

    if machine.validator.warnings.is_empty() { unwarned += 1 }
  }

  // The test would show nothing if none deadlocked, or if all were warned.
  expect deadlocks > 200 and unwarned > 200
}

test "a seed repeats a run" (seed: u16) {
  has_priorities = each(false, true)
  var first = random_machine(seed, has_priorities), second = random_machine(seed, has_priorities)
  for _ in 0..200 {
    first.tick()
    second.tick()
    expect first.cores == second.cores and first.validator.warnings == second.validator.warnings
  }
}
