import ./tests/helpers { explained, hazards, nest, nest_in_handler, nest_masked, ranked, setup }

test "a lock is released once, by the core that holds it, in any order" {
  var (validator, a, b, _) = setup("a", "b", "c")
  validator.acquire(0, a, "here")
  validator.acquire(0, b, "here")
  expect validator.release(1, a) fails :not_held
  expect validator.release(0, Lock { ..a, rank: 1 }) fails :not_held
  validator.release(0, a)
  expect validator.release(0, a) fails :not_held
  validator.release(0, b)
  expect validator.events == 4
}

test "an unknown core or class is refused" {
  var (validator, a, _, _) = setup("a", "b", "c")
  core = each(-1, 2)
  expect validator.acquire(core, a, "here") fails :unknown_core
  expect validator.acquire_by_try(core, a, "here") fails :unknown_core
  expect validator.release(core, a) fails :unknown_core
  expect validator.disable_interrupts(core) fails :unknown_core
  expect validator.enable_interrupts(core) fails :unknown_core
  expect validator.set_level(core, 256) fails :unknown_core
  expect validator.enter_interrupt(core) fails :unknown_core
  expect validator.exit_interrupt(core) fails :unknown_core

  var other = Validator<Text>.new(1)
  expect other.acquire(0, a, "here") fails :unknown_class
  expect other.acquire_by_try(0, a, "here") fails :unknown_class
  expect other.acquire_by_try(core, a, "here") fails :unknown_core
  expect "{Refusal.unknown_class}" == "the lock's class isn't from this validator"
  expect validator.events == 0 and other.events == 0
}

test "opposite orders are warned of once, though they never overlapped" {
  var (validator, a, b, _) = setup("a", "b", "c")
  nest(edit validator, 0, [a, b])
  nest(edit validator, 1, [a, b])
  expect validator.warnings.is_empty()
  for _ in 0..3 { nest(edit validator, 1, [b, a]) }
  expect validator.warnings == [Warning { hazard: :cycle(b.class, a.class), event: 10 }]
}

test "locks that different cores hold are in no order" {
  var (validator, a, b, _) = setup("a", "b", "c")
  nest(edit validator, 0, [a, b])
  validator.acquire(0, b, "here")
  validator.acquire(1, a, "here")
  expect validator.warnings.is_empty()
}

test "a copy of a validator goes its own way" {
  var (original, motor, pump, _) = setup()
  original.acquire(0, motor, "swing")
  var copied = copy original
  nest(edit original, 0, [pump], "swing")
  original.release(0, motor)
  copied.release(0, motor)
  for lock in [pump, motor] {
    original.acquire(1, lock, "check")
    copied.acquire(1, lock, "check")
  }

  expect original.events == 6
  expect original.warnings == [Warning { hazard: :cycle(pump.class, motor.class), event: 6 }]
  expect copied.events == 4 and copied.warnings.is_empty()
}

test "a cycle's evidence is the acquisitions that made it, even after a shorter one appears" {
  var (validator, a, b, c) = setup("a", "b", "c")
  nest(edit validator, 0, [a, b])
  nest(edit validator, 1, [b, c])
  nest(edit validator, 0, [c, a])
  nest(edit validator, 0, [a, c])
  expect hazards(validator) == [:cycle(c.class, a.class), :cycle(a.class, c.class)]

  :cycle(steps) = validator.evidence(validator.warnings[0]) else panic("not a cycle")
  expect steps.map(step => (step.held.event, step.taken.event)) == [(1, 2), (5, 6), (9, 10)]
  expect steps[1].taken == Acquisition<Text> { event: 6, core: 1, lock: c, site: "nest" }
}

test "locks of one class may nest by rising rank" {
  var (validator, a, _, _) = setup("a", "b", "c")
  nest(edit validator, 0, [ranked(a, Int.min_value()), a, ranked(a, Int.max_value())])
  expect validator.warnings.is_empty()
}

test "a falling rank, or a lock that's taken twice, is warned of once" {
  var (validator, a, _, _) = setup("a", "b", "c")
  rank = each(1, 2)
  for _ in 0..2 { nest(edit validator, 0, [a, ranked(a, 2), ranked(a, rank)]) }
  expect validator.warnings == [Warning { hazard: :nesting(a.class), event: 3 }]
  :nesting(step) = validator.evidence(validator.warnings[0]) else panic("not a nesting")
  expect (step.held.event, step.taken.event) == (2, 3)
}

test "rising ranks don't excuse another class between them" {
  var (validator, a, b, _) = setup("a", "b", "c")
  nest(edit validator, 0, [a, b, ranked(a, 1)])
  expect hazards(validator) == [:cycle(b.class, a.class)]
}

test "an interrupt needs interrupts enabled, and leaves them so" {
  var (validator, _, _, _) = setup("a", "b", "c")
  expect validator.exit_interrupt(0) fails :not_in_handler
  validator.disable_interrupts(0)
  expect validator.enter_interrupt(0) fails :interrupts_disabled
  validator.enter_interrupt(1)
  expect validator.enter_interrupt(1) fails :interrupts_disabled
  validator.enable_interrupts(1)
  validator.enter_interrupt(1)
  validator.exit_interrupt(1)
  validator.exit_interrupt(1)
  expect validator.exit_interrupt(1) fails :not_in_handler
  validator.enter_interrupt(1)
}

test "a handler releases its own locks, and no others" {
  var (validator, a, b, _) = setup("a", "b", "c")
  validator.acquire(0, a, "task")
  validator.enter_interrupt(0)
  validator.acquire(0, b, "handler")
  expect validator.release(0, a) fails :not_held
  expect validator.exit_interrupt(0) fails :still_holding
  validator.release(0, b)
  validator.exit_interrupt(0)
  validator.release(0, a)
  expect not validator.findings.order.has_edge(a.class.index, b.class.index)
}

test "a handler's lock is safe until it's held with interrupts enabled" {
  var (validator, a, b, _) = setup("a", "b", "c")
  nest_in_handler(edit validator, 0, [a])

  // An exposed lock may lead to a handler's.
  validator.acquire(1, b, "outer")
  nest_masked(edit validator, 1, [a])
  expect validator.warnings.is_empty()

  for _ in 0..2 { nest(edit validator, 1, [a]) }
  expect validator.warnings == [Warning { hazard: :interrupt(a.class, a.class), event: 10 }]
}

test "enabling interrupts exposes the locks that are held, even in a handler" {
  var (validator, a, _, _) = setup("a", "b", "c")
  validator.enter_interrupt(0)
  validator.acquire(0, a, "handler")
  validator.enable_interrupts(0)
  expect hazards(validator) == [:interrupt(a.class, a.class)]

  held = Acquisition<Text> { event: 2, core: 0, lock: a, site: "handler" }
  expect validator.evidence(validator.warnings[0])
    == :interrupt(held, [], Exposure { held, event: 3 })
}

test "disabling interrupts doesn't nest, so one enabling undoes it however often it was done" {
  var (validator, motor, _, _) = setup()
  nest_in_handler(edit validator, 1, [motor])
  validator.disable_interrupts(0)
  validator.acquire(0, motor, "swing")
  validator.disable_interrupts(0)
  is_enabled_early = each(true, false)
  if is_enabled_early {
    validator.enable_interrupts(0)
    expect validator.warnings
      == [Warning { hazard: :interrupt(motor.class, motor.class), event: 8 }]
  } else {
    validator.disable_interrupts(0)
    validator.release(0, motor)
    validator.enable_interrupts(0)
    expect validator.events == 10 and validator.warnings.is_empty()
  }
}

test "a handler's lock that leads to an exposed one is found, whichever part comes last" {
  var (validator, a, b, c) = setup("a", "b", "c")
  last = each(0..4)
  for turn in 1..=4 {
    expect validator.warnings.is_empty()
    match (last + turn) % 4 {
      0 => nest_in_handler(edit validator, 0, [a])
      1 => nest_masked(edit validator, 1, [a, b])
      2 => nest_masked(edit validator, 1, [b, c])
      else => nest(edit validator, 0, [c])
    }
  }

  expect hazards(validator) == [:interrupt(a.class, c.class)]
}

test "a chain is checked once, whichever core takes it" {
  var (validator, a, b, c) = setup("a", "b", "c", default_max_chains)
  for round in 0..100 { nest(edit validator, round % 2, [a, b, c]) }
  expect validator.chains_checked() == 3
}

test "a remembered chain doesn't hide a bad rank, an exposure or a use in a handler" {
  var (validator, a, _, _) = setup("a", "b", "c", default_max_chains)
  nest_masked(edit validator, 0, [a, ranked(a, 1)])
  nest_masked(edit validator, 0, [ranked(a, 1), a])
  nest_in_handler(edit validator, 0, [a])
  nest(edit validator, 0, [a])
  expect validator.chains_checked() == 2
  expect hazards(validator) == [:nesting(a.class), :interrupt(a.class, a.class)]
}

test "a lock that's released early leaves the chain" {
  var (validator, a, b, c) = setup("a", "b", "c")
  validator.acquire(0, a, "here")
  validator.acquire(0, b, "here")
  validator.release(0, a)
  nest(edit validator, 0, [c])
  expect not validator.findings.order.has_edge(a.class.index, c.class.index)

  // If that had been remembered as a, b, c, this would be skipped.
  nest(edit validator, 1, [a, b, c])
  expect validator.findings.order.has_edge(a.class.index, c.class.index)
}

test "each kind of warning is explained" {
  var (validator, a, b, c) = setup("a", "b", "c")
  nest_in_handler(edit validator, 0, [a, b])
  nest_masked(edit validator, 1, [b, a])
  nest_masked(edit validator, 1, [ranked(c, 2), ranked(c, 1)])
  validator.disable_interrupts(0)
  validator.acquire(0, b, "late")
  validator.enable_interrupts(0)
  expect explained(validator) == """
    Possible deadlock at event 9: taking a while holding b closes a cycle
      core 0 held a (nest, event 2) and took b (nest, event 3)
      core 1 held b (nest, event 8) and took a (nest, event 9)
    Possible deadlock at event 15: locks of class c are nested, and not by rising rank
      core 1 held c[2] (nest, event 14) and took c[1] (nest, event 15)
    Possible deadlock at event 21: a is taken in a handler, and leads to b, which is held with interrupts enabled
      core 0 took a (nest, event 2) in a handler
      core 0 held a (nest, event 2) and took b (nest, event 3)
      core 0 held b (late, event 20) with interrupts enabled at event 21
    Possible deadlock at event 21: b is taken in a handler, and is held with interrupts enabled
      core 0 took b (nest, event 3) in a handler
      core 0 held b (late, event 20) with interrupts enabled at event 21
    """
}

test "an explanation keeps each part's own core, event and rank" {
  var (validator, a, b, _) = setup("a", "b", "c")
  nest_masked(edit validator, 1, [ranked(a, 3), b])
  validator.disable_interrupts(1)
  validator.acquire(1, ranked(b, -2), "early")
  validator.enable_interrupts(1)
  nest_in_handler(edit validator, 0, [ranked(a, -1)])
  expect explained(validator) == """
    Possible deadlock at event 11: a is taken in a handler, and leads to b, which is held with interrupts enabled
      core 0 took a[-1] (nest, event 11) in a handler
      core 1 held a[3] (nest, event 2) and took b (nest, event 3)
      core 1 held b[-2] (early, event 8) with interrupts enabled at event 9
    """
}

// Each is how long after the last step it came, how long its first lock had been held, its core and
// its ranks.
type DrawnSteps = List<(u32, u32, u32, Int, Int)> where it.size <= 50

test "the log gives back the steps that it packed, and counts them by event" (drawn: DrawnSteps) {
  (_, a, b, _) = setup("a", "b", "c", default_max_chains)
  var log = StepLog<Text> {}, steps = List<Step<Text>>(), event = 1 << 32

  // Going round three times fills several blocks, and gives some steps the same event.
  for round in 0..3 {
    for (wait, held_for, core, first, second) in drawn {
      if round != 1 { event += wait }
      held = Acquisition<Text> {
        event: event - held_for,
        core,
        lock: ranked(a, first),
        site: "a{round}",
      }

      taken = Acquisition<Text> { event, core, lock: ranked(b, second), site: "b{wait}" }
      steps.push(Step { held, taken })
      log.add(Step { held, taken })
    }
  }

  expect log.count_at(0) == 0
  for number, step in steps {
    expect log.get(number, a.class, b.class) == step
    for at in step.taken.event - 1..=step.taken.event {
      expect log.count_at(at) == steps.count(other => other.taken.event <= at)
    }
  }
}

test "a chain that finds no slot to be remembered in hides no hazard" {
  set_time_limit(120s)

  // In a table of 128 slots, these all try the same ones, and the last pass over too many.
  var validator = Validator<Text>.new(1)
  classes = List.filled_by(70 * 128, at => validator.add_class("lock {at}"))
  for at in 0..classes.size by 128 {
    nest_in_handler(edit validator, 0, [Lock { class: classes[at] }])
  }

  last = classes[69 * 128]
  expect validator.checked.find(chains.empty, last.index) is none
  nest(edit validator, 0, [Lock { class: last }])
  expect hazards(validator) == [:interrupt(last, last)]
}

// It's the time limit that fails this test, if each repeat costs more than the one before.
test "a busy chain that finds no slot to be remembered in doesn't stall the run" {
  set_time_limit(30s)
  var validator = Validator<Text>.new(1)
  locks = List.filled_by(900, at => Lock { class: validator.add_class("lock {at}") })

  // These pairs bring the table to its full size.
  slots = 1 << 19
  pairs = List.filled_by(580, b => List.filled_by(b, a => (locks[a], locks[b]))).join([])
  for (a, b) in pairs { nest(edit validator, 0, [a, b]) }

  // Some can be given a third lock that makes their chains all try the same slots.
  stride = validator.checked.find(chains.empty, 0) else panic("not remembered")
  var rivals = List<[Lock; 3]>()
  for (a, b) in pairs {
    first = validator.checked.find(chains.empty, a.class.index) else panic("not remembered")
    second = validator.checked.find(first, b.class.index) else panic("not remembered")
    c = locks.get((-Int(second) * Int(stride)).floor_mod(slots)) else continue
    rivals.push([a, b, c])
  }

  for rival in rivals { nest(edit validator, 0, rival) }
  checked = validator.chains_checked()
  warned = validator.warnings.size
  for _ in 0..90_000 { nest(edit validator, 0, rivals[rivals.size - 1]) }
  expect validator.warnings.size == warned

  // The test would show nothing if the last rival had been remembered.
  expect validator.chains_checked() == checked + 90_000
}

test "with many cores and a low limit, a chain is checked once each time that it's forgotten" {
  var validator = Validator<Text>.new(500, max_chains: 2)
  locks = List.filled_by(3, at => Lock { class: validator.add_class("lock {at}") })
  for round in 0..600 {
    for core in 0..2 { nest(edit validator, core, [locks[round % 3]]) }
  }

  expect validator.chains_checked() == 600
}
