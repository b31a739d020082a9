// Examples of priorities and levels, as a user of the package sees them.
import lockorder { Acquisition, Exposure, Lock, Validator }
import ./helpers { explained, nest, nest_in_handler, setup }

// Core 1 is left holding the brake, at the priority of the handler that took it.
fn share(edit validator: Validator<Text>, brake: Lock) {
  nest_in_handler(edit validator, 0, [brake], "gust", priority: 2)
  validator.set_level(1, 2)
  validator.acquire(1, brake, "swing")
}

test "the first reason that applies is given for a refusal" {
  var (validator, _, _, _) = setup()
  for priority in [0, 256, Int.min_value(), Int.max_value()] {
    expect validator.enter_interrupt(0, priority) fails :out_of_range
  }

  for level in [-1, 256, Int.min_value(), Int.max_value()] {
    expect validator.set_level(0, level) fails :out_of_range
  }

  expect validator.enter_interrupt(2, priority: 0) fails :unknown_core
  validator.set_level(0, 4)
  expect validator.enter_interrupt(0, priority: 4) fails :masked
  validator.disable_interrupts(0)
  expect validator.enter_interrupt(0, priority: 4) fails :interrupts_disabled
  expect validator.enter_interrupt(0, priority: 0) fails :out_of_range
  validator.enable_interrupts(0)
  validator.enter_interrupt(0, priority: 5)
  expect validator.events == 4
}

test "a handler with no priority keeps the level that it found, and no level masks it" {
  var (validator, _, _, _) = setup()
  validator.set_level(0, 7)
  validator.enter_interrupt(0)
  validator.set_level(0, 0)
  expect validator.enter_interrupt(0, priority: 8) fails :interrupts_disabled
  validator.enable_interrupts(0)
  expect validator.enter_interrupt(0, priority: 7) fails :masked
  validator.enter_interrupt(0, priority: 8)
  validator.set_level(0, 255)
  expect validator.enter_interrupt(0, priority: 255) fails :masked
  validator.enter_interrupt(0)
}

test "interrupted code gets its own level back, with interrupts enabled" {
  var (validator, _, _, _) = setup()
  validator.set_level(0, 3)
  validator.enter_interrupt(0, priority: 9)
  validator.disable_interrupts(0)
  validator.exit_interrupt(0)
  expect validator.enter_interrupt(0, priority: 3) fails :masked
  validator.enter_interrupt(0, priority: 4)
}

test "a lock is safe at its handler's priority" {
  var (validator, brake, valve, log) = setup("brake", "valve")
  share(edit validator, brake)
  expect validator.safe_level(brake.class) == :level(2)
  expect validator.safe_level(valve.class) == :level(0)
  expect validator.safe_level(log.class) == :level(0)
  expect validator.events == 6 and validator.warnings.is_empty()
}

test "a handler keeps its priority, and never falls below it, whatever level it sets" {
  var (validator, brake, valve, _) = setup("brake", "valve")
  validator.enter_interrupt(0, priority: 2)
  validator.set_level(0, 6)
  nest(edit validator, 0, [brake], "gust")
  validator.set_level(0, 0)
  validator.acquire(0, brake, "gust")
  expect validator.enter_interrupt(0, priority: 2) fails :masked
  nest_in_handler(edit validator, 0, [valve], "bleed", priority: 3)
  validator.release(0, brake)
  validator.exit_interrupt(0)
  validator.enter_interrupt(0, priority: 1)
  expect validator.safe_level(brake.class) == :level(2)
  expect validator.safe_level(valve.class) == :level(3)
  expect validator.events == 13 and validator.warnings.is_empty()
}

test "lowering the level exposes a held lock, once" {
  var (validator, brake, _, _) = setup("brake")
  share(edit validator, brake)
  validator.set_level(1, 1)
  validator.set_level(1, 0)
  expect explained(validator) == """
    Possible deadlock at event 7: brake is taken in a handler, and is held with interrupts enabled
      core 0 took brake (gust, event 2) in a handler of priority 2
      core 1 held brake (swing, event 6) with interrupts enabled at level 1 at event 7
    """

  taken = Acquisition<Text> { event: 2, core: 0, lock: brake, site: "gust" }
  held = Acquisition<Text> { event: 6, core: 1, lock: brake, site: "swing" }
  expect validator.evidence(validator.warnings[0])
    == :interrupt(taken, [], Exposure { held, event: 7, level: 1, handler_priority: 2 })
}

test "a more urgent handler that takes a familiar lock is warned of, once" {
  var (validator, brake, _, _) = setup("brake")
  share(edit validator, brake)
  validator.release(1, brake)
  nest_in_handler(edit validator, 0, [brake], "stop", priority: 5)
  validator.enter_interrupt(0, priority: 7)
  validator.acquire(0, brake, "fault")
  expect validator.safe_level(brake.class) == :level(7)
  expect explained(validator) == """
    Possible deadlock at event 9: brake is taken in a handler, and is held with interrupts enabled
      core 0 took brake (stop, event 9) in a handler of priority 5
      core 0 held brake (gust, event 2) with interrupts enabled at level 2 at event 2
    """
}

test "a new edge can lead a handler to a lock that was held too low" {
  var (validator, brake, valve, _) = setup("brake", "valve")
  nest_in_handler(edit validator, 0, [brake], "gust", priority: 3)
  validator.set_level(1, 2)
  nest(edit validator, 1, [valve], "bleed")
  validator.disable_interrupts(1)
  validator.acquire(1, brake, "swing")
  expect validator.safe_level(valve.class) == :level(0)
  validator.acquire(1, valve, "swing")
  expect validator.safe_level(valve.class) == :level(3)
  expect explained(validator) == """
    Possible deadlock at event 10: brake is taken in a handler, and leads to valve, which is held with interrupts enabled
      core 0 took brake (gust, event 2) in a handler of priority 3
      core 1 held brake (swing, event 9) and took valve (swing, event 10)
      core 1 held valve (bleed, event 6) with interrupts enabled at level 2 at event 6
    """
}

test "no level is safe from a handler with no priority" {
  var (validator, brake, _, _) = setup("brake")
  validator.set_level(0, 255)
  nest(edit validator, 0, [brake], "swing")
  validator.enter_interrupt(0)
  validator.acquire(0, brake, "fault")
  expect validator.safe_level(brake.class) == :interrupts_disabled
  expect explained(validator) == """
    Possible deadlock at event 5: brake is taken in a handler, and is held with interrupts enabled
      core 0 took brake (fault, event 5) in a handler
      core 0 held brake (swing, event 2) with interrupts enabled at level 255 at event 2
    """
}

test "a low level exposes nothing until interrupts are enabled" {
  var (validator, brake, _, _) = setup("brake")
  nest_in_handler(edit validator, 0, [brake], "gust", priority: 4)
  validator.set_level(1, 4)
  validator.disable_interrupts(1)
  validator.acquire(1, brake, "swing")
  validator.set_level(1, 3)
  expect validator.warnings.is_empty()
  validator.enable_interrupts(1)
  expect explained(validator) == """
    Possible deadlock at event 9: brake is taken in a handler, and is held with interrupts enabled
      core 0 took brake (gust, event 2) in a handler of priority 4
      core 1 held brake (swing, event 7) with interrupts enabled at level 3 at event 9
    """
}

test "a line with a priority needs no level, if that's 0" {
  var (validator, brake, _, _) = setup("brake")
  nest_in_handler(edit validator, 0, [brake], "gust", priority: 1)
  nest(edit validator, 1, [brake], "swing")
  expect explained(validator) == """
    Possible deadlock at event 5: brake is taken in a handler, and is held with interrupts enabled
      core 0 took brake (gust, event 2) in a handler of priority 1
      core 1 held brake (swing, event 5) with interrupts enabled at event 5
    """
}

test "level 255 is safe from the highest priority" {
  var (validator, brake, _, _) = setup("brake")
  nest_in_handler(edit validator, 0, [brake], "gust", priority: 255)
  validator.set_level(1, 255)
  nest(edit validator, 1, [brake], "swing")
  expect validator.safe_level(brake.class) == :level(255) and validator.warnings.is_empty()
}

test "a warning that blames boot code hides a later site of the same hazard" {
  var (validator, motor, _, _) = setup()
  nest(edit validator, 0, [motor], "boot")
  nest_in_handler(edit validator, 1, [motor], "stop", priority: 3)
  validator.acquire(0, motor, "swing")
  expect validator.events == 7 and validator.safe_level(motor.class) == :level(3)
  expect explained(validator) == """
    Possible deadlock at event 4: motor is taken in a handler, and is held with interrupts enabled
      core 1 took motor (stop, event 4) in a handler of priority 3
      core 0 held motor (boot, event 1) with interrupts enabled at event 1
    """
}
