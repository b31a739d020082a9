test "the firmware swings the bridge with no warning or deadlock" (seed: u16) {
  var controller = boot([], seed)
  for _ in 0..30_000 { controller.tick() }
  expect controller.bridge.swings >= 3
  expect controller.validator.warnings.is_empty() and controller.deadlock() is none
}

table expected_warning(mistake: Mistake) -> List<Text> {
  :opposite_orders   => ["cycle", "motor", "pump"]
  :ring_of_three     => ["cycle", "log", "motor", "radio"]
  :barriers_backward => ["nesting", "barrier"]
  :unmasked_position => ["interrupt", "position", "position"]
  :unmasked_valve    => ["interrupt", "brake", "valve"]
  :level_too_low     => ["interrupt", "brake", "brake"]
}

// A warning's kind and its classes. A cycle's are sorted, since any of its edges may close it.
fn outline(validator: Validator<Text>, warning: lockorder.Warning) -> List<Text> {
  match validator.evidence(warning) {
    :cycle(steps) =>
      ["cycle"] + steps.map(step => "{validator.name(step.held.lock.class)}").sorted()
    :nesting(step) => ["nesting", validator.name(step.held.lock.class)]
    :interrupt(in_handler, _, exposure) => [
      "interrupt",
      validator.name(in_handler.lock.class),
      validator.name(exposure.held.lock.class),
    ]
    :unmaskable(taken) => ["unmaskable", validator.name(taken.lock.class)]
  }
}

test "each mistake gets its one warning, once every routine has run" (seed: u16) {
  mistake = each(Mistake.all)
  var controller = boot([mistake], seed)
  for _ in 0..10_000 { controller.tick() }
  validator = controller.validator
  expect validator.warnings.map(warning => outline(validator, warning))
    == [expected_warning(mistake)]
}
