test "the firmware swings the bridge with no warning or deadlock" (seed: u16) {
  var controller = boot(seed)
  for _ in 0..30_000 { controller.tick() }
  expect controller.bridge.swings >= 3
  expect controller.validator.warnings.is_empty() and controller.deadlock() is none
}
