test "whatever the hardware allows, traffic never meets an open span" (actions: List<Action>) {
  var bridge = Bridge()
  if each(false, true) {
    for action in [Action.stop_traffic, :lower_barriers, :draw_wedges] { bridge.perform(action) }
  }

  for action in actions {
    if bridge.allows(action) { bridge.perform(action) }
    expect bridge.angle == 0 or (bridge.are_barriers_down and bridge.is_traffic_stopped)
  }
}

test "a bridge says how it stands" {
  var bridge = Bridge()
  expect "{bridge}" == "the span closed, the barriers up and the lights green"
  for action in [Action.stop_traffic, :lower_barriers, :draw_wedges, :turn(45)] {
    bridge.perform(action)
  }

  expect "{bridge}" == "the span 45 degrees open, the barriers down and the lights red"
}
