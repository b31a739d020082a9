// The swing bridge's hardware. It panics if the firmware does something that would wreck it.

pub const open_angle = 90

pub type Action =
  | stop_traffic
  | lower_barriers
  | draw_wedges
  | turn(degrees: Int)
  | drive_wedges
  | raise_barriers
  | start_traffic

// The wedges hold the closed span level with the road. The angle is in degrees from closed.
pub type Bridge {
  is_traffic_stopped: Bool = false,
  are_barriers_down: Bool = false,
  are_wedges_drawn: Bool = false,
  pub readonly angle: Int = 0,
  pub readonly swings: Size = 0,
}

pub fn Bridge.new() -> Bridge { Bridge {} }

Bridge is Shown {
  fn text(self) -> Text {
    span = if @angle == 0 { "closed" } else { "{@angle} degrees open" }
    barriers = if @are_barriers_down { "down" } else { "up" }
    "the span {span}, the barriers {barriers} and the lights {if @is_traffic_stopped { "red" } else { "green" }}"
  }
}

pub fn Bridge.allows(self, action: Action) -> Bool {
  match action {
    :stop_traffic => true
    :lower_barriers => @is_traffic_stopped
    :draw_wedges => @are_barriers_down
    :turn(degrees) => @are_wedges_drawn and -@angle <= degrees <= open_angle - @angle
    :drive_wedges => @angle == 0
    :raise_barriers => not @are_wedges_drawn
    :start_traffic => not @are_barriers_down
  }
}

pub fn Bridge.perform(edit self, action: Action) {
  require @allows(action)

  match action {
    :stop_traffic => @is_traffic_stopped = true
    :lower_barriers => @are_barriers_down = true
    :draw_wedges => @are_wedges_drawn = true
    :turn(degrees) => @angle += degrees
    :drive_wedges => @are_wedges_drawn = false
    :raise_barriers => @are_barriers_down = false
    :start_traffic => {
      @is_traffic_stopped = false
      @swings += 1
    }
  }
}
