// The bridge's firmware. Its rules are that locks are taken in the order of the fields of Locks,
// and that the brake and the position, which handlers use, are held only at those handlers'
// priorities. The valve is held at the brake's, since the brake leads to it.
import lockorder { Lock, Priority, Validator }
import ./bridge { Action, open_angle }
import ./machine { Machine, Op, Routine, at_level, holding }

// A gust can't wait for the encoder.
const encoder_priority = 2
const gust_priority = 5

type Locks {
  west_barrier: Lock,
  east_barrier: Lock,
  motor: Lock,
  pump: Lock,
  log: Lock,
  radio: Lock,
  brake: Lock,
  valve: Lock,
  position: Lock,
}

fn Locks.new(edit validator: Validator<Text>) -> Locks {
  barrier = validator.add_class("barrier")
  Locks {
    west_barrier: Lock { class: barrier, rank: 1 },
    east_barrier: Lock { class: barrier, rank: 2 },
    motor: Lock { class: validator.add_class("motor") },
    pump: Lock { class: validator.add_class("pump") },
    log: Lock { class: validator.add_class("log") },
    radio: Lock { class: validator.add_class("radio") },
    brake: Lock { class: validator.add_class("brake") },
    valve: Lock { class: validator.add_class("valve") },
    position: Lock { class: validator.add_class("position") },
  }
}

pub table Mistake   | story: Str {
  opposite_orders   | "check_pressure takes the pump and then the motor, the reverse of a swing"
  ring_of_three     | "answer_boat keeps the radio while it asks the motor for its speed"
  barriers_backward | "test_lamps takes the east barrier before the west"
  unmasked_position | "show_angle reads the position without masking the encoder's interrupt"
  unmasked_valve    | "bleed_valve doesn't mask interrupts, since no handler takes the valve"
  level_too_low     | "test_brake masks the encoder's interrupt, but not the more urgent gust's"
}

// Returns a machine that's about to run the firmware, with some mistakes planted in it.
pub fn boot(mistakes: [Mistake], seed: Int) -> Machine {
  var validator = Validator<Text>.new(machine.core_count)
  locks = Locks(edit validator)
  var check_pressure = both(locks.motor, locks.pump)
  var answer_boat = holding(locks.motor, []) + holding(locks.radio, [])
  var test_lamps = both(locks.west_barrier, locks.east_barrier)
  var show_angle = at_level(encoder_priority, holding(locks.position, []))
  var bleed_valve = at_level(gust_priority, holding(locks.valve, [:work(4)]))
  var test_brake = at_level(gust_priority, holding(locks.brake, []))
  for mistake in mistakes {
    match mistake {
      :opposite_orders => check_pressure = both(locks.pump, locks.motor)
      :ring_of_three => answer_boat = both(locks.radio, locks.motor)
      :barriers_backward => test_lamps = both(locks.east_barrier, locks.west_barrier)
      :unmasked_position => show_angle = holding(locks.position, [])
      :unmasked_valve => bleed_valve = holding(locks.valve, [:work(4)])
      :level_too_low => test_brake = at_level(encoder_priority, holding(locks.brake, []))
    }
  }

  routines: List<Routine> = [
    task("swing", 0, 3000, locks.swing()),
    task("check_pressure", 1, 9000, check_pressure),
    task("test_lamps", 1, 9000, test_lamps),
    task("bleed_valve", 1, 2000, bleed_valve),
    task("test_brake", 1, 9000, test_brake),
    handler("wind_gust", 1, gust_priority, 500, holding(locks.brake, [:work(1)])),
    task("upload_log", 2, 300, both(locks.log, locks.radio)),
    task("show_angle", 2, 9000, show_angle),
    handler("encoder_pulse", 2, encoder_priority, 900, holding(locks.position, [])),
    task("answer_boat", 3, 2000, answer_boat),
  ]

  Machine(validator, routines, seed)
}

fn task(name: Str, core: Size, period: Int, take ops: List<Op>) -> Routine {
  Routine { name, core, kind: :task, period, ops }
}

fn handler(name: Str, core: Size, priority: Priority, period: Int, take ops: List<Op>) -> Routine {
  Routine { name, core, kind: :handler(priority), period, ops }
}

fn both(first: Lock, second: Lock) -> List<Op> { holding(first, holding(second, [])) }

// Opens the bridge, waits for a boat to pass, and closes it.
fn Locks.swing(self) -> List<Op> {
  var ops: List<Op> = [:act(:stop_traffic), :work(20)]
  ops += @move_barriers(:lower_barriers) + @move_wedges(:draw_wedges) + @turn_span(15)
  ops.push(:work(100))
  ops += @turn_span(-15) + @move_wedges(:drive_wedges) + @move_barriers(:raise_barriers)
  ops.push(:act(:start_traffic))
  ops
}

fn Locks.move_barriers(self, action: Action) -> List<Op> {
  holding(@west_barrier, holding(@east_barrier, [:work(10), :act(action)]))
}

fn Locks.move_wedges(self, action: Action) -> List<Op> { holding(@pump, [:work(10), :act(action)]) }

// Turns the span all the way, a few degrees at a time, and checks it with the brake after each.
fn Locks.turn_span(self, degrees: Int) -> List<Op> {
  drive = holding(@pump, [:work(3), :act(:turn(degrees))]) + holding(@log, [])
  step = holding(@motor, drive)
    + at_level(gust_priority, both(@brake, @valve))
    + at_level(encoder_priority, holding(@position, []))
  var ops = List<Op>()
  for _ in 0..open_angle / degrees.abs() { ops.extend(step) }
  ops
}
