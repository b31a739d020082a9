// Times the validator on a long test run of firmware, and then explains every warning. The events
// come a buffer at a time, so that making them up isn't counted.
import cli
import lockorder { Lock, Validator }
import ./workload { Event, Workload }

// Times the lock order validator on a long test run of firmware.
data Options {
  events: Size = 300_000_000,  // how many acquisitions, releases and interrupts to report
  seed: Int = 1,               // decides the routines and their timing
}

Options is cli.Cli

const buffer_size = 2048

fn report(edit validator: Validator<u32>, locks: [Lock], events: [Event]) {
  for event in events {
    match event.kind {
      :acquire => validator.acquire(event.core, event.lock(locks), event.site)
      :release => validator.release(event.core, event.lock(locks))
      :disable => validator.disable_interrupts(event.core)
      :enable => validator.enable_interrupts(event.core)
      :enter => validator.enter_interrupt(event.core)
      :exit => validator.exit_interrupt(event.core)
    }
  }
}

// Returns a checksum of all the explanations, by which two builds can be compared.
fn explain_all(validator: Validator<u32>) -> u64 {
  var checksum: u64 = 0
  for warning in validator.warnings {
    for byte in validator.explain(warning).bytes { checksum = checksum *% 33 +% u64(byte) }
  }

  checksum
}

fn main() -> u8 {
  options = cli.read<Options>("long_run") catch e { return cli.report(e) }
  var firmware = Workload(options.seed, 50_000), validator = Validator<u32>.new(workload.cores)
  locks =
    List.filled_by(workload.class_count, at => Lock { class: validator.add_class("lock {at}") })

  var buffer = List<Event>(), reporting = 0s
  while validator.events < options.events {
    buffer.clear()
    for _ in 0..min(buffer_size, options.events - validator.events) { buffer.push(firmware.next()) }
    start = Clock.monotonic()
    report(edit validator, locks, buffer)
    reporting += Clock.monotonic() - start
  }

  start = Clock.monotonic()
  checksum = explain_all(validator)
  explaining = Clock.monotonic() - start
  Console.print(
    "{validator.events} events, {validator.chains_checked()} chains checked,"
      + " {validator.warnings.size} warnings, checksum {checksum}"
  )

  Log.line("reporting took {reporting.ms()} ms, and explaining {explaining.ms()} ms")
  0
}
