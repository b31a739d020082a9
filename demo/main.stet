// Runs the bridge's firmware as it should be, and then with each mistake in turn. It shows what the
// validator says, and how much later the bridge really jams.
import cli
import ./firmware { Mistake }
import ./machine { Machine }

// Shows the lock order validator on a simulated swing bridge.
data Options {
  seed: Int = 1,            // decides the timing of the cores and the interrupts
  swings: Swings = 10_000,  // how long to wait for each deadlock
}

type Swings = Int where it >= 1

Options is cli.Cli

fn main() -> u8 {
  options = cli.read<Options>("bridge") catch e { return cli.report(e) }
  Console.print("== no mistakes")
  show(firmware.boot([], options.seed), options.swings)
  for mistake in Mistake.all {
    Console.print("\n== {mistake.name}: {mistake.story}")
    show(firmware.boot([mistake], options.seed), options.swings)
  }

  0
}

fn show(take controller: Machine, swings: Swings) {
  var shown = 0
  while controller.bridge.swings < swings {
    controller.tick()
    swing = controller.bridge.swings + 1
    for warning in controller.validator.warnings[shown..] {
      Console.print("Swing {swing}: {controller.validator.explain(warning)}")
      shown += 1
    }

    ring = controller.deadlock() else continue
    Console.print("Swing {swing}: DEADLOCK, with {controller.bridge}")
    for wait in ring {
      name = controller.validator.name(wait.lock.class)
      Console.print(
        "  core {wait.core} ({wait.routine}) waits for the {name} that core {wait.owner} holds"
      )
    }

    return
  }

  Console.print(
    "No deadlock in {swings.with_noun("swing", "swings")}, and {shown.with_noun("warning", "warnings")}."
  )
}
