# lockorder
A Stet package that learns the order in which firmware takes its locks, and warns of a deadlock
that could happen even if it never has. Tell it of each acquisition, release and interrupt while you
test. It can say nothing of code that never ran.

## Using it
Add it with `stet add PATH/TO/THIS/FOLDER local/lockorder`.

```stet
import local/lockorder { Lock, Validator }

fn main() {
  // There are two cores. A site says where a lock was taken, and can be of any type, such as u32.
  var validator = Validator<Text>.new(2)
  motor = Lock { class: validator.add_class("motor") }
  pump = Lock { class: validator.add_class("pump") }

  validator.acquire(0, motor, "swing")
  validator.acquire(0, pump, "swing")
  validator.release(0, pump)
  validator.release(0, motor)

  validator.acquire(1, pump, "check_pressure")
  validator.acquire(1, motor, "check_pressure")

  for warning in validator.warnings { Console.print(validator.explain(warning)) }
}
```
```text
Possible deadlock at event 6: taking motor while holding pump closes a cycle
  core 0 held motor (swing, event 1) and took pump (swing, event 2)
  core 1 held pump (check_pressure, event 5) and took motor (check_pressure, event 6)
```

| Call | When to make it |
|-|-|
| `acquire(core, lock, site)` | Just before a core tries a lock, so that you're warned even if it hangs |
| `release(core, lock)` | When it lets one go, in any order |
| `disable_interrupts(core)`, `enable_interrupts(core)` | When it does so. Cores start with them enabled |
| `enter_interrupt(core)`, `exit_interrupt(core)` | Around a handler, which starts with interrupts disabled |

An impossible event, such as releasing a lock that isn't held, fails with a `Refusal`. A validator is
a plain value, so pass it one event at a time, with each core's in the order that they happened.

`warnings` lists each hazard once. `explain(warning)` puts one into words, and `evidence(warning)`
returns the acquisitions behind it as data. There are three kinds.

| Hazard | What was seen |
|-|-|
| `cycle` | A class was taken while another was held, though it already led to that one |
| `interrupt` | A class that a handler takes is, or leads to, one that's held with interrupts enabled |
| `nesting` | Locks of one class were nested other than by rising rank, or a lock was taken twice |

Give the locks of one class different ranks, as in `Lock { class: barrier, rank: 2 }`.

## The swing bridge
    stet build demo/main.stet -o tmp/bridge && tmp/bridge

This runs a bridge's firmware on four simulated cores, first as it should be and then with each of
five planted mistakes. The validator warns of each within three swings. The simulated locks really
block, and the deadlocks come 77 to 4,816 swings in, as here. `--seed N` changes the timing.

```text
Swing 77: DEADLOCK, with the span 45 degrees open, the barriers down and the lights red
  core 0 (swing) waits for the pump that core 1 holds
  core 1 (check_pressure) waits for the motor that core 0 holds
```

## Speed
    stet build bench/long_run.stet -o tmp/long_run && tmp/long_run

This is a long test run of firmware: 300 million events over 600 classes, from 50,000 routines on 8
interleaved cores. Reporting them takes about 5 s, of which 3.4 s is the caller's own loop choosing
which call to make. Explaining all 6,671 warnings takes 0.15 s, and the validator needs about 3 MB.
These times are from a shared machine, where they vary by a third.

    stet build bench/main.stet -o tmp/bench && tmp/bench

| 20 million events over 600 classes | Remembering chains | Not remembering them |
|-|-|-|
| 5,000 routines that hold up to 8 locks | 0.5 s | 0.7 s |
| 1,000 routines that hold up to 48 | 0.35 s | 1.1 s |
| 500,000 routines | 2 s | 1.5 s |
| 500,000 routines in no order, with 716,089 warnings | 2.1 s | 1.5 s |

It remembers up to 262,144 chains, in 2 MB, and then starts afresh. If chains seldom repeat, as in
the last two rows, `Validator<u32>.new(cores, max_chains: 0)` is faster. It's made for hundreds or a
few thousand classes. Their memory grows with the square of their number, and a single line of
20,000, each taken inside the last, took 42 s to learn.

## What's proved, and what's tested
Proved, for calls that return:
- An event is refused exactly when it's impossible in the state that the validator has for its core,
  and a refusal changes nothing. Keeping that state right is only tested.
- The graph knows exactly which classes lead to which, by the edges that it has been given.

Only tested:
- After every event of generated histories, the warnings are exactly those of a slow search of the
  whole history (tests/history.tests), whether it remembers no chains, five or all of them.
- Each warning's evidence is in that history, and adds up to its hazard.
- On longer runs, the order of the warnings, their evidence and the count of chains checked are
  those of a plain validator (tests/plain.tests).
- The table of chains never answers for one chain with another's entry, and never gives a new chain
  an id that's in use.
- Of a thousand random firmwares on the simulated cores, none deadlocks without a warning.
- The speed, and the demo's warnings and deadlocks.

Indexes and counts are checked at run time. Use a class or a warning only with the validator that it
came from, since another may refuse it, panic, or take it for one of its own.
