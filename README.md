# lockorder
Firmware can run for years before two cores take the same locks in opposite orders and deadlock.
This Stet package finds that out in testing. You tell a validator of each lock that's taken or
released, and of each interrupt. It learns the order of your locks, and warns of a deadlock that
could happen even if it never has. It can say nothing of code that never ran.

## A first run
Make a program, and add the package to it.

    stet new locktest tool empty
    cd locktest
    stet add PATH/TO/THIS/FOLDER local/lockorder

Put this in src/main.stet, and run it with `stet run`.

```stet
import local/lockorder { Lock, Validator }

fn main() {
  // There are two cores. A site says where a lock was taken, and can be of any type, such as u32.
  var validator = Validator<Text>.new(2)
  motor = Lock { class: validator.add_class("motor") }
  pump = Lock { class: validator.add_class("pump") }

  validator.acquire(0, motor, "swing")
  validator.acquire(0, pump, "swing")
  validator.release(0, pump)
  validator.release(0, motor)

  validator.acquire(1, pump, "check_pressure")
  validator.acquire(1, motor, "check_pressure")

  for warning in validator.warnings { Console.print(validator.explain(warning)) }
}
```
```text
Possible deadlock at event 6: taking motor while holding pump closes a cycle
  core 0 held motor (swing, event 1) and took pump (swing, event 2)
  core 1 held pump (check_pressure, event 5) and took motor (check_pressure, event 6)
```

The two routines never overlapped here. If they ever do, each can end up waiting for the other.

For a larger example, run this in the package's folder.

    stet build demo/main.stet -o tmp/bridge && tmp/bridge

It runs a swing bridge's firmware on four simulated cores whose locks really block, first as it
should be and then with each of six planted mistakes. The validator warns of each mistake within
three swings, and the deadlocks come 106 to 3,098 swings in. `--seed N` changes the timing, and so
those numbers.

## What it warns of
The validator uses these terms.
- An *event* is one thing that you report, such as an acquisition. Events are numbered from 1,
  across all cores.
- A *class* is a kind of lock, such as a motor's. `add_class` gives the same class whenever it's
  given exactly the same name, so "Motor" isn't "motor". Adding a class isn't an event.
- A *rank* tells apart the locks of one class, as in `Lock { class: barrier, rank: 2 }`. They may be
  nested only by rising rank.
- One class *leads to* another if the second was waited for while the first was held, directly or by
  way of other classes.
- A *chain* is the classes that some code holds, in the order that it took them. The validator
  remembers the chains that it has checked, which changes only its speed.

There are four kinds of hazard.

| Hazard | What was seen |
|-|-|
| `cycle` | A class was taken while another was held, though it already led to that one. |
| `nesting` | Locks of one class were nested other than by rising rank, or a lock was taken twice. |
| `interrupt` | A class that a handler takes is, or leads to, one that's held with interrupts enabled at a level below that handler's priority, on any cores. |
| `unmaskable` | A class was waited for in a handler that can't be masked. |

`warnings` lists the hazards that have been found. `explain(warning)` puts one into words, and
`evidence(warning)` returns the acquisitions behind it as data.

**Each hazard is warned of only once.** A cycle or an interrupt hazard counts once for each ordered
pair of classes, and the other two kinds count once for each class. So a harmless first warning,
such as one from boot code that runs before any handler is set up, hides later sites of the same
hazard. Don't dismiss it. Mend the code or change how it's reported, and run again.

## What to report
A validator is a plain value, so pass it one event at a time, with each core's in the order that
they happened. Cores are numbered from 0, and start at level 0 with interrupts enabled.

| Call | When to make it |
|-|-|
| `acquire(core, lock, site)` | A core is about to ask for a lock that it would wait for. Report it first, so that you're warned even if the core hangs. |
| `acquire_by_try(core, lock, site)` | A try has just got a lock without waiting. Don't report a try that failed. |
| `release(core, lock)` | A core lets a lock go, in any order. |
| `disable_interrupts(core)`, `enable_interrupts(core)` | A core disables or enables its interrupts. |
| `set_level(core, level)` | A core sets its level, from 0 to 255, which masks the priorities up to that. |
| `enter_interrupt(core, priority)` | A handler starts. Its priority is from 1 to 255, and higher is more urgent. |
| `enter_interrupt(core)` | A handler with no priority starts. |
| `enter_unmaskable_interrupt(core)` | A handler that can't be masked starts, such as a watchdog's. |
| `exit_interrupt(core)` | A handler returns. |

### Handling a refusal
An impossible event fails with a `Refusal`, and leaves the validator as it was. The first example
would just stop there. This one catches the refusal, so that it can say which report was refused.

```stet
import local/lockorder { Lock, Validator }

fn main() -> u8 {
  var validator = Validator<Text>.new(2)
  motor = Lock { class: validator.add_class("motor") }

  validator.acquire(0, motor, "swing")
  validator.release(1, motor) catch refusal {
    Console.print("Core 1's release of motor was refused: {refusal}")
    return 1
  }

  0
}
```
```text
Core 1's release of motor was refused: the lock isn't held by the code that's releasing it
```

**A run can't be trusted after an event that really happened has been refused.** The validator then
has the wrong idea of that core, so it may give false warnings and safe levels, and miss real
hazards. Stop the run, mend the firmware or how it's reported, and run it again. The events that are
refused are listed under "What's proved".

### Tries
A try gets its lock at once or gives up. Report any acquisition that could wait with `acquire`, even
if the lock happened to be free. That includes a loop that keeps trying without backing off.

Since a try never waits, it isn't ordered after the locks that are held, closes no cycle, and isn't
a nesting hazard, whatever its rank. In a handler, it doesn't count as the handler taking its class.
From then on the lock is held like any other, and can be the held lock in a warning.

### Handing a lock over
A release by another core is refused, and so is a handler's return while it holds a lock, since the
events can't tell a hand-over from a slip. Report a hand-over as a `release` by the giver, though
the real lock stays locked, and then as an `acquire_by_try` by the receiver.

A handler that hands a lock to a task reports its release before it returns. If that task is on the
same core, report its try after the return. Between the release and the try, the lock counts as
free, and a wait for the hand-over itself isn't seen, so report the try as early as you can.

### Interrupts
Disabling and enabling interrupts don't nest. **With nested critical sections, report the state that
each call leaves.** A restore that leaves interrupts disabled isn't an enabling, and reporting it as
one can give a false warning.

| A handler | Can arrive | Starts with |
|-|-|-|
| With a priority | If interrupts are enabled, and its priority is above the core's level | That priority as its level, and interrupts enabled |
| With no priority | If interrupts are enabled, since it counts as more urgent than 255 | The level that it found, and interrupts disabled |
| That can't be masked | At any time, even inside another | The level that it found, and interrupts disabled until it returns |

If a handler sets a level below the one that it started with, it gets that starting level. When it
returns, the interrupted code has its own level back, with interrupts enabled or disabled as it had
them. Cycles and nesting ignore priorities and levels.

A handler that can't be masked can interrupt anything, itself included, so it may only try locks.
Enabling interrupts in it is an event that changes nothing. Otherwise it counts as a handler with no
priority.

`safe_level(class)` says how a class must be held, going by the events so far. It looks at the
handlers that have waited for that class, or for one that leads to it.
- It's `:never_safe` if one of them can't be masked.
- Otherwise it's `:interrupts_disabled` if one of them had no priority.
- Otherwise it's `:level(n)`, where n is their highest priority, or 0 if there are none.

An interrupt warning gives the handler's priority and the level at which the lock was held. In its
evidence, those are the `Exposure`'s `handler_priority` and `level`.

## Limits
- Hazards are judged by class alone, so safe firmware can be warned, and there's no way to mark it
  as safe. A cycle is warned of even if one core made all of it, or an outer lock keeps its parts
  from overlapping, or its two ends are different locks of one class.
- Locks belong to cores, and not to tasks. If a task is switched out while it holds one, the next
  task's locks count as taken inside it, and a release on another core is refused. So tasks that
  share a core can get a nesting warning that's harmless with a mutex, and that class then gets no
  other nesting warning, even for a real mistake.
- Every acquisition is taken to be exclusive. There are no shared locks.
- Two cores holding one lock at once goes unnoticed, and so does a try that can't have succeeded.
- A handler that can't be masked is warned of for each class that it waits for, even if no other
  code takes that class, and even if your hardware never lets it interrupt itself.
- Use a class or a warning only with the validator that it came from, since another may refuse it,
  panic, or take it for one of its own.

## Speed
The validator is made for up to a few thousand classes, and for few locks held at once. With 600
classes, 20 million events take about half a second, with or without priorities and tries. A run of
300 million takes about 5 s, and the validator needs about 3 MB for it. These times are from a
shared machine, where they vary by a third or more.

These cases are slower.
- **Chains seldom repeat.** The validator remembers up to 262,144 chains, in 2 MB, and then starts
  afresh. With 500,000 different routines, 20 million events take 2 s. Remembering none, with
  `Validator<u32>.new(cores, max_chains: 0)`, cuts that to 1.5 s.
- **There are very many classes.** Their memory grows with the square of their number. An awkward
  order of 3,000 took 18 s to learn, and a line of 20,000, each taken inside the last, took 42 s.
- **Many locks are held, and the oldest are released first.** A release costs a step for each later
  lock, and the next wait costs a step for each held one. Going hand over hand, 2 million events
  take about 2 s with 256 held. They took 14 s with 1,024 held of 3,000 classes, and 21 s with 4,096
  held of one class. With nothing taken between the releases, 4,096 took 9 s.
- **Interrupts are enabled while thousands of locks are held.** Enabling them costs a step for each
  held lock, as does setting the level while they're enabled. With 4,096 held, 5 million events took
  8 s, against 0.2 s with 64.
- **Many tried locks of one class are held.** Waiting for another of that class costs a step for
  each. Under 4,096 of them, 2 million events took 3 s.
- **Priorities and levels creep.** A class's highest priority can rise, and its lowest level fall,
  up to 256 times, and each time costs a pass over the classes. Making nearly all of those moves for
  400 classes takes under a second.
- **A run goes on after refused releases.** Those locks pile up as held, so 200,000 hand-overs that
  were reported wrongly took 40 s.

To time it on your machine, run this, or the same for long_run, priorities, releases or tries.

    stet build bench/scale.stet -o tmp/scale && tmp/scale

## What's proved
The proofs compare the validator with a slow search of all the events that it has accepted
(history.stet). Both go by class, so a warning doesn't prove that a deadlock can happen. These hold
for any number of events and any `max_chains`.
- **No hazard is missed or made up.** There's exactly one warning for each hazard that the slow
  search finds, priorities, tries and handlers that can't be masked included, and none for anything
  else. It's added by the event that completes the hazard, and never changes.
- **Remembering chains hides nothing.** The same hazards are warned of however many chains are
  remembered, and no more than `max_chains` are.
- **Cores never deadlock unwarned.** If the events leave a ring of cores, each waiting for a lock
  that the next one holds, there's at least one warning. That includes a handler waiting for a lock
  that the code it interrupted holds, whether or not it can be masked, and held locks that were got
  by a try. The warning may have come earlier, and needn't name that ring.
- **Tries may go against the order.** If the classes have an order, and code only waits for a lock
  that comes after all that it holds, by class and then by rank, there's no cycle or nesting
  warning. What it holds includes the locks that it got by a try.
- **Evidence is real.** Each acquisition that `evidence` returns was reported with that event, core,
  lock and site, and together they add up to the warning's hazard. The priority and the level are
  the real ones. That the level is below the priority is checked on every call.
- **Safe levels are exact.** A level is below a class's safe level exactly when it fails to mask
  some handler that has waited for that class, or for one that leads to it. It's `:never_safe`
  exactly when one of those handlers can't be masked. A class is named as the held one in an
  interrupt warning exactly when it has been held, with interrupts enabled, below its safe level.
- **A name means one class.** No two classes have the same name. `add_class` returns the one with
  the name that it's given, and changes nothing if that was there already.
- **These events are refused, and no others.** The `Refusal` gives the right reason, and the
  validator is left as it was.
  - The event names a core or a class beyond those that the validator has, or a priority or level
    that's out of range.
  - It releases a lock that the running code doesn't hold. A handler doesn't hold the locks of the
    code that it interrupted.
  - An interrupt arrives while interrupts are disabled, or the core's level masks it, and it isn't
    reported as one that can't be masked.
  - A handler returns while it holds a lock, or there's a return when no handler is running.

The proofs are about calls that return, and were run for the types of site that this project uses,
which are Int, u32 and Text. The main claims are in lockorder.stet, evidence.stet and chains.stet,
and their lemmas are in proofs/. `stet prove` checks them.

## What's only tested
- Calls return, and don't panic or hang. Indexes and counts are checked at run time, and `evidence`
  panics if it can't back a warning.
- `explain` gives the right words, and the warnings that one event adds come in a fixed order.
- When several pieces of evidence would do, the one that's given is the first of its kind, had all
  happened by the warning's event, and never changes. It takes the shortest path, and has the
  highest priority and lowest level seen by then. That includes which held lock a nesting names.
- A remembered chain is found again, and the benchmarks finish in time. No warning rests on either.
  The memory and the other slow cases were measured by hand.
- The demo warns of each mistake before it deadlocks, and the two examples print what's shown.

`stet test --scripts` runs the tests. They compare the answers with a plain validator
(tests/plain.tests), and with a second slow search that shares no code with the claims
(tests/history.tests). They also run three thousand random firmwares on simulated cores whose locks
really block. A thousand of those have priorities, and another thousand have tries and handlers that
can't be masked. None deadlocks without a warning.
