# lockorder
A Stet package that learns the order in which firmware takes its locks, and warns of a deadlock
that could happen even if it never has. Tell it of each acquisition, release and interrupt while you
test. It can say nothing of code that never ran.

## Using it
Add it with `stet add PATH/TO/THIS/FOLDER local/lockorder`.

```stet
import local/lockorder { Lock, Validator }

fn main() {
  // There are two cores. A site says where a lock was taken, and can be of any type, such as u32.
  var validator = Validator<Text>.new(2)
  motor = Lock { class: validator.add_class("motor") }
  pump = Lock { class: validator.add_class("pump") }

  validator.acquire(0, motor, "swing")
  validator.acquire(0, pump, "swing")
  validator.release(0, pump)
  validator.release(0, motor)

  validator.acquire(1, pump, "check_pressure")
  validator.acquire(1, motor, "check_pressure")

  for warning in validator.warnings { Console.print(validator.explain(warning)) }
}
```
```text
Possible deadlock at event 6: taking motor while holding pump closes a cycle
  core 0 held motor (swing, event 1) and took pump (swing, event 2)
  core 1 held pump (check_pressure, event 5) and took motor (check_pressure, event 6)
```

| Call | When to make it |
|-|-|
| `acquire(core, lock, site)` | Just before a core asks for a lock that it would wait for, so that you're warned even if it hangs |
| `acquire_by_try(core, lock, site)` | Just after a try has got a lock without waiting. Don't report a try that failed |
| `release(core, lock)` | When it lets one go, in any order |
| `disable_interrupts(core)`, `enable_interrupts(core)` | When it does so. Cores start with them enabled |
| `set_level(core, level)` | When it sets its level, from 0 to 255. Cores start at 0 |
| `enter_interrupt(core, priority)` | As a handler starts. Its priority is from 1 to 255, higher being more urgent |
| `enter_interrupt(core)` | The same, for a handler with no priority |
| `enter_unmaskable_interrupt(core)` | The same, for a handler that can't be masked, such as a watchdog's |
| `exit_interrupt(core)` | As a handler returns |

An impossible event, such as releasing a lock that isn't held, fails with a `Refusal`. **A run can't
be trusted after an event that really happened has been refused.** The validator then has the wrong
idea of that core, so it may give false warnings and safe levels, and miss real hazards. Mend the
firmware or how it's reported, and run it again.

A validator is a plain value, so pass it one event at a time, with each core's in the order that
they happened.

`warnings` lists each hazard once. `explain(warning)` puts one into words, and `evidence(warning)`
returns the acquisitions behind it as data. There are four kinds.

| Hazard | What was seen |
|-|-|
| `cycle` | A class was taken while another was held, though it already led to that one |
| `interrupt` | A class that a handler takes is, or leads to, one that's held with interrupts enabled at a level below that handler's priority, on any cores |
| `nesting` | Locks of one class were nested other than by rising rank, or a lock was taken twice |
| `unmaskable` | A class was waited for in a handler that can't be masked |

A name means one class. Adding one that the validator already has gives that same class, with all
that's been learned of it, and adding a class isn't an event. Names have to match exactly, so
"Motor" isn't "motor". Give the locks of one class different ranks, as in
`Lock { class: barrier, rank: 2 }`.

### Try-locks
A try gets its lock at once or gives up. Report any acquisition that could wait with `acquire`, even
if the lock happened to be free. That includes a loop that keeps trying without backing off.

Since a try never waits, it isn't ordered after the locks that are held, closes no cycle, and isn't a
nesting hazard, whatever its rank. In a handler, it doesn't count as the handler taking that class,
for warnings or for safe levels.

From then on the lock is held like any other, until you `release` it. It can be the held lock in any
kind of warning, with the evidence and words of an ordinary acquisition.

### Handing a lock over
A release by another core is refused, and so is a handler's return while it holds a lock, since the
events can't tell a hand-over from a slip. Report one as a release by the giver, and then a try by
the receiver.

```stet
validator.acquire(0, motor, "swing")
validator.release(0, motor)  // Core 0 hands it over, though the real lock stays locked.
validator.acquire_by_try(1, motor, "finish_swing")
validator.release(1, motor)
```

A handler that hands a lock to a task reports its release before it returns. If that task is on the
same core, report its try after the return. Between the release and the try, the lock counts as
free, and a wait for the hand-over itself isn't seen, so report the try as early as you can.

### Priorities
An interrupt with a priority can arrive only if interrupts are enabled and its priority is above the
core's level. Its handler starts at that priority as its level, with interrupts enabled. One with no
priority counts as more urgent than 255, and its handler starts with interrupts disabled, at the
level that it found. Setting a level below the one that a handler started with gives that starting
level. On return, the interrupted code has its own level back, with interrupts enabled. Cycles and
nesting ignore priorities and levels.

```text
Possible deadlock at event 7: brake is taken in a handler, and is held with interrupts enabled
  core 0 took brake (gust, event 2) in a handler of priority 2
  core 1 held brake (swing, event 6) with interrupts enabled at level 1 at event 7
```

In the evidence, those two numbers are the `Exposure`'s `handler_priority` and `level`.

`safe_level(class)` says what level a class must be held at, going by the events so far. It's
`:level(n)`, where n is the highest priority of any handler that has taken the class or one that
leads to it, or else 0. If such a handler had no priority, it's `:interrupts_disabled`.

### Handlers that can't be masked
Such a handler can arrive at any time, even inside another, so only an unknown core is refused.
Interrupts stay disabled until it returns, and enabling them in it is an event that changes nothing.
On return, the interrupted code has its own level back, with interrupts enabled or disabled as it
had them.

Since it can interrupt anything, itself included, it may only try locks. Each class that it waits
for gets one `unmaskable` warning, whose evidence is the first such acquisition. The safe level of
that class, and of each that it leads to, is `:never_safe`.

```text
Possible deadlock at event 8: motor is waited for in a handler that can't be masked
  core 0 took motor (bark, event 8) in a handler that can't be masked
```

Otherwise it counts as a handler with no priority, and its tries count as any handler's do.

## The swing bridge
    stet build demo/main.stet -o tmp/bridge && tmp/bridge

This runs a bridge's firmware on four simulated cores, first as it should be and then with each of
six planted mistakes. Its handlers have different priorities, and the simulated locks really block.
With the default seed, the validator warns of each mistake within three swings, and the deadlocks
come 106 to 3,098 swings in, as here. `--seed N` changes the timing, and so those numbers.

```text
Swing 205: DEADLOCK, with the span 90 degrees open, the barriers down and the lights red
  core 0 (swing) waits for the valve that core 1 holds
  core 1 (wind_gust) waits for the brake that core 0 holds
```

## Speed
    stet build bench/long_run.stet -o tmp/long_run && tmp/long_run

This is a long test run of firmware: 300 million events over 600 classes, from 50,000 routines on 8
interleaved cores. Reporting them takes about 5 s, of which 3.4 s is the caller's own loop choosing
which call to make. Explaining all 6,671 warnings takes 0.15 s, and the validator needs about 3 MB.
These times are from a shared machine, where they vary by a third.

    stet build bench/scale.stet -o tmp/scale && tmp/scale

| 20 million events over 600 classes | Remembering chains | Not remembering them |
|-|-|-|
| 5,000 routines that hold up to 8 locks | 0.5 s | 0.7 s |
| 1,000 routines that hold up to 48 | 0.35 s | 1.1 s |
| 500,000 routines | 2 s | 1.5 s |
| 500,000 routines in no order, with 716,089 warnings | 2.1 s | 1.5 s |

It remembers up to 262,144 chains, in 2 MB, and then starts afresh. If chains seldom repeat, as in
the last two rows, `Validator<u32>.new(cores, max_chains: 0)` is faster. It's made for hundreds or a
few thousand classes. Their memory grows with the square of their number, and a single line of
20,000, each taken inside the last, took 42 s to learn.

    stet build bench/releases.stet -o tmp/releases && tmp/releases

| 2 million events, going up 600 classes and skipping a tenth at random | Time |
|-|-|
| Hand over hand, with 64 held | 1.5 s |
| Hand over hand, with 256 held | 1.8 s |
| Holding about 540, and releasing oldest first, with a log's lock used before each | 1.7 s |
| The same, newest first | 0.5 s |

A release costs a step for each later lock that's still held. If there are any, the next wait costs
a step for each held lock, and may remember up to 64 new chains, which takes about 1 µs more. So
beyond a few hundred held locks, the cost grows with their number: going hand over hand, 2 million
events took 14 s with 1,024 held of 3,000 classes, and 21 s with 4,096 held of one class. It's
cheaper if nothing is taken between the releases. Letting all go at once, oldest first, took 0.15 s
with 64 held, and 9 s with 4,096.

    stet build bench/priorities.stet -o tmp/priorities && tmp/priorities

This is correct firmware of 400 classes, whose handlers have 3 priorities and then 255. Each run of
20 million events takes 0.5 s, and gets no warning. A class's highest priority can rise, and its
lowest level fall, up to 256 times, and each time costs a pass over the classes. Making nearly all
of those moves for 400 classes takes under a second.

    stet build bench/tries.stet -o tmp/tries && tmp/tries

This is correct firmware of 600 classes, which gets up to 8 or 48 locks in any order, and tries each
that it mustn't wait for. Each run of 20 million events takes about 0.3 s, and gets no warning.

Waiting for a lock costs a step for each tried lock of its class that's still held. Taking and
releasing one for 2 million events took 0.06 s under 64 of those, and 3 s under 4,096.

## Limits
- Locks belong to cores. If a task is switched out while it holds one, the next task's locks count
  as taken inside it, and a release on another core is refused (see Handing a lock over).
- Every acquisition is taken to be exclusive. There are no shared locks.
- A handler that can't be masked is warned of for each class that it waits for, even if no other
  code takes that class, and even if your hardware never lets it interrupt itself.
- Two cores holding one lock at once goes unnoticed.
- Use a class or a warning only with the validator that it came from, since another may refuse it,
  panic, or take it for one of its own.
- It's made for up to a few thousand classes, and for few locks held at once, as Speed says.

## What's proved, and what's tested
The proofs compare the validator with a slow search of all the events that it has accepted
(history.stet). Both go by class, so a warning doesn't prove that a deadlock can happen: an outer
lock may keep two opposite orders apart, for example. One class *leads to* another if the second
was waited for while the first was held, directly or by way of other classes. A *chain* is the
classes that some code holds, in the order that it took them.

Proved, for any number of events and any `max_chains`:
- **No hazard is missed or made up.** There's exactly one warning for each hazard that the slow
  search finds, priorities, tries and handlers that can't be masked included, and none for anything
  else. It's added by the event that completes the hazard, and never changes. A cycle or an
  interrupt hazard counts once for each ordered pair of classes, and the other two kinds once for
  each class, so the same mistake at a second site gets no second warning.
- **Remembering chains hides nothing.** The same hazards are warned of however many chains are
  remembered, and no more than `max_chains` are.
- **Tries may go against the order.** If the classes have an order, and code only waits for a lock
  that comes after all that it holds, by class and then by rank, there's no cycle or nesting warning.
  What it holds includes the locks that it got by a try.
- **Cores never deadlock unwarned.** If the events leave a ring of cores, each waiting for a lock
  that the next one holds, there's at least one warning. That includes a handler waiting for a lock
  that the code it interrupted holds, whether or not it can be masked, and held locks that were got
  by a try. The warning may have come earlier, and needn't name that ring.
- **A name means one class.** No two classes have the same name. `add_class` returns the one with
  the name that it's given, and changes nothing if that was there already.
- **Safe levels are exact.** A level is below a class's safe level exactly when it fails to mask
  some handler that has waited for that class, or for one that leads to it. It's `:never_safe`
  exactly when one of those handlers can't be masked. A class is named as the held one in an
  interrupt warning exactly when it has been held, with interrupts enabled, below its safe level.
- **These events are refused, and no others.** The `Refusal` gives the right reason, and the
  validator is left as it was.
  - One that names a core or a class beyond those that the validator has, or a priority or level
    that's out of range.
  - A release of a lock that the running code doesn't hold.
  - An interrupt while interrupts are disabled, or one that the core's level masks, unless it's
    reported as one that can't be masked.
  - A return when no handler is running, or from one that still holds a lock.

  So a try of a lock that's already held is accepted, even on the same core.
- **Evidence is real.** Each acquisition that `evidence` returns was reported with that event, core,
  lock and site, and together they add up to the warning's hazard. The priority and the level are
  the real ones. That the level is below the priority is checked on every call.

Those proofs are about calls that return, and were run for the types of site that this project uses:
Int, u32 and Text. The claims are in lockorder.stet, evidence.stet and chains.stet, and their lemmas
are in proofs/.

Only tested:
- That calls return, and don't panic or hang. Indexes and counts are checked at run time, and
  `evidence` panics if it can't back a warning.
- The words of `explain`, and the order of the warnings that one event adds.
- Which evidence is given when several would do. It's the first of its kind, had all happened by
  the warning's event, and never changes. It takes the shortest path, and has the highest priority
  and lowest level seen by then. Which held lock a nesting names is only tested too.
- The speed and the memory, and that a remembered chain is found again. No warning rests on that.
- The demo's warnings and deadlocks.

The tests compare the answers with a plain validator (tests/plain.tests), and with a second slow
search that shares no code with the claims (tests/history.tests). They also run two thousand random
firmwares, half of them with priorities, on simulated cores whose locks really block. None of those
deadlocks without a warning. Those firmwares make no tries. A thousand more have tries and
watchdogs (tests/deadlocks.tests), and none of those deadlocks without a warning either.
