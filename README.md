# lockorder
A Stet package that learns the order in which firmware takes its locks, and warns of a deadlock
that could happen even if it never has. Tell it of each acquisition, release and interrupt while you
test. It can say nothing of code that never ran.

## Using it
Add it with `stet add PATH/TO/THIS/FOLDER local/lockorder`.

```stet
import local/lockorder { Lock, Validator }

fn main() {
  // There are two cores. A site says where a lock was taken, and can be of any type, such as u32.
  var validator = Validator<Text>.new(2)
  motor = Lock { class: validator.add_class("motor") }
  pump = Lock { class: validator.add_class("pump") }

  validator.acquire(0, motor, "swing")
  validator.acquire(0, pump, "swing")
  validator.release(0, pump)
  validator.release(0, motor)

  validator.acquire(1, pump, "check_pressure")
  validator.acquire(1, motor, "check_pressure")

  for warning in validator.warnings { Console.print(validator.explain(warning)) }
}
```
```text
Possible deadlock at event 6: taking motor while holding pump closes a cycle
  core 0 held motor (swing, event 1) and took pump (swing, event 2)
  core 1 held pump (check_pressure, event 5) and took motor (check_pressure, event 6)
```

| Call | When to make it |
|-|-|
| `acquire(core, lock, site)` | Just before a core asks for a lock that it would wait for, so that you're warned even if it hangs |
| `acquire_by_try(core, lock, site)` | Just after a try has got a lock without waiting. Don't report a try that failed |
| `release(core, lock)` | When it lets one go, in any order |
| `disable_interrupts(core)`, `enable_interrupts(core)` | When it does so. Cores start with them enabled |
| `set_level(core, level)` | When it sets its level, from 0 to 255. Cores start at 0 |
| `enter_interrupt(core, priority)` | As a handler starts. Its priority is from 1 to 255, higher being more urgent |
| `enter_interrupt(core)` | The same, for a handler with no priority |
| `exit_interrupt(core)` | As a handler returns |

An impossible event, such as releasing a lock that isn't held, fails with a `Refusal`. A validator is
a plain value, so pass it one event at a time, with each core's in the order that they happened.

`warnings` lists each hazard once. `explain(warning)` puts one into words, and `evidence(warning)`
returns the acquisitions behind it as data. There are three kinds.

| Hazard | What was seen |
|-|-|
| `cycle` | A class was taken while another was held, though it already led to that one |
| `interrupt` | A class that a handler takes is, or leads to, one that's held with interrupts enabled at a level below that handler's priority, on any cores |
| `nesting` | Locks of one class were nested other than by rising rank, or a lock was taken twice |

Give the locks of one class different ranks, as in `Lock { class: barrier, rank: 2 }`.

### Try-locks
A try gets its lock at once or gives up. Report any acquisition that could wait with `acquire`, even
if the lock happened to be free. That includes a loop that keeps trying without backing off.

Since a try never waits, it isn't ordered after the locks that are held, closes no cycle, and isn't a
nesting hazard, whatever its rank. In a handler, it doesn't count as the handler taking that class,
for warnings or for safe levels.

From then on the lock is held like any other, until you `release` it. It can be the held lock in any
kind of warning, with the evidence and words of an ordinary acquisition.

### Priorities
An interrupt with a priority can arrive only if interrupts are enabled and its priority is above the
core's level. Its handler starts at that priority as its level, with interrupts enabled. One with no
priority counts as more urgent than 255, and its handler starts with interrupts disabled, at the
level that it found. Setting a level below the one that a handler started with gives that starting
level. On return, the interrupted code has its own level back, with interrupts enabled. Cycles and
nesting ignore priorities and levels.

```text
Possible deadlock at event 7: brake is taken in a handler, and is held with interrupts enabled
  core 0 took brake (gust, event 2) in a handler of priority 2
  core 1 held brake (swing, event 6) with interrupts enabled at level 1 at event 7
```

In the evidence, those two numbers are the `Exposure`'s `handler_priority` and `level`.

`safe_level(class)` says what level a class must be held at, going by the events so far. It's
`:level(n)`, where n is the highest priority of any handler that has taken the class or one that
leads to it, or else 0. If such a handler had no priority, it's `:interrupts_disabled`.

## The swing bridge
    stet build demo/main.stet -o tmp/bridge && tmp/bridge

This runs a bridge's firmware on four simulated cores, first as it should be and then with each of
six planted mistakes. Its handlers have different priorities, and the simulated locks really block.
With the default seed, the validator warns of each mistake within three swings, and the deadlocks
come 106 to 3,098 swings in, as here. `--seed N` changes the timing, and so those numbers.

```text
Swing 205: DEADLOCK, with the span 90 degrees open, the barriers down and the lights red
  core 0 (swing) waits for the valve that core 1 holds
  core 1 (wind_gust) waits for the brake that core 0 holds
```

## Speed
    stet build bench/long_run.stet -o tmp/long_run && tmp/long_run

This is a long test run of firmware: 300 million events over 600 classes, from 50,000 routines on 8
interleaved cores. Reporting them takes about 5 s, of which 3.4 s is the caller's own loop choosing
which call to make. Explaining all 6,671 warnings takes 0.15 s, and the validator needs about 3 MB.
These times are from a shared machine, where they vary by a third.

    stet build bench/main.stet -o tmp/bench && tmp/bench

| 20 million events over 600 classes | Remembering chains | Not remembering them |
|-|-|-|
| 5,000 routines that hold up to 8 locks | 0.5 s | 0.7 s |
| 1,000 routines that hold up to 48 | 0.35 s | 1.1 s |
| 500,000 routines | 2 s | 1.5 s |
| 500,000 routines in no order, with 716,089 warnings | 2.1 s | 1.5 s |

It remembers up to 262,144 chains, in 2 MB, and then starts afresh. If chains seldom repeat, as in
the last two rows, `Validator<u32>.new(cores, max_chains: 0)` is faster. It's made for hundreds or a
few thousand classes. Their memory grows with the square of their number, and a single line of
20,000, each taken inside the last, took 42 s to learn.

A release costs a step for each later lock that's still held. With locks released oldest first,
2 million events took 0.15 s when 64 were held at once, and 9 s when 4,096 were.

    stet build bench/priorities.stet -o tmp/priorities && tmp/priorities

This is correct firmware of 400 classes, whose handlers have 3 priorities and then 255. Each run of
20 million events takes 0.5 s, and gets no warning. A class's highest priority can rise, and its
lowest level fall, up to 256 times, and each time costs a pass over the classes. Making nearly all
of those moves for 400 classes takes under a second.

    stet build bench/tries.stet -o tmp/tries && tmp/tries

This is correct firmware of 600 classes, which gets up to 8 or 48 locks in any order, and tries each
that it mustn't wait for. Each run of 20 million events takes about 0.3 s, and gets no warning.

Waiting for a lock costs a step for each tried lock of its class that's still held. Taking and
releasing one for 2 million events took 0.06 s under 64 of those, and 3 s under 4,096.

## Limits
- Locks belong to cores. If a task is switched out while it holds one, the next task's locks count
  as taken inside it, and a release on another core is refused.
- Every acquisition is taken to be exclusive. There are no shared locks.
- Two cores holding one lock at once goes unnoticed.
- Use a class or a warning only with the validator that it came from, since another may refuse it,
  panic, or take it for one of its own.
- It's made for up to a few thousand classes, and for few locks held at once, as Speed says.

## What's proved, and what's tested
The claims are about the history of accepted events, and the slow search of it in history.stet.
They're in lockorder.stet, evidence.stet and chains.stet, and their lemmas are in proofs/.

Proved, for histories of any length and any limit on chains:
- **No hazard is missed or made up.** There's exactly one warning for each hazard that the slow
  search finds, priorities and tries included, and none for anything else. It's added by the event
  that completes the hazard, and never changes. So remembering chains hides nothing.
- **Tries may go against the order.** If the classes have an order, and code only waits for a lock
  that comes after all that it holds, by class and then by rank, there's no cycle or nesting warning.
- **Cores never deadlock unwarned.** If the history leaves a ring of cores that each hold a lock and
  have last asked for the next one's, other than by a try, there's at least one warning. The held
  locks may have been tried. That includes a handler that asks for a lock which interrupted code
  holds, however handlers have preempted each other.
- **Safe levels are exact.** A level is below a class's safe level exactly when a handler that it
  doesn't mask has taken that class, or one that leads to it, other than by a try. A class is named
  as the held one in an interrupt warning exactly when it has been held, with interrupts enabled,
  below its safe level.
- **An event is refused exactly when it's impossible for its core,** after that core's own events,
  or names a core or a class beyond those that the validator has, or a priority or level that's out
  of range. The `Refusal` gives the right reason, and changes nothing. Each core's held locks,
  handlers, level and interrupt switch are those that its events add up to.
- **Evidence is real.** Each acquisition that `evidence` returns was reported with that event, core,
  lock and site, and together they add up to the warning's hazard. The priority and the level are
  the real ones. That the level is below the priority is checked on every call.
- **The table of chains** never takes one chain for another, and remembers no more than its limit.
  Adding a chain keeps what it's told under an id that wasn't in use, and changes no other chain.
  (With a limit of 0, all get one id, by which nothing can be found.) Each core's ids mean the same
  chains after the table forgets or grows, and a chain's marks leave out no check that's still due.
  The search for a new chain's slot can't hang.

Those proofs are about calls that return, and were run for the types of site that this project uses:
Int, u32 and Text.

Only tested:
- That calls return, and don't panic or hang. That includes `evidence` finding a path, and a level
  below the priority, for every warning, and the table always having a vacant slot.
- The words of `explain`.
- That all of a warning's evidence had happened by its event, is the first of its kind, has the
  highest priority and lowest level seen by then, takes the shortest path and never changes, and the
  order of one event's warnings. These are compared with a plain validator (tests/plain.tests), as
  is which held lock a nesting names when several would do.
- That a chain which was added is found again. The speed rests on that, and no warning does. (One
  that finds all 63 of its slots taken isn't remembered, and is checked each time.)
- The speed, even when chains collide, the memory, and the demo's warnings and deadlocks.

The tests also compare the warnings with a second slow search, which shares no code with the claims
(tests/history.tests), and run two thousand random firmwares, half of them with priorities, on
simulated cores whose locks really block. None of those deadlocks without a warning. They make no
tries.

Indexes and counts are checked at run time.
