# Reviews

## 2027-01-07, after try-locks
**No bug found.**

### What I tried
- A separate program that adds the package, with a record as its site. It builds and releases, and
  README's example prints what README shows.
- 5,000 random runs, of 4.4 million events in all, against a model that I wrote from README.md and
  NOTES.md. They mixed tries, early releases, nested handlers, levels, impossible events, classes
  added midway, the largest and smallest ranks, 1 to 200 cores, and limits on chains from 0 to
  2^32 - 1. Every refusal and safe level matched, as did the words of all 1.3 million warnings.
  I didn't compare the order of one event's warnings.
- Speed, at 5 million events a run. Random firmware with tries took 0.4 to 1.2 s, with 600 or 3,000
  classes and up to 100,000 cores. Tangled firmware of 600 classes took 0.6 s, and explaining its
  717,182 warnings 1.8 s.
- The demo with 100 other seeds. Correct firmware was never warned, and each mistake got one
  warning. In 596 of 600 runs a deadlock followed within 10,000 swings.

### For the owner to decide
README.md or NOTES.md names each of these, so none counts as a bug. Each could hurt a user.
1. **A lock that's released on another core stays held.** Core 0 takes motor, and core 1's release
   of it is refused. Core 0 later takes pump alone, and core 1 takes pump and then motor. That gets
   a cycle warning, though motor was free when core 0 took pump. If the caller carries on past such
   refusals, the run also slows: 100,000 hand-overs took 9 s, and 200,000 took 40 s.
2. **Locks belong to cores, and not to tasks.** One task holds motor and is switched out, and
   another on that core asks for motor. With a mutex that's fine, but it gets a nesting warning.
   A class gets only one of those, so a real nesting of motor is then never reported.
3. **A try that can't have succeeded is accepted in silence.** Core 0 takes motor and then reports a
   try of motor. So does a handler whose interrupted code holds it, or a second core. None is
   refused or warned of. A caller that reports failed tries by mistake isn't told, and is left with
   locks that seem to be held.
4. **A class from another validator is taken for a local one.** Give one validator's first class,
   radio, to another that holds its own first class, motor. It's accepted, and the warning says that
   "locks of class motor are nested".
5. **Hazards are judged by class, so safe firmware can be warned.** One core that takes barrier[1],
   motor and barrier[2] gets a cycle warning. So do two opposite orders that are both inside one
   outer lock. There's no way to mark either as safe.
6. **Thousands of held locks are slow.** Taking 4,096 locks of one class by rising rank, with
   interrupts disabled and enabled around each, took 8 s for 5 million events. With 64 it took
   0.2 s. README gives this cost for releases and tries, but not for enabling interrupts.

## 2027-01-07, a second look
**No bug found.** I looked at what's only tested, and at what the review above left out.

### What I tried
- Every possible run of up to 7 events on one core, with three locks of two classes: 64 million
  runs, each under three limits on chains. Also 1,000 random runs, of 24 million events, with up to
  3,000 cores and 80 held locks, each under five limits. Nothing panicked. The warnings' words and
  order were the same under every limit, and later events never changed them. This compares the
  validator with itself, and not with a model.
- The ticket's "today's answers, words and speed", against a build from before tries. The demo's
  output and three benchmarks' answers are the same, and their times are within about a tenth.
- A run of 8.6 billion events, whose evidence had the right numbers.
- A separate program with seven other types of site, from an empty record to an array of 4 KB. It
  and the demo print the same when they're built for JavaScript.
- Five awkward shapes of order. With 600 classes, each was learned in about 0.1 s or less, and its
  90,000 to 180,000 warnings were explained in 3 s or less. With 3,000 classes, the slowest took
  18 s to learn. Evenly spaced classes didn't upset the table of chains.
- The demo's options at their edges.

### For the owner to decide
These go on from the list above. README.md, NOTES.md or a function's comment names each rule, so
none counts as a bug.

7. **Adding a name twice hides a deadlock.** Two drivers each call `add_class("motor")` for the same
   lock. One takes motor and then pump, and the other takes pump and then motor. There's no warning
   and no refusal. Only the comment on `add_class` says that each call makes a new class. README
   doesn't, and there's no way to look a class up by its name.
8. **A harmless first warning hides a real one.** Boot code takes motor before any handler is set
   up, with interrupts enabled. A handler of priority 3 later takes motor, and the warning blames
   the boot code. A task then takes motor at level 0, which can really deadlock, and its site is
   never shown. Likewise, of two routines that take pump and then motor against the order, only the
   first is shown. An owner who dismisses a warning dismisses all the later ones like it.
9. **An interrupt that can't be masked can't be reported.** A watchdog's handler takes motor, which
   tasks hold only with interrupts disabled. That can really deadlock, but there's no warning, and
   `safe_level` says that disabling interrupts is enough. The only sign is a refusal, if the
   watchdog happens to fire while they're disabled.
10. **A lock can't be handed from a handler to a task.** A handler of priority 3 takes motor and
    returns, which is refused. If the caller carries on, that core stays in the handler. Its task
    then takes pump, as core 1 does, which gets two false warnings and a safe level of 3 for pump.
    Its next interrupt of priority 3 is refused as masked.
11. **Nested critical sections get a false warning if each call is reported.** A task disables
    interrupts and takes motor, which a handler also takes. A helper then saves, disables and
    restores them. If the restore is reported as `enable_interrupts`, motor counts as held with
    interrupts enabled. README's table doesn't say to report only the outermost one.
12. **Releasing oldest first costs more than README says, if other locks are taken meanwhile.**
    README gives 0.15 s for 2 million events with 64 held. Going hand over hand up 600 classes, and
    skipping a tenth of them at random, those took 0.3 s with 16 held, 2.5 s with 64 and 12 s with
    256. Holding about 540, and taking a log's lock before each release, took 15 s oldest first and
    0.5 s newest first.
