# Reviews

## 2027-01-07, after try-locks
**No bug found.**

### What I tried
- A separate program that adds the package, with a record as its site. It builds and releases, and
  README's example prints what README shows.
- 5,000 random runs, of 4.4 million events in all, against a model that I wrote from README.md and
  NOTES.md. They mixed tries, early releases, nested handlers, levels, impossible events, classes
  added midway, the largest and smallest ranks, 1 to 200 cores, and limits on chains from 0 to
  2^32 - 1. Every refusal and safe level matched, as did the words of all 1.3 million warnings.
  I didn't compare the order of one event's warnings.
- Speed, at 5 million events a run. Random firmware with tries took 0.4 to 1.2 s, with 600 or 3,000
  classes and up to 100,000 cores. Tangled firmware of 600 classes took 0.6 s, and explaining its
  717,182 warnings 1.8 s.
- The demo with 100 other seeds. Correct firmware was never warned, and each mistake got one
  warning. In 596 of 600 runs a deadlock followed within 10,000 swings.

### For the owner to decide
README.md or NOTES.md names each of these, so none counts as a bug. Each could hurt a user.
1. **A lock that's released on another core stays held.** Core 0 takes motor, and core 1's release
   of it is refused. Core 0 later takes pump alone, and core 1 takes pump and then motor. That gets
   a cycle warning, though motor was free when core 0 took pump. If the caller carries on past such
   refusals, the run also slows: 100,000 hand-overs took 9 s, and 200,000 took 40 s.
2. **Locks belong to cores, and not to tasks.** One task holds motor and is switched out, and
   another on that core asks for motor. With a mutex that's fine, but it gets a nesting warning.
   A class gets only one of those, so a real nesting of motor is then never reported.
3. **A try that can't have succeeded is accepted in silence.** Core 0 takes motor and then reports a
   try of motor. So does a handler whose interrupted code holds it, or a second core. None is
   refused or warned of. A caller that reports failed tries by mistake isn't told, and is left with
   locks that seem to be held.
4. **A class from another validator is taken for a local one.** Give one validator's first class,
   radio, to another that holds its own first class, motor. It's accepted, and the warning says that
   "locks of class motor are nested".
5. **Hazards are judged by class, so safe firmware can be warned.** One core that takes barrier[1],
   motor and barrier[2] gets a cycle warning. So do two opposite orders that are both inside one
   outer lock. There's no way to mark either as safe.
6. **Thousands of held locks are slow.** Taking 4,096 locks of one class by rising rank, with
   interrupts disabled and enabled around each, took 8 s for 5 million events. With 64 it took
   0.2 s. README gives this cost for releases and tries, but not for enabling interrupts.
