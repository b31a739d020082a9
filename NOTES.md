# Notes

## Open questions
- **Are all interrupts alike?** SPEC.md speaks only of interrupts being enabled or not, so a core
  has one switch for all of them. Firmware that masks by priority should report "disabled" only when
  every handler that takes a lock is masked, and may then get warnings that its priorities rule out.
  A handler that another can preempt has to report "enabled" as it starts, or a clash between the
  two is missed. The alternative is to report priorities.
- **Are there try-locks or shared locks?** SPEC.md names neither, so every acquisition is taken to
  be exclusive and able to wait.
- **Can a task be switched out while it holds a lock?** SPEC.md speaks only of cores, so locks belong
  to a core. The next task's locks would count as taken inside the first one's, which can give false
  warnings, and a release on another core is refused. The alternative is an event for a switch.
- **Should a class from another validator always be refused?** A class is only a number, so it's
  taken for this validator's class of that number, if there is one, and warnings then name the wrong
  lock. Another validator's warning may be explained wrongly, or panic. The alternative is an id for
  each validator, from the caller or a random source, which every lock would carry.
- **Should it notice two cores holding one lock?** An acquisition is reported before its wait, and
  only each core's own events have to be in order, so it accepts that. The alternative is to report
  when each wait ends, in one order for all cores.

## Rules that must always hold
1. **No hazard is missed.** If a slow search of all that I've reported would find a hazard, I'm
   warned, by the very event that completes it.
2. **No warning is made up.** I'm warned only of what that search would find, and only once.
3. **Remembering chains changes only the speed.** I get the same warnings however many chains are
   remembered or forgotten.
4. **I can check every warning.** It's backed by acquisitions that I really reported, and they add
   up to the hazard that it names.
5. **My cores never deadlock unwarned** on locks that I reported.
6. **An event that's impossible for its core is refused, and spoils nothing.** The validator is left
   as it was.
7. **It keeps up.** Millions of events over several hundred classes pass in seconds.

## Other rules
- A cycle is warned of once for each new edge that closes one, and is shown by its shortest path at
  that time. An interrupt hazard is warned of once for each pair of classes, and a nesting once for
  each class.
- Hazards are judged by class alone. A cycle is warned of even if one core made all of it, or an
  outer lock keeps its parts from overlapping, or its two ends are different locks of one class.
- A handler's locks aren't ordered after those of the code that it interrupted. A clash between
  them shows as an interrupt hazard.
- A handler may enable interrupts, and be interrupted. The locks that it then holds count as held
  with interrupts enabled.
- A handler has to release all its own locks, and can release no others. An interrupt that arrives
  while interrupts are disabled is refused.
- Disabling and enabling interrupts don't nest, and repeating either is allowed.
- An unknown core is refused as that, whatever else is wrong. Releasing a lock of an unknown class
  is refused as not held.
- Events are numbered from 1, across all cores. A refused event gets no number.
