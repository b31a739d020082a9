# Notes

## Open questions
- Does `chains_checked` have to stay the same from one version to the next? I took it as a measure
  of work, and not as an answer. One event now remembers at most 64 of the chains that tries and
  early releases have made, so the count can differ once some code holds over 64 locks. Remembering
  them all would take 4 to 4.7 s for 2 million events with 256 held, too near the 5 s allowed.

## Rules that must always hold
1. **No hazard is missed.** If a slow search of all that I've reported would find a hazard,
   priorities, tries and handlers that can't be masked included, I'm warned, by the very event that
   completes it.
2. **No warning is made up.** I'm warned only of what that search would find, and only once.
3. **Remembering chains changes only the speed.** I get the same warnings however many chains are
   remembered or forgotten.
4. **I can check every warning.** It's backed by acquisitions that I really reported, and they add
   up to the hazard that it names.
5. **My cores never deadlock unwarned** on locks that I reported, however handlers preempt each
   other, and even in a handler that can't be masked.
6. **An event that's impossible for its core is refused, and spoils nothing.** The validator is left
   as it was.
7. **It keeps up.** Millions of events over several hundred classes pass in seconds, with or
   without priorities or tries. With hundreds of locks held and released oldest first, 2 million
   take under 5 s.
8. **Safe levels agree with the warnings.** A class is named as the held one in an interrupt warning
   exactly when it has been held, with interrupts enabled, below its safe level.
9. **A try is never blamed for waiting.** Firmware that goes against its lock order only by tries
   gets no cycle or nesting warning. A handler's try doesn't count as its taking that class, for
   warnings or for safe levels.
10. **A lock that I got by a try is held like any other.** It can be the held lock in any warning,
    with the evidence and words of an ordinary acquisition.
11. **A name means one class,** however often and whenever I add it.
12. **A handler that can't be masked may only try locks.** Each class that it waits for gets one
    warning, and nothing makes that class safe, or any that it leads to.

## Other rules
- A cycle is warned of once for each new edge that closes one, and is shown by its shortest path at
  that time. An interrupt hazard is warned of once for each pair of classes, and a nesting once for
  each class.
- Hazards are judged by class alone. A cycle is warned of even if one core made all of it, or an
  outer lock keeps its parts from overlapping, or its two ends are different locks of one class.
- A nesting's evidence gives the latest held lock of the class whose rank is no lower than the one
  being taken. After a try, that needn't be the latest of its class, or the highest.
- A try of a lock that the same code already holds is accepted with no warning. The lock is then
  held twice, and each release lets go of the later one.
- A handler's locks aren't ordered after those of the code that it interrupted. A clash between
  them shows as an interrupt hazard.
- If a wait in a handler that can't be masked also completes other hazards, their warnings come
  first. An interrupt warning treats that handler just as one with no priority, so its evidence is
  whichever of the two took the class first.
- A handler can be interrupted whenever it has interrupts enabled, by any interrupt that its level
  doesn't mask. The locks that it then holds count as held with interrupts enabled, at its level.
- A handler's priority is the one that it arrived with, whatever level it sets, and whichever
  handler it interrupted. One with no priority counts as more urgent than 255.
- The level and the interrupt switch never change each other. Setting the level is an event even if
  the level stays as it was.
- An interrupt warning's evidence is as of its event: the first acquisition of the handler's class
  at the highest priority seen for it, and the first time that the other class was held with
  interrupts enabled at its lowest level.
- A handler has to release all its own locks, and can release no others. An interrupt that arrives
  while interrupts are disabled is refused, unless it can't be masked.
- Disabling and enabling interrupts don't nest, and repeating either is allowed.
- An unknown core is refused as that, whatever else is wrong. After that come a priority or level
  out of range, interrupts being disabled, and the level masking the interrupt, in that order.
  Releasing a lock of an unknown class is refused as not held.
- Events are numbered from 1, across all cores. A refused event gets no number, and nor does asking
  for a safe level.
