# Notes

## Rules that must always hold
1. **I'm warned of exactly what a slow search would find.** If a search of all that I've reported
   would find a hazard, I'm warned once, by the very event that completes it, and I'm warned of
   nothing else. That holds however many chains are remembered or forgotten.
2. **I can check every warning.** It's backed by acquisitions that I really reported, and they add
   up to the hazard that it names.
3. **My cores never deadlock unwarned** on locks that I reported, however handlers preempt each
   other, and even in a handler that can't be masked.
4. **An event that's impossible for its core is refused, and spoils nothing.** The validator is left
   as it was.
5. **It keeps up.** Millions of events over several hundred classes pass in seconds, with or
   without priorities or tries. With hundreds of locks held and released oldest first, 2 million
   take under 5 s.
6. **Safe levels agree with the warnings.** A class is named as the held one in an interrupt warning
   exactly when it has been held, with interrupts enabled, below its safe level.
7. **A try is never blamed for waiting, but its lock is held like any other.** Firmware that goes
   against its lock order only by tries gets no cycle or nesting warning. A handler's try doesn't
   count as its taking that class, for warnings or for safe levels. The lock can be the held one in
   any warning, with the evidence and words of an ordinary acquisition.
8. **A name means one class,** however often and whenever I add it.
9. **A handler that can't be masked may only try locks.** Each class that it waits for gets one
   warning, and nothing makes that class safe, or any that it leads to.

## Other rules
- A nesting's evidence gives the latest held lock of the class whose rank is no lower than the one
  being taken. After a try, that needn't be the latest of its class, or the highest.
- An interrupt warning's evidence is as of its event: the first acquisition of the handler's class
  at the highest priority seen for it, and the first time that the other class was held with
  interrupts enabled at its lowest level. A handler that can't be masked ties with one that has no
  priority, so the evidence is whichever of the two took the class first.
- If a wait in a handler that can't be masked also completes other hazards, their warnings come
  first.
- A lock that's tried by the code that holds it is then held twice, with no warning, and each
  release lets go of the later one.
- A handler's locks aren't ordered after those of the code that it interrupted. A clash between
  them shows as an interrupt hazard.
- The locks that a handler holds while it has interrupts enabled count as held with interrupts
  enabled, at its level.
- A handler's priority is the one that it arrived with, whatever level it sets, and whichever
  handler it interrupted.
- Setting the level never disables or enables interrupts, and doing those never changes the level.
  Each of the three is an event even if it changes nothing.
- An unknown core is refused as that, whatever else is wrong. After that come a priority or level
  out of range, interrupts being disabled, and the level masking the interrupt, in that order.
  Releasing a lock of an unknown class is refused as not held.
- A refused event gets no number, and nor does asking for a safe level.
