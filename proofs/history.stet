// What follows from the definitions in history.stet alone.

part of lockorder

// Unfolds each definition for the latest event.
proof fn one_more_event<Site: Owned + Copy>(history: [Report<Site>], last: Report<Site>) {
  spec longer = history + [last]
  spec before = state_of(history, last.core)
  spec after = before.after(last.event)

  claim identical(state_of(longer, last.core), after)
  claim every step: Step<Site> {
    is_step(longer, step)
      == (is_step(history, step)
        or (identical(last.event, :acquire(step.taken)) and is_among(step.held, before.running)))
  }

  claim every use: HandlerUse<Site> {
    is_handler_use(longer, use)
      == (is_handler_use(history, use)
        or (identical(last.event, :acquire(use.taken))
          and before.waiting.size > 0
          and before.context.urgency == use.urgency))
  }

  claim every taken: Acquisition<Site> {
    is_unmaskable_wait(longer, taken)
      == (is_unmaskable_wait(history, taken)
        or (identical(last.event, :acquire(taken)) and before.context.is_unmaskable))
  }

  claim every exposure: Exposure<Site> {
    is_exposure(longer, exposure)
      == (is_exposure(history, exposure)
        or (exposure.event == longer.size
          and after.is_enabled
          and after.context.level == exposure.level
          and is_among(exposure.held, after.running)))
  }

  claim links_of(longer)
    == if last.event is :acquire(taken) {
      with_links(links_of(history), classes_of(before.running), taken.lock.class.index)
    } else {
      links_of(history)
    }
}

proof fn links_are_added(links: [Link], held: [u32], taken: u32) {
  decreases held.size
  claim every link: Link {
    with_links(links, held, taken).has(link)
      == (links.has(link)
        or (link.to == taken and link.from != taken and any class in held { class == link.from }))
  }

  claim if has_links(links, held, taken) { with_links(links, held, taken) == links }

  if held.size > 0 { links_are_added(links, held[..held.size - 1], taken) }
}

spec fn has_links(links: [Link], held: [u32], taken: u32) -> Bool {
  every class in held { class == taken or links.has(Link { from: class, to: taken }) }
}

// Whether the history shows each lock being taken inside those before it, and in a handler or with
// interrupts enabled if it's said to be. Of a try it shows only the last.
spec fn has_seen<Site: Owned + Copy>(
  history: [Report<Site>],
  locks: [Hold<Site>],
  context: Context,
  is_in_handler: Bool,
  is_enabled: Bool,
) -> Bool {
  opaque

  every at, hold in locks {
    taken = hold.taken
    (hold.is_try
        or every earlier in 0..at { is_step(history, Step { held: locks[earlier].taken, taken }) })
      and (hold.is_try or not is_in_handler or was_in_handler(history, taken, context.urgency))
      and (hold.is_try or not context.is_unmaskable or is_unmaskable_wait(history, taken))
      and (not is_enabled or was_exposed(history, taken, context.level))
  }
}

spec fn was_in_handler<Site: Owned + Copy>(
  history: [Report<Site>],
  taken: Acquisition<Site>,
  urgency: Int,
) -> Bool {
  Urgency.of(urgency) is some(number)
    and is_handler_use(history, HandlerUse { taken, urgency: number })
}

spec fn was_exposed<Site: Owned + Copy>(
  history: [Report<Site>],
  held: Acquisition<Site>,
  level: Int,
) -> Bool {
  any exposure: Exposure<Site> {
    is_exposure(history, exposure) and identical(exposure.held, held) and exposure.level == level
  }
}

spec fn CoreState.is_seen_in(self, history: [Report<Site>]) -> Bool {
  has_seen(history, @running, @context, @waiting.size > 0, @is_enabled)
    and every depth, code in @waiting {
      has_seen(history, code.locks, code.context, depth > 0, code.is_enabled)
    }
}

spec fn Context.is_in_range(self) -> Bool {
  0 <= @first_level <= @level <= 255 and 0 <= @urgency <= no_priority
}

// Whether this code is more urgent than some that's waiting, and can't fall below its level.
spec fn Context.outranks(self, waiting: Context) -> Bool {
  waiting.level < @urgency and waiting.level <= @first_level
}

spec fn CoreState.has_rising_levels(self) -> Bool {
  @context.is_in_range() and every depth, code in @waiting {
    code.context.is_in_range()
      and @context.outranks(code.context)
      and every outer in 0..depth { code.context.outranks(@waiting[outer].context) }
  }
}

// A handler outranks all the code that's waiting for it, however they preempted each other.
proof fn levels_rise<Site: Owned + Copy>(history: [Report<Site>], core: Int) {
  decreases history.size
  claim state_of(history, core).has_rising_levels()

  if history.size > 0 { levels_rise(history[..history.size - 1], core) }
}

// Whether code that can't be masked is a handler of the top urgency with interrupts disabled.
spec fn Context.fits(self, is_in_handler: Bool, is_enabled: Bool) -> Bool {
  if @is_unmaskable { is_in_handler and @urgency == no_priority and not is_enabled }
}

spec fn CoreState.keeps_to_switches(self) -> Bool {
  @context.fits(@waiting.size > 0, @is_enabled) and every depth, code in @waiting {
    code.context.fits(depth > 0, code.is_enabled)
      and (code.is_enabled or @context.is_unmaskable)
      and every outer in 0..depth { @waiting[outer].is_enabled or code.context.is_unmaskable }
  }
}

// Only handlers that can't be masked ever run above code that has interrupts disabled.
proof fn switches_are_kept<Site: Owned + Copy>(history: [Report<Site>], core: Int) {
  decreases history.size
  claim state_of(history, core).keeps_to_switches()

  if history.size > 0 { switches_are_kept(history[..history.size - 1], core) }
}

proof fn unmaskable_waits_are_uses<Site: Owned + Copy>(history: [Report<Site>]) {
  decreases history.size
  claim every taken: Acquisition<Site> {
    if is_unmaskable_wait(history, taken) { was_in_handler(history, taken, no_priority) }
  }

  if history.last() is some(last) {
    unmaskable_waits_are_uses(history[..history.size - 1])
    switches_are_kept(history[..history.size - 1], last.core)
  }
}

proof fn never_safe_is_unsafe<Site: Owned + Copy>(history: [Report<Site>], class: Class) {
  claim every level: Level {
    if is_never_safe(history, class) { is_unsafe_at(history, class, level) }
  }

  unmaskable_waits_are_uses(history)
}

// The locks of running code are exposed by any event that leaves its interrupts enabled.
proof fn running_are_exposed<Site: Owned + Copy>(
  history: [Report<Site>],
  last: Report<Site>,
  event: Size,
) {
  spec after = state_of(history, last.core).after(last.event)

  require event == history.size + 1, after.context.is_in_range()

  claim every held in after.running {
    if after.is_enabled {
      is_exposure(history + [last], Exposure {
        held: held.taken,
        event,
        level: after.context.level,
      })
    }
  }
}

proof fn running_are_seen<Site: Owned + Copy>(
  history: [Report<Site>],
  last: Report<Site>,
  event: Size,
) {
  spec longer = history + [last]
  spec before = state_of(history, last.core)
  spec after = before.after(last.event)

  require before.is_seen_in(longer), event == history.size + 1

  claim has_seen(longer, after.running, after.context, after.waiting.size > 0, after.is_enabled)

  levels_rise(history, last.core)
  running_are_exposed(history, last, event)
}

// Whatever a core holds, the history already shows its steps, uses in handlers and exposures.
proof fn held_locks_are_seen<Site: Owned + Copy>(history: [Report<Site>], core: Int, events: Size) {
  require events == history.size
  decreases events
  claim state_of(history, core).is_seen_in(history)

  if history.last() is some(last) {
    earlier = history[..events - 1]
    held_locks_are_seen(earlier, core, events - 1)

    if last.core == core { running_are_seen(earlier, last, events) }
  }
}

proof fn hazards_are_unsafe_exposures<Site: Owned + Copy>(history: [Report<Site>], class: Class) {
  claim (any source: Class { has_hazard(history, :interrupt(source, class)) })
    == any exposure: Exposure<Site> {
      is_exposure(history, exposure)
        and exposure.held.lock.class == class
        and is_unsafe_at(history, class, exposure.level)
    }
}
