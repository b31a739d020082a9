// What follows from the definitions in history.stet alone.

part of lockorder

// Unfolds each definition for the latest event.
proof fn one_more_event<Site: Owned + Copy>(history: [Report<Site>], last: Report<Site>) {
  spec longer = history + [last]
  spec before = state_of(history, last.core)
  spec after = before.after(last.event)

  claim identical(state_of(longer, last.core), after)
  claim every step: Step<Site> {
    is_step(longer, step)
      == (is_step(history, step)
        or (identical(last.event, :acquire(step.taken)) and is_among(step.held, before.running)))
  }

  claim every taken: Acquisition<Site> {
    is_handler_use(longer, taken)
      == (is_handler_use(history, taken)
        or (identical(last.event, :acquire(taken)) and before.waiting.size > 0))
  }

  claim every exposure: Exposure<Site> {
    is_exposure(longer, exposure)
      == (is_exposure(history, exposure)
        or (exposure.event == longer.size
          and after.is_enabled
          and is_among(exposure.held, after.running)))
  }

  claim links_of(longer)
    == if last.event is :acquire(taken) {
      with_links(links_of(history), classes_of(before.running), taken.lock.class.index)
    } else {
      links_of(history)
    }
}

proof fn links_are_added(links: [Link], held: [u32], taken: u32) {
  decreases held.size
  claim every link: Link {
    with_links(links, held, taken).has(link)
      == (links.has(link)
        or (link.to == taken and link.from != taken and any class in held { class == link.from }))
  }

  claim if has_links(links, held, taken) { with_links(links, held, taken) == links }

  if held.size > 0 { links_are_added(links, held[..held.size - 1], taken) }
}

spec fn has_links(links: [Link], held: [u32], taken: u32) -> Bool {
  every class in held { class == taken or links.has(Link { from: class, to: taken }) }
}

// Whether the history shows each lock being taken inside those before it, and in a handler or with
// interrupts enabled if it's said to be.
spec fn has_seen<Site: Owned + Copy>(
  history: [Report<Site>],
  locks: [Acquisition<Site>],
  is_in_handler: Bool,
  is_enabled: Bool,
) -> Bool {
  opaque

  every at, taken in locks {
    (every earlier in 0..at { is_step(history, Step { held: locks[earlier], taken }) })
      and (not is_in_handler or is_handler_use(history, taken))
      and (not is_enabled or was_exposed(history, taken))
  }
}

spec fn was_exposed<Site: Owned + Copy>(history: [Report<Site>], held: Acquisition<Site>) -> Bool {
  any exposure: Exposure<Site> {
    is_exposure(history, exposure) and identical(exposure.held, held)
  }
}

spec fn CoreState.is_seen_in(self, history: [Report<Site>]) -> Bool {
  has_seen(history, @running, @waiting.size > 0, @is_enabled)
    and every depth, code in @waiting { has_seen(history, code.locks, depth > 0, true) }
}

// The locks of running code are exposed by any event that leaves its interrupts enabled.
proof fn running_are_exposed<Site: Owned + Copy>(
  history: [Report<Site>],
  last: Report<Site>,
  event: Size,
) {
  spec after = state_of(history, last.core).after(last.event)

  require event == history.size + 1

  claim every held in after.running {
    if after.is_enabled { is_exposure(history + [last], Exposure { held, event }) }
  }
}

proof fn running_are_seen<Site: Owned + Copy>(
  history: [Report<Site>],
  last: Report<Site>,
  event: Size,
) {
  spec longer = history + [last]
  spec before = state_of(history, last.core)
  spec after = before.after(last.event)

  require before.is_seen_in(longer), event == history.size + 1

  claim has_seen(longer, after.running, after.waiting.size > 0, after.is_enabled)

  running_are_exposed(history, last, event)
}

// Whatever a core holds, the history already shows its steps, uses in handlers and exposures.
proof fn held_locks_are_seen<Site: Owned + Copy>(history: [Report<Site>], core: Int, events: Size) {
  require events == history.size
  decreases events
  claim state_of(history, core).is_seen_in(history)

  if history.last() is some(last) {
    earlier = history[..events - 1]
    held_locks_are_seen(earlier, core, events - 1)

    if last.core == core { running_are_seen(earlier, last, events) }
  }
}
