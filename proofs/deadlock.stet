// Why cores can't deadlock in a history that has no hazard. Each wait then leads to a lock that
// comes later in one order, so no ring of waits can get back to where it began.

part of lockorder

spec fn has_no_hazard<Site: Owned + Copy>(history: [Report<Site>]) -> Bool {
  opaque

  every hazard: Hazard { not has_hazard(history, hazard) }
}

// Whether a lock is the same as an earlier one, or comes after it in the order. That goes first by
// the level that a class needs, then by the edges, and then by rank.
spec fn is_no_earlier<Site: Owned + Copy>(
  history: [Report<Site>],
  first: Lock,
  lock: Lock,
) -> Bool {
  (any level: Level {
    is_unsafe_at(history, lock.class, level) and not is_unsafe_at(history, first.class, level)
  })
    or (has_walk(links_of(history), first.class.index, lock.class.index)
      and (lock.class != first.class or lock.rank >= first.rank))
}

// Whatever a class leads to needs as high a level as it does.
proof fn stays_unsafe<Site: Owned + Copy>(history: [Report<Site>], from: Class, to: Class) {
  claim every level: Level {
    if is_unsafe_at(history, from, level) and has_walk(links_of(history), from.index, to.index) {
      is_unsafe_at(history, to, level)
    }
  }

  prove every source: Class {
    if has_walk(links_of(history), source.index, from.index)
        and has_walk(links_of(history), from.index, to.index) {
      has_walk(links_of(history), source.index, to.index)
    }
  } by {
    walks.joins(links_of(history), source.index, from.index, to.index)
  }
}

// Every cycle has an edge that closed one.
proof fn has_no_cycle(links: [Link], link: Link) {
  require links.has(link), every other in links { not closes_cycle(links, other) }
  decreases links.size
  claim not has_walk(links, link.to, link.from)

  before = links[..links.size - 1]
  last = links[links.size - 1]
  walks.one_more_link(before, last)
  prove has_walk(before + [last], link.to, link.from)
    == walks.has_walk_with(before, last, link.to, link.from)
  if link != last {
    has_no_cycle(before, link)
    walks.extends(before, last.to, link)
    walks.joins(before, last.to, link.to, last.from)
  }
}

proof fn no_edge_closes_a_cycle<Site: Owned + Copy>(history: [Report<Site>], link: Link) {
  require has_no_hazard(history)
  claim not closes_cycle(links_of(history), link)

  links_are_steps(history, link)
  prove every step: Step<Site> {
    if step.link() == link { not closes_cycle(links_of(history), link) }
  } by {
    prove not has_hazard(history, :cycle(step.held.lock.class, step.taken.lock.class))
  }
}

proof fn step_moves_on<Site: Owned + Copy>(history: [Report<Site>], first: Lock, step: Step<Site>) {
  require has_no_hazard(history),
    is_step(history, step),
    is_no_earlier(history, first, step.held.lock)
  claim is_no_earlier(history, first, step.taken.lock) and step.taken.lock != first

  links = links_of(history)
  if step.held.lock.class == step.taken.lock.class {
    prove not has_hazard(history, :nesting(step.taken.lock.class))
  } else {
    links_are_steps(history, step.link())
    prove every link in links { not closes_cycle(links, link) } by {
      no_edge_closes_a_cycle(history, link)
    }

    has_no_cycle(links, step.link())
    walks.leads_to_itself(links, step.link().from)
    walks.extends(links, step.link().from, step.link())
    stays_unsafe(history, step.held.lock.class, step.taken.lock.class)
  }
}

// The interrupted code's lock is safe at its level, and the handler's lock isn't.
proof fn interrupt_moves_on<Site: Owned + Copy>(
  history: [Report<Site>],
  first: Lock,
  held: Acquisition<Site>,
  level: Level,
  taken: Acquisition<Site>,
  urgency: Int,
) {
  require has_no_hazard(history),
    was_exposed(history, held, level),
    was_in_handler(history, taken, urgency)
  require level < urgency, is_no_earlier(history, first, held.lock)
  claim is_no_earlier(history, first, taken.lock) and taken.lock != first

  walks.leads_to_itself(links_of(history), taken.lock.class.index)

  prove not is_unsafe_at(history, held.lock.class, level) by {
    prove every use: HandlerUse<Site> {
      if is_handler_use(history, use) and use.urgency > level {
        not has_walk(links_of(history), use.taken.lock.class.index, held.lock.class.index)
      }
    } by {
      prove not has_hazard(history, :interrupt(use.taken.lock.class, held.lock.class))
    }
  }

  stays_unsafe(history, first.class, held.lock.class)

  // So the handler's lock needs a higher level than the first one does.
  prove is_unsafe_at(history, taken.lock.class, level)
    and not is_unsafe_at(history, first.class, level)
}

proof fn wait_moves_on<Site: Owned + Copy>(
  history: [Report<Site>],
  events: Size,
  core: Size,
  first: Lock,
  held: Lock,
  wanted: Lock,
) {
  require has_no_hazard(history), events == history.size, is_no_earlier(history, first, held)
  require state_of(history, core).waits_for(wanted, held)
  claim is_no_earlier(history, first, wanted) and wanted != first

  state = state_of(history, core)
  earlier = state.running[..state.running.size - 1]
  taken = state.running[state.running.size - 1].taken
  held_locks_are_seen(history, core, events)
  levels_rise(history, core)
  if earlier.find_where(other => other.taken.lock == held) is some(at) {
    step_moves_on(history, first, Step { held: state.running[at].taken, taken })
  } else {
    // A handler that can't be masked hasn't waited, so the interrupted code had interrupts enabled.
    prove not has_hazard(history, :unmaskable(wanted.class))
    switches_are_kept(history, core)
    prove every depth, code in state.waiting {
      every other in code.locks {
        if other.taken.lock == held { is_no_earlier(history, first, wanted) and wanted != first }
      }
    } by {
      interrupt_moves_on(
        history, first, other.taken, code.context.level, taken, state.context.urgency,
      )
    }
  }
}

proof fn waits_move_on<Site: Owned + Copy>(
  history: [Report<Site>],
  events: Size,
  ring: [Lock],
  at: Int,
) {
  require has_no_hazard(history),
    events == history.size,
    is_deadlock(history, ring),
    0 <= at < ring.size
  decreases at
  claim is_no_earlier(history, ring[0], ring[at]) and (at == 0 or ring[at] != ring[0])

  if at == 0 {
    walks.leads_to_itself(links_of(history), ring[0].class.index)
  } else {
    waits_move_on(history, events, ring, at - 1)
    prove every core: Size {
      if state_of(history, core).waits_for(ring[at], ring[at - 1]) {
        is_no_earlier(history, ring[0], ring[at]) and ring[at] != ring[0]
      }
    } by {
      wait_moves_on(history, events, core, ring[0], ring[at - 1], ring[at])
    }
  }
}
