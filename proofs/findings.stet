// Why the findings are exactly what the history shows.

part of lockorder

// Whether the history shows a core taking the last of these locks inside each of the others.
spec fn has_just_taken<Site: Owned + Copy>(
  history: [Report<Site>],
  core: Size,
  locks: [Held<Site>],
) -> Bool {
  locks.last() is some(taken) and every at in 0..locks.size - 1 {
    is_step(history, Step { held: locks[at].acquisition(core), taken: taken.acquisition(core) })
  }
}

// Whether the history shows the last lock being taken in this mode.
spec fn last_is_seen<Site: Owned + Copy>(
  history: [Report<Site>],
  core: Size,
  locks: [Held<Site>],
  mode: Mode,
) -> Bool {
  locks.last() is some(taken)
    and (mode.code is :task or is_handler_use(history, HandlerUse {
      taken: taken.acquisition(core),
      urgency: mode.code.urgency(),
    }))
    and (not mode.interrupts_enabled or is_exposure(history, Exposure {
      held: taken.acquisition(core),
      event: taken.event,
      level: mode.level,
    }))
    and (not mode.is_unmaskable() or is_unmaskable_wait(history, taken.acquisition(core)))
}

proof fn acquisition_is_seen<Site: Owned + Copy>(
  history: [Report<Site>],
  core: Size,
  event: Event<Site>,
  state: Core<Site>,
) {
  spec longer = history + [Report { core, event }]
  spec locks = state.held[state.base..]

  require state.follows(core, longer), event is :acquire(taken) and taken.event == longer.size

  claim has_just_taken(longer, core, locks) and last_is_seen(longer, core, locks, state.mode)
}

// The part of the findings that decides which hazards there are.
spec data Known<Site: Owned + Copy> {
  links: List<Link>,
  misnested: Map<Class, Step<Site>>,
  unmaskable_waits: Map<Class, Acquisition<Site>>,
  highest_urgencies: List<Urgency>,
  lowest_levels: List<Urgency>,
}

spec fn Known.highest_urgency(self, index: Int) -> Int { @highest_urgencies.get(index) else 0 }

spec fn Known.lowest_level(self, index: Int) -> Int { @lowest_levels.get(index) else top_urgency }

spec fn Findings.known(self) -> Known<Site> {
  Known {
    links: @order.links,
    misnested: @misnested,
    unmaskable_waits: @unmaskable_waits,
    highest_urgencies: @highest_urgencies,
    lowest_levels: @lowest_levels,
  }
}

spec fn Known.shows(self, hazard: Hazard) -> Bool {
  match hazard {
    :cycle(held, taken) => closes_cycle(@links, Link { from: held.index, to: taken.index })
    :nesting(class) => @misnested.has(class)
    :interrupt(in_handler, exposed) => @highest_urgency(in_handler.index)
        > @lowest_level(exposed.index)
      and has_walk(@links, in_handler.index, exposed.index)
    :unmaskable(class) => @unmaskable_waits.has(class)
  }
}

// Whether there's one warning for each hazard that this shows, and no others.
spec fn Known.is_warned_of(self, warnings: [Warning]) -> Bool {
  opaque

  every hazard: Hazard { times_warned(warnings, hazard) == Int(@shows(hazard)) }
}

// Whether the warnings have kept up with the findings, and the new ones are of this event.
spec fn Findings.has_warned(
  self,
  earlier: Findings<Site>,
  warnings: [Warning],
  before: [Warning],
  event: Size,
) -> Bool {
  are_added_by(warnings, before, event)
    and if earlier.known().is_warned_of(before) { @known().is_warned_of(warnings) }
}

// Whether there's one new warning for each interrupt hazard that passes a test, and no others.
spec fn adds_interrupts(
  warnings: [Warning],
  before: [Warning],
  event: Size,
  is_new: fn(Class, Class) -> Bool,
) -> Bool {
  are_added_by(warnings, before, event) and every hazard: Hazard {
    added = Int(hazard is :interrupt(from, to) and is_new(from, to))
    times_warned(warnings, hazard) == times_warned(before, hazard) + added
  }
}

proof fn closes_cycle_once(links: [Link], last: Link) {
  claim every link: Link {
    closes_cycle(links + [last], link)
      == (closes_cycle(links, link) or (link == last and has_walk(links, link.to, link.from)))
  }
}

// A set's list has each number once.
proof fn rises_throughout(numbers: [Size]) {
  require every at in 1..numbers.size { numbers[at - 1] < numbers[at] }
  claim every at, number in numbers { not numbers[..at].has(number) }
}

spec fn is_new_walk(links: [Link], link: Link, from: Int, to: Int) -> Bool {
  walks.has_walk_with(links, link, from, to) and not has_walk(links, from, to)
}

// A new edge takes a node nowhere new if the node already led to its end, and so takes no node
// anywhere new if it's only a shortcut.
proof fn shortcuts_add_no_walks(links: [Link], link: Link) {
  claim every from: Int {
    every to: Int {
      if has_walk(links, from, link.to) or has_walk(links, link.from, link.to) {
        not is_new_walk(links, link, from, to)
      }
    }
  } by {
    walks.joins(links, from, link.from, link.to)
  }
}
