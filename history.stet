// Says what a list of reported events means, in the plainest way. Only claims use this.

part of lockorder

spec type Event<Site: Owned + Copy> =
  | acquire(Acquisition<Site>)
  | acquire_by_try(Acquisition<Site>)
  | release(Lock)
  | disable
  | enable
  | set_level(Int)
  | enter(priority: Int?)
  | enter_unmaskable
  | exit

spec data Report<Site: Owned + Copy> { core: Int, event: Event<Site> }

// A handler with no priority counts as having this one, which no level masks. It's kept apart from
// the code's `top_urgency`, so that a slip in either would fail the proofs.
const no_priority = 256

// What a piece of code is, and the level that it has. Code that isn't a handler has an urgency of
// 0, and a handler has its priority.
spec data Context {
  urgency: Int = 0,
  first_level: Int = 0,
  level: Int = 0,
  is_unmaskable: Bool = false,
}

// A lock that some code holds, and whether it got it by a try.
spec data Hold<Site: Owned + Copy> { taken: Acquisition<Site>, is_try: Bool }

// Code that's waiting for a handler to return.
spec data Waiting<Site: Owned + Copy> {
  locks: List<Hold<Site>>,
  context: Context,
  is_enabled: Bool,
}

// The locks and context of the code that's running on a core, and the code that it has interrupted.
// Locks are in the order that they were taken.
spec data CoreState<Site: Owned + Copy> {
  running: List<Hold<Site>> = [],
  context: Context = Context {},
  waiting: List<Waiting<Site>> = [],
  is_enabled: Bool = true,
}

spec fn CoreState.allows(self, event: Event<Site>) -> Bool {
  match event {
    :acquire(_) | :acquire_by_try(_) | :disable | :enable | :enter_unmaskable => true
    :release(lock) => any held in @running { held.taken.lock == lock }
    :set_level(level) => 0 <= level <= 255
    :enter(none) => @is_enabled
    :enter(some(priority)) => @is_enabled and 1 <= priority <= 255 and priority > @context.level
    :exit => @waiting.size > 0 and @running.is_empty()
  }
}

spec fn CoreState.after(self, event: Event<Site>) -> CoreState<Site> {
  if not @allows(event) { return self }
  match event {
    :acquire(taken) => CoreState { ..self, running: @running + [Hold { taken, is_try: false }] }
    :acquire_by_try(taken) => CoreState {
      ..self,
      running: @running + [Hold { taken, is_try: true }],
    }
    :release(lock) => {
      at = @running.find_last_where(held => held.taken.lock == lock) else return self
      CoreState { ..self, running: @running.without(at) }
    }
    :disable => CoreState { ..self, is_enabled: false }
    :enable => if @context.is_unmaskable { self } else { CoreState { ..self, is_enabled: true } }
    :set_level(level) => CoreState {
      ..self,
      context: Context { ..@context, level: max(level, @context.first_level) },
    }
    :enter(priority) => {
      level = priority else @context.level
      CoreState {
        running: [],
        context: Context { urgency: priority else no_priority, first_level: level, level },
        waiting: @waiting
          + [Waiting { locks: @running, context: @context, is_enabled: @is_enabled }],
        is_enabled: priority is not none,
      }
    }
    :enter_unmaskable => CoreState {
      running: [],
      context: Context {
        urgency: no_priority,
        first_level: @context.level,
        level: @context.level,
        is_unmaskable: true,
      },
      waiting: @waiting + [Waiting { locks: @running, context: @context, is_enabled: @is_enabled }],
      is_enabled: false,
    }
    :exit => CoreState {
      running: @waiting[@waiting.size - 1].locks,
      context: @waiting[@waiting.size - 1].context,
      waiting: @waiting[..@waiting.size - 1],
      is_enabled: @waiting[@waiting.size - 1].is_enabled,
    }
  }
}

spec fn state_of<Site: Owned + Copy>(history: [Report<Site>], core: Int) -> CoreState<Site> {
  opaque

  last = history.last() else return CoreState {}
  before = state_of(history[..history.size - 1], core)
  if last.core == core { before.after(last.event) } else { before }
}

spec fn is_among<Site: Owned + Copy>(held: Acquisition<Site>, locks: [Hold<Site>]) -> Bool {
  any other in locks { identical(other.taken, held) }
}

// Whether some code really took the step's second lock while it held the first. Only the first may
// have been tried.
spec fn is_step<Site: Owned + Copy>(history: [Report<Site>], step: Step<Site>) -> Bool {
  opaque

  last = history.last() else return false
  before = history[..history.size - 1]
  is_step(before, step)
    or (identical(last.event, :acquire(step.taken))
      and is_among(step.held, state_of(before, last.core).running))
}

// Whether a handler of this urgency really took this lock, and not by a try.
spec fn is_handler_use<Site: Owned + Copy>(history: [Report<Site>], use: HandlerUse<Site>) -> Bool {
  opaque

  last = history.last() else return false
  before = history[..history.size - 1]
  state = state_of(before, last.core)
  is_handler_use(before, use)
    or (identical(last.event, :acquire(use.taken))
      and state.waiting.size > 0
      and state.context.urgency == use.urgency)
}

// Whether a handler that can't be masked really took this lock, and not by a try.
spec fn is_unmaskable_wait<Site: Owned + Copy>(
  history: [Report<Site>],
  taken: Acquisition<Site>,
) -> Bool {
  opaque

  last = history.last() else return false
  before = history[..history.size - 1]
  is_unmaskable_wait(before, taken)
    or (identical(last.event, :acquire(taken))
      and state_of(before, last.core).context.is_unmaskable)
}

// Whether the event really left its core holding this lock with interrupts enabled at this level.
spec fn is_exposure<Site: Owned + Copy>(history: [Report<Site>], exposure: Exposure<Site>) -> Bool {
  opaque

  last = history.last() else return false
  state = state_of(history, last.core)
  is_exposure(history[..history.size - 1], exposure)
    or (exposure.event == history.size
      and state.is_enabled
      and state.context.level == exposure.level
      and is_among(exposure.held, state.running))
}

spec fn Step.link(self) -> Link {
  Link { from: @held.lock.class.index, to: @taken.lock.class.index }
}

spec fn Step.is_misnested(self) -> Bool {
  @held.lock.class == @taken.lock.class and @held.lock.rank >= @taken.lock.rank
}

// An edge for each step from one class to another, in the order that they were first seen.
spec fn links_of<Site: Owned + Copy>(history: [Report<Site>]) -> [Link] {
  opaque

  last = history.last() else return []
  before = history[..history.size - 1]
  :acquire(taken) = last.event else return links_of(before)
  with_links(
    links_of(before),
    classes_of(state_of(before, last.core).running),
    taken.lock.class.index,
  )
}

spec fn classes_of<Site: Owned + Copy>(locks: [Hold<Site>]) -> [u32] {
  claim result.size == locks.size
  claim every at, held in locks { result[at] == held.taken.lock.class.index }

  locks.map(held => u32(held.taken.lock.class.index))
}

// Adds an edge to a class from each other one that's held, unless it's there already.
spec fn with_links(links: [Link], held: [u32], taken: u32) -> [Link] {
  opaque

  last = held.last() else return links
  before = with_links(links, held[..held.size - 1], taken)
  link = Link { from: last, to: taken }
  if last == taken or before.has(link) { before } else { before + [link] }
}

// Whether an edge is in the list, and those before it already led from its end to its start.
spec fn closes_cycle(links: [Link], link: Link) -> Bool {
  opaque

  claim if result { links.has(link) }

  last = links.last() else return false
  before = links[..links.size - 1]
  closes_cycle(before, link) or (last == link and has_walk(before, link.to, link.from))
}

// The slow search of a whole history.
spec fn has_hazard<Site: Owned + Copy>(history: [Report<Site>], hazard: Hazard) -> Bool {
  match hazard {
    :cycle(held, taken) =>
      closes_cycle(links_of(history), Link { from: held.index, to: taken.index })
    :nesting(class) => any step: Step<Site> {
      is_step(history, step) and step.is_misnested() and step.taken.lock.class == class
    }
    :interrupt(in_handler, exposed) => has_walk(links_of(history), in_handler.index, exposed.index)
      and any use: HandlerUse<Site> {
        is_handler_use(history, use)
          and use.taken.lock.class == in_handler
          and is_held_below(history, exposed, use.urgency)
      }
    :unmaskable(class) => any taken: Acquisition<Site> {
      is_unmaskable_wait(history, taken) and taken.lock.class == class
    }
  }
}

// Whether a class was ever held with interrupts enabled at a level below this one.
spec fn is_held_below<Site: Owned + Copy>(
  history: [Report<Site>],
  class: Class,
  level: Int,
) -> Bool {
  any exposure: Exposure<Site> {
    is_exposure(history, exposure) and exposure.held.lock.class == class and exposure.level < level
  }
}

// Whether a handler that this level doesn't mask has taken the class, or one that leads to it.
spec fn is_unsafe_at<Site: Owned + Copy>(
  history: [Report<Site>],
  class: Class,
  level: Int,
) -> Bool {
  opaque

  any use: HandlerUse<Site> {
    is_handler_use(history, use)
      and use.urgency > level
      and has_walk(links_of(history), use.taken.lock.class.index, class.index)
  }
}

// Whether a handler that can't be masked has waited for the class, or for one that leads to it.
spec fn is_never_safe<Site: Owned + Copy>(history: [Report<Site>], class: Class) -> Bool {
  any taken: Acquisition<Site> {
    is_unmaskable_wait(history, taken)
      and has_walk(links_of(history), taken.lock.class.index, class.index)
  }
}

// The search's edges are exactly those of the history's steps between different classes.
internal proof fn links_are_steps<Site: Owned + Copy>(history: [Report<Site>], link: Link) {
  decreases history.size
  claim links_of(history).has(link) == any step: Step<Site> {
    is_step(history, step) and step.link() == link and link.from != link.to
  }

  if history.last() is some(last) {
    before = history[..history.size - 1]
    links_are_steps(before, link)
    if last.event is :acquire(taken) {
      running = state_of(before, last.core).running
      links_are_added(links_of(before), classes_of(running), taken.lock.class.index)
      prove every held in running { is_step(history, Step { held: held.taken, taken }) }
    }
  }
}

// Whether a core's latest acquisition is of one lock, and it holds another, perhaps in code that
// it has interrupted. If that acquisition is still waiting, the other lock can't be released. A
// try never waits.
spec fn CoreState.waits_for(self, wanted: Lock, held: Lock) -> Bool {
  @running.last() is some(last)
    and last.taken.lock == wanted
    and not last.is_try
    and ((any other in @running[..@running.size - 1] { other.taken.lock == held })
      or any code in @waiting {
        any other in code.locks { other.taken.lock == held }
      })
}

// Whether each lock is held by a core that waits for the next, and the last is the first again.
spec fn is_deadlock<Site: Owned + Copy>(history: [Report<Site>], ring: [Lock]) -> Bool {
  ring.size > 1 and ring[0] == ring[ring.size - 1] and every at in 1..ring.size {
    any core: Size { state_of(history, core).waits_for(ring[at], ring[at - 1]) }
  }
}

// Gives each class a place, by its index. The locks of one class go by rising rank.
spec data LockOrder { places: List<Int> }

spec fn LockOrder.place(self, index: Int) -> Int { @places.get(index) else 0 }

spec fn LockOrder.puts_before(self, first: Lock, second: Lock) -> Bool {
  @place(first.class.index) < @place(second.class.index)
    or (first.class == second.class and first.rank < second.rank)
}

// Whether code only ever waited for a lock that comes after all that it held. It may try any.
spec fn waits_in_order<Site: Owned + Copy>(history: [Report<Site>], order: LockOrder) -> Bool {
  last = history.last() else return true
  before = history[..history.size - 1]
  waits_in_order(before, order)
    and if last.event is :acquire(taken) {
      every held in state_of(before, last.core).running {
        order.puts_before(held.taken.lock, taken.lock)
      }
    }
}

spec fn times_warned(warnings: [Warning], hazard: Hazard) -> Int {
  opaque

  claim result >= 0

  warnings.count(warning => warning.hazard == hazard)
}

// Whether the earlier warnings are all still there, and any new ones are of this event.
spec fn are_added_by(warnings: [Warning], before: [Warning], event: Size) -> Bool {
  before.is_prefix_of(warnings)
    and every at in before.size..warnings.size { warnings[at].event == event }
}
