// Why no nesting, use in a handler, unmaskable wait or exposure is missed, even where a check is
// skipped.

part of lockorder

spec fn Known.covers(self, history: [Report<Site>]) -> Bool {
  opaque

  (every step: Step<Site> {
    if is_step(history, step) and step.is_misnested() { @misnested.has(step.taken.lock.class) }
  })
    and (every use: HandlerUse<Site> {
      if is_handler_use(history, use) {
        @highest_urgency(use.taken.lock.class.index) >= use.urgency
      }
    })
    and (every taken: Acquisition<Site> {
      if is_unmaskable_wait(history, taken) { @unmaskable_waits.has(taken.lock.class) }
    })
    and (every exposure: Exposure<Site> {
      if is_exposure(history, exposure) {
        @lowest_level(exposure.held.lock.class.index) <= exposure.level
      }
    })
}

// Whether one of the locks outranks no earlier one of its class, or else that has been noted.
spec fn is_rank_checked<Site: Owned + Copy>(
  misnested: Map<Class, Step<Site>>,
  locks: [Held<Site>],
  at: Int,
) -> Bool {
  locks.get(at) is some(taken)
    and (misnested.has(taken.class) or every earlier in 0..at {
      locks[earlier].class != taken.class or locks[earlier].rank < taken.rank
    })
}

spec fn are_earlier_ranks_checked<Site: Owned + Copy>(
  misnested: Map<Class, Step<Site>>,
  locks: [Held<Site>],
) -> Bool {
  every at in 0..locks.size - 1 { locks[at].is_try or is_rank_checked(misnested, locks, at) }
}

// Whether the last of the locks has had every check that applies in a mode.
spec fn Known.has_judged(self, locks: [Held<Site>], mode: Mode) -> Bool {
  opaque

  taken = locks.last() else return false
  is_rank_checked(@misnested, locks, locks.size - 1)
    and (mode.code is :task or @highest_urgency(taken.class.index) >= mode.code.urgency())
    and (not mode.interrupts_enabled or @lowest_level(taken.class.index) <= mode.level)
    and (not mode.is_unmaskable() or @unmaskable_waits.has(taken.class))
}

// It's enough to make the checks that are both marked and in the filter, and the one with no mark.
proof fn due_checks_are_enough<Site: Owned + Copy>(
  known: Known<Site>,
  later: Known<Site>,
  locks: [Held<Site>],
  marks: chains.Marks,
  mode: Mode,
) {
  spec due = marks & mode.filter
  spec last = locks.size - 1

  require known.has_checked(chain_of(locks), marks), known.is_within(later), locks.size > 0
  require marks & unchecked == 0
  require due & repeats_class == 0 or is_rank_checked(later.misnested, locks, last)
  require due & new_to_handlers == 0
    or later.highest_urgency(locks[last].class.index) >= mode.code.urgency()
  require due & unexposed == 0 or later.lowest_level(locks[last].class.index) <= mode.level
  require not mode.is_unmaskable() or later.unmaskable_waits.has(locks[last].class)

  claim later.has_judged(locks, mode)
}

// The checks on a core's other locks were made as those were taken.
proof fn held_locks_are_covered<Site: Owned + Copy>(
  known: Known<Site>,
  history: [Report<Site>],
  core: Size,
  events: Size,
) {
  spec state = state_of(history, core)

  require known.covers(history), events == history.size

  claim every at, hold in state.running {
    hold.is_try or known.misnested.has(hold.taken.lock.class) or every earlier in 0..at {
      not Step { held: state.running[earlier].taken, taken: hold.taken }.is_misnested()
    }
  }

  claim every held in state.running {
    not state.is_enabled or known.lowest_level(held.taken.lock.class.index) <= state.context.level
  }

  claim if state.waiting.last() is some(code) and code.is_enabled {
    every held in code.locks {
      known.lowest_level(held.taken.lock.class.index) <= code.context.level
    }
  }

  held_locks_are_seen(history, core, events)
}

// The running code's locks, just after it has taken one.
proof fn locks_after_taking<Site: Owned + Copy>(
  history: [Report<Site>],
  core: Size,
  taken: Acquisition<Site>,
  state: Core<Site>,
) {
  spec before = state_of(history, core)
  spec locks = state.held[state.base..]

  require state.follows(core, history + [Report { core, event: :acquire(taken) }])

  claim locks.size == before.running.size + 1 and locks[locks.size - 1].lock() == taken.lock
  claim every at, held in before.running { locks[at].lock() == held.taken.lock }
  claim (state.mode.code is not :task) == (before.waiting.size > 0)
  claim state.mode.interrupts_enabled == before.is_enabled
  claim state.mode.context() == before.context
}

proof fn earlier_ranks_are_checked<Site: Owned + Copy>(
  known: Known<Site>,
  history: [Report<Site>],
  core: Size,
  taken: Acquisition<Site>,
  state: Core<Site>,
) {
  require known.covers(history), taken.event == history.size + 1
  require state.follows(core, history + [Report { core, event: :acquire(taken) }])
  claim are_earlier_ranks_checked(known.misnested, state.held[state.base..])

  held_locks_are_covered(known, history, core, taken.event - 1)
}

proof fn acquisition_is_covered<Site: Owned + Copy>(
  known: Known<Site>,
  later: Known<Site>,
  history: [Report<Site>],
  core: Size,
  taken: Acquisition<Site>,
  state: Core<Site>,
) {
  spec last = Report<Site> { core, event: :acquire(taken) }

  require known.covers(history), known.is_within(later), taken.event == history.size + 1
  require state.follows(core, history + [last]),
    later.has_judged(state.held[state.base..], state.mode)

  claim later.covers(history + [last])

  held_locks_are_covered(known, history, core, taken.event - 1)
  locks_after_taking(history, core, taken, state)
}

// A try adds no step and no use in a handler, and can expose only its own lock.
proof fn try_is_covered<Site: Owned + Copy>(
  known: Known<Site>,
  later: Known<Site>,
  history: [Report<Site>],
  core: Size,
  taken: Acquisition<Site>,
) {
  spec before = state_of(history, core)

  require known.covers(history), known.is_within(later), taken.event == history.size + 1
  require if before.is_enabled {
    later.lowest_level(taken.lock.class.index) <= before.context.level
  }

  claim later.covers(history + [Report { core, event: :acquire_by_try(taken) }])

  held_locks_are_covered(known, history, core, taken.event - 1)
}

// Only taking a lock, enabling interrupts and setting a level can add to the findings.
proof fn nothing_is_new<Site: Owned + Copy>(
  known: Known<Site>,
  history: [Report<Site>],
  core: Size,
  event: Event<Site>,
  events: Size,
) {
  require known.covers(history),
    events == history.size,
    event is :release(_) | :disable | :enter(_) | :enter_unmaskable | :exit
  claim known.covers(history + [Report { core, event }])

  held_locks_are_covered(known, history, core, events)
}

proof fn unmasking_is_covered<Site: Owned + Copy>(
  known: Known<Site>,
  later: Known<Site>,
  history: [Report<Site>],
  core: Size,
  unmasking: Event<Site>,
  state: Core<Site>,
) {
  spec last = Report { core, event: unmasking }

  require known.covers(history), known.is_within(later), state.follows(core, history + [last])
  require unmasking is :enable | :set_level(_)
  require if state.mode.interrupts_enabled {
    every held in state.held[state.base..] {
      later.lowest_level(held.class.index) <= state.mode.level
    }
  }

  claim later.covers(history + [last])
}

// A chain that a core may skip has nothing left to check.
proof fn skipping_is_safe<Site: Owned + Copy>(
  known: Known<Site>,
  history: [Report<Site>],
  core: Size,
  taken: Acquisition<Site>,
  state: Core<Site>,
  marks: chains.Marks,
) {
  spec last = Report<Site> { core, event: :acquire(taken) }
  spec earlier = classes_of(state_of(history, core).running)

  require known.covers(history), known.links == links_of(history), taken.event == history.size + 1
  require state.follows(core, history + [last]), state.mode.may_skip(marks)
  require known.has_checked(earlier + [taken.lock.class.index], marks)

  claim known.covers(history + [last]) and known.links == links_of(history + [last])

  locks = state.held[state.base..]
  due_checks_are_enough(known, known, locks, marks, state.mode)
  acquisition_is_covered(known, known, history, core, taken, state)
  checked_chain_adds_no_edge(known, earlier, taken.lock.class.index, marks)
}

proof fn findings_show_the_hazards<Site: Owned + Copy>(findings: Findings<Site>, hazard: Hazard) {
  require findings.known().covers(findings.history),
    findings.order.links == links_of(findings.history)
  claim findings.known().shows(hazard) == has_hazard(findings.history, hazard)
}

// Whether a class whose highest urgency is above a level leads to this one.
spec fn Known.reaches(self, class: Class, level: Int) -> Bool {
  any source: Class {
    @highest_urgency(source.index) > level and has_walk(@links, source.index, class.index)
  }
}
