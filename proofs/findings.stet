// Why the findings are exactly what the history shows.

part of lockorder

// Whether the history shows a core taking the last of these locks inside each of the others.
spec fn has_just_taken<Site: Owned + Copy>(
  history: [Report<Site>],
  core: Size,
  locks: [Held<Site>],
) -> Bool {
  locks.last() is some(taken) and every at in 0..locks.size - 1 {
    is_step(history, Step { held: locks[at].acquisition(core), taken: taken.acquisition(core) })
  }
}

// Whether the history shows the last lock in a handler, and exposed, wherever a filter says so.
spec fn last_is_seen<Site: Owned + Copy>(
  history: [Report<Site>],
  core: Size,
  locks: [Held<Site>],
  filter: chains.Filter,
) -> Bool {
  locks.last() is some(taken)
    and (filter & new_to_handlers == 0 or is_handler_use(history, taken.acquisition(core)))
    and (filter & unexposed == 0
      or is_exposure(history, Exposure { held: taken.acquisition(core), event: taken.event }))
}

proof fn acquisition_is_seen<Site: Owned + Copy>(
  history: [Report<Site>],
  core: Size,
  event: Event<Site>,
  state: Core<Site>,
) {
  spec longer = history + [Report { core, event }]
  spec locks = state.held[state.base..]

  require state.follows(core, longer), event is :acquire(taken) and taken.event == longer.size

  claim has_just_taken(longer, core, locks) and last_is_seen(longer, core, locks, state.filter)

  one_more_event(history, Report { core, event })
  unfold state.follows(core, longer)
  if event is :acquire(taken) {
    running = state_of(history, core).running
    prove identical(acquisitions(locks, core), running + [taken])
    prove identical(acquisitions(locks, core)[locks.size - 1], taken)
    prove every at in 0..locks.size - 1 { identical(locks[at].acquisition(core), running[at]) }
  }
}

proof fn enabling_is_seen<Site: Owned + Copy>(
  history: [Report<Site>],
  core: Size,
  state: Core<Site>,
  event: Size,
) {
  spec longer = history + [Report<Site> { core, event: :enable }]

  require state.follows(core, longer), event == longer.size

  claim every held in state.held[state.base..] {
    is_exposure(longer, Exposure { held: held.acquisition(core), event })
  }

  one_more_event(history, Report<Site> { core, event: :enable })
  running_are_exposed(history, Report<Site> { core, event: :enable }, event)
  unfold state.follows(core, longer)
}
