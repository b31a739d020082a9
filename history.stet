// Says what a list of reported events means, in the plainest way. Only claims use this.

part of lockorder

spec type Event<Site: Owned + Copy> =
  | acquire(Acquisition<Site>)
  | release(Lock)
  | disable
  | enable
  | enter
  | exit

spec data Report<Site: Owned + Copy> { core: Int, event: Event<Site> }

// The locks of the code that's running on a core, and of each piece of code that's waiting for a
// handler to return. They're in the order that they were taken.
spec data CoreState<Site: Owned + Copy> {
  running: List<Acquisition<Site>> = [],
  waiting: List<List<Acquisition<Site>>> = [],
  is_enabled: Bool = true,
}

spec fn CoreState.allows(self, event: Event<Site>) -> Bool {
  match event {
    :acquire(_) | :disable | :enable => true
    :release(lock) => any held in @running { held.lock == lock }
    :enter => @is_enabled
    :exit => @waiting.size > 0 and @running.is_empty()
  }
}

spec fn CoreState.after(self, event: Event<Site>) -> CoreState<Site> {
  if not @allows(event) { return self }
  match event {
    :acquire(taken) => CoreState { ..self, running: @running + [taken] }
    :release(lock) => {
      at = @running.find_last_where(held => held.lock == lock) else return self
      CoreState { ..self, running: @running.without(at) }
    }
    :disable => CoreState { ..self, is_enabled: false }
    :enable => CoreState { ..self, is_enabled: true }
    :enter => CoreState { running: [], waiting: @waiting + [@running], is_enabled: false }
    :exit => CoreState {
      running: @waiting[@waiting.size - 1],
      waiting: @waiting[..@waiting.size - 1],
      is_enabled: true,
    }
  }
}

spec fn state_of<Site: Owned + Copy>(history: [Report<Site>], core: Int) -> CoreState<Site> {
  opaque

  last = history.last() else return CoreState {}
  before = state_of(history[..history.size - 1], core)
  if last.core == core { before.after(last.event) } else { before }
}
