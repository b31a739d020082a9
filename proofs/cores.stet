// Why each core's held locks, handlers, level and interrupt switch are those that its events add up
// to.

part of lockorder

spec fn Held.hold(self, core: Size) -> Hold<Site> {
  Hold { taken: @acquisition(core), is_try: @is_try }
}

spec fn holds<Site: Owned + Copy>(locks: [Held<Site>], core: Size) -> [Hold<Site>] {
  claim result.size == locks.size
  claim every at, held in locks { identical(result[at], held.hold(core)) }

  locks.map(held => held.hold(core))
}

spec fn Mode.context(self) -> Context {
  Context {
    urgency: @code.urgency(),
    first_level: @first_level,
    level: @level,
    is_unmaskable: @is_unmaskable(),
  }
}

// The event that starts this kind of handler. A task is never admitted, so its answer isn't used.
spec fn Code.arrival<Site: Owned + Copy>(self) -> Event<Site> {
  match self {
    :handler(priority) => :enter(Int(priority))
    :task | :handler_without_priority => :enter(none)
    :unmaskable_handler => :enter_unmaskable
  }
}

spec fn Core.admits(self, handler: Code) -> Bool {
  handler == :unmaskable_handler or (@mode.interrupts_enabled and handler.urgency() > @mode.level)
}

// Splits the locks of a core's interrupted code among the pieces that hold them.
spec fn waiting_locks<Site: Owned + Copy>(
  locks: [Hold<Site>],
  interrupted: [Interrupted],
) -> [Waiting<Site>] {
  opaque

  claim result.size == interrupted.size

  last = interrupted.last() else return []
  base = min(last.base, locks.size)
  waiting_locks(locks[..base], interrupted[..interrupted.size - 1]) + [
    Waiting {
      locks: locks[base..],
      context: last.mode.context(),
      is_enabled: last.mode.interrupts_enabled,
    },
  ]
}

spec fn Core.state(self, core: Size) -> CoreState<Site> {
  CoreState {
    running: holds(@held[@base..], core),
    context: @mode.context(),
    waiting: waiting_locks(holds(@held[..@base], core), @interrupted),
    is_enabled: @mode.interrupts_enabled,
  }
}

spec fn Core.is_after(self, earlier: Core<Site>, core: Size, event: Event<Site>) -> Bool {
  opaque

  identical(@state(core), earlier.state(core).after(event))
}

// Whether a core has done just what an event says, and kept its ids right in any table.
spec fn Core.goes_through(self, earlier: Core<Site>, event: Event<Site>) -> Bool {
  (every core: Size { @is_after(earlier, core, event) }) and every table: Chains {
    if earlier.has_right_ids(table) { @has_right_ids(table) }
  }
}

spec fn follow<Site: Owned + Copy>(cores: [Core<Site>], history: [Report<Site>]) -> Bool {
  every core, state in cores { state.follows(core, history) }
}

spec fn Core.follows(self, core: Size, history: [Report<Site>]) -> Bool {
  opaque

  identical(@state(core), state_of(history, core))
}

proof fn one_core_moves<Site: Owned + Copy>(
  before: [Core<Site>],
  after: [Core<Site>],
  history: [Report<Site>],
  core: Size,
  event: Event<Site>,
) {
  spec longer = history + [Report { core, event }]

  require follow(before, history), core < before.size, after.size == before.size
  require every other, state in before { other == core or identical(after[other], state) }
  require after[core].is_after(before[core], core, event)

  claim follow(after, longer)
}

spec fn Held.is_same_lock(self, other: Held<Site>) -> Bool {
  identical(self, Held { ..other, parent: @parent })
}

spec fn Interrupted.is_same_code(self, other: Interrupted) -> Bool {
  @base == other.base and @mode == other.mode
}

// Whether two cores differ only in their ids.
spec fn Core.has_same_locks(self, other: Core<Site>) -> Bool {
  @base == other.base
    and @mode == other.mode
    and @held.size == other.held.size
    and @interrupted.size == other.interrupted.size
    and (every at, held in @held { held.is_same_lock(other.held[at]) })
    and (every depth, waiting in @interrupted { waiting.is_same_code(other.interrupted[depth]) })
}

spec fn have_same_locks<Site: Owned + Copy>(cores: [Core<Site>], others: [Core<Site>]) -> Bool {
  cores.size == others.size and every core, state in cores { state.has_same_locks(others[core]) }
}

proof fn waiting_locks_ignore_ids<Site: Owned + Copy>(
  locks: [Hold<Site>],
  a: [Interrupted],
  b: [Interrupted],
) {
  require a.size == b.size, every depth, waiting in a { waiting.is_same_code(b[depth]) }
  decreases a.size
  claim identical(waiting_locks(locks, a), waiting_locks(locks, b))

  if a.last() is some(last) {
    waiting_locks_ignore_ids(locks[..min(last.base, locks.size)], a[..a.size - 1], b[..b.size - 1])
  }
}

proof fn state_ignores_ids<Site: Owned + Copy>(
  a: Core<Site>,
  b: Core<Site>,
  core: Size,
  history: [Report<Site>],
) {
  about a.has_same_locks(b), b.follows(core, history)
  claim if a.has_same_locks(b) and b.follows(core, history) { a.follows(core, history) }

  if a.has_same_locks(b) {
    waiting_locks_ignore_ids(holds(a.held[..a.base], core), a.interrupted, b.interrupted)
  }
}

// Whether a lock has been taken out of a core's list, and those after it have moved up.
spec fn Core.is_without(self, before: Core<Site>, at: Size) -> Bool {
  before.base <= at < before.held.size
    and @held.size == before.held.size - 1
    and (@base, @mode, @interrupted) == (before.base, before.mode, before.interrupted)
    and identical(@held[..at], before.held[..at])
    and @id_before(at) == before.id_before(at)
    and every later in at..@held.size {
      @held[later].is_same_lock(before.held[later + 1])
        and before.held[later + 1].lock() != before.held[at].lock()
        and @id_before(later + 1) == chains.unknown
    }
}

proof fn lock_is_released<Site: Owned + Copy>(before: Core<Site>, after: Core<Site>, at: Size) {
  require after.is_without(before, at)
  claim after.goes_through(before, :release(before.held[at].lock()))

  prove every table: Chains {
    if before.has_right_ids(table) { after.has_right_ids(table) }
  } by {
    ids_lose_lock(before, after, at, table)
  }
}

// Whether a core has just begun a handler, or is about to leave one, with other code waiting.
spec fn Core.has_interrupted(self, outside: Core<Site>) -> Bool {
  identical(@held, outside.held)
    and @base == @held.size
    and @interrupted
      == outside.interrupted
        + [Interrupted { base: outside.base, chain: outside.chain, mode: outside.mode }]
}

// Entering a handler and leaving it undo each other.
proof fn code_waits<Site: Owned + Copy>(outside: Core<Site>, inside: Core<Site>) {
  spec priority = Priority.of(inside.mode.code.urgency())
  spec level = priority else outside.mode.level

  require inside.has_interrupted(outside)

  claim outside.goes_through(inside, :exit)
  claim if outside.admits(inside.mode.code)
      and inside.chain == chains.empty
      and inside.mode.first_level == level
      and inside.mode.level == level
      and inside.mode.interrupts_enabled == (priority is not none) {
    inside.goes_through(outside, inside.mode.code.arrival())
  }

  prove every table: Chains {
    (if inside.has_right_ids(table) { outside.has_right_ids(table) })
      and (if outside.has_right_ids(table) and inside.chain == chains.empty {
        inside.has_right_ids(table)
      })
  }
}
