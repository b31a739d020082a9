// Keeps each core's held locks, handlers, level and interrupt switch. The ids of its chains are
// looked up in core_chains.stet.

part of lockorder

// A lock that a core holds, and the chain of those that the same code took before it.
type Held<Site: Owned + Copy> {
  event: Size,
  rank: Int,
  class: Class,
  parent: chains.Id,
  is_try: Bool,
  site: Site,
}

fn Held.lock(self) -> Lock { Lock { class: @class, rank: @rank } }

fn Held.acquisition(self, core: Size) -> Acquisition<Site> {
  Acquisition { event: @event, core, lock: @lock(), site: @site }
}

// What a core can be running. With an optional handler in place of `task`, each wait would branch
// on whether it's in one, which is hard to predict.
type Code = task | handler(SmallPriority) | handler_without_priority | unmaskable_handler

// A Priority in one byte, since each interrupt copies it.
type SmallPriority = u8 where it >= 1

// Returns none if the priority is out of range.
inline fn maskable_handler(priority: Int?) -> Code? {
  number = priority else return Code.handler_without_priority
  Code.handler(u8(try Priority.of(number)))
}

// One scale for handlers. It's a handler's priority, or the top if it has none, and 0 for other
// code.
type Urgency = u16 where it <= top_urgency

const top_urgency = 256

inline fn Code.urgency(self) -> Urgency {
  match self {
    :task => 0
    :handler(priority) => priority
    :handler_without_priority | :unmaskable_handler => top_urgency
  }
}

// What a piece of code is, and which interrupts it masks. Its level never falls below its first.
type Mode {
  code: Code = :task,
  first_level: u8 = 0,
  level: u8 = 0,
  interrupts_enabled: Bool = true,

  // The marks whose checks apply to this code. It's kept so that `acquire` needn't work it out.
  filter: chains.Filter = filter_for(is_in_handler: false, is_enabled: true),
}
  claim @filter == filter_for(@code is not :task, @interrupts_enabled)

inline fn Mode.of_handler(handler: Code, level: u8, interrupts_enabled: Bool) -> Mode {
  proved require handler != :task

  filter = filter_for(is_in_handler: true, is_enabled: interrupts_enabled)
  Mode { code: handler, first_level: level, level, interrupts_enabled, filter }
}

inline fn Mode.is_unmaskable(self) -> Bool { @code is :unmaskable_handler }

// Code that's waiting for a handler to return.
type Interrupted { base: Size, chain: chains.Id, mode: Mode }

type Core<Site: Owned + Copy> {
  // These are in the order that they were taken. Those before `base` belong to interrupted code.
  held: List<Held<Site>> = [],
  base: Size = 0,

  // The chain of the running code's locks. Releasing a lock puts the later ones in different
  // chains, and those are unknown until they're next needed. So is the chain that a try makes.
  chain: chains.Id = chains.empty,

  mode: Mode = Mode {},
  interrupted: List<Interrupted> = [],
}
  claim @base <= @held.size
  claim (@mode.code is :task) == @interrupted.is_empty()
  claim every depth, waiting in @interrupted {
    waiting.base <= @base
      and (waiting.mode.code is :task) == (depth == 0)
      and every outer in 0..depth { @interrupted[outer].base <= waiting.base }
  }

// The chain is the one that ends with this lock.
inline fn Core.push(
  edit self,
  event: Size,
  lock: Lock,
  take site: Site,
  chain: chains.Id,
  is_try: Bool,
) {
  claim every core: Size {
    taken = Acquisition<Site> { event, core, lock, site }
    @is_after(old self, core, if is_try { :acquire_by_try(taken) } else { :acquire(taken) })
  }

  claim every table: Chains {
    if (old self).has_right_ids(table)
        and (chain == chains.unknown
          or table.stands_for(
            chain,
            (old self).chain_before(old @held.size) + [lock.class.index],
          )) {
      @has_right_ids(table)
    }
  } by {
    lock_is_pushed(old self, self, table)
  }

  @held.push(Held { event, rank: lock.rank, class: lock.class, parent: @chain, is_try, site })
  @chain = chain
}

inline fn Core.switch_interrupts(edit self, is_enabled: Bool) {
  claim @goes_through(old self, if is_enabled { :enable } else { :disable })

  if is_enabled and @mode.is_unmaskable() { return }

  @mode.interrupts_enabled = is_enabled
  @mode.filter = with_switch(@mode.filter, is_enabled)
}

inline fn Core.set_level(edit self, level: Level) {
  claim @goes_through(old self, :set_level(level))

  @mode.level = max(u8(level), @mode.first_level)
}

inline fn Core.release(edit self, lock: Lock) fails Refusal {
  claim every core: Size { succeeds == (old self).state(core).allows(:release(lock)) }
  claim if succeeds { @goes_through(old self, :release(lock)) }
  claim if fails { identical(self, old self) }

  if @held.size <= @base { fail :not_held }

  last = @held[@held.size - 1]
  if last.class == lock.class and last.rank == lock.rank {
    @chain = last.parent
    @held.pop()
    proof lock_is_released(old self, self, @held.size)
  } else {
    @release_early(lock)
  }
}

// Releases a lock that isn't the last that was taken.
fn Core.release_early(edit self, lock: Lock) fails Refusal {
  proved require @base < @held.size, @held[@held.size - 1].lock() != lock
  claim every core: Size { succeeds == (old self).state(core).allows(:release(lock)) }
  claim if succeeds { @goes_through(old self, :release(lock)) }
  claim if fails { identical(self, old self) }

  var at = @held.size - 1
  loop {
    invariant @base <= at < @held.size
      and every later in at..@held.size { @held[later].lock() != lock }

    if at <= @base { fail :not_held }
    at -= 1
    if @held[at].lock() == lock { break }
  }

  var parent = @held[at].parent
  for later in at + 1..@held.size {
    invariant every moved in at..later - 1 {
      @held[moved].is_same_lock((old @held)[moved + 1])
        and @held[moved].parent == if moved == at { (old @held)[at].parent } else { chains.unknown }
    }

    invariant every ahead in later..@held.size { identical(@held[ahead], (old @held)[ahead]) }
    invariant parent == if later == at + 1 { (old @held)[at].parent } else { chains.unknown }

    @held.swap(later - 1, later)
    @held[later - 1].parent = replace(edit parent, chains.unknown)
  }

  @held.pop()
  @chain = chains.unknown
  proof lock_is_released(old self, self, at)
}

inline fn Core.enter_handler(edit self, handler: Code) {
  proved require @admits(handler)
  claim @goes_through(old self, handler.arrival())

  @interrupted.push(Interrupted { base: @base, chain: @chain, mode: @mode })
  @base = @held.size
  @chain = chains.empty
  @mode = if handler is :handler(priority) {
    Mode.of_handler(handler, priority, interrupts_enabled: true)
  } else {
    Mode.of_handler(handler, @mode.level, interrupts_enabled: false)
  }

  proof code_waits(old self, self)
}

inline fn Core.exit_handler(edit self) fails Refusal {
  claim every core: Size { succeeds == (old self).state(core).allows(:exit) }
  claim if succeeds { @goes_through(old self, :exit) }
  claim if fails { identical(self, old self) }

  resumed = @interrupted.last() else fail :not_in_handler
  if @held.size > @base { fail :still_holding }

  @interrupted.pop()
  @base = resumed.base
  @chain = resumed.chain
  @mode = resumed.mode

  // Leaving undoes entering, so the same lemma serves for both.
  proof code_waits(self, old self)
}
