// Keeps each core's held locks, handlers, level and interrupt switch, and the ids of its chains.

part of lockorder

// A lock that a core holds, and the chain of those that the same code took before it.
type Held<Site: Owned + Copy> {
  event: Size,
  rank: Int,
  class: Class,
  parent: chains.Id,
  is_try: Bool,
  site: Site,
}

fn Held.lock(self) -> Lock { Lock { class: @class, rank: @rank } }

fn Held.acquisition(self, core: Size) -> Acquisition<Site> {
  Acquisition { event: @event, core, lock: @lock(), site: @site }
}

// A chain's marks say what may be left to check when it's taken again, since it has only classes.
// Its last class also comes earlier in it, or hadn't yet been in a handler of the top urgency, or
// been exposed at level 0. So a class that only meets priorities or raised levels is checked each
// time.
const repeats_class: chains.Marks = 1 << 29
const new_to_handlers: chains.Marks = 1 << 30
const unexposed: chains.Marks = 1 << 31

// Only a try or an early release has made it, so all of its checks are left, whatever its other
// marks say.
const unchecked: chains.Marks = 1 << 28

// These matter to any code that waits for a lock.
const order_marks: chains.Marks = unchecked | repeats_class

// One scale for handlers. It's a handler's priority, or the top if it has none, and 0 for other
// code.
type Urgency = u16 where it <= top_urgency

const top_urgency = 256

// Returns none if the priority is out of range.
inline fn urgency_of(priority: Int?) -> Urgency? {
  number = priority else return top_urgency
  u16(try Priority.of(number))
}

// How urgent a piece of code is, the level that it started with, and the one that it has now. A
// handler that can't be masked has the top urgency.
type Levels { urgency: Urgency = 0, start: u8 = 0, current: u8 = 0, is_unmaskable: Bool = false }

// Code that's waiting for a handler to return.
type Interrupted { base: Size, chain: chains.Id, filter: chains.Filter, levels: Levels }

type Core<Site: Owned + Copy> {
  // These are in the order that they were taken. Those before `base` belong to interrupted code.
  held: List<Held<Site>> = [],
  base: Size = 0,

  // The chain of the running code's locks. Releasing a lock puts the later ones in different
  // chains, and those are unknown until they're next needed. So is the chain that a try makes.
  chain: chains.Id = chains.empty,

  // Has the marks that matter here, and so says whether interrupts are enabled.
  filter: chains.Filter = chains.filter(order_marks | unexposed),
  levels: Levels = Levels {},
  interrupted: List<Interrupted> = [],
}
  claim @base <= @held.size
  claim @filter == filter_for(@interrupted.size > 0, @filter & unexposed != 0)
  claim every depth, waiting in @interrupted {
    waiting.base <= @base
      and waiting.filter == filter_for(depth > 0, waiting.filter & unexposed != 0)
      and every outer in 0..depth { @interrupted[outer].base <= waiting.base }
  }

spec fn filter_for(is_in_handler: Bool, is_enabled: Bool) -> chains.Filter {
  chains.filter(order_marks)
    | (if is_in_handler { new_to_handlers } else { 0 })
    | (if is_enabled { unexposed } else { 0 })
}

fn Core.interrupts_enabled(self) -> Bool { @filter & unexposed != 0 }

// The chain is the one that ends with this lock.
inline fn Core.push(
  edit self,
  event: Size,
  lock: Lock,
  take site: Site,
  chain: chains.Id,
  is_try: Bool,
) {
  claim every core: Size {
    taken = Acquisition<Site> { event, core, lock, site }
    @is_after(old self, core, if is_try { :acquire_by_try(taken) } else { :acquire(taken) })
  }

  claim every table: Chains {
    if (old self).has_right_ids(table)
        and (chain == chains.unknown
          or table.stands_for(
            chain,
            (old self).chain_before(old @held.size) + [lock.class.index],
          )) {
      @has_right_ids(table)
    }
  } by {
    lock_is_pushed(old self, self, table)
  }

  @held.push(Held { event, rank: lock.rank, class: lock.class, parent: @chain, is_try, site })
  @chain = chain
}

inline fn Core.switch_interrupts(edit self, is_enabled: Bool) {
  claim @goes_through(old self, if is_enabled { :enable } else { :disable })

  if not is_enabled {
    @filter &= ~unexposed
  } else if not @levels.is_unmaskable {
    @filter |= unexposed
  }
}

inline fn Core.set_level(edit self, level: Level) {
  claim @goes_through(old self, :set_level(level))

  @levels.current = max(u8(level), @levels.start)
}

inline fn Core.release(edit self, lock: Lock) fails Refusal {
  claim every core: Size { succeeds == (old self).state(core).allows(:release(lock)) }
  claim if succeeds { @goes_through(old self, :release(lock)) }
  claim if fails { identical(self, old self) }

  if @held.size <= @base { fail :not_held }

  last = @held[@held.size - 1]
  if last.class == lock.class and last.rank == lock.rank {
    @chain = last.parent
    @held.pop()
    proof lock_is_released(old self, self, @held.size)
  } else {
    @release_early(lock)
  }
}

// Releases a lock that isn't the last that was taken.
fn Core.release_early(edit self, lock: Lock) fails Refusal {
  proved require @base < @held.size, @held[@held.size - 1].lock() != lock
  claim every core: Size { succeeds == (old self).state(core).allows(:release(lock)) }
  claim if succeeds { @goes_through(old self, :release(lock)) }
  claim if fails { identical(self, old self) }

  var at = @held.size - 1
  loop {
    invariant @base <= at < @held.size
      and every later in at..@held.size { @held[later].lock() != lock }

    if at <= @base { fail :not_held }
    at -= 1
    if @held[at].lock() == lock { break }
  }

  var parent = @held[at].parent
  for later in at + 1..@held.size {
    invariant every moved in at..later - 1 {
      @held[moved].is_same_lock((old @held)[moved + 1])
        and @held[moved].parent == if moved == at { (old @held)[at].parent } else { chains.unknown }
    }

    invariant every ahead in later..@held.size { identical(@held[ahead], (old @held)[ahead]) }
    invariant parent == if later == at + 1 { (old @held)[at].parent } else { chains.unknown }

    @held.swap(later - 1, later)
    @held[later - 1].parent = replace(edit parent, chains.unknown)
  }

  @held.pop()
  @chain = chains.unknown
  proof lock_is_released(old self, self, at)
}

inline fn Core.enter_handler(edit self, urgency: Urgency, is_unmaskable: Bool) {
  proved require if is_unmaskable { urgency == top_urgency } else { @interrupts_enabled() }
  proved require urgency > @levels.current
  claim @goes_through(
    old self,
    if is_unmaskable { :enter_unmaskable } else { :enter(Priority.of(urgency)) },
  )

  @interrupted.push(Interrupted { base: @base, chain: @chain, filter: @filter, levels: @levels })
  @base = @held.size
  @chain = chains.empty
  if urgency == top_urgency {
    @filter = chains.filter(order_marks | new_to_handlers)
    @levels = Levels { urgency, start: @levels.current, current: @levels.current, is_unmaskable }
  } else {
    @filter = chains.filter(order_marks | new_to_handlers | unexposed)
    @levels = Levels { urgency, start: u8(urgency), current: u8(urgency) }
  }

  proof code_waits(old self, self)
}

inline fn Core.exit_handler(edit self) fails Refusal {
  claim every core: Size { succeeds == (old self).state(core).allows(:exit) }
  claim if succeeds { @goes_through(old self, :exit) }
  claim if fails { identical(self, old self) }

  resumed = @interrupted.last() else fail :not_in_handler
  if @held.size > @base { fail :still_holding }

  @interrupted.pop()
  @base = resumed.base
  @chain = resumed.chain
  @filter = resumed.filter
  @levels = resumed.levels
  proof code_waits(self, old self)
}

// Sets the id of the chain that ends with one of the running code's locks.
inline fn Core.set_chain_after(edit self, at: Size, chain: chains.Id) {
  proved require @base <= at < @held.size, chain != chains.unknown
  claim @has_same_locks(old self) and @id_before(at + 1) == chain
  claim every table: Chains {
    if (old self).has_right_ids(table)
        and table.stands_for(chain, (old self).chain_before(at + 1)) {
      @has_right_ids(table)
    }
  } by {
    id_is_set(old self, self, at + 1, table)
  }

  if at + 1 < @held.size { @held[at + 1].parent = chain } else { @chain = chain }
}

// Remembers the chain that ends with one of a core's locks.
inline fn add_chain<Site: Owned + Copy>(
  edit checked: Chains,
  edit cores: [Core<Site>],
  core: Size,
  at: Size,
  marks: chains.Marks,
) -> chains.Id {
  spec chain = (old cores)[core].chain_before(at + 1)

  proved require have_right_ids(cores, checked), core < cores.size, cores[core].can_extend(at)
  claim have_same_locks(cores, old cores) and have_right_ids(cores, checked)
  claim checked.stands_for(result, chain) and checked.marks_at(result) == chains.kept(marks)
  claim has_been_told(checked, old checked, chain, marks)

  make_room(edit checked, edit cores)

  spec table = checked
  proof id_is_right(cores[core], at, checked)
  id = checked.add(cores[core].held[at].parent, cores[core].held[at].class.index, marks)
  proof ids_stay_right(cores, table, checked)
  id
}

inline fn make_room<Site: Owned + Copy>(edit checked: Chains, edit cores: [Core<Site>]) {
  if checked.is_at_limit() { forget_chains(edit checked, cores) }
  if checked.is_crowded() { grow_chains(edit checked, edit cores) }
}

fn forget_chains<Site: Owned + Copy>(edit checked: Chains, cores: [Core<Site>]) {
  proved require have_right_ids(cores, checked)
  claim have_right_ids(cores, checked) and not checked.is_at_limit()
  claim every id: chains.Id { not checked.remembers(id) }

  if checked.forget_without_freeing() {
    proof ids_stay_right(cores, old checked, checked)
    return
  }

  var in_use = List<chains.Id>()
  for core, state in cores {
    invariant every done in 0..core { cores[done].has_ids_among(in_use) }

    state.list_ids(edit in_use)
  }

  checked.forget(in_use)
  prove every state in cores { state.has_right_ids(checked) } by {
    ids_carry_over(state, state, old checked, checked)
  }
}

inline fn Core.list_ids(self, edit ids: List<chains.Id>) {
  claim @has_ids_among(ids) and every id in old ids { ids.has(id) }

  ids.push(@chain)
  for held in @held { ids.push(held.parent) }
  for waiting in @interrupted { ids.push(waiting.chain) }
}

fn grow_chains<Site: Owned + Copy>(edit checked: Chains, edit cores: [Core<Site>]) {
  proved require have_right_ids(cores, checked)
  claim have_same_locks(cores, old cores) and have_right_ids(cores, checked)
  claim every core, state in cores { state.is_renamed((old cores)[core], old checked, checked) }
  claim checked.is_drawn_from(old checked) and checked.is_at_limit() == (old checked).is_at_limit()

  new_ids = checked.grow()
  for edit state in cores { state.renumber(new_ids) }
  prove every core, state in cores {
    state.is_renamed((old cores)[core], old checked, checked)
  } by {
    renumbering_renames((old cores)[core], state, new_ids, old checked, checked)
  }

  prove every core, state in cores { state.has_right_ids(checked) } by {
    ids_carry_over((old cores)[core], state, old checked, checked)
  }
}

fn Core.renumber(edit self, new_ids: [chains.Id]) {
  claim @has_same_locks(old self) and @is_renumbered(old self, new_ids)

  @chain = new_ids[@chain]
  for edit held in @held { held.parent = new_ids[held.parent] }
  for edit waiting in @interrupted { waiting.chain = new_ids[waiting.chain] }
}
