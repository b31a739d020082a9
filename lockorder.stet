// Learns the order in which firmware takes its locks, and warns of deadlocks that could happen.

pub module

part evidence, findings, history, report, steps, proofs/cores, proofs/steps

import bitset { BitSet }
import leb128
import ./chains { Chains, ClassIndex }
import ./graph { Graph }

// Remembering this many takes 2 MB.
pub const default_max_chains: u32 = 1 << 18

// A kind of lock, such as "a motor's lock". Use it only with the validator that it came from.
pub type Class { index: ClassIndex }

Class is Equal

// One lock. Its rank tells it from the others of its class, which may only nest by rising rank.
pub data Lock { class: Class, rank: Int = 0 }

// A lock being taken. The event is its position among all that the validator has accepted, from 1.
pub data Acquisition<Site: Owned + Copy> { event: Size, core: Size, lock: Lock, site: Site }

// One lock being taken while the same core held another.
pub data Step<Site: Owned + Copy> { held: Acquisition<Site>, taken: Acquisition<Site> }

// A lock being held with interrupts enabled, from this event on. That's either its acquisition or a
// later enabling of interrupts.
pub data Exposure<Site: Owned + Copy> { held: Acquisition<Site>, event: Size }

pub type Hazard =
  // One class was taken while another was held, though it already led to that one.
  | cycle(held: Class, taken: Class)
  // A lock was taken while one of its class was held whose rank was no lower, such as itself.
  | nesting(Class)
  // A class that's used in a handler is, or leads to, one that's held with interrupts enabled.
  | interrupt(in_handler: Class, exposed: Class)

// A hazard, and the event that completed it.
pub type Warning { pub readonly hazard: Hazard, pub readonly event: Size }

Warning is Equal

// An event that can't have happened, given the ones before it.
pub table Refusal     | reason: Str {
  unknown_core        | "the validator has no such core"
  unknown_class       | "the lock's class isn't from this validator"
  not_held            | "the lock isn't held by the code that's releasing it"
  interrupts_disabled | "an interrupt arrived while interrupts were disabled"
  not_in_handler      | "the core isn't in an interrupt handler"
  still_holding       | "an interrupt handler returned while it held a lock"
}

Refusal is Shown {
  fn text(self) -> Text { @reason }
}

// A lock that a core holds, and the chain of those that the same code took before it.
type Held<Site: Owned + Copy> {
  event: Size,
  rank: Int,
  class: Class,
  parent: chains.Id,
  site: Site,
}

fn Held.lock(self) -> Lock { Lock { class: @class, rank: @rank } }

fn Held.acquisition(self, core: Size) -> Acquisition<Site> {
  Acquisition { event: @event, core, lock: @lock(), site: @site }
}

// A chain's marks say what may be left to check when it's taken again, since it has only classes.
// Its last class also comes earlier in it, or hadn't yet been in a handler, or been exposed.
const repeats_class: chains.Marks = 1 << 29
const new_to_handlers: chains.Marks = 1 << 30
const unexposed: chains.Marks = 1 << 31

// Code that's waiting for a handler to return.
type Interrupted { base: Size, chain: chains.Id, filter: chains.Filter }

type Core<Site: Owned + Copy> {
  // These are in the order that they were taken. Those before `base` belong to interrupted code.
  held: List<Held<Site>> = [],
  base: Size = 0,

  // The chain of the running code's locks. Releasing a lock puts the later ones in different
  // chains, and those are unknown until they're next needed.
  chain: chains.Id = chains.empty,

  // Has the marks that matter here, and so says whether interrupts are enabled.
  filter: chains.Filter = chains.filter(repeats_class | unexposed),
  interrupted: List<Interrupted> = [],
}
  claim @base <= @held.size
  claim @filter == filter_for(@interrupted.size > 0, @filter & unexposed != 0)
  claim every depth, waiting in @interrupted {
    waiting.base <= @base
      and waiting.filter == filter_for(depth > 0, true)
      and every outer in 0..depth { @interrupted[outer].base <= waiting.base }
  }

spec fn filter_for(is_in_handler: Bool, is_enabled: Bool) -> chains.Filter {
  chains.filter(repeats_class)
    | (if is_in_handler { new_to_handlers } else { 0 })
    | (if is_enabled { unexposed } else { 0 })
}

fn Core.interrupts_enabled(self) -> Bool { @filter & unexposed != 0 }

// A Site is whatever says where in the firmware a lock was taken, such as a name or an address.
pub type Validator<Site: Owned + Copy> {
  pub readonly events: Size = 0,
  pub readonly warnings: List<Warning> = [],
  class_names: List<Text> = [],
  cores: List<Core<Site>>,
  checked: Chains,
  findings: Findings<Site> = Findings {},
}
  // Each core's held locks, handlers and interrupt switch are those that its events add up to.
  claim @events == @findings.history.size and follow(@cores, @findings.history)

// All the events that have been accepted, in order.
spec fn Validator.history(self) -> [Report<Site>] { @findings.history }

spec fn Validator.is_possible(self, core: Int, event: Event<Site>) -> Bool {
  0 <= core < @cores.size and state_of(@history(), core).allows(event)
}

// Whether the history is an earlier validator's, and then this event.
spec fn Validator.has_recorded(
  self,
  earlier: Validator<Site>,
  core: Int,
  event: Event<Site>,
) -> Bool {
  identical(@history(), earlier.history() + [Report { core, event }])
}

// The cores are numbered from 0, and start with interrupts enabled. Once `max_chains` chains are
// remembered, it forgets them and starts again, which changes only its speed.
pub fn Validator.new(cores: Size, max_chains: u32 = default_max_chains) -> Validator<Site> {
  claim result.history().is_empty() and result.cores.size == cores

  Validator { cores: List.filled(cores, Core<Site> {}), checked: Chains(max_chains) }
}

// How many times a chain has had to be checked, because it wasn't remembered.
pub fn Validator.chains_checked(self) -> Size { @checked.added }

// Each call makes a new class. The name is only for reports.
pub fn Validator.add_class(edit self, name: Str) -> Class {
  claim identical(@history(), (old self).history())

  class = Class { index: u32(@class_names.size) }
  @class_names.push(name)
  @findings.order.add_node()
  class
}

// Call this before the core waits for the lock, so that a warning comes even if the wait never
// ends.
pub inline fn Validator.acquire(edit self, core: Int, lock: Lock, take site: Site) fails Refusal {
  claim succeeds == (0 <= core < old @cores.size and lock.class.index < old @class_names.size)
  claim if succeeds {
    @has_recorded(old self, core, :acquire(Acquisition { event: @events, core, lock, site }))
  }

  claim if fails { identical(self, old self) }

  @check_core(core)
  if lock.class.index >= @class_names.size { fail :unknown_class }

  edit state = @cores[core]
  chain = @checked.find_quickly(state.chain, lock.class.index, state.filter)
    else return @acquire_slowly(core, lock, site)

  @events += 1
  spec event: Event<Site> = :acquire(Acquisition { event: @events, core, lock, site })
  state.push(@events, lock, site, chain)
  proof one_core_moves(old @cores, @cores, @findings.history, core, event)
  @findings.record(core, proof_only(event))
}

// The chain is the one that ends with this lock.
inline fn Core.push(edit self, event: Size, lock: Lock, take site: Site, chain: chains.Id) {
  claim every core: Size {
    @is_after(old self, core, :acquire(Acquisition { event, core, lock, site }))
  }

  @held.push(Held { event, rank: lock.rank, class: lock.class, parent: @chain, site })
  @chain = chain
}

// Takes a lock whose chain is new, isn't in its first slot, or has something left to check.
fn Validator.acquire_slowly(edit self, core: Size, lock: Lock, take site: Site) {
  proved require core < @cores.size
  claim @has_recorded(old self, core, :acquire(Acquisition { event: @events, core, lock, site }))

  class = lock.class
  if @cores[core].chain == chains.unknown { @update_chains(core) }

  @events += 1
  at = @cores[core].held.size
  parent = @cores[core].chain
  spec event: Event<Site> = :acquire(Acquisition { event: @events, core, lock, site })
  spec before = @cores
  @cores[core].push(@events, lock, site, chains.unknown)
  proof one_core_moves(before, @cores, @findings.history, core, event)
  @findings.record(core, proof_only(event))

  base = @cores[core].base
  chain = @checked.find(parent, class.index) else {
    is_repeated = @findings.check_chain(core, @cores[core].held[base..], edit @warnings)
    add_chain(edit @checked, edit @cores, core, at, @findings.marks_for(class, is_repeated))
  }

  edit state = @cores[core]
  state.set_chain_after(at, chain)
  marks = @checked.marks(chain)
  left = @findings.check_marks(core, state.held[base..], marks, state.filter, edit @warnings)
  @checked.set_marks(chain, left)
}

// Locks may be released in any order, but a handler can only release those that it took.
pub inline fn Validator.release(edit self, core: Int, lock: Lock) fails Refusal {
  claim succeeds == (old self).is_possible(core, :release(lock))
  claim if succeeds { @has_recorded(old self, core, :release(lock)) }
  claim if fails { identical(self, old self) }

  @check_core(core)
  @cores[core].release(lock)
  @events += 1
  proof one_core_moves(old @cores, @cores, @findings.history, core, :release(lock))
  @findings.record(core, proof_only(:release(lock)))
}

inline fn Core.release(edit self, lock: Lock) fails Refusal {
  claim every core: Size { succeeds == (old self).state(core).allows(:release(lock)) }
  claim if succeeds {
    every core: Size { @is_after(old self, core, :release(lock)) }
  }

  claim if fails { identical(self, old self) }

  if @held.size <= @base { fail :not_held }

  last = @held[@held.size - 1]
  if last.class == lock.class and last.rank == lock.rank {
    @chain = last.parent
    @held.pop()
    prove every core: Size { @is_after(old self, core, :release(lock)) } by {
      lock_is_released(old self, self, @held.size, core)
    }
  } else {
    @release_early(lock)
  }
}

// Releases a lock that isn't the last that was taken.
fn Core.release_early(edit self, lock: Lock) fails Refusal {
  proved require @base < @held.size, @held[@held.size - 1].lock() != lock
  claim every core: Size { succeeds == (old self).state(core).allows(:release(lock)) }
  claim if succeeds {
    every core: Size { @is_after(old self, core, :release(lock)) }
  }

  claim if fails { identical(self, old self) }

  var at = @held.size - 1
  loop {
    invariant @base <= at < @held.size
      and every later in at..@held.size { @held[later].lock() != lock }

    if at <= @base { fail :not_held }
    at -= 1
    if @held[at].lock() == lock { break }
  }

  var parent = @held[at].parent
  for later in at + 1..@held.size {
    invariant @held.size == old @held.size and identical(@held[..at], (old @held)[..at])
    invariant every moved in at..later - 1 {
      @held[moved].is_same_lock((old @held)[moved + 1])
        and @held[moved].parent == if moved == at { (old @held)[at].parent } else { chains.unknown }
    }

    invariant every ahead in later..@held.size { identical(@held[ahead], (old @held)[ahead]) }
    invariant parent == if later == at + 1 { (old @held)[at].parent } else { chains.unknown }

    @held.swap(later - 1, later)
    @held[later - 1].parent = replace(edit parent, chains.unknown)
  }

  @held.pop()
  @chain = chains.unknown
  prove every core: Size { @is_after(old self, core, :release(lock)) } by {
    lock_is_released(old self, self, at, core)
  }
}

// Calls don't nest, so report the state that a core is left in, even if it was in it already.
pub inline fn Validator.disable_interrupts(edit self, core: Int) fails Refusal {
  claim succeeds == (0 <= core < old @cores.size)
  claim if succeeds { @has_recorded(old self, core, :disable) }
  claim if fails { identical(self, old self) }

  @check_core(core)

  @events += 1
  @cores[core].filter &= ~unexposed
  proof one_core_moves(old @cores, @cores, @findings.history, core, :disable)
  @findings.record(core, proof_only(:disable))
}

pub inline fn Validator.enable_interrupts(edit self, core: Int) fails Refusal {
  claim succeeds == (0 <= core < old @cores.size)
  claim if succeeds { @has_recorded(old self, core, :enable) }
  claim if fails { identical(self, old self) }

  @check_core(core)

  @events += 1
  @cores[core].filter |= unexposed
  proof one_core_moves(old @cores, @cores, @findings.history, core, :enable)
  @findings.record(core, proof_only(:enable))

  // Any interrupted code had interrupts enabled, so its locks are exposed already.
  for held in @cores[core].held[@cores[core].base..] {
    @findings.note_exposed(core, held, @events, edit @warnings)
  }
}

// A handler starts with interrupts disabled. If it enables them, it can be interrupted in turn.
pub inline fn Validator.enter_interrupt(edit self, core: Int) fails Refusal {
  claim succeeds == (old self).is_possible(core, :enter)
  claim if succeeds { @has_recorded(old self, core, :enter) }
  claim if fails { identical(self, old self) }

  @check_core(core)
  if not @cores[core].interrupts_enabled() { fail :interrupts_disabled }

  if @cores[core].chain == chains.unknown { @update_chains(core) }
  @events += 1
  spec before = @cores
  @cores[core].enter_handler()
  proof one_core_moves(before, @cores, @findings.history, core, :enter)
  @findings.record(core, proof_only(:enter))
}

inline fn Core.enter_handler(edit self) {
  proved require @interrupts_enabled()
  claim every core: Size { @is_after(old self, core, :enter) }

  @interrupted.push(Interrupted { base: @base, chain: @chain, filter: @filter })
  @base = @held.size
  @chain = chains.empty
  @filter = chains.filter(repeats_class | new_to_handlers)
  prove every core: Size { @is_after(old self, core, :enter) } by {
    code_waits(old self, self, core)
  }
}

// The interrupted code resumes with interrupts enabled, as it had them.
pub inline fn Validator.exit_interrupt(edit self, core: Int) fails Refusal {
  claim succeeds == (old self).is_possible(core, :exit)
  claim if succeeds { @has_recorded(old self, core, :exit) }
  claim if fails { identical(self, old self) }

  @check_core(core)
  @cores[core].exit_handler()
  @events += 1
  proof one_core_moves(old @cores, @cores, @findings.history, core, :exit)
  @findings.record(core, proof_only(:exit))
}

inline fn Core.exit_handler(edit self) fails Refusal {
  claim every core: Size { succeeds == (old self).state(core).allows(:exit) }
  claim if succeeds {
    every core: Size { @is_after(old self, core, :exit) }
  }

  claim if fails { identical(self, old self) }

  resumed = @interrupted.last() else fail :not_in_handler
  if @held.size > @base { fail :still_holding }

  @interrupted.pop()
  @base = resumed.base
  @chain = resumed.chain
  @filter = resumed.filter
  prove every core: Size { @is_after(old self, core, :exit) } by {
    code_waits(self, old self, core)
  }
}

fn Validator.check_core(self, core: Int) fails Refusal {
  if not 0 <= core < @cores.size { fail :unknown_core }
}

// Finds the chains that an early release left unknown. Their locks were checked as they were taken.
fn Validator.update_chains(edit self, core: Size) {
  size = @cores[core].held.size
  var first = size - 1
  while @cores[core].held[first].parent == chains.unknown { first -= 1 }
  for at in first..size {
    invariant follow(@cores, @findings.history)

    held = @cores[core].held[at]
    chain = @checked.find(held.parent, held.class.index) else {
      is_repeated = @cores[core].held[@cores[core].base..at].any(other => other.class == held.class)
      add_chain(edit @checked, edit @cores, core, at, @findings.marks_for(held.class, is_repeated))
    }

    @cores[core].set_chain_after(at, chain)
  }
}

// Sets the id of the chain that ends with one of the running code's locks.
inline fn Core.set_chain_after(edit self, at: Size, chain: chains.Id) {
  claim @has_same_locks(old self)

  if at + 1 < @held.size { @held[at + 1].parent = chain } else { @chain = chain }
}

// Remembers the chain that ends with one of a core's locks.
fn add_chain<Site: Owned + Copy>(
  edit checked: Chains,
  edit cores: [Core<Site>],
  core: Size,
  at: Size,
  marks: chains.Marks,
) -> chains.Id {
  claim have_same_locks(cores, old cores)

  if checked.is_at_limit() { forget_chains(edit checked, cores) }
  if checked.is_crowded() { grow_chains(edit checked, edit cores) }
  checked.add(cores[core].held[at].parent, cores[core].held[at].class.index, marks)
}

fn forget_chains<Site: Owned + Copy>(edit checked: Chains, cores: [Core<Site>]) {
  if checked.forget_without_freeing() { return }

  var in_use = List<chains.Id>()
  for state in cores {
    in_use.push(state.chain)
    for held in state.held { in_use.push(held.parent) }
    for waiting in state.interrupted { in_use.push(waiting.chain) }
  }

  checked.forget(in_use)
}

fn grow_chains<Site: Owned + Copy>(edit checked: Chains, edit cores: [Core<Site>]) {
  claim have_same_locks(cores, old cores)

  new_ids = checked.grow()
  for edit state in cores { state.renumber(new_ids) }
}

fn Core.renumber(edit self, new_ids: [chains.Id]) {
  claim @has_same_locks(old self)

  @chain = new_ids[@chain]
  for edit held in @held { held.parent = new_ids[held.parent] }
  for edit waiting in @interrupted { waiting.chain = new_ids[waiting.chain] }
}
