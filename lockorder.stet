// Learns the order in which firmware takes its locks, and warns of deadlocks that could happen.

pub module

part evidence, findings, report, steps, proofs/steps

import bitset { BitSet }
import leb128
import ./chains { Chains, ClassIndex }
import ./graph { Graph }

// Remembering this many takes 2 MB.
pub const default_max_chains: u32 = 1 << 18

// A kind of lock, such as "a motor's lock". Use it only with the validator that it came from.
pub type Class { index: ClassIndex }

Class is Equal

// One lock. Its rank tells it from the others of its class, which may only nest by rising rank.
pub data Lock { class: Class, rank: Int = 0 }

// A lock being taken. The event is its position among all that the validator has accepted, from 1.
pub data Acquisition<Site: Owned + Copy> { event: Size, core: Size, lock: Lock, site: Site }

// One lock being taken while the same core held another.
pub data Step<Site: Owned + Copy> { held: Acquisition<Site>, taken: Acquisition<Site> }

// A lock being held with interrupts enabled, from this event on. That's either its acquisition or a
// later enabling of interrupts.
pub data Exposure<Site: Owned + Copy> { held: Acquisition<Site>, event: Size }

pub type Hazard =
  // One class was taken while another was held, though it already led to that one.
  | cycle(held: Class, taken: Class)
  // A lock was taken while one of its class was held whose rank was no lower, such as itself.
  | nesting(Class)
  // A class that's used in a handler is, or leads to, one that's held with interrupts enabled.
  | interrupt(in_handler: Class, exposed: Class)

// A hazard, and the event that completed it.
pub type Warning { pub readonly hazard: Hazard, pub readonly event: Size }

Warning is Equal

// An event that can't have happened, given the ones before it.
pub table Refusal     | reason: Str {
  unknown_core        | "the validator has no such core"
  unknown_class       | "the lock's class isn't from this validator"
  not_held            | "the lock isn't held by the code that's releasing it"
  interrupts_disabled | "an interrupt arrived while interrupts were disabled"
  not_in_handler      | "the core isn't in an interrupt handler"
  still_holding       | "an interrupt handler returned while it held a lock"
}

Refusal is Shown {
  fn text(self) -> Text { @reason }
}

// A lock that a core holds, and the chain of those that the same code took before it.
type Held<Site: Owned + Copy> {
  event: Size,
  rank: Int,
  class: Class,
  parent: chains.Id,
  site: Site,
}

fn Held.lock(self) -> Lock { Lock { class: @class, rank: @rank } }

fn Held.acquisition(self, core: Size) -> Acquisition<Site> {
  Acquisition { event: @event, core, lock: @lock(), site: @site }
}

// A chain's marks say what may be left to check when it's taken again, since it has only classes.
// Its last class also comes earlier in it, or hadn't yet been in a handler, or been exposed.
const repeats_class: chains.Marks = 1 << 29
const new_to_handlers: chains.Marks = 1 << 30
const unexposed: chains.Marks = 1 << 31

// Code that's waiting for a handler to return.
type Interrupted { base: Size, chain: chains.Id, filter: chains.Filter }

type Core<Site: Owned + Copy> {
  // These are in the order that they were taken. Those before `base` belong to interrupted code.
  held: List<Held<Site>> = [],
  base: Size = 0,

  // The chain of the running code's locks. Releasing a lock puts the later ones in different
  // chains, and those are unknown until they're next needed.
  chain: chains.Id = chains.empty,

  // Has the marks that matter here, and so says whether interrupts are enabled.
  filter: chains.Filter = chains.filter(repeats_class | unexposed),
  interrupted: List<Interrupted> = [],
}

fn Core.interrupts_enabled(self) -> Bool { @filter & unexposed != 0 }

// Whether the code that's running on a core holds a lock.
spec fn Core.holds(self, lock: Lock) -> Bool {
  any at in @base..@held.size { @held[at].lock() == lock }
}

spec fn Core.may_leave_handler(self) -> Bool { @interrupted.size > 0 and @held.size <= @base }

// A Site is whatever says where in the firmware a lock was taken, such as a name or an address.
pub type Validator<Site: Owned + Copy> {
  pub readonly events: Size = 0,
  pub readonly warnings: List<Warning> = [],
  class_names: List<Text> = [],
  cores: List<Core<Site>>,
  checked: Chains,
  findings: Findings<Site> = Findings {},
}

// The cores are numbered from 0, and start with interrupts enabled. Once `max_chains` chains are
// remembered, it forgets them and starts again, which changes only its speed.
pub fn Validator.new(cores: Size, max_chains: u32 = default_max_chains) -> Validator<Site> {
  Validator { cores: List.filled(cores, Core<Site> {}), checked: Chains(max_chains) }
}

// How many times a chain has had to be checked, because it wasn't remembered.
pub fn Validator.chains_checked(self) -> Size { @checked.added }

// Each call makes a new class. The name is only for reports.
pub fn Validator.add_class(edit self, name: Str) -> Class {
  class = Class { index: u32(@class_names.size) }
  @class_names.push(name)
  @findings.order.add_node()
  class
}

// Call this before the core waits for the lock, so that a warning comes even if the wait never
// ends.
pub inline fn Validator.acquire(edit self, core: Int, lock: Lock, take site: Site) fails Refusal {
  claim succeeds == (0 <= core < old @cores.size and lock.class.index < old @class_names.size)
  claim if fails { identical(self, old self) }

  @check_core(core)
  if lock.class.index >= @class_names.size { fail :unknown_class }

  edit state = @cores[core]
  chain = @checked.find_quickly(state.chain, lock.class.index, state.filter)
    else return @acquire_slowly(core, lock, site)

  @events += 1
  state.held.push(Held {
    event: @events,
    rank: lock.rank,
    class: lock.class,
    parent: state.chain,
    site,
  })

  state.chain = chain
}

// Takes a lock whose chain is new, isn't in its first slot, or has something left to check.
fn Validator.acquire_slowly(edit self, core: Size, lock: Lock, take site: Site) {
  class = lock.class
  if @cores[core].chain == chains.unknown { @update_chains(core) }

  @events += 1
  at = @cores[core].held.size
  parent = @cores[core].chain
  @cores[core].held.push(Held { event: @events, rank: lock.rank, class, parent, site })
  base = @cores[core].base
  chain = @checked.find(parent, class.index) else {
    is_repeated = @findings.check_chain(core, @cores[core].held[base..], edit @warnings)
    add_chain(edit @checked, edit @cores, core, at, @findings.marks_for(class, is_repeated))
  }

  edit state = @cores[core]
  state.chain = chain
  marks = @checked.marks(chain)
  left = @findings.check_marks(core, state.held[base..], marks, state.filter, edit @warnings)
  @checked.set_marks(chain, left)
}

// Locks may be released in any order, but a handler can only release those that it took.
pub inline fn Validator.release(edit self, core: Int, lock: Lock) fails Refusal {
  claim succeeds == (0 <= core < old @cores.size and (old @cores)[core].holds(lock))
  claim if fails { identical(self, old self) }

  @check_core(core)
  edit state = @cores[core]
  if state.held.size <= state.base { fail :not_held }

  last = state.held[state.held.size - 1]
  if last.class == lock.class and last.rank == lock.rank {
    state.chain = last.parent
    state.held.pop()
  } else {
    state.release_early(lock)
  }

  @events += 1
}

// Releases a lock that isn't the last that was taken.
fn Core.release_early(edit self, lock: Lock) fails Refusal {
  var at = @held.size - 1
  loop {
    if at <= @base { fail :not_held }
    at -= 1
    if @held[at].lock() == lock { break }
  }

  var parent = @held[at].parent
  for later in at + 1..@held.size {
    @held.swap(later - 1, later)
    @held[later - 1].parent = replace(edit parent, chains.unknown)
  }

  @held.pop()
  @chain = chains.unknown
}

// Calls don't nest, so report the state that a core is left in, even if it was in it already.
pub inline fn Validator.disable_interrupts(edit self, core: Int) fails Refusal {
  claim succeeds == (0 <= core < old @cores.size)
  claim if fails { identical(self, old self) }

  @check_core(core)

  @events += 1
  @cores[core].filter &= ~unexposed
}

pub inline fn Validator.enable_interrupts(edit self, core: Int) fails Refusal {
  claim succeeds == (0 <= core < old @cores.size)
  claim if fails { identical(self, old self) }

  @check_core(core)

  @events += 1
  @cores[core].filter |= unexposed

  // Any interrupted code had interrupts enabled, so its locks are exposed already.
  for held in @cores[core].held[@cores[core].base..] {
    @findings.note_exposed(core, held, @events, edit @warnings)
  }
}

// A handler starts with interrupts disabled. If it enables them, it can be interrupted in turn.
pub inline fn Validator.enter_interrupt(edit self, core: Int) fails Refusal {
  claim succeeds == (0 <= core < old @cores.size and (old @cores)[core].interrupts_enabled())
  claim if fails { identical(self, old self) }

  @check_core(core)
  if not @cores[core].interrupts_enabled() { fail :interrupts_disabled }

  @events += 1
  if @cores[core].chain == chains.unknown { @update_chains(core) }
  edit state = @cores[core]
  state.interrupted.push(Interrupted { base: state.base, chain: state.chain, filter: state.filter })
  state.base = state.held.size
  state.chain = chains.empty
  state.filter = chains.filter(repeats_class | new_to_handlers)
}

// The interrupted code resumes with interrupts enabled, as it had them.
pub inline fn Validator.exit_interrupt(edit self, core: Int) fails Refusal {
  claim succeeds == (0 <= core < old @cores.size and (old @cores)[core].may_leave_handler())
  claim if fails { identical(self, old self) }

  @check_core(core)
  edit state = @cores[core]
  resumed = state.interrupted.last() else fail :not_in_handler
  if state.held.size > state.base { fail :still_holding }

  @events += 1
  state.interrupted.pop()
  state.base = resumed.base
  state.chain = resumed.chain
  state.filter = resumed.filter
}

fn Validator.check_core(self, core: Int) fails Refusal {
  if not 0 <= core < @cores.size { fail :unknown_core }
}

// Finds the chains that an early release left unknown. Their locks were checked as they were taken.
fn Validator.update_chains(edit self, core: Size) {
  size = @cores[core].held.size
  var first = size - 1
  while @cores[core].held[first].parent == chains.unknown { first -= 1 }
  for at in first..size {
    held = @cores[core].held[at]
    chain = @checked.find(held.parent, held.class.index) else {
      is_repeated = @cores[core].held[@cores[core].base..at].any(other => other.class == held.class)
      add_chain(edit @checked, edit @cores, core, at, @findings.marks_for(held.class, is_repeated))
    }

    if at + 1 < size {
      @cores[core].held[at + 1].parent = chain
    } else {
      @cores[core].chain = chain
    }
  }
}

// Remembers the chain that ends with one of a core's locks.
fn add_chain<Site: Owned + Copy>(
  edit checked: Chains,
  edit cores: [Core<Site>],
  core: Size,
  at: Size,
  marks: chains.Marks,
) -> chains.Id {
  if checked.is_at_limit() { forget_chains(edit checked, cores) }
  if checked.is_crowded() { grow_chains(edit checked, edit cores) }
  checked.add(cores[core].held[at].parent, cores[core].held[at].class.index, marks)
}

fn forget_chains<Site: Owned + Copy>(edit checked: Chains, cores: [Core<Site>]) {
  if checked.forget_without_freeing() { return }

  var in_use = List<chains.Id>()
  for state in cores {
    in_use.push(state.chain)
    for held in state.held { in_use.push(held.parent) }
    for waiting in state.interrupted { in_use.push(waiting.chain) }
  }

  checked.forget(in_use)
}

fn grow_chains<Site: Owned + Copy>(edit checked: Chains, edit cores: [Core<Site>]) {
  new_ids = checked.grow()
  for edit state in cores {
    state.chain = new_ids[state.chain]
    for edit held in state.held { held.parent = new_ids[held.parent] }
    for edit waiting in state.interrupted { waiting.chain = new_ids[waiting.chain] }
  }
}
