// Learns the order in which firmware takes its locks, and warns of deadlocks that could happen.

pub module

part evidence, report

import bitset { BitSet }
import ./chains { Chains }
import ./graph { Graph }

// Remembering this many takes 8 MB.
pub const default_max_chains: u32 = 1 << 18

// A kind of lock, such as "a motor's lock". Use it only with the validator that it came from.
pub type Class { index: u32 }

Class is Equal

// One lock. Its rank tells it from the others of its class, which may only nest by rising rank.
pub data Lock { class: Class, rank: Int = 0 }

// A lock being taken. The event is its position among all that the validator has accepted, from 1.
pub data Acquisition<Site: Owned + Copy> { event: Size, core: Size, lock: Lock, site: Site }

// One lock being taken while the same core held another.
pub data Step<Site: Owned + Copy> { held: Acquisition<Site>, taken: Acquisition<Site> }

// A lock being held with interrupts enabled, from this event on. That's either its acquisition or a
// later enabling of interrupts.
pub data Exposure<Site: Owned + Copy> { held: Acquisition<Site>, event: Size }

pub type Hazard =
  // One class was taken while another was held, though it already led to that one.
  | cycle(held: Class, taken: Class)
  // A lock was taken while one of its class was held whose rank was no lower, such as itself.
  | nesting(Class)
  // A class that's used in a handler is, or leads to, one that's held with interrupts enabled.
  | interrupt(in_handler: Class, exposed: Class)

// A hazard, and the event that completed it.
pub type Warning { pub readonly hazard: Hazard, pub readonly event: Size }

Warning is Equal

// An event that can't have happened, given the ones before it.
pub table Refusal     | reason: Str {
  unknown_core        | "the validator has no such core"
  unknown_class       | "the lock's class isn't from this validator"
  not_held            | "the lock isn't held by the code that's releasing it"
  interrupts_disabled | "an interrupt arrived while interrupts were disabled"
  not_in_handler      | "the core isn't in an interrupt handler"
  still_holding       | "an interrupt handler returned while it held a lock"
}

Refusal is Shown {
  fn text(self) -> Text { @reason }
}

type Core<Site: Owned + Copy> {
  // These are in the order that they were taken. Those before `base` belong to interrupted code.
  held: List<Acquisition<Site>> = [],
  base: Size = 0,

  // For each held lock, the id of the chain that ends with it. Releasing a lock puts the later ones
  // in different chains, and those have no ids until they're next needed.
  chain_ids: List<Size> = [],

  // The base of each piece of code that's waiting for a handler to return.
  interrupted: List<Size> = [],
  interrupts_enabled: Bool = true,
}

// Whether the code that's running on a core holds a lock.
spec fn Core.holds(self, lock: Lock) -> Bool {
  any at in @base..@held.size { @held[at].lock == lock }
}

spec fn Core.may_leave_handler(self) -> Bool { @interrupted.size > 0 and @held.size <= @base }

// A Site is whatever says where in the firmware a lock was taken, such as a name or an address.
pub type Validator<Site: Owned + Copy> {
  pub readonly events: Size = 0,
  pub readonly warnings: List<Warning> = [],
  class_names: List<Text> = [],
  cores: List<Core<Site>>,
  checked: Chains,

  // Has an edge from each class to those that were taken while it was held, labeled with the first
  // time that this happened. An edge that closes a cycle is kept too, since it may be part of more.
  order: Graph<Step<Site>> = Graph.new(),

  // For each class that has been nested out of order, the first time that it was.
  misnested: Map<Class, Step<Site>> = Map(),

  // The classes that handlers have taken, and those that have been held with interrupts enabled.
  // The sets are for speed, and the Maps have each class's first time, for evidence.
  in_handlers: BitSet = BitSet.new(),
  exposed: BitSet = BitSet.new(),
  first_in_handler: Map<Class, Acquisition<Site>> = Map(),
  first_exposure: Map<Class, Exposure<Site>> = Map(),
}

// The cores are numbered from 0, and start with interrupts enabled. Once `max_chains` chains are
// remembered, it forgets them and starts again, which changes only its speed.
pub fn Validator.new(cores: Size, max_chains: u32 = default_max_chains) -> Validator<Site> {
  Validator { cores: List.filled(cores, Core<Site> {}), checked: Chains(max_chains) }
}

// How many times a chain has had to be checked, because it wasn't remembered.
pub fn Validator.chains_checked(self) -> Size { @checked.added() }

// Each call makes a new class. The name is only for reports.
pub fn Validator.add_class(edit self, name: Str) -> Class {
  class = Class { index: u32(@class_names.size) }
  @class_names.push(name)
  @order.add_node()
  class
}

// Call this before the core waits for the lock, so that a warning comes even if the wait never
// ends.
pub fn Validator.acquire(edit self, core: Int, lock: Lock, take site: Site) fails Refusal {
  claim succeeds == (0 <= core < old @cores.size and lock.class.index < old @class_names.size)
  claim if fails { identical(self, old self) }

  @check_core(core)
  if lock.class.index >= @class_names.size { fail :unknown_class }

  @events += 1
  @cores[core].held.push(Acquisition { event: @events, core, lock, site })
  at = @cores[core].held.size - 1

  // A chain has only classes, so remembering it says nothing about ranks or interrupts.
  if @update_chains(core) { @check_rank(core, at) }
  if not @cores[core].interrupted.is_empty() { @note_in_handler(core, at) }
  if @cores[core].interrupts_enabled { @note_exposed(core, at) }
}

// Locks may be released in any order, but a handler can only release those that it took.
pub fn Validator.release(edit self, core: Int, lock: Lock) fails Refusal {
  claim succeeds == (0 <= core < old @cores.size and (old @cores)[core].holds(lock))
  claim if fails { identical(self, old self) }

  @check_core(core)
  at = @cores[core].held.find_last_where(held => held.lock == lock) else fail :not_held
  if at < @cores[core].base { fail :not_held }

  @events += 1
  edit state = @cores[core]
  state.chain_ids.truncate(at)
  if at == state.held.size - 1 { _ = state.held.pop() } else { _ = state.held.remove(at) }
}

// Calls don't nest, so report the state that a core is left in, even if it was in it already.
pub fn Validator.disable_interrupts(edit self, core: Int) fails Refusal {
  claim succeeds == (0 <= core < old @cores.size)
  claim if fails { identical(self, old self) }

  @check_core(core)

  @events += 1
  @cores[core].interrupts_enabled = false
}

pub fn Validator.enable_interrupts(edit self, core: Int) fails Refusal {
  claim succeeds == (0 <= core < old @cores.size)
  claim if fails { identical(self, old self) }

  @check_core(core)

  @events += 1
  @cores[core].interrupts_enabled = true

  // Any interrupted code had interrupts enabled, so its locks are exposed already.
  for at in @cores[core].base..@cores[core].held.size { @note_exposed(core, at) }
}

// A handler starts with interrupts disabled. If it enables them, it can be interrupted in turn.
pub fn Validator.enter_interrupt(edit self, core: Int) fails Refusal {
  claim succeeds == (0 <= core < old @cores.size and (old @cores)[core].interrupts_enabled)
  claim if fails { identical(self, old self) }

  @check_core(core)
  if not @cores[core].interrupts_enabled { fail :interrupts_disabled }

  @events += 1
  _ = @update_chains(core)
  edit state = @cores[core]
  state.interrupted.push(state.base)
  state.base = state.held.size
  state.interrupts_enabled = false
}

// The interrupted code resumes with interrupts enabled, as it had them.
pub fn Validator.exit_interrupt(edit self, core: Int) fails Refusal {
  claim succeeds == (0 <= core < old @cores.size and (old @cores)[core].may_leave_handler())
  claim if fails { identical(self, old self) }

  @check_core(core)
  edit state = @cores[core]
  base = state.interrupted.last() else fail :not_in_handler
  if state.held.size > state.base { fail :still_holding }

  @events += 1
  _ = state.interrupted.pop()
  state.base = base
  state.interrupts_enabled = true
}

fn Validator.check_core(self, core: Int) fails Refusal {
  if not 0 <= core < @cores.size { fail :unknown_core }
}

// Finds the chain of each of a core's locks that has none, and checks it unless it's remembered.
// Returns true if the last of them repeats its class.
inline fn Validator.update_chains(edit self, core: Size) -> Bool {
  var repeats_class = false
  for at in @cores[core].chain_ids.size..@cores[core].held.size {
    state = @cores[core]
    parent = if at == state.base { chains.empty } else { state.chain_ids[at - 1] }
    class = state.held[at].lock.class
    chain = @checked.find(parent, class.index) else {
      @checked.add(parent, class.index, @check_chain(core, at))
    }

    @cores[core].chain_ids.push(chain.id)
    repeats_class = chain.repeats_class
  }

  repeats_class
}

// Learns that one of a core's locks comes after each of those that it took before. Returns true if
// one of those has its class. A handler's locks aren't put after those of the code that it
// interrupted: whether they can clash doesn't depend on where an interrupt happened to arrive.
fn Validator.check_chain(edit self, core: Size, at: Size) -> Bool {
  taken = @cores[core].held[at].lock.class
  var repeats_class = false
  for earlier in @cores[core].base..at {
    held = @cores[core].held[earlier].lock.class
    if held == taken {
      repeats_class = true
    } else if not @order.has_edge(held.index, taken.index) {
      @add_edge(Step { held: @cores[core].held[earlier], taken: @cores[core].held[at] })
    }
  }

  repeats_class
}

// Until a class is first misnested, its held locks are in rising order, so the latest is the
// highest.
fn Validator.check_rank(edit self, core: Size, at: Size) {
  lock = @cores[core].held[at].lock
  latest = @cores[core].held[..at].last_where(held => held.lock.class == lock.class)
    else panic("the chain repeats this class")
  if latest.lock.rank < lock.rank or @misnested.has(lock.class) { return }
  @misnested[lock.class] = Step { held: latest, taken: @cores[core].held[at] }
  @warn(:nesting(lock.class))
}

fn Validator.add_edge(edit self, take step: Step<Site>) {
  held = step.held.lock.class
  taken = step.taken.lock.class
  if @order.leads_to(taken.index, held.index) { @warn(:cycle(held, taken)) }
  if not @order.leads_to(held.index, taken.index) { @check_new_paths(held, taken) }
  @order.add_edge(held.index, taken.index, step)
}

// An interrupt hazard has three parts: a use in a handler, an exposure, and a path between them.
// Each of the next three functions warns of the hazards whose last part it sees, so none is warned
// of twice. This one is called just before an edge is added.
fn Validator.check_new_paths(edit self, held: Class, taken: Class) {
  for source in @in_handlers.list() {
    if not @order.leads_to(source, held.index) or @order.leads_to(source, taken.index) { continue }
    var gained = copy @order.reachable_from(taken.index)
    gained.remove_all(@order.reachable_from(source))
    @warn_of_exposed(Class { index: u32(source) }, gained)
  }
}

fn Validator.note_in_handler(edit self, core: Size, at: Size) {
  class = @cores[core].held[at].lock.class
  if @in_handlers.has(class.index) { return }
  @in_handlers.add(class.index)
  @first_in_handler[class] = @cores[core].held[at]
  @warn_of_exposed(class, @order.reachable_from(class.index))
}

fn Validator.note_exposed(edit self, core: Size, at: Size) {
  class = @cores[core].held[at].lock.class
  if @exposed.has(class.index) { return }
  @exposed.add(class.index)
  @first_exposure[class] = Exposure { held: @cores[core].held[at], event: @events }
  for source in @in_handlers.list() {
    if @order.leads_to(source, class.index) {
      @warn(:interrupt(Class { index: u32(source) }, class))
    }
  }
}

// Warns of each exposed class among some that a handler's class leads to.
fn Validator.warn_of_exposed(edit self, in_handler: Class, take reached: BitSet) {
  reached.retain_all(@exposed)
  for index in reached.iter() { @warn(:interrupt(in_handler, Class { index: u32(index) })) }
}

fn Validator.warn(edit self, hazard: Hazard) { @warnings.push(Warning { hazard, event: @events }) }
