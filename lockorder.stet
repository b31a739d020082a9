// Learns the order in which firmware takes its locks, and warns of deadlocks that could happen.

pub module

part core_chains, cores, evidence, findings, history, report, steps
part proofs/cores, proofs/coverage, proofs/deadlock, proofs/findings, proofs/history
part proofs/ids, proofs/marks, proofs/order, proofs/steps

import bitset { BitSet }
import leb128
import ./chains { Chains, ClassIndex }
import ./graph { Graph }
import ./proofs/walks { Link, has_walk }

// Remembering this many takes 2 MB.
pub const default_max_chains: u32 = 1 << 18

// A kind of lock, such as "a motor's lock". Use it only with the validator that it came from.
pub type Class { index: ClassIndex }

Class is Equal

// One lock. Its rank tells it from the others of its class, which may only nest by rising rank.
pub data Lock { class: Class, rank: Int = 0 }

// An interrupt can arrive only if its priority is above its core's level.
pub type Priority = Int where 1 <= it <= 255
pub type Level = Int where 0 <= it <= 255

// A lock being taken. The event is its position among all that the validator has accepted, from 1.
pub data Acquisition<Site: Owned + Copy> { event: Size, core: Size, lock: Lock, site: Site }

// One lock being taken while the same core held another.
pub data Step<Site: Owned + Copy> { held: Acquisition<Site>, taken: Acquisition<Site> }

// A lock being held with interrupts enabled at a level, from this event on. That's its acquisition,
// a later enabling of interrupts or a change of level.
pub data Exposure<Site: Owned + Copy> {
  held: Acquisition<Site>,
  event: Size,
  level: Level = 0,

  // In evidence, the priority of the handler that it's exposed to, or none if that had none.
  handler_priority: Priority? = none,
}

pub type Hazard =
  // One class was taken while another was held, though it already led to that one.
  | cycle(held: Class, taken: Class)
  // A lock was taken while one of its class was held whose rank was no lower, such as itself.
  | nesting(Class)
  // A class that's used in a handler is, or leads to, one that's held with interrupts enabled at a
  // level below that handler's priority.
  | interrupt(in_handler: Class, exposed: Class)
  // A class was waited for in a handler that can't be masked.
  | unmaskable(Class)

// A hazard, and the event that completed it.
pub type Warning { pub readonly hazard: Hazard, pub readonly event: Size }

Warning is Equal

// The lowest level at which a class is safe from handlers. If no level is, it's safe with
// interrupts disabled, or else nothing makes it safe.
pub type SafeLevel = level(Level) | interrupts_disabled | never_safe

// An event that can't have happened, given the ones before it.
pub table Refusal     | reason: Str {
  unknown_core        | "the validator has no such core"
  unknown_class       | "the lock's class isn't from this validator"
  not_held            | "the lock isn't held by the code that's releasing it"
  interrupts_disabled | "an interrupt arrived while interrupts were disabled"
  not_in_handler      | "the core isn't in an interrupt handler"
  still_holding       | "an interrupt handler returned while it held a lock"
  out_of_range        | "a priority has to be from 1 to 255, and a level from 0 to 255"
  masked              | "an interrupt arrived whose priority wasn't above the core's level"
}

Refusal is Shown {
  fn text(self) -> Text { @reason }
}

// A Site is whatever says where in the firmware a lock was taken, such as a name or an address.
pub type Validator<Site: Owned + Copy> {
  pub readonly events: Size = 0,
  pub readonly warnings: List<Warning> = [],

  // A class's index is its name's position.
  class_names: Set<Text> = Set(),
  cores: List<Core<Site>>,
  checked: Chains,
  findings: Findings<Site> = Findings {},
}
  // A name means one class.
  claim every a: Class {
    every b: Class {
      if @has_class(a) and @has_class(b) and @name(a) == @name(b) { a == b }
    }
  }

  // Each core's held locks, handlers, level and interrupt switch are those that its events add up
  // to.
  claim @events == @findings.history.size and follow(@cores, @findings.history)

  // Each id that a core has stands for the locks that it took before.
  claim have_right_ids(@cores, @checked)

  // Each remembered chain's marks call for every check that's left.
  claim @findings.known().has_checked_all(@checked)

  // The graph has been given exactly the history's edges.
  claim @findings.order.links == links_of(@findings.history)

  // No nesting, use in a handler, unmaskable wait or exposure in the history is missing from the
  // findings.
  claim @findings.known().covers(@findings.history)

  // Each hazard among the findings has been warned of once, by the event that completed it.
  claim @findings.known().is_warned_of(@warnings)
  claim every method { are_added_by(@warnings, old @warnings, @events) }

  // No event changes the cores, the classes or the limit on chains.
  claim every method {
    @cores.size == old @cores.size and @checked.limit == old @checked.limit
  }
  claim every method except [add_class] { identical(@class_names, old @class_names) }

// No hazard is missed or made up: there's one warning for each that a slow search of the whole
// history finds, and none for anything else. That doesn't depend on how many chains are remembered.
internal proof fn warnings_are_exact<Site: Owned + Copy>(
  validator: Validator<Site>,
  hazard: Hazard,
) {
  claim validator.warnings.count(warning => warning.hazard == hazard)
    == Int(has_hazard(validator.history(), hazard))

  findings_show_the_hazards(validator.findings, hazard)
}

// Cores never deadlock unwarned. This doesn't rest on the slow search being the right rule.
internal proof fn deadlock_is_warned_of<Site: Owned + Copy>(
  validator: Validator<Site>,
  ring: [Lock],
) {
  claim if is_deadlock(validator.history(), ring) { not validator.warnings.is_empty() }

  if is_deadlock(validator.history(), ring) and validator.warnings.is_empty() {
    // With no warnings, the history has no hazards.
    prove every hazard: Hazard { not has_hazard(validator.history(), hazard) } by {
      // Each would have had a warning.
      warnings_are_exact(validator, hazard)
    }

    waits_move_on(validator.history(), validator.events, ring, ring.size - 1)
  }
}

// Firmware that goes against its lock order only by tries gets no cycle or nesting warning.
internal proof fn tries_may_break_the_order<Site: Owned + Copy>(
  validator: Validator<Site>,
  order: LockOrder,
) {
  claim if waits_in_order(validator.history(), order) {
    every warning in validator.warnings { warning.hazard is not :cycle(_, _) | :nesting(_) }
  }

  if waits_in_order(validator.history(), order) {
    prove every warning in validator.warnings {
      warning.hazard is not :cycle(_, _) | :nesting(_)
    } by {
      warnings_are_exact(validator, warning.hazard)
      order_rules_out_cycles_and_nesting(validator.history(), order, warning.hazard)
    }
  }
}

// A class is named as the held one in an interrupt warning exactly when it has been held, with
// interrupts enabled, below its safe level.
internal proof fn safe_level_agrees_with_warnings<Site: Owned + Copy>(
  validator: Validator<Site>,
  class: Class,
) {
  claim if validator.safe_level(class) returns safe {
    is_named_as_held(validator.warnings, class) == any exposure: Exposure<Site> {
      is_exposure(validator.history(), exposure)
        and exposure.held.lock.class == class
        and safe.is_above(exposure.level)
    }
  }

  prove every hazard: Hazard {
    (any warning in validator.warnings { warning.hazard == hazard })
      == has_hazard(validator.history(), hazard)
  } by {
    warnings_are_exact(validator, hazard)
  }

  hazards_are_unsafe_exposures(validator.history(), class)
}

spec fn is_named_as_held(warnings: [Warning], class: Class) -> Bool {
  any warning in warnings { warning.hazard is :interrupt(_, held) and held == class }
}

spec fn SafeLevel.is_above(self, level: Int) -> Bool {
  match self {
    :level(safe) => level < safe
    :interrupts_disabled | :never_safe => true
  }
}

// All the events that have been accepted, in order.
spec fn Validator.history(self) -> [Report<Site>] { @findings.history }

spec fn Validator.has_core(self, core: Int) -> Bool { 0 <= core < @cores.size }

spec fn Validator.has_class(self, class: Class) -> Bool { class.index < @class_names.size }

spec fn Validator.is_possible(self, core: Int, event: Event<Site>) -> Bool {
  @has_core(core) and state_of(@history(), core).allows(event)
}

// Whether the history is an earlier validator's, and then this event.
spec fn Validator.has_recorded(
  self,
  earlier: Validator<Site>,
  core: Int,
  event: Event<Site>,
) -> Bool {
  identical(@history(), earlier.history() + [Report { core, event }])
}

// The cores are numbered from 0, and start at level 0 with interrupts enabled. Once `max_chains`
// chains are remembered, it forgets them and starts again, which changes only its speed.
pub fn Validator.new(cores: Size, max_chains: u32 = default_max_chains) -> Validator<Site> {
  claim result.history().is_empty() and result.class_names.is_empty()
  claim result.cores.size == cores and result.checked.limit == max_chains

  Validator { cores: List.filled(cores, Core<Site> {}), checked: Chains(max_chains) }
}

// How many chains have been added to the table, counting one again if it was forgotten and came
// back. Those that a try or an early release made are added unchecked, and one event adds at most
// 64 of them, and then a stand-in for the rest. So this measures work, and isn't an answer. No
// warning depends on it, and another version may count differently.
pub fn Validator.chains_checked(self) -> Size { @checked.added }

// The highest priority of any handler that has taken a class, or one that leads to it, or else 0.
// If one of those had no priority, interrupts have to be disabled, and if one can't be masked,
// nothing is enough. A handler's tries don't count. Asking isn't an event.
pub fn Validator.safe_level(self, class: Class) -> SafeLevel {
  // The levels below the answer are unsafe, and no others.
  claim every level: Level {
    result.is_above(level) == is_unsafe_at(@history(), class, level)
  }

  claim (result == :never_safe) == is_never_safe(@history(), class)

  proof never_safe_is_unsafe(@history(), class)
  if @findings.is_reached_by_unmaskable(class) { return :never_safe }

  urgency = @findings.urgency_reaching(class)
  if urgency == top_urgency { :interrupts_disabled } else { :level(urgency) }
}

// Returns the class that has exactly this name, and makes it if there's none. This isn't an event.
pub fn Validator.add_class(edit self, name: Str) -> Class {
  // The result has this name, and is the only class that can be new. No class is lost or renamed.
  claim @has_class(result) and @name(result) == name
  claim every class: Class {
    if (old self).has_class(class) {
      @has_class(class) and @name(class) == (old self).name(class)
    } else {
      @has_class(class) == (class == result)
    }
  }

  claim if (old self).has_class(result) { identical(self, old self) }
  claim identical(@history(), (old self).history())

  if @class_names.position(name) is some(index) { return Class { index: u32(index) } }

  class = Class { index: u32(@class_names.size) }
  @class_names.add(name)
  @findings.order.add_node()
  class
}

// Call this before the core waits for the lock, so that a warning comes even if the wait never
// ends.
pub inline fn Validator.acquire(edit self, core: Int, lock: Lock, take site: Site) fails Refusal {
  claim succeeds == (@has_core(core) and lock.class.index < old @class_names.size)
  claim if succeeds {
    @has_recorded(old self, core, :acquire(Acquisition { event: @events, core, lock, site }))
  }

  claim if fails { identical(self, old self) }
  claim if fails {
    if @has_core(core) { fails :unknown_class } else { fails :unknown_core }
  }

  @check_core(core)
  if lock.class.index >= @class_names.size { fail :unknown_class }

  // The next two tests are those of `Mode.may_skip`, since the lookup applies the filter itself.
  edit state = @cores[core]
  if state.mode.is_unmaskable() { return @acquire_slowly(core, lock, site) }

  proof id_is_right(state, state.held.size, @checked)
  chain = @checked.find_quickly(state.chain, lock.class.index, state.mode.filter)
    else return @acquire_slowly(core, lock, site)

  proof running_chain(state, core, @findings.history)

  @events += 1
  spec taken = Acquisition<Site> { event: @events, core, lock, site }
  state.push(@events, lock, site, chain, is_try: false)
  proof one_core_moves(old @cores, @cores, @findings.history, core, :acquire(taken))
  proof skipping_is_safe(
    @findings.known(),
    @findings.history,
    core,
    taken,
    state,
    @checked.marks_at(chain),
  )
  @findings.record(core, proof_only(:acquire(taken)))
}

// Call this once a try has succeeded, and never for one that failed. A try doesn't wait, so it
// isn't ordered after the held locks, and doesn't count as a handler taking its class. The lock is
// then held like any other.
pub inline fn Validator.acquire_by_try(edit self, core: Int, lock: Lock, take site: Site)
    fails Refusal {
  claim succeeds == (@has_core(core) and lock.class.index < old @class_names.size)
  claim if succeeds {
    @has_recorded(old self, core, :acquire_by_try(Acquisition { event: @events, core, lock, site }))
  }

  claim if fails { identical(self, old self) }
  claim if fails {
    if @has_core(core) { fails :unknown_class } else { fails :unknown_core }
  }

  @check_core(core)
  if lock.class.index >= @class_names.size { fail :unknown_class }

  @events += 1
  spec taken = Acquisition<Site> { event: @events, core, lock, site }
  spec event: Event<Site> = :acquire_by_try(taken)
  edit state = @cores[core]
  state.push(@events, lock, site, chains.unknown, is_try: true)
  proof one_core_moves(old @cores, @cores, @findings.history, core, event)
  proof one_more_event(@findings.history, Report { core, event })
  @findings.record(core, proof_only(event))
  if state.mode.interrupts_enabled {
    held = state.held[state.held.size - 1]
    @findings.note_exposed(core, held, @events, state.mode.level, edit @warnings)
  }

  proof try_is_covered(
    (old @findings).known(),
    @findings.known(),
    old @findings.history,
    core,
    taken,
  )
}

// Locks may be released in any order, but a handler can only release those that it took.
pub inline fn Validator.release(edit self, core: Int, lock: Lock) fails Refusal {
  claim succeeds == (old self).is_possible(core, :release(lock))
  claim if succeeds { @has_recorded(old self, core, :release(lock)) }
  claim if fails { identical(self, old self) }
  claim if fails {
    if @has_core(core) { fails :not_held } else { fails :unknown_core }
  }

  @check_core(core)
  @cores[core].release(lock)
  @events += 1
  proof one_core_moves(old @cores, @cores, @findings.history, core, :release(lock))
  proof nothing_is_new(@findings.known(), @findings.history, core, :release(lock), old @events)
  @findings.record(core, proof_only(:release(lock)))
}

// Calls don't nest, so report the state that a core is left in, even if it was in it already.
pub inline fn Validator.disable_interrupts(edit self, core: Int) fails Refusal {
  claim succeeds == @has_core(core)
  claim if succeeds { @has_recorded(old self, core, :disable) }
  claim if fails { identical(self, old self) }
  claim if fails { fails :unknown_core }

  @check_core(core)

  @events += 1
  @cores[core].switch_interrupts(false)
  proof one_core_moves(old @cores, @cores, @findings.history, core, :disable)
  proof nothing_is_new(@findings.known(), @findings.history, core, :disable, old @events)
  @findings.record(core, proof_only(:disable))
}

// In a handler that can't be masked, this is an event that changes nothing.
pub inline fn Validator.enable_interrupts(edit self, core: Int) fails Refusal {
  claim succeeds == @has_core(core)
  claim if succeeds { @has_recorded(old self, core, :enable) }
  claim if fails { identical(self, old self) }
  claim if fails { fails :unknown_core }

  @check_core(core)

  @events += 1
  @cores[core].switch_interrupts(true)
  proof one_core_moves(old @cores, @cores, @findings.history, core, :enable)
  @findings.record_unmasking(core, @cores[core], proof_only(:enable), @events, edit @warnings)
  proof marks_stay_right((old @findings).known(), @findings.known(), @checked)
}

// Masks the interrupts whose priority is no higher than this. In a handler, a level below the one
// that it started with gives that starting level.
pub inline fn Validator.set_level(edit self, core: Int, level: Int) fails Refusal {
  claim succeeds == (@has_core(core) and 0 <= level <= 255)
  claim if succeeds { @has_recorded(old self, core, :set_level(level)) }
  claim if fails { identical(self, old self) }
  claim if fails {
    if @has_core(core) { fails :out_of_range } else { fails :unknown_core }
  }

  @check_core(core)
  wanted = Level.of(level) else fail :out_of_range

  @events += 1
  @cores[core].set_level(wanted)
  proof one_core_moves(old @cores, @cores, @findings.history, core, :set_level(level))
  @findings.record_unmasking(
    core,
    @cores[core],
    proof_only(:set_level(level)),
    @events,
    edit @warnings,
  )
  proof marks_stay_right((old @findings).known(), @findings.known(), @checked)
}

// A handler starts at its priority as its level, with interrupts enabled. One with no priority is
// more urgent than any other, and starts at the level that it found, with interrupts disabled.
pub inline fn Validator.enter_interrupt(edit self, core: Int, priority: Int? = none) fails Refusal {
  claim succeeds == (old self).is_possible(core, :enter(priority))
  claim if succeeds { @has_recorded(old self, core, :enter(priority)) }
  claim if fails { identical(self, old self) }
  claim if not @has_core(core) {
    fails :unknown_core
  } else if priority is some(number) and not 1 <= number <= 255 {
    fails :out_of_range
  } else if not state_of((old self).history(), core).is_enabled {
    fails :interrupts_disabled
  } else {
    succeeds or fails :masked
  }

  @check_core(core)
  handler = maskable_handler(priority) else fail :out_of_range
  if not @cores[core].mode.interrupts_enabled { fail :interrupts_disabled }
  if handler.urgency() <= @cores[core].mode.level { fail :masked }

  @start_handler(core, handler)
}

// A handler that can't be masked arrives at any time, even inside another. It counts as one with no
// priority, but interrupts stay disabled until it returns, and it may only try locks.
pub fn Validator.enter_unmaskable_interrupt(edit self, core: Int) fails Refusal {
  claim succeeds == @has_core(core)
  claim if succeeds { @has_recorded(old self, core, :enter_unmaskable) }
  claim if fails { identical(self, old self) }
  claim if fails { fails :unknown_core }

  @check_core(core)
  @start_handler(core, :unmaskable_handler)
}

inline fn Validator.start_handler(edit self, core: Size, handler: Code) {
  spec event = handler.arrival<Site>()

  proved require core < @cores.size, @cores[core].admits(handler)
  claim @has_recorded(old self, core, event)

  // No warning depends on this. The interrupted code gets its id back when the handler returns, so
  // its next wait can be quick. Finding the id only at that wait would change `chains_checked`.
  if @cores[core].chain == chains.unknown { @update_chains(core) }

  @events += 1
  spec before = @cores
  @cores[core].enter_handler(handler)
  proof one_core_moves(before, @cores, @findings.history, core, event)
  proof nothing_is_new(@findings.known(), @findings.history, core, event, old @events)
  @findings.record(core, proof_only(event))
}

// The interrupted code resumes at its own level, with interrupts enabled or disabled as it had
// them.
pub inline fn Validator.exit_interrupt(edit self, core: Int) fails Refusal {
  claim succeeds == (old self).is_possible(core, :exit)
  claim if succeeds { @has_recorded(old self, core, :exit) }
  claim if fails { identical(self, old self) }
  claim if not @has_core(core) {
    fails :unknown_core
  } else if state_of((old self).history(), core).waiting.is_empty() {
    fails :not_in_handler
  } else {
    succeeds or fails :still_holding
  }

  @check_core(core)
  @cores[core].exit_handler()
  @events += 1
  proof one_core_moves(old @cores, @cores, @findings.history, core, :exit)
  proof nothing_is_new(@findings.known(), @findings.history, core, :exit, old @events)
  @findings.record(core, proof_only(:exit))
}

fn Validator.check_core(self, core: Int) fails Refusal {
  if not 0 <= core < @cores.size { fail :unknown_core }
}
