// The tests' slow search: it keeps every event, and searches them all whenever it's asked. It uses
// the package's data types, and none of its code, nor the claims' own search in history.stet.
import lockorder { Acquisition, Class, Evidence, Hazard, Lock, Refusal, SafeLevel, Step }

pub type Event =
  | acquire(Lock)
  | acquire_by_try(Lock)
  | release(Lock)
  | disable
  | enable
  | set_level(Int)
  | enter
  | enter_at(priority: Int)
  | enter_unmaskable
  | exit

// The priority is the one that it arrived with. What it found is the interrupted code's.
pub data Handler {
  priority: Int?,
  level_found: Int,
  found_enabled: Bool = true,
  can_be_masked: Bool = true,
}

// A core's state just after one of its events. There's a list of locks for its main code, and one
// for each handler that it's in.
pub data Snapshot {
  core: Int,
  frames: List<List<Acquisition<Int>>> = [[]],
  handlers: List<Handler> = [],
  level: Int = 0,
  is_enabled: Bool = true,

  // The lock that the event could have waited for. A try has none.
  taken: Acquisition<Int>? = none,
}

pub fn Snapshot.running(self) -> List<Acquisition<Int>> { @frames[@frames.size - 1] }

pub fn Snapshot.is_in_unmaskable(self) -> Bool {
  @handlers.any(handler => not handler.can_be_masked)
}

pub fn latest(history: [Snapshot], core: Int) -> Snapshot {
  history.last_where(each => each.core == core) else Snapshot { core }
}

pub fn refusal(history: [Snapshot], core: Int, event: Event) -> Refusal? {
  state = latest(history, core)
  match event {
    :release(lock) if not state.running().any(held => held.lock == lock) => :not_held
    :set_level(level) if level < 0 or level > 255 => :out_of_range
    :enter_at(priority) if priority < 1 or priority > 255 => :out_of_range
    :enter | :enter_at(_) if not state.is_enabled => :interrupts_disabled
    :enter_at(priority) if priority <= state.level => :masked
    :exit if state.frames.size == 1 => :not_in_handler
    :exit if not state.running().is_empty() => :still_holding
    else => none
  }
}

pub fn record(edit history: List<Snapshot>, core: Size, event: Event, site: Int) {
  var state = Snapshot { ..latest(history, core), taken: none }
  top = state.frames.size - 1
  match event {
    :acquire(lock) | :acquire_by_try(lock) => {
      taken = Acquisition<Int> { event: history.size + 1, core, lock, site }
      state.frames[top].push(taken)
      if event is :acquire(_) { state.taken = taken }
    }
    :release(lock) => {
      at = state.frames[top].find_last_where(held => held.lock == lock) else panic("not held")
      _ = state.frames[top].remove(at)
    }
    :disable | :enable => {}
    :set_level(level) => {
      state.level = level
      if state.handlers.last() is some(handler) {
        state.level = max(level, handler.priority else handler.level_found)
      }
    }
    :enter => {
      state.frames.push([])
      state.handlers.push(Handler { priority: none, level_found: state.level })
    }
    :enter_at(priority) => {
      state.frames.push([])
      state.handlers.push(Handler { priority, level_found: state.level })
      state.level = priority
    }
    :enter_unmaskable => {
      state.frames.push([])
      state.handlers.push(Handler {
        priority: none,
        level_found: state.level,
        found_enabled: state.is_enabled,
        can_be_masked: false,
      })
    }
    :exit => {
      _ = state.frames.pop()
      handler = state.handlers.pop() else panic("not in a handler")
      state.level = handler.level_found
      state.is_enabled = handler.found_enabled
    }
  }

  if event is :disable | :enter { state.is_enabled = false }
  if event is :enable { state.is_enabled = true }
  if state.is_in_unmaskable() { state.is_enabled = false }
  history.push(state)
}

// Every time that a lock was taken while the same code held another.
fn steps(history: [Snapshot]) -> List<Step<Int>> {
  var found = List<Step<Int>>()
  for state in history {
    taken = state.taken else continue
    for held in state.running() {
      if held != taken { found.push(Step { held, taken }) }
    }
  }

  found
}

fn edges(history: [Snapshot]) -> Set<(Class, Class)> {
  Set.of(steps(history).map(step => (step.held.lock.class, step.taken.lock.class)))
}

fn led_to(all_edges: Set<(Class, Class)>, start: Class) -> Set<Class> {
  var reached = Set.of([start])
  loop {
    size = reached.size
    for (from, to) in all_edges {
      if reached.has(from) { reached.add(to) }
    }

    if reached.size == size { return reached }
  }
}

// Returns all the hazards in a history. That includes every edge that's on a cycle.
pub fn hazards(history: [Snapshot]) -> Set<Hazard> {
  var found = Set<Hazard>()
  all_edges = edges(history)
  for (from, to) in all_edges {
    if from != to and led_to(all_edges, to).has(from) { found.add(:cycle(from, to)) }
  }

  for step in steps(history) {
    if is_misnested(step) { found.add(:nesting(step.held.lock.class)) }
  }

  for taken in unmaskable_waits(history) { found.add(:unmaskable(taken.lock.class)) }

  exposed = exposures(history)
  for (source, priority) in handler_uses(history) {
    reached = led_to(all_edges, source)
    for (class, level) in exposed {
      if reached.has(class) and is_above(priority, level) { found.add(:interrupt(source, class)) }
    }
  }

  found
}

fn unmaskable_waits(history: [Snapshot]) -> List<Acquisition<Int>> {
  history.filter_map(state => if state.is_in_unmaskable() { state.taken } else { none })
}

// Each class that a handler has taken, with each priority that such a handler had.
fn handler_uses(history: [Snapshot]) -> Set<(Class, Int?)> {
  var found = Set<(Class, Int?)>()
  for state in history {
    if state.taken is some(taken) and state.handlers.last() is some(handler) {
      found.add((taken.lock.class, handler.priority))
    }
  }

  found
}

// Each class that a core has held with interrupts enabled, even in interrupted code, with each
// level that the core then had.
pub fn exposures(history: [Snapshot]) -> Set<(Class, Int)> {
  var found = Set<(Class, Int)>()
  for state in history {
    if not state.is_enabled { continue }
    for frame in state.frames {
      for held in frame { found.add((held.lock.class, state.level)) }
    }
  }

  found
}

pub fn safe_levels(history: [Snapshot], classes: [Class]) -> List<SafeLevel> {
  all_edges = edges(history)
  reaches = handler_uses(history).map(((source, priority)) => (led_to(all_edges, source), priority))
  never_safe = unmaskable_waits(history).map(taken => led_to(all_edges, taken.lock.class))
  classes.map(class => {
    if never_safe.any(reached => reached.has(class)) { return SafeLevel.never_safe }

    var level = 0
    for (reached, priority) in reaches {
      if reached.has(class) {
        level = max(level, priority else return SafeLevel.interrupts_disabled)
      }
    }

    SafeLevel.level(level)
  })
}

fn is_above(priority: Int?, level: Int) -> Bool {
  if priority is some(number) { number > level } else { true }
}

fn is_misnested(step: Step<Int>) -> Bool {
  step.held.lock.class == step.taken.lock.class and step.held.lock.rank >= step.taken.lock.rank
}

// Returns the hazards that the last event completed. A cycle is named by the edge that closed it.
pub fn new_hazards(history: [Snapshot]) -> Set<Hazard> {
  before = history[..history.size - 1]
  var found = hazards(history).difference(hazards(before))
  found.retain(hazard => not (hazard is :cycle(from, to) and edges(before).has((from, to))))
  found
}

// Whether all of the evidence is in the history, and adds up to the hazard.
pub fn backs(history: [Snapshot], evidence: Evidence<Int>, hazard: Hazard) -> Bool {
  match (evidence, hazard) {
    (:cycle(path), :cycle(held, taken)) =>
      path.last()?.held.lock.class == held and is_path(history, path, taken, taken)
    (:nesting(step), :nesting(class)) =>
      is_path(history, [step], class, class) and is_misnested(step)
    (:interrupt(acquisition, path, exposure), :interrupt(source, exposed)) => {
      in_handler = history[acquisition.event - 1]
      open = history[exposure.event - 1]
      in_handler.taken == acquisition
        and in_handler.handlers.last() is some(handler)
        and handler.priority == exposure.handler_priority
        and is_above(handler.priority, exposure.level)
        and acquisition.lock.class == source
        and is_path(history, path, source, exposed)
        and open.is_enabled
        and open.level == exposure.level
        and open.running().has(exposure.held)
        and exposure.held.lock.class == exposed
    }
    (:unmaskable(acquisition), :unmaskable(class)) =>
      unmaskable_waits(history).first_where(taken => taken.lock.class == class) == acquisition
    else => false
  }
}

fn is_path(history: [Snapshot], path: [Step<Int>], from: Class, to: Class) -> Bool {
  real = steps(history)
  var at = from
  for step in path {
    if step.held.lock.class != at or not real.has(step) { return false }
    at = step.taken.lock.class
  }

  at == to
}
