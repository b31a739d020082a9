// A second validator, in plain Maps and Lists, which checks each event as it comes. The slow search
// in history.tests says which warnings are right. This is fast enough for longer runs, and also
// fixes the warnings' order, which evidence each is given, and how many chains are added while no
// code holds over 64 locks. It takes only events that are possible. It uses the package's data
// types and the tests' Event, and shares no logic with the package or with the slow search.
import lockorder { Acquisition, Class, Evidence, Exposure, Hazard, Lock, Priority, Step }
import ./history { Event }

type Core {
  held: List<Acquisition<Int>> = [],
  base: Int = 0,
  chain_ids: List<Int> = [],
  interrupted: List<Interrupted> = [],
  level: Int = 0,
  is_enabled: Bool = true,
}

// The interrupted code's base, level and switch, and what kind of handler interrupted it.
type Interrupted { base: Int, level: Int, is_enabled: Bool, priority: Int, is_unmaskable: Bool }

fn Core.is_unmaskable(self) -> Bool { @interrupted.last()?.is_unmaskable else false }

const no_priority = 256

type HandlerUse { taken: Acquisition<Int>, priority: Int }

pub type Plain {
  pub readonly warnings: List<(Hazard, Int)> = [],
  pub readonly chains_checked: Int = 0,
  events: Int = 0,
  classes: List<Class>,
  cores: List<Core>,
  max_chains: Int,
  chains: Map<(Int, Class), Int> = Map(),
  edges: Map<Class, Map<Class, Step<Int>>>,
  reachable: Map<Class, Set<Class>>,
  misnested: Map<Class, Step<Int>> = Map(),
  unmaskable_waits: Map<Class, Acquisition<Int>> = Map(),

  // Each class's first use at its highest priority, and its first exposure at its lowest level.
  in_handlers: Map<Class, HandlerUse> = Map(),
  exposed: Map<Class, Exposure<Int>> = Map(),

  // The pairs of classes that have been warned of, and what those two were as each such event
  // ended.
  warned_pairs: Set<(Class, Class)> = Set(),
  clashes: Map<(Class, Class), (HandlerUse, Exposure<Int>)> = Map(),
}

// The classes are in the order that they were made.
pub fn Plain.new(cores: Size, classes: [Class], max_chains: Int) -> Plain {
  Plain {
    classes: copy classes,
    cores: List.filled(cores, Core {}),
    max_chains,
    edges: Map.of(classes, class => (class, Map<Class, Step<Int>>())),
    reachable: Map.of(classes, class => (class, Set.of([class]))),
  }
}

pub fn Plain.tell(edit self, core: Size, event: Event, site: Int) {
  @events += 1
  warned = @warnings.size
  match event {
    :acquire(lock) => @acquire(Acquisition { event: @events, core, lock, site })
    :acquire_by_try(lock) =>
      @cores[core].held.push(Acquisition { event: @events, core, lock, site })
    :release(lock) => {
      edit state = @cores[core]
      at = state.held.find_last_where(held => held.lock == lock) else panic("not held")
      state.chain_ids.truncate(at)
      state.held.remove(at)
    }
    :disable => @cores[core].is_enabled = false
    :enable => @cores[core].is_enabled = not @cores[core].is_unmaskable()
    :set_level(level) => {
      edit state = @cores[core]
      state.level = level
      if state.interrupted.last() is some(code) {
        state.level =
          max(level, if code.priority == no_priority { code.level } else { code.priority })
      }
    }
    :enter | :enter_unmaskable => {
      @enter(core, no_priority, is_unmaskable: event is :enter_unmaskable)
      @cores[core].is_enabled = false
    }
    :enter_at(priority) => {
      @enter(core, priority, is_unmaskable: false)
      @cores[core].level = priority
    }
    :exit => {
      edit state = @cores[core]
      code = state.interrupted.pop() else panic("not in a handler")
      state.base = code.base
      state.level = code.level
      state.is_enabled = code.is_enabled
    }
  }

  if @cores[core].is_enabled {
    for held in copy @cores[core].held { @note_exposed(held, @cores[core].level) }
  }

  if event is :acquire(lock)
      and @cores[core].is_unmaskable()
      and not @unmaskable_waits.has(lock.class) {
    @unmaskable_waits[lock.class] = Acquisition { event: @events, core, lock, site }
    @warn(:unmaskable(lock.class))
  }

  for (hazard, _) in @warnings[warned..] {
    :interrupt(source, exposed) = hazard else continue
    @clashes[(source, exposed)] = (@in_handlers[source], @exposed[exposed])
  }
}

fn Plain.enter(edit self, core: Size, priority: Int, is_unmaskable: Bool) {
  @update_chains(core)
  edit state = @cores[core]
  state.interrupted.push(Interrupted {
    base: state.base,
    level: state.level,
    is_enabled: state.is_enabled,
    priority,
    is_unmaskable,
  })

  state.base = state.held.size
}

fn Plain.acquire(edit self, taken: Acquisition<Int>) {
  class = taken.lock.class
  earlier = copy @cores[taken.core].held[@cores[taken.core].base..]
  @cores[taken.core].held.push(taken)
  @update_chains(taken.core)
  for held in earlier {
    if held.lock.class != class { @add_edge(Step { held, taken }) }
  }

  no_lower = earlier.filter(held => held.lock.class == class and held.lock.rank >= taken.lock.rank)
  if no_lower.last() is some(held) and not @misnested.has(class) {
    @misnested[class] = Step { held, taken }
    @warn(:nesting(class))
  }

  priority = @cores[taken.core].interrupted.last()?.priority else return
  if @in_handlers.get(class) is some(use) and use.priority >= priority { return }
  @in_handlers[class] = HandlerUse { taken, priority }
  for exposed in @among(@exposed) {
    if @leads_to(class, exposed) { @judge(class, exposed) }
  }
}

// The chains are only counted, and every acquisition is checked anyway.
fn Plain.update_chains(edit self, core: Size) {
  edit state = @cores[core]
  for at in state.chain_ids.size..state.held.size {
    key = (if at == state.base { 0 } else { state.chain_ids[at - 1] }, state.held[at].lock.class)
    id = @chains.get(key) else {
      if @chains.size == @max_chains { @chains.clear() }
      @chains_checked += 1
      if @max_chains > 0 { @chains[key] = @chains_checked }
      @chains_checked
    }

    state.chain_ids.push(id)
  }
}

fn Plain.add_edge(edit self, step: Step<Int>) {
  held = step.held.lock.class
  taken = step.taken.lock.class
  if @edges[held].has(taken) { return }
  @edges[held][taken] = step
  if @leads_to(taken, held) { @warn(:cycle(held, taken)) }
  if @leads_to(held, taken) { return }

  for source in @among(@in_handlers) {
    if not @leads_to(source, held) { continue }
    for exposed in @among(@exposed) {
      if @leads_to(taken, exposed) and not @leads_to(source, exposed) { @judge(source, exposed) }
    }
  }

  onward = copy @reachable[taken]
  for class in @classes {
    if @reachable[class].has(held) { @reachable[class].add_all(onward) }
  }
}

fn Plain.note_exposed(edit self, held: Acquisition<Int>, level: Int) {
  class = held.lock.class
  if @exposed.get(class) is some(exposure) and exposure.level <= level { return }
  @exposed[class] = Exposure { held, event: @events, level }
  for source in @among(@in_handlers) {
    if @leads_to(source, class) { @judge(source, class) }
  }
}

// Takes a handler's class and an exposed one that it leads to.
fn Plain.judge(edit self, source: Class, exposed: Class) {
  if @exposed[exposed].level < @in_handlers[source].priority
      and @warned_pairs.add((source, exposed)) {
    @warn(:interrupt(source, exposed))
  }
}

fn Plain.among<T>(self, some_classes: Map<Class, T>) -> List<Class> {
  @classes.filter(class => some_classes.has(class))
}

fn Plain.leads_to(self, from: Class, to: Class) -> Bool { @reachable[from].has(to) }

fn Plain.warn(edit self, hazard: Hazard) { @warnings.push((hazard, @events)) }

pub fn Plain.evidence(self, hazard: Hazard, event: Int) -> Evidence<Int> {
  match hazard {
    :cycle(held, taken) => :cycle(@path(taken, held, event) + [@edges[held][taken]])
    :nesting(class) => :nesting(@misnested[class])
    :interrupt(source, exposed) => {
      (use, exposure) = @clashes[(source, exposed)]
      handler_priority: Priority? = if use.priority == no_priority { none } else { use.priority }
      :interrupt(use.taken, @path(source, exposed, event), Exposure {
        ..exposure,
        handler_priority,
      })
    }
    :unmaskable(class) => :unmaskable(@unmaskable_waits[class])
  }
}

// A breadth-first search, which tries each class's edges in the order that they were seen.
fn Plain.path(self, from: Class, to: Class, event: Int) -> List<Step<Int>> {
  var paths = Map.of_pairs([(from, List<Step<Int>>())]), queue = Deque<Class>()
  queue.push_back(from)
  while not paths.has(to) {
    class = queue.pop_front() else panic("there's no path")
    for next, step in @edges[class] {
      if step.taken.event > event or paths.has(next) { continue }
      paths[next] = paths[class] + [step]
      queue.push_back(next)
    }
  }

  paths[to]
}
