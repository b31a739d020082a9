// Learns from the locks that cores hold, and warns of the hazards that they add up to. Where a
// function takes `locks`, they're those of the code that's running, which has just taken the last.

part of lockorder

// A lock being taken by a handler.
type HandlerUse<Site: Owned + Copy> { taken: Acquisition<Site>, urgency: Urgency }

type Findings<Site: Owned + Copy> {
  // Has an edge from each class to those that were taken while it was held. An edge that closes a
  // cycle is kept too, since it may be part of more. The step with an edge's number is the first
  // time that this happened.
  order: Graph = Graph.new(),
  steps: StepLog<Site> = StepLog {},

  // For each class that has been nested out of order, the first time that it was.
  misnested: Map<Class, Step<Site>> = Map(),

  // For each class that has been waited for in a handler that can't be masked, the first time.
  unmaskable_waits: Map<Class, Acquisition<Site>> = Map(),

  // The classes that handlers have taken, those that handlers that can't be masked have waited for,
  // and those that have been held with interrupts enabled.
  in_handlers: BitSet = BitSet.new(),
  in_unmaskable: BitSet = BitSet.new(),
  exposed: BitSet = BitSet.new(),

  // Each class's highest urgency in a handler, and its lowest level with interrupts enabled. Like
  // the sets, these only reach as far as the last class that's in them. The levels are kept as
  // urgencies since they need one value above 255, for a class that has never been held with
  // interrupts enabled. A handler can then interrupt a class exactly when its urgency is higher.
  highest_urgencies: List<Urgency> = [],
  lowest_levels: List<Urgency> = [],

  // For evidence, each time that a class's highest urgency rose, or its lowest level fell. An
  // exposure may back several warnings, so `evidence` fills in its handler's priority.
  handler_uses: Map<Class, List<HandlerUse<Site>>> = Map(),
  exposures: Map<Class, List<Exposure<Site>>> = Map(),

  // The events that it has been told of. This takes no time or memory.
  history: ProofOnly<List<Report<Site>>> = proof_only([]),
}
  // Nothing is made up: each edge, nesting, unmaskable wait, use in a handler and exposure is in
  // the history.
  claim @steps.added.size == @order.links.size
  claim every number, step in @steps.added {
    is_step(@history, step) and step.link() == @order.links[number]
  }

  claim every class, step in @misnested {
    is_step(@history, step) and step.is_misnested() and step.taken.lock.class == class
  }

  claim every class, taken in @unmaskable_waits {
    is_unmaskable_wait(@history, taken) and taken.lock.class == class
  }

  claim every class, uses in @handler_uses {
    every use in uses {
      is_handler_use(@history, use) and use.taken.lock.class == class
    }
  }

  claim every class, exposures in @exposures {
    every exposure in exposures {
      is_exposure(@history, exposure) and exposure.held.lock.class == class
    }
  }

  // The sets and the lists of numbers are for speed, and only say what the latest of those do.
  claim every class: Class {
    @in_unmaskable.has(class.index) == @unmaskable_waits.has(class)
  }
  claim every class: Class {
    highest = @known().highest_urgency(class.index)
    @in_handlers.has(class.index) == (highest > 0)
      and (highest == 0
        or (@handler_uses.get(class) is some(uses) and uses.last()?.urgency == highest))
  }

  claim every class: Class {
    lowest = @known().lowest_level(class.index)
    @exposed.has(class.index) == (lowest < top_urgency)
      and (lowest == top_urgency
        or (@exposures.get(class) is some(exposures) and exposures.last()?.level == lowest))
  }

// This is 0 if no handler has taken the class.
inline fn Findings.highest_urgency(self, index: Size) -> Urgency {
  @highest_urgencies.get(index) else 0
}

// A class that has only been held with interrupts disabled is safe from even the top urgency.
inline fn Findings.lowest_level(self, index: Size) -> Urgency {
  @lowest_levels.get(index) else top_urgency
}

// The highest urgency of the classes that lead to this one, which include itself.
fn Findings.urgency_reaching(self, class: Class) -> Urgency {
  proved require @known().covers(@history), @order.links == links_of(@history)
  claim every level: Level { (level < result) == is_unsafe_at(@history, class, level) }

  var highest: Urgency = 0
  sources = @in_handlers.list()
  for at, source in sources {
    invariant every done in 0..at {
      if has_walk(@order.links, sources[done], class.index) {
        @highest_urgency(sources[done]) <= highest
      }
    }

    invariant highest == 0 or @known().reaches(class, highest - 1)

    if @order.leads_to(source, class.index) { highest = max(highest, @highest_urgency(source)) }
  }

  highest
}

// Whether a handler that can't be masked has waited for this class, or for one that leads to it.
fn Findings.is_reached_by_unmaskable(self, class: Class) -> Bool {
  proved require @known().covers(@history), @order.links == links_of(@history)
  claim result == is_never_safe(@history, class)

  @unmaskable_waits.any((source, _) => @order.leads_to(source.index, class.index))
}

// Adds an event to the history that the claims are about. It compiles to nothing.
inline fn Findings.record(edit self, core: Int, event: ProofOnly<Event<Site>>) {
  claim identical(@history, old @history + [Report { core, event }])
  claim if event is not :acquire(_) { links_of(@history) == links_of(old @history) }

  proof one_more_event(@history, Report { core, event })
  @history = proof_only(@history + [Report { core, event }])
}

// Learns that the last lock comes after each of the others. Returns true if one of those has its
// class. A handler's locks aren't put after those of the code that it interrupted: whether they can
// clash doesn't depend on where an interrupt happened to arrive.
fn Findings.check_chain(
  edit self,
  core: Size,
  locks: [Held<Site>],
  edit warnings: List<Warning>,
) -> Bool {
  spec earlier = chain_of(locks)[..locks.size - 1]
  spec class = locks[locks.size - 1].class.index

  proved require has_just_taken(@history, core, locks)
  claim result == earlier.has(class)
    and @order.links == with_links(old @order.links, earlier, class)
  claim @has_warned(old self, warnings, old warnings, locks[locks.size - 1].event)

  taken = locks[locks.size - 1]
  var is_repeated = false
  for at, held in locks[..locks.size - 1] {
    invariant is_repeated == earlier[..at].has(class)

    // The edges go in just as the slow search lists them.
    invariant @order.links == with_links(old @order.links, earlier[..at], class)

    if held.class == taken.class {
      is_repeated = true
    } else if not @order.has_edge(held.class.index, taken.class.index) {
      step = Step { held: held.acquisition(core), taken: taken.acquisition(core) }
      @add_edge(step, edit warnings)
    }
  }

  is_repeated
}

// Until a class is first misnested, each of its held locks outranks those before it, unless it was
// tried. So the search goes back only as far as the latest that wasn't.
fn Findings.check_rank(edit self, core: Size, locks: [Held<Site>], edit warnings: List<Warning>) {
  proved require has_just_taken(@history, core, locks)
  proved require are_earlier_ranks_checked(@misnested, locks)
  claim is_rank_checked(@misnested, locks, locks.size - 1) and @adds_no_edge(old self)
  claim @has_warned(old self, warnings, old warnings, locks[locks.size - 1].event)

  taken = locks[locks.size - 1]
  latest = locks[..locks.size - 1].find_last_where(held => {
    held.class == taken.class and (held.rank >= taken.rank or not held.is_try)
  }) else return

  if locks[latest].rank < taken.rank or @misnested.has(taken.class) { return }

  @misnested[taken.class] = Step {
    held: locks[latest].acquisition(core),
    taken: taken.acquisition(core),
  }

  warn(edit warnings, :nesting(taken.class), taken.event)
}

fn Findings.note_unmaskable(
  edit self,
  core: Size,
  taken: Held<Site>,
  edit warnings: List<Warning>,
) {
  proved require is_unmaskable_wait(@history, taken.acquisition(core))
  claim @unmaskable_waits.has(taken.class) and @adds_no_edge(old self)
  claim @has_warned(old self, warnings, old warnings, taken.event)

  if @in_unmaskable.has(taken.class.index) { return }

  @in_unmaskable.add(taken.class.index)

  // A plain assignment would make this small enough to be inlined, which slows other waits by 2%.
  _ = @unmaskable_waits.get_or_insert(taken.class, taken.acquisition(core))
  warn(edit warnings, :unmaskable(taken.class), taken.event)
}

fn Findings.add_edge(edit self, take step: Step<Site>, edit warnings: List<Warning>) {
  proved require is_step(@history, step), step.held.core == step.taken.core
  claim @order.links == old @order.links + [step.link()]
  claim @has_warned(old self, warnings, old warnings, step.taken.event)

  held = step.held.lock.class
  taken = step.taken.lock.class
  event = step.taken.event
  if @order.leads_to(taken.index, held.index) { warn(edit warnings, :cycle(held, taken), event) }
  if not @order.leads_to(held.index, taken.index) {
    @check_new_paths(held, taken, event, edit warnings)
  }

  proof closes_cycle_once(@order.links, step.link())
  proof walks.one_more_link(@order.links, step.link())
  proof shortcuts_add_no_walks(@order.links, step.link())
  @order.add_edge(held.index, taken.index)
  @steps.add(step)
}

// An interrupt hazard has three parts: a use in a handler, an exposure at a level below that
// handler's urgency, and a path between them. Each of the next three functions warns of the hazards
// whose last part it sees, so none is warned of twice. This one is called just before an edge is
// added.
fn Findings.check_new_paths(
  self,
  held: Class,
  taken: Class,
  event: Size,
  edit warnings: List<Warning>,
) {
  spec link = Link { from: held.index, to: taken.index }

  claim adds_interrupts(warnings, old warnings, event, (from, to) => {
    @highest_urgency(from.index) > @lowest_level(to.index)
      and is_new_walk(@order.links, link, from.index, to.index)
  })

  sources = @in_handlers.list()
  proof rises_throughout(sources)
  proof shortcuts_add_no_walks(@order.links, link)
  for at, source in sources {
    invariant adds_interrupts(warnings, old warnings, event, (from, to) => {
      sources[..at].has(from.index)
        and @highest_urgency(from.index) > @lowest_level(to.index)
        and is_new_walk(@order.links, link, from.index, to.index)
    })

    if not @order.leads_to(source, held.index) or @order.leads_to(source, taken.index) { continue }
    var gained = copy @order.reachable_from(taken.index)
    gained.remove_all(@order.reachable_from(source))
    @warn_of_exposed(
      Class { index: u32(source) },
      gained,
      0,
      @highest_urgency(source),
      event,
      edit warnings,
    )
  }
}

fn Findings.note_in_handler(
  edit self,
  core: Size,
  taken: Held<Site>,
  urgency: Urgency,
  edit warnings: List<Warning>,
) {
  proved require is_handler_use(@history, HandlerUse { taken: taken.acquisition(core), urgency })
  claim @highest_urgency(taken.class.index) >= urgency and @adds_no_edge(old self)
  claim @has_warned(old self, warnings, old warnings, taken.event)

  class = taken.class
  highest = @highest_urgency(class.index)
  if urgency <= highest { return }

  reached = @order.reachable_from(class.index)
  @warn_of_exposed(class, reached, highest, urgency, taken.event, edit warnings)
  @in_handlers.add(class.index)
  set_for_class(edit @highest_urgencies, class, urgency, others: 0)
  @handler_uses.get_or_insert(class, [])
    .push(HandlerUse { taken: taken.acquisition(core), urgency })
}

fn Findings.note_exposed(
  edit self,
  core: Size,
  held: Held<Site>,
  event: Size,
  level: u8,
  edit warnings: List<Warning>,
) {
  proved require is_exposure(@history, Exposure { held: held.acquisition(core), event, level })
  claim @lowest_level(held.class.index) <= level and @adds_no_edge(old self)
  claim @has_warned(old self, warnings, old warnings, event)

  class = held.class
  lowest = @lowest_level(class.index)
  if level >= lowest { return }

  sources = @in_handlers.list()
  proof rises_throughout(sources)
  for at, source in sources {
    invariant adds_interrupts(warnings, old warnings, event, (from, to) => {
      sources[..at].has(from.index)
        and to == class
        and level < @highest_urgency(from.index) <= lowest
        and has_walk(@order.links, from.index, to.index)
    })

    if level < @highest_urgency(source) <= lowest and @order.leads_to(source, class.index) {
      warn(edit warnings, :interrupt(Class { index: u32(source) }, class), event)
    }
  }

  @exposed.add(class.index)
  set_for_class(edit @lowest_levels, class, level, others: top_urgency)
  @exposures.get_or_insert(class, []).push(Exposure { held: held.acquisition(core), event, level })
}

// Sets a class's number in a list that may not reach that far yet.
fn set_for_class(edit numbers: List<Urgency>, class: Class, number: Urgency, others: Urgency) {
  claim every index: Int {
    (numbers.get(index) else others)
      == if index == class.index { number } else { (old numbers).get(index) else others }
  }

  numbers.grow_to(class.index + 1, others)
  numbers[class.index] = number
}

// Records that a core has enabled interrupts or set its level, and notes the locks that it exposes.
// If they're enabled, any interrupted code had them so at no higher a level, and its locks are
// noted already.
inline fn Findings.record_unmasking(
  edit self,
  core: Size,
  state: Core<Site>,
  unmasking: ProofOnly<Event<Site>>,
  event: Size,
  edit warnings: List<Warning>,
) {
  spec longer = old @history + [Report { core, event: unmasking }]

  proved require unmasking is :enable | :set_level(_), event == @history.size + 1
  proved require state.follows(core, longer), @known().covers(@history)
  claim identical(@history, longer) and links_of(longer) == links_of(old @history)
  claim @known().covers(longer) and @adds_no_edge(old self)
  claim @has_warned(old self, warnings, old warnings, event)

  @record(core, unmasking)
  if state.mode.interrupts_enabled {
    @expose_all(core, state.held[state.base..], event, state.mode.level, edit warnings)
  }

  proof unmasking_is_covered((old self).known(), @known(), old @history, core, unmasking, state)
}

inline fn Findings.expose_all(
  edit self,
  core: Size,
  locks: [Held<Site>],
  event: Size,
  level: u8,
  edit warnings: List<Warning>,
) {
  proved require every held in locks {
    is_exposure(@history, Exposure { held: held.acquisition(core), event, level })
  }

  claim @adds_no_edge(old self) and every held in locks { @lowest_level(held.class.index) <= level }
  claim @has_warned(old self, warnings, old warnings, event)

  for held in locks { @note_exposed(core, held, event, level, edit warnings) }
}

// Warns of each class, among some that a handler's class leads to, whose lowest level is below the
// handler's urgency. Those below `warned_below` have been warned of already.
fn Findings.warn_of_exposed(
  self,
  in_handler: Class,
  take reached: BitSet,
  warned_below: Urgency,
  urgency: Urgency,
  event: Size,
  edit warnings: List<Warning>,
) {
  claim adds_interrupts(warnings, old warnings, event, (from, to) => {
    from == in_handler
      and reached.has(to.index)
      and warned_below <= @lowest_level(to.index) < urgency
  })

  reached.retain_all(@exposed)
  indexes = reached.list()
  proof rises_throughout(indexes)
  for at, index in indexes {
    invariant adds_interrupts(warnings, old warnings, event, (from, to) => {
      from == in_handler
        and indexes[..at].has(to.index)
        and warned_below <= @lowest_level(to.index) < urgency
    })

    if warned_below <= @lowest_level(index) < urgency {
      warn(edit warnings, :interrupt(in_handler, Class { index: u32(index) }), event)
    }
  }
}

inline fn warn(edit warnings: List<Warning>, hazard: Hazard, event: Size) {
  claim are_added_by(warnings, old warnings, event)
  claim every other: Hazard {
    times_warned(warnings, other) == times_warned(old warnings, other) + Int(other == hazard)
  }

  warnings.push(Warning { hazard, event })
}
