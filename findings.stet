// Learns from the locks that cores hold, and warns of the hazards that they add up to. Where a
// function takes `locks`, they're those of the code that's running, which has just taken the last.

part of lockorder

type Findings<Site: Owned + Copy> {
  // Has an edge from each class to those that were taken while it was held. An edge that closes a
  // cycle is kept too, since it may be part of more. The step with an edge's number is the first
  // time that this happened.
  order: Graph = Graph.new(),
  steps: StepLog<Site> = StepLog {},

  // For each class that has been nested out of order, the first time that it was.
  misnested: Map<Class, Step<Site>> = Map(),

  // The classes that handlers have taken, and those that have been held with interrupts enabled.
  // The sets are for speed, and the Maps have each class's first time, for evidence.
  in_handlers: BitSet = BitSet.new(),
  exposed: BitSet = BitSet.new(),
  first_in_handler: Map<Class, Acquisition<Site>> = Map(),
  first_exposure: Map<Class, Exposure<Site>> = Map(),

  // The events that it has been told of. This takes no time or memory.
  history: ProofOnly<List<Report<Site>>> = proof_only([]),
}
  // Nothing is made up: each edge, nesting, use in a handler and exposure is in the history.
  claim @steps.added.size == @order.links.size
  claim every number, step in @steps.added {
    is_step(@history, step) and step.link() == @order.links[number]
  }

  claim every class, step in @misnested {
    is_step(@history, step) and step.is_misnested() and step.taken.lock.class == class
  }

  claim every class, taken in @first_in_handler {
    is_handler_use(@history, taken) and taken.lock.class == class
  }

  claim every class, exposure in @first_exposure {
    is_exposure(@history, exposure) and exposure.held.lock.class == class
  }

  claim every class: Class {
    @in_handlers.has(class.index) == @first_in_handler.has(class)
      and @exposed.has(class.index) == @first_exposure.has(class)
  }

inline fn Findings.record(edit self, core: Int, event: ProofOnly<Event<Site>>) {
  claim identical(@history, old @history + [Report { core, event }])

  proof one_more_event(@history, Report { core, event })
  @history = proof_only(@history + [Report { core, event }])
}

// The marks for a new chain that ends with this class.
fn Findings.marks_for(self, class: Class, is_repeated: Bool) -> chains.Marks {
  var marks = if is_repeated { repeats_class } else { 0 }
  if not @in_handlers.has(class.index) { marks |= new_to_handlers }
  if not @exposed.has(class.index) { marks |= unexposed }
  marks
}

// Makes the checks that a chain's marks call for under a core's filter. Returns the marks left.
inline fn Findings.check_marks(
  edit self,
  core: Size,
  locks: [Held<Site>],
  marks: chains.Marks,
  filter: chains.Filter,
  edit warnings: List<Warning>,
) -> chains.Marks {
  proved require has_just_taken(@history, core, locks)
  proved require last_is_seen(@history, core, locks, filter)
  claim @has_warned(old self, warnings, old warnings, locks[locks.size - 1].event)

  taken = locks[locks.size - 1]
  due = marks & filter
  if due & repeats_class != 0 { @check_rank(core, locks, edit warnings) }
  if due & new_to_handlers != 0 { @note_in_handler(core, taken, edit warnings) }
  if due & unexposed != 0 { @note_exposed(core, taken, taken.event, edit warnings) }

  // A class is only noted once, but ranks differ from one time to the next.
  (marks & ~due) | (marks & repeats_class)
}

// Learns that the last lock comes after each of the others. Returns true if one of those has its
// class. A handler's locks aren't put after those of the code that it interrupted: whether they can
// clash doesn't depend on where an interrupt happened to arrive.
fn Findings.check_chain(
  edit self,
  core: Size,
  locks: [Held<Site>],
  edit warnings: List<Warning>,
) -> Bool {
  proved require has_just_taken(@history, core, locks)
  claim @has_warned(old self, warnings, old warnings, locks[locks.size - 1].event)

  taken = locks[locks.size - 1]
  var is_repeated = false
  for held in locks[..locks.size - 1] {
    invariant @has_warned(old self, warnings, old warnings, taken.event)

    if held.class == taken.class {
      is_repeated = true
    } else if not @order.has_edge(held.class.index, taken.class.index) {
      @add_edge(
        Step { held: held.acquisition(core), taken: taken.acquisition(core) },
        edit warnings,
      )
    }
  }

  is_repeated
}

// Until a class is first misnested, its held locks are in rising order, so the latest is the
// highest.
fn Findings.check_rank(edit self, core: Size, locks: [Held<Site>], edit warnings: List<Warning>) {
  proved require has_just_taken(@history, core, locks)
  claim @has_warned(old self, warnings, old warnings, locks[locks.size - 1].event)

  taken = locks[locks.size - 1]
  latest = locks[..locks.size - 1].find_last_where(held => held.class == taken.class)
    else panic("the chain repeats this class")
  if locks[latest].rank < taken.rank or @misnested.has(taken.class) { return }

  @misnested[taken.class] = Step {
    held: locks[latest].acquisition(core),
    taken: taken.acquisition(core),
  }

  warn(edit warnings, :nesting(taken.class), taken.event)
}

fn Findings.add_edge(edit self, take step: Step<Site>, edit warnings: List<Warning>) {
  proved require is_step(@history, step), step.held.core == step.taken.core
  claim @has_warned(old self, warnings, old warnings, step.taken.event)

  held = step.held.lock.class
  taken = step.taken.lock.class
  event = step.taken.event
  if @order.leads_to(taken.index, held.index) { warn(edit warnings, :cycle(held, taken), event) }
  if not @order.leads_to(held.index, taken.index) {
    @check_new_paths(held, taken, event, edit warnings)
  }

  proof closes_cycle_once(@order.links, step.link())
  proof walks.one_more_link(@order.links, step.link())
  prove every from: Int {
    every to: Int {
      if has_walk(@order.links, held.index, taken.index) {
        not is_new_walk(@order.links, step.link(), from, to)
      }
    }
  } by {
    shortcut_adds_no_walk(@order.links, step.link(), from, to)
  }

  @order.add_edge(held.index, taken.index)
  @steps.add(step)
}

// An interrupt hazard has three parts: a use in a handler, an exposure, and a path between them.
// Each of the next three functions warns of the hazards whose last part it sees, so none is warned
// of twice. This one is called just before an edge is added.
fn Findings.check_new_paths(
  self,
  held: Class,
  taken: Class,
  event: Size,
  edit warnings: List<Warning>,
) {
  spec link = Link { from: held.index, to: taken.index }

  claim are_added_by(warnings, old warnings, event)
  claim every hazard: Hazard {
    times_warned(warnings, hazard)
      == times_warned(old warnings, hazard) + Int(
        hazard is :interrupt(from, to)
          and @in_handlers.has(from.index)
          and @exposed.has(to.index)
          and is_new_walk(@order.links, link, from.index, to.index)
      )
  }

  sources = @in_handlers.list()
  proof rises_throughout(sources)
  for at, source in sources {
    invariant are_added_by(warnings, old warnings, event)
    invariant every hazard: Hazard {
      times_warned(warnings, hazard)
        == times_warned(old warnings, hazard) + Int(
          hazard is :interrupt(from, to)
            and sources[..at].has(from.index)
            and @exposed.has(to.index)
            and is_new_walk(@order.links, link, from.index, to.index)
        )
    }

    prove every to: Int {
      if has_walk(@order.links, source, taken.index) {
        not is_new_walk(@order.links, link, source, to)
      }
    } by {
      walks.joins(@order.links, source, taken.index, to)
    }

    if not @order.leads_to(source, held.index) or @order.leads_to(source, taken.index) { continue }
    var gained = copy @order.reachable_from(taken.index)
    gained.remove_all(@order.reachable_from(source))
    @warn_of_exposed(Class { index: u32(source) }, gained, event, edit warnings)
  }
}

fn Findings.note_in_handler(
  edit self,
  core: Size,
  taken: Held<Site>,
  edit warnings: List<Warning>,
) {
  proved require is_handler_use(@history, taken.acquisition(core))
  claim @has_warned(old self, warnings, old warnings, taken.event)

  class = taken.class
  if @in_handlers.has(class.index) { return }
  @warn_of_exposed(class, @order.reachable_from(class.index), taken.event, edit warnings)
  @in_handlers.add(class.index)
  @first_in_handler[class] = taken.acquisition(core)
}

fn Findings.note_exposed(
  edit self,
  core: Size,
  held: Held<Site>,
  event: Size,
  edit warnings: List<Warning>,
) {
  proved require is_exposure(@history, Exposure { held: held.acquisition(core), event })
  claim @has_warned(old self, warnings, old warnings, event)

  class = held.class
  if @exposed.has(class.index) { return }

  sources = @in_handlers.list()
  proof rises_throughout(sources)
  for at, source in sources {
    invariant are_added_by(warnings, old warnings, event)
    invariant every hazard: Hazard {
      times_warned(warnings, hazard)
        == times_warned(old warnings, hazard) + Int(
          hazard is :interrupt(from, to)
            and sources[..at].has(from.index)
            and to == class
            and has_walk(@order.links, from.index, to.index)
        )
    }

    if @order.leads_to(source, class.index) {
      warn(edit warnings, :interrupt(Class { index: u32(source) }, class), event)
    }
  }

  @exposed.add(class.index)
  @first_exposure[class] = Exposure { held: held.acquisition(core), event }
}

// Notes all of the running code's locks, once it has enabled interrupts.
inline fn Findings.expose_all(
  edit self,
  core: Size,
  locks: [Held<Site>],
  event: Size,
  edit warnings: List<Warning>,
) {
  proved require every held in locks {
    is_exposure(@history, Exposure { held: held.acquisition(core), event })
  }

  claim @has_warned(old self, warnings, old warnings, event)

  for held in locks {
    invariant @has_warned(old self, warnings, old warnings, event)

    @note_exposed(core, held, event, edit warnings)
  }
}

// Warns of each exposed class among some that a handler's class leads to.
fn Findings.warn_of_exposed(
  self,
  in_handler: Class,
  take reached: BitSet,
  event: Size,
  edit warnings: List<Warning>,
) {
  claim are_added_by(warnings, old warnings, event)
  claim every hazard: Hazard {
    times_warned(warnings, hazard)
      == times_warned(old warnings, hazard) + Int(
        hazard is :interrupt(from, to)
          and from == in_handler
          and reached.has(to.index)
          and @exposed.has(to.index)
      )
  }

  reached.retain_all(@exposed)
  indexes = reached.list()
  proof rises_throughout(indexes)
  for at, index in indexes {
    invariant are_added_by(warnings, old warnings, event)
    invariant every hazard: Hazard {
      times_warned(warnings, hazard)
        == times_warned(old warnings, hazard) + Int(
          hazard is :interrupt(from, to) and from == in_handler and indexes[..at].has(to.index)
        )
    }

    warn(edit warnings, :interrupt(in_handler, Class { index: u32(index) }), event)
  }
}

inline fn warn(edit warnings: List<Warning>, hazard: Hazard, event: Size) {
  claim are_added_by(warnings, old warnings, event)
  claim every other: Hazard {
    times_warned(warnings, other) == times_warned(old warnings, other) + Int(other == hazard)
  }

  warnings.push(Warning { hazard, event })
}
