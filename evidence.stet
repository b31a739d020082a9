// Finds the acquisitions behind a warning. That's done only on request, so that a flood of warnings
// costs little time or memory while the firmware runs.

part of lockorder

pub type Evidence<Site: Owned + Copy> =
  // Each step takes the class that the next one holds, and the last, which closed the cycle, takes
  // the class that the first one holds.
  | cycle(steps: List<Step<Site>>)
  | nesting(Step<Site>)
  // The steps lead from the handler's class to the exposed one. There are none if it's the same.
  | interrupt(in_handler: Acquisition<Site>, steps: List<Step<Site>>, exposure: Exposure<Site>)
  | unmaskable(Acquisition<Site>)

// The warning has to be one of this validator's. Later events don't change its evidence.
pub fn Validator.evidence(self, warning: Warning) -> Evidence<Site> {
  // All of it was really reported, and it adds up to the hazard.
  claim backs(@history(), result, warning.hazard)

  @findings.evidence(warning)
}

spec fn backs<Site: Owned + Copy>(
  history: [Report<Site>],
  evidence: Evidence<Site>,
  hazard: Hazard,
) -> Bool {
  match (evidence, hazard) {
    (:cycle(steps), :cycle(held, taken)) =>
      steps.last()?.held.lock.class == held and is_route(history, steps, taken, taken)
    (:nesting(step), :nesting(class)) =>
      is_route(history, [step], class, class) and step.is_misnested()
    (:interrupt(taken, steps, exposure), :interrupt(in_handler, exposed)) => is_handler_use(
      history,
      HandlerUse { taken, urgency: u16(exposure.handler_priority else no_priority) },
    )
      and exposure.level < (exposure.handler_priority else no_priority)
      and taken.lock.class == in_handler
      and is_route(history, steps, in_handler, exposed)
      and is_exposure(history, exposure)
      and exposure.held.lock.class == exposed
    (:unmaskable(taken), :unmaskable(class)) =>
      is_unmaskable_wait(history, taken) and taken.lock.class == class
    else => false
  }
}

// Whether the steps are real, and each starts from the class that the one before it reached.
spec fn is_route<Site: Owned + Copy>(
  history: [Report<Site>],
  steps: [Step<Site>],
  from: Class,
  to: Class,
) -> Bool {
  class_after(steps, from, steps.size) == to and every at, step in steps {
    is_step(history, step) and step.held.lock.class == class_after(steps, from, at)
  }
}

spec fn class_after<Site: Owned + Copy>(steps: [Step<Site>], from: Class, count: Int) -> Class {
  if 0 < count <= steps.size { steps[count - 1].taken.lock.class } else { from }
}

fn Findings.evidence(self, warning: Warning) -> Evidence<Site> {
  claim backs(@history, result, warning.hazard)

  match warning.hazard {
    :cycle(held, taken) => {
      closing = @order.edge_number(held.index, taken.index) else panic(foreign_warning)
      var steps = @steps_between(taken, held, warning.event)
      steps.push(@steps.get(closing, held, taken))
      :cycle(steps)
    }
    :nesting(class) => :nesting(@misnested.get(class) else panic(foreign_warning))
    :interrupt(in_handler, exposed) => {
      use = @most_urgent_use(in_handler, warning.event) else panic(foreign_warning)
      exposure = @lowest_exposure(exposed, warning.event) else panic(foreign_warning)
      if exposure.level >= use.urgency { panic(foreign_warning) }

      steps = @steps_between(in_handler, exposed, warning.event)
      :interrupt(use.taken, steps, Exposure {
        ..exposure,
        handler_priority: Priority.of(use.urgency),
      })
    }
    :unmaskable(class) => :unmaskable(@unmaskable_waits.get(class) else panic(foreign_warning))
  }
}

const foreign_warning = "the warning isn't from this validator"

// Returns a class's first use at its highest urgency, as of an event.
fn Findings.most_urgent_use(self, class: Class, event: Size) -> HandlerUse<Site>? {
  uses = try @handler_uses.get(class)
  uses.last_where(use => use.taken.event <= event)
}

// Returns a class's first exposure at its lowest level, as of an event.
fn Findings.lowest_exposure(self, class: Class, event: Size) -> Exposure<Site>? {
  exposures = try @exposures.get(class)
  exposures.last_where(exposure => exposure.event <= event)
}

// Returns the fewest steps that led from one class to another, as of an event.
fn Findings.steps_between(self, from: Class, to: Class, event: Size) -> List<Step<Site>> {
  claim is_route(@history, result, from, to)
  claim every step in result { step.taken.event <= event }

  edges = @order.path(from.index, to.index, @steps.count_at(event)) else panic(foreign_warning)
  var steps = List<Step<Site>>(), held = from
  for at, edge in edges {
    invariant steps.size == at and held.index == graph.node_after(edges, from.index, at)
    invariant is_route(@history, steps, from, held)
      and every step in steps { step.taken.event <= event }

    taken = Class { index: edge.to }
    steps.push(@steps.get(edge.number, held, taken))
    held = taken
  }

  steps
}
