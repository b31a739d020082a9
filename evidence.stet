// Finds the acquisitions behind a warning. That's done only on request, so that a flood of warnings
// costs little time or memory while the firmware runs.

part of lockorder

pub type Evidence<Site: Owned + Copy> =
  // Each step takes the class that the next one holds, and the last, which closed the cycle, takes
  // the class that the first one holds.
  | cycle(steps: List<Step<Site>>)
  | nesting(Step<Site>)
  // The steps lead from the handler's class to the exposed one. There are none if it's the same.
  | interrupt(in_handler: Acquisition<Site>, steps: List<Step<Site>>, exposure: Exposure<Site>)

// The warning has to be one of this validator's. Later events don't change its evidence.
pub fn Validator.evidence(self, warning: Warning) -> Evidence<Site> { @findings.evidence(warning) }

fn Findings.evidence(self, warning: Warning) -> Evidence<Site> {
  match warning.hazard {
    :cycle(held, taken) => {
      closing = @order.edge_number(held.index, taken.index) else panic(foreign_warning)
      var steps = @steps_between(taken, held, warning.event)
      steps.push(@steps.get(closing, held, taken))
      :cycle(steps)
    }
    :nesting(class) => :nesting(@misnested.get(class) else panic(foreign_warning))
    :interrupt(in_handler, exposed) => {
      acquisition = @first_in_handler.get(in_handler) else panic(foreign_warning)
      exposure = @first_exposure.get(exposed) else panic(foreign_warning)
      :interrupt(acquisition, @steps_between(in_handler, exposed, warning.event), exposure)
    }
  }
}

const foreign_warning = "the warning isn't from this validator"

// Returns the fewest steps that led from one class to another, as of an event.
fn Findings.steps_between(self, from: Class, to: Class, event: Size) -> List<Step<Site>> {
  edges = @order.path(from.index, to.index, @steps.count_at(event)) else panic(foreign_warning)
  var steps = List<Step<Site>>(), held = from
  for edge in edges {
    taken = Class { index: edge.to }
    steps.push(@steps.get(edge.number, held, taken))
    held = taken
  }

  steps
}
