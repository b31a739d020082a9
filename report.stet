// Puts warnings into words.

part of lockorder

// Returns a line that names the hazard, and then an indented line for each piece of its evidence.
// The warning has to be one of this validator's.
pub fn Validator.explain<Site: Owned + Copy + Shown>(self, warning: Warning) -> Text {
  var lines: List<Text> = ["Possible deadlock at event {warning.event}: {@summary(warning.hazard)}"]
  match @evidence(warning) {
    :cycle(steps) => for step in steps { lines.push(@step_text(step)) }
    :nesting(step) => lines.push(@step_text(step))
    :interrupt(in_handler, steps, exposure) => {
      lines.push("core {in_handler.core} took {@acquisition_text(in_handler)} in a handler")
      for step in steps { lines.push(@step_text(step)) }
      held = "core {exposure.held.core} held {@acquisition_text(exposure.held)}"
      lines.push("{held} with interrupts enabled at event {exposure.event}")
    }
  }

  lines.join("\n  ")
}

// Names a hazard in one line.
pub fn Validator.summary(self, hazard: Hazard) -> Text {
  match hazard {
    :cycle(held, taken) => "taking {@name(taken)} while holding {@name(held)} closes a cycle"
    :nesting(class) => "locks of class {@name(class)} are nested, and not by rising rank"
    :interrupt(in_handler, exposed) => {
      link = if in_handler == exposed {
        "and is"
      } else {
        "and leads to {@name(exposed)}, which is"
      }

      "{@name(in_handler)} is taken in a handler, {link} held with interrupts enabled"
    }
  }
}

pub fn Validator.name(self, class: Class) -> Str { @class_names[class.index] }

fn Validator.step_text<Site: Owned + Copy + Shown>(self, step: Step<Site>) -> Text {
  held = @acquisition_text(step.held)
  "core {step.held.core} held {held} and took {@acquisition_text(step.taken)}"
}

fn Validator.acquisition_text<Site: Owned + Copy + Shown>(self, taken: Acquisition<Site>) -> Text {
  rank = if taken.lock.rank == 0 { "" } else { "[{taken.lock.rank}]" }
  "{@name(taken.lock.class)}{rank} ({taken.site}, event {taken.event})"
}
