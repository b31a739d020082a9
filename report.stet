// Puts warnings into words.

part of lockorder

// Returns a line that names the hazard, and then an indented line for each piece of its evidence.
// The warning has to be one of this validator's.
pub fn Validator.explain<Site: Owned + Copy + Shown>(self, warning: Warning) -> Text {
  var text = "Possible deadlock at event {warning.event}: {@summary(warning.hazard)}"
  match @evidence(warning) {
    :cycle(steps) => for step in steps { @write_step(edit text, step) }
    :nesting(step) => @write_step(edit text, step)
    :interrupt(in_handler, steps, exposure) => {
      text.add("\n  core {in_handler.core} took ")
      @write_acquisition(edit text, in_handler)
      text.add(" in a handler")
      if exposure.handler_priority is some(priority) { text.add(" of priority {priority}") }
      for step in steps { @write_step(edit text, step) }
      text.add("\n  core {exposure.held.core} held ")
      @write_acquisition(edit text, exposure.held)
      text.add(" with interrupts enabled")
      if exposure.level > 0 { text.add(" at level {exposure.level}") }
      text.add(" at event {exposure.event}")
    }
    :unmaskable(taken) => {
      text.add("\n  core {taken.core} took ")
      @write_acquisition(edit text, taken)
      text.add(" in a handler that can't be masked")
    }
  }

  text
}

// Names a hazard in one line.
pub fn Validator.summary(self, hazard: Hazard) -> Text {
  match hazard {
    :cycle(held, taken) => "taking {@name(taken)} while holding {@name(held)} closes a cycle"
    :nesting(class) => "locks of class {@name(class)} are nested, and not by rising rank"
    :interrupt(in_handler, exposed) => {
      link = if in_handler == exposed {
        "and is"
      } else {
        "and leads to {@name(exposed)}, which is"
      }

      "{@name(in_handler)} is taken in a handler, {link} held with interrupts enabled"
    }
    :unmaskable(class) => "{@name(class)} is waited for in a handler that can't be masked"
  }
}

pub fn Validator.name(self, class: Class) -> Str { @class_names.key_at(class.index) }

fn Validator.write_step<Site: Owned + Copy + Shown>(self, edit text: Text, step: Step<Site>) {
  text.add("\n  core {step.held.core} held ")
  @write_acquisition(edit text, step.held)
  text.add(" and took ")
  @write_acquisition(edit text, step.taken)
}

fn Validator.write_acquisition<Site: Owned + Copy + Shown>(
  self,
  edit text: Text,
  taken: Acquisition<Site>,
) {
  text.add(@name(taken.lock.class))
  if taken.lock.rank != 0 { text.add("[{taken.lock.rank}]") }
  text.add(" ({taken.site}, event {taken.event})")
}
