// What the files of examples share.
import lockorder { Hazard, Lock, Validator }

// The first remembers nothing, and the second keeps forgetting.
const chain_limits: [u32; 3] = [0, 2, lockorder.default_max_chains]

// Returns a validator for two cores, and a lock from each of its three classes. Unless a test names
// a limit on chains, it runs once under each of three, since its answers mustn't depend on that.
pub fn setup(
  first: Str = "motor",
  second: Str = "pump",
  third: Str = "log",
  max_chains: u32? = none,
) -> (Validator<Text>, Lock, Lock, Lock) {
  var validator = Validator<Text>.new(2, max_chains else each(chain_limits))
  locks = [first, second, third].map(name => Lock { class: validator.add_class(name) })
  (validator, locks[0], locks[1], locks[2])
}

pub fn ranked(lock: Lock, rank: Int) -> Lock { Lock { ..lock, rank } }

// Takes the locks in order, and then releases them, last first.
pub fn nest(edit validator: Validator<Text>, core: Int, locks: [Lock], site: Str = "nest") {
  for lock in locks { validator.acquire(core, lock, site) }
  for lock in reverse locks { validator.release(core, lock) }
}

pub fn nest_masked(edit validator: Validator<Text>, core: Int, locks: [Lock], site: Str = "nest") {
  validator.disable_interrupts(core)
  nest(edit validator, core, locks, site)
  validator.enable_interrupts(core)
}

pub fn nest_in_handler(
  edit validator: Validator<Text>,
  core: Int,
  locks: [Lock],
  site: Str = "nest",
  priority: Int? = none,
) {
  validator.enter_interrupt(core, priority)
  nest(edit validator, core, locks, site)
  validator.exit_interrupt(core)
}

pub fn hazards(validator: Validator<Text>) -> List<Hazard> {
  validator.warnings.map(warning => warning.hazard)
}

pub fn explained(validator: Validator<Text>) -> Text {
  validator.warnings.map(warning => validator.explain(warning)).join("\n")
}
