// Learns the order in which firmware takes its locks, and warns of deadlocks that could happen.

pub module

// A kind of lock, such as "a motor's lock". Use it only with the validator that it came from.
pub type Class { index: u32 }

Class is Equal

// One lock. The rank tells the locks of a class apart.
pub data Lock { class: Class, rank: Int = 0 }

// A lock being taken. The event is its position among all that the validator has accepted, from 1.
pub data Acquisition<Site: Owned + Copy> { event: Size, core: Size, lock: Lock, site: Site }

// An event that can't have happened, given the ones before it.
pub table Refusal | reason: Str {
  unknown_core    | "the validator has no such core"
  unknown_class   | "the lock's class isn't from this validator"
  not_held        | "the lock isn't held by the code that's releasing it"
}

Refusal is Shown {
  fn text(self) -> Text { @reason }
}

// The locks are in the order that they were taken.
type Core<Site: Owned + Copy> { held: List<Acquisition<Site>> = [] }

// A Site is whatever says where in the firmware a lock was taken, such as a name or an address.
pub type Validator<Site: Owned + Copy> {
  pub readonly events: Size = 0,
  class_names: List<Text> = [],
  cores: List<Core<Site>>,
}

// The cores are numbered from 0.
pub fn Validator.new(cores: Size) -> Validator<Site> {
  Validator { cores: List.filled(cores, Core<Site> {}) }
}

// Each call makes a new class. The name is only for reports.
pub fn Validator.add_class(edit self, name: Str) -> Class {
  class = Class { index: u32(@class_names.size) }
  @class_names.push(name)
  class
}

// Call this before the core waits for the lock, so that a warning comes even if the wait never
// ends.
pub fn Validator.acquire(edit self, core: Int, lock: Lock, take site: Site) fails Refusal {
  @check_core(core)
  if lock.class.index >= @class_names.size { fail :unknown_class }

  @events += 1
  @cores[core].held.push(Acquisition { event: @events, core, lock, site })
}

// Locks may be released in any order.
pub fn Validator.release(edit self, core: Int, lock: Lock) fails Refusal {
  @check_core(core)
  at = @cores[core].held.find_last_where(held => held.lock == lock) else fail :not_held

  @events += 1
  _ = @cores[core].held.remove(at)
}

fn Validator.check_core(self, core: Int) fails Refusal {
  if not 0 <= core < @cores.size { fail :unknown_core }
}
