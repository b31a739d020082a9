// Reports a test's event to a validator.
import lockorder { Validator }
import ./history { Event }

pub fn tell(edit validator: Validator<Int>, core: Int, event: Event, site: Int) {
  match event {
    :acquire(lock) => validator.acquire(core, lock, site)
    :acquire_by_try(lock) => validator.acquire_by_try(core, lock, site)
    :release(lock) => validator.release(core, lock)
    :disable => validator.disable_interrupts(core)
    :enable => validator.enable_interrupts(core)
    :set_level(level) => validator.set_level(core, level)
    :enter => validator.enter_interrupt(core)
    :enter_at(priority) => validator.enter_interrupt(core, priority)
    :enter_unmaskable => validator.enter_unmaskable_interrupt(core)
    :exit => validator.exit_interrupt(core)
  }
}
