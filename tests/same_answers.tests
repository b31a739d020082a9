// Compares all of the validator's answers with those of the plain one, on runs that are too long
// for the slow search.
import lockorder { Class, Lock, Validator }
import random
import /bench/workload { Workload }
import ./driver
import ./history { Event }
import ./plain { Plain }

const cores = workload.cores

type Pair {
  validator: Validator<Int>,
  plain: Plain,
  classes: List<Class>,
  counts_chains: Bool = true,
}

fn Pair.new(class_count: Size, max_chains: u32) -> Pair {
  var validator = Validator<Int>.new(cores, max_chains)
  classes = List.filled_by(class_count, index => validator.add_class("class {index}"))
  Pair { validator, plain: Plain(cores, classes, max_chains), classes }
}

// Returns false if the event was refused.
fn Pair.play(edit self, core: Size, event: Event) -> Bool {
  site = -@validator.events
  driver.tell(edit @validator, core, event, site) catch _ { return false }
  @plain.tell(core, event, site)
  if @counts_chains { expect @validator.chains_checked() == @plain.chains_checked }
  expect @validator.warnings.size == @plain.warnings.size
  true
}

// Compares all of the warnings, and the evidence for about this many of them.
fn Pair.finish(self, explained: Int) {
  warnings = @validator.warnings
  expect warnings.map(warning => (warning.hazard, Int(warning.event))) == @plain.warnings
  for at in 0..warnings.size by 1 + warnings.size / explained {
    warning = warnings[at]
    expect @validator.evidence(warning) == @plain.evidence(warning.hazard, warning.event)
  }
}

test "the benchmark's firmware gets the plain validator's answers" {
  set_time_limit(120s)
  var firmware = Workload(1, 600), pair = Pair(workload.class_count, each(300, 1 << 18))
  locks = pair.classes.map(class => Lock { class })
  for _ in 0..60_000 {
    next = firmware.next()
    event: Event = match next.kind {
      :acquire => :acquire(next.lock(locks))
      :release => :release(next.lock(locks))
      :disable => :disable
      :enable => :enable
      :enter => :enter
      :exit => :exit
    }

    expect pair.play(next.core, event)
  }

  expect not pair.validator.warnings.is_empty()
  pair.finish(200)
}

const ranks: [Int; 6] = [0, 0, 1, 2, Int.min_value(), Int.max_value()]
const chain_limits: [u32; 6] = [0, 1, 5, 40, 200, lockorder.default_max_chains]
const interrupt_events: [Event; 5] = [:disable, :enable, :enter, :exit, :exit]

fn priority_event(edit rng: random.Rng, top_level: Int) -> Event {
  if rng.chance(0.3) {
    :enter_at(rng.between(1, top_level))
  } else {
    :set_level(rng.between(0, top_level))
  }
}

// A short reach makes long paths, and a long one makes many paths of the same length. With a top
// level of 0, no priority or level is reported.
test "unruly firmware gets the plain validator's answers" (seed: u32) {
  set_time_limit(120s)
  top_level = each(0, 4, 255)
  (has_tries, has_watchdogs) = each((false, false), (true, false), (true, true))
  var rng = random.new(seed)
  var pair = Pair(rng.between(1, 80), chain_limits[rng.below(chain_limits.size)])
  var held = List.filled(cores, List<Lock>())
  depth = rng.between(2, 14)
  reach = rng.between(1, pair.classes.size)
  for _ in 0..600 {
    core = rng.below(cores)
    edit locks = held[core]
    if has_watchdogs and rng.chance(0.03) {
      expect pair.play(core, :enter_unmaskable)
    } else if top_level > 0 and rng.chance(0.15) {
      _ = pair.play(core, priority_event(edit rng, top_level))
    } else if rng.chance(0.15) {
      _ = pair.play(core, interrupt_events[rng.below(interrupt_events.size)])
    } else if rng.below(depth) < locks.size {
      at = if rng.chance(0.7) { locks.size - 1 } else { rng.below(locks.size) }
      if pair.play(core, :release(locks[at])) { locks.remove(at) }
    } else {
      var index = rng.below(pair.classes.size)
      if locks.last() is some(top) and pair.classes.find(top.class) is some(position) {
        index = (position + rng.between(0, reach)) % pair.classes.size
      }

      lock = Lock { class: pair.classes[index], rank: ranks[rng.below(ranks.size)] }
      is_try = has_tries and rng.chance(0.4)
      expect pair.play(core, if is_try { :acquire_by_try(lock) } else { :acquire(lock) })
      locks.push(lock)
    }
  }

  pair.finish(50)
}

// Under this many locks, the validator skips chains that the plain one counts. The firmware mostly
// goes up the classes, so that edges come late, and its cores take the same locks as each other.
test "firmware that holds over a hundred locks gets the plain validator's warnings" (seed: u32) {
  set_time_limit(120s)
  var rng = random.new(seed), pair = Pair(150, chain_limits[rng.below(chain_limits.size)])
  pair.counts_chains = false
  depth = rng.between(101, 130)
  for core in 0..2 {
    var held = List<Lock>(), next = 0
    for _ in 0..depth + 60 {
      if held.size < depth or rng.chance(0.3) {
        index = if held.size < depth or rng.chance(0.8) { next % 150 } else { rng.below(150) }
        lock = Lock { class: pair.classes[index], rank: rng.below(2) }
        is_try = rng.chance(if held.size < depth - 5 { 0.98 } else { 0.2 })
        expect pair.play(core, if is_try { :acquire_by_try(lock) } else { :acquire(lock) })
        held.push(lock)
        next += 1
      } else if rng.chance(0.2) {
        lock = Lock { class: pair.classes[rng.below(150)] }
        for event in [Event.enter, :acquire(lock), :release(lock), :exit] {
          expect pair.play(core, event)
        }
      } else {
        at = [0, held.size - 1, rng.below(held.size)][rng.below(3)]
        expect pair.play(core, :release(held.remove(at)))
      }
    }
  }

  pair.finish(20)
}
