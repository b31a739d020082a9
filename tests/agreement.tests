// Compares the validator with the slow search in history.tests, after every event.
import lockorder { Class, Lock, Validator }
import random
import ./driver
import ./history { Event, Snapshot }

const cores = 3

// The first remembers nothing, and the second keeps forgetting.
const chain_limits: [u32; 3] = [0, 5, lockorder.default_max_chains]

type Trial { validator: Validator<Int>, classes: List<Class>, past: List<Snapshot> = [] }

// The classes in use are far apart, so that their sets span several words.
fn Trial.new(class_count: Size, max_chains: u32) -> Trial {
  var validator = Validator<Int>.new(cores, max_chains), classes = List<Class>()
  for index in 0..class_count * 21 {
    class = validator.add_class("class {index}")
    if index % 21 == 0 { classes.push(class) }
  }

  Trial { validator, classes }
}

fn Trial.play(edit self, core: Size, event: Event) {
  site = 1000 + @past.size
  warned = @validator.warnings.size
  expected = history.refusal(@past, core, event)
  driver.tell(edit @validator, core, event, site) catch refusal {
    expect refusal == expected
    expect @validator.events == @past.size and @validator.warnings.size == warned
    return
  }

  expect expected is none
  history.record(edit @past, core, event, site)
  fresh = @validator.warnings[warned..]
  hazards = history.new_hazards(@past)
  expect Set.of(fresh.map(warning => warning.hazard)) == hazards and fresh.size == hazards.size
  expect fresh.all(warning => warning.event == @past.size)
}

fn Trial.finish(self) {
  expect @validator.warnings.is_empty() == history.hazards(@past).is_empty()
  for warning in @validator.warnings {
    expect history.backs(@past[..warning.event], @validator.evidence(warning), warning.hazard)
  }

  expect @classes.map(class => @validator.safe_level(class)) == history.safe_levels(@past, @classes)

  // A class is named as the held one exactly when it has been held below its safe level.
  var named = Set<Class>(), too_low = Set<Class>()
  for warning in @validator.warnings {
    if warning.hazard is :interrupt(_, class) { named.add(class) }
  }

  for (class, level) in history.exposures(@past) {
    if not (@validator.safe_level(class) is :level(safe) and level >= safe) { too_low.add(class) }
  }

  expect named == too_low
}

// Plays some random events, each on a random core, and then checks the whole run.
fn Trial.run(
  edit self,
  edit rng: random.Rng,
  events: Size,
  next_event: fn(Trial, edit random.Rng, Size) -> Event,
) {
  for _ in 0..events {
    core = rng.below(cores)
    @play(core, next_event(self, edit rng, core))
  }

  @finish()
}

type Few = Int where 0 <= it < 3

type Move =
  | acquire(Few, Few)
  | acquire_by_try(Few, Few)
  | release(Few, Few)
  | disable
  | enable
  | set_level(Few)
  | enter
  | enter_at(Few)
  | enter_unmaskable
  | exit

type Moves = List<(Few, Move)> where it.size <= 60

test "any events at all are judged as the slow search judges them" (moves: Moves) {
  var trial = Trial(3, chain_limits[each(0..3)])
  for (core, move) in moves {
    event: Event = match move {
      :acquire(class, rank) => :acquire(Lock { class: trial.classes[class], rank })
      :acquire_by_try(class, rank) => :acquire_by_try(Lock { class: trial.classes[class], rank })
      :release(class, rank) => :release(Lock { class: trial.classes[class], rank })
      :disable => :disable
      :enable => :enable
      :set_level(level) => :set_level(level)
      :enter => :enter
      :enter_at(priority) => :enter_at(priority + 1)
      :enter_unmaskable => :enter_unmaskable
      :exit => :exit
    }

    trial.play(core, event)
  }

  trial.finish()
}

// Firmware that mostly keeps to an order and masks interrupts, so that hazards come late, by long
// paths, and on chains that have been seen before.
fn Trial.likely_event(self, edit rng: random.Rng, core: Size) -> Event {
  state = history.latest(@past, core)
  held = state.running()
  if rng.chance(0.3 * F64(held.size)) and rng.choice(held) is some(one) {
    return :release(one.lock)
  }

  if state.is_enabled and rng.chance(0.9) {
    return if rng.chance(0.3) { :enter } else { :disable }
  }

  if rng.chance(if held.is_empty() { 0.2 } else { 0.02 }) {
    return if state.frames.size > 1 and rng.chance(0.8) { :exit } else { :enable }
  }

  var index = rng.below(@classes.size)
  if held.last() is some(top) and rng.chance(0.9) {
    position = @classes.find(top.lock.class) else panic("a class of this trial")
    index = position + rng.below(3)
    if index >= @classes.size { return :release(top.lock) }
    if index == position {
      return :acquire(Lock { ..top.lock, rank: top.lock.rank + 1 })
    }
  }

  :acquire(Lock { class: @classes[index], rank: rng.below(3) })
}

test "long runs of likely events are judged as the slow search judges them" (seed: u32) {
  set_time_limit(120s)
  var rng = random.new(seed), trial = Trial(rng.between(2, 10), chain_limits[each(0..3)])
  trial.run(edit rng, 200, Trial.likely_event)
}

// Searching after every event would be too slow here, so only the end is searched. By then the
// table has grown and been forgotten several times, with ids in use.
test "thousands of events end with the hazards that the slow search finds" (seed: u32) {
  set_time_limit(120s)
  var rng = random.new(seed), trial = Trial(24, each(3, 150))
  for _ in 0..3000 {
    core = rng.below(cores)
    event = trial.likely_event(edit rng, core)
    site = trial.past.size
    driver.tell(edit trial.validator, core, event, site) catch refusal {
      expect refusal == history.refusal(trial.past, core, event)
      continue
    }

    history.record(edit trial.past, core, event, site)
  }

  // The search lists every edge on a cycle, and only those that closed one are warned of.
  warnings = trial.validator.warnings
  warned = Set.of(warnings.map(warning => warning.hazard))
  found = history.hazards(trial.past)
  expect warned.size == warnings.size and found.has_all(warned)
  expect found.difference(warned).all(hazard => hazard is :cycle(_, _))
  for at in 0..warnings.size by 1 + warnings.size / 10 {
    warning = warnings[at]
    past = trial.past[..warning.event]
    expect history.new_hazards(past).has(warning.hazard)
    expect history.backs(past, trial.validator.evidence(warning), warning.hazard)
  }

  expect trial.validator.chains_checked() > 150
}

// The ends of both ranges, and the numbers just outside them.
const numbers: [Int; 8] = [-1, 0, 1, 2, 3, 254, 255, 256]

fn interrupt_event(edit rng: random.Rng) -> Event {
  number = numbers[rng.below(numbers.size)]
  match rng.below(10) {
    0 => :disable
    1 | 2 => :enable
    3 | 4 => :set_level(number)
    5 => :enter
    6 | 7 => :enter_at(number)
    else => :exit
  }
}

test "interrupts and levels are refused as the slow search refuses them" (seed: u32) {
  var rng = random.new(seed), trial = Trial(1, 0)
  trial.run(edit rng, 100, (_, edit dice, _) => interrupt_event(edit dice))
}

// Each class has a level that it's usually held at, so that hazards come late and on familiar
// chains.
fn Trial.event_with_priorities(self, edit rng: random.Rng, core: Size) -> Event {
  state = history.latest(@past, core)
  held = state.running()
  if rng.chance(0.3 * F64(held.size)) and rng.choice(held) is some(one) {
    return :release(one.lock)
  }

  if rng.chance(0.02) { return interrupt_event(edit rng) }
  if rng.chance(0.15) {
    return if rng.chance(0.8) { :enable } else { :disable }
  }

  if rng.chance(0.1) { return :enter_at(state.level + rng.between(1, 2)) }
  if held.is_empty() and state.frames.size > 1 and rng.chance(0.5) { return :exit }
  if rng.chance(if held.is_empty() { 0.4 } else { 0.05 }) {
    return :set_level(rng.below(@classes.size))
  }

  usual = state.level - Int(rng.chance(0.05))
  index = if state.is_enabled and 0 <= usual < @classes.size {
    usual
  } else {
    rng.below(@classes.size)
  }

  :acquire(Lock { class: @classes[index], rank: held.size })
}

test "runs with priorities are judged as the slow search judges them" (seed: u32) {
  set_time_limit(120s)
  var rng = random.new(seed), trial = Trial(rng.between(2, 8), chain_limits[each(0..3)])
  trial.run(edit rng, 150, Trial.event_with_priorities)
}

// Firmware whose order is by class and then by rank. It gets any lock at all, but waits for one
// that's out of order only by a slip, which has this chance.
fn Trial.event_with_tries(self, edit rng: random.Rng, core: Size, slips: F64) -> Event {
  held = history.latest(@past, core).running()
  if rng.chance(0.2 * F64(held.size)) and rng.choice(held) is some(one) {
    return :release(one.lock)
  }

  if rng.chance(0.15) { return interrupt_event(edit rng) }

  lock = Lock { class: @classes[rng.below(@classes.size)], rank: rng.below(4) }
  is_in_order = held.all(one => @place_in_order(one.lock) < @place_in_order(lock))
  if rng.chance(if is_in_order { 0.7 } else { slips }) {
    :acquire(lock)
  } else {
    :acquire_by_try(lock)
  }
}

fn Trial.place_in_order(self, lock: Lock) -> (Int, Int) {
  (@classes.find(lock.class) else panic("a class of this trial"), lock.rank)
}

test "runs with tries are judged as the slow search judges them, and only slips break the order" (
  seed: u32,
) {
  set_time_limit(120s)
  slips = each(0.0, 0.1)
  var rng = random.new(seed), trial = Trial(rng.between(1, 5), chain_limits[rng.below(3)])
  trial.run(
    edit rng,
    120,
    (so_far, edit dice, core) => so_far.event_with_tries(edit dice, core, slips),
  )
  if slips == 0.0 {
    expect trial.validator.warnings.all(warning => warning.hazard is :interrupt(_, _))
  }
}

// Watchdogs arrive at any time, and return soon, so that they meet chains that others have taken.
fn Trial.event_with_watchdogs(self, edit rng: random.Rng, core: Size) -> Event {
  if rng.chance(0.05) { return :enter_unmaskable }

  state = history.latest(@past, core)
  if state.is_in_unmaskable() and rng.chance(0.5) {
    return if state.running().last() is some(one) { :release(one.lock) } else { :exit }
  }

  if rng.chance(0.5) {
    @likely_event(edit rng, core)
  } else {
    @event_with_tries(edit rng, core, 0.1)
  }
}

test "runs with watchdogs are judged as the slow search judges them" (seed: u32) {
  set_time_limit(120s)
  var rng = random.new(seed), trial = Trial(rng.between(1, 8), chain_limits[rng.below(3)])
  trial.run(edit rng, 150, Trial.event_with_watchdogs)
}
