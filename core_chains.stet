// Keeps each core's place in the table of chains (chains.stet), so that an acquisition that has
// been checked before needn't be checked again.
//
// A core has the id of its running code's chain. `acquire` looks up the chain that one more lock
// makes, and is done if it finds it at once, and its mode may skip the chain's checks. Otherwise
// it calls `acquire_slowly`, which this file follows from top to bottom:
// 1. `update_chains` finds the core's id again, if a try or an early release left it unknown.
// 2. `find_chain` finds the longer chain, or else learns its edges and adds it to the table.
// 3. `make_checks` makes the checks that are left, each of which is in findings.stet.
//
// Adding a chain can make the table forget or grow. The last functions see every core's ids safely
// through that.

part of lockorder

// A chain has only classes, so its four marks say what may be left to check when it's taken again.

// Only a try or an early release has made the chain, so all of its checks are left, whatever its
// other marks say.
const unchecked: chains.Marks = 1 << 28

// The chain's last class also comes earlier in it, so their ranks have to be compared.
const repeats_class: chains.Marks = 1 << 29

// The chain's last class hadn't yet been taken by a handler of the top urgency. So a class that
// only meets priorities is checked each time that a handler takes it.
const new_to_handlers: chains.Marks = 1 << 30

// The chain's last class hadn't yet been held with interrupts enabled at level 0. So a class that
// only meets raised levels is checked each time that it's taken with interrupts enabled.
const unexposed: chains.Marks = 1 << 31

// Picks out the marks whose checks apply to some code.
inline fn filter_for(is_in_handler: Bool, is_enabled: Bool) -> chains.Filter {
  marks = unchecked | repeats_class | (if is_in_handler { new_to_handlers } else { 0 })
  with_switch(chains.filter(marks), is_enabled)
}

// Returns what a filter becomes when interrupts are enabled or disabled.
inline fn with_switch(filter: chains.Filter, is_enabled: Bool) -> chains.Filter {
  if is_enabled { filter | unexposed } else { filter & ~unexposed }
}

// Whether code in this mode may skip every check on a chain with these marks. A slot has no room
// for a fifth mark, so a handler that can't be masked has each of its waits checked.
inline fn Mode.may_skip(self, marks: chains.Marks) -> Bool {
  marks & @filter == 0 and not @is_unmaskable()
}

// The marks for a chain that ends with this class, given what's known of the class now.
fn Findings.marks_for(self, class: Class, is_repeated: Bool) -> chains.Marks {
  claim (result & repeats_class != 0) == is_repeated and result & unchecked == 0
  claim (result & new_to_handlers == 0) == (@highest_urgency(class.index) == top_urgency)
  claim (result & unexposed == 0) == (@lowest_level(class.index) == 0)

  var marks = if is_repeated { repeats_class } else { 0 }
  if @highest_urgency(class.index) < top_urgency { marks |= new_to_handlers }
  if @lowest_level(class.index) > 0 { marks |= unexposed }
  marks
}

// Takes a lock whose chain is new, isn't in its first slot, or has something left to check.
fn Validator.acquire_slowly(edit self, core: Size, lock: Lock, take site: Site) {
  proved require core < @cores.size
  claim @has_recorded(old self, core, :acquire(Acquisition { event: @events, core, lock, site }))

  if @cores[core].chain == chains.unknown { @update_chains(core) }

  @events += 1
  spec taken = Acquisition<Site> { event: @events, core, lock, site }
  spec event: Event<Site> = :acquire(taken)
  spec known = @findings.known()
  spec before = @cores
  spec history = @findings.history
  @cores[core].push(@events, lock, site, chains.unknown, is_try: false)
  proof {
    one_core_moves(before, @cores, history, core, event)
    acquisition_is_seen(history, core, event, @cores[core])
    running_chain(before[core], core, history)
    one_more_event(history, Report { core, event })
    prove @cores[core].chain_before(before[core].held.size)
      == before[core].chain_before(before[core].held.size)
  }

  @findings.record(core, proof_only(event))
  spec pushed = @cores
  chain = @findings.find_chain(edit @checked, edit @cores, core, edit @warnings)

  edit state = @cores[core]
  state.set_chain_after(state.held.size - 1, chain)
  proof same_chains(state, pushed[core])
  proof earlier_ranks_are_checked(known, history, core, taken, state)
  spec table = @checked
  @findings.make_checks(core, state, edit @checked, edit @warnings)
  proof ids_stay_right(@cores, table, @checked)
  proof acquisition_is_covered(known, @findings.known(), history, core, taken, state)
}

// One event remembers at most this many of the chains that tries and early releases have made. Code
// that holds more locks seldom holds the same ones again, and if it does, this many more are added.
const max_restored = 64

// Finds the chains that a try or an early release left unknown. Their locks were checked as they
// were taken.
fn Validator.update_chains(edit self, core: Size) {
  proved require core < @cores.size, @cores[core].chain == chains.unknown
  claim have_same_locks(@cores, old @cores) and @cores[core].chain != chains.unknown

  size = @cores[core].held.size
  proof id_is_right(@cores[core], @cores[core].base, @checked)
  var first = size - 1
  while @cores[core].held[first].parent == chains.unknown {
    invariant @cores[core].base <= first < size

    first -= 1
  }

  var restored = 0
  for at in first..size {
    invariant have_same_locks(@cores, old @cores) and have_right_ids(@cores, @checked)
    invariant @cores[core].id_before(at) != chains.unknown
      and @findings.known().has_checked_all(@checked)

    proof id_is_right(@cores[core], at, @checked)
    held = @cores[core].held[at]
    chain = @checked.find(held.parent, held.class.index) else {
      if restored == max_restored { return @skip_to_last_chain(core, at) }
      restored += 1
      @restore_chain(core, at)
    }

    @cores[core].set_chain_after(at, chain)
  }
}

// Remembers a chain that a try or an early release made, to be checked if some code waits for it.
fn Validator.restore_chain(edit self, core: Size, at: Size) -> chains.Id {
  proved require core < @cores.size, @cores[core].can_extend(at)
  claim have_same_locks(@cores, old @cores)
  claim @checked.stands_for(result, @cores[core].chain_before(at + 1))

  add_chain(edit @checked, edit @cores, core, at, unchecked)
}

// Gives the chain of all the running code's locks an id, without remembering those that lead to it.
// Chains that go on from there are remembered as usual. The id at `at` is the last that's known.
fn Validator.skip_to_last_chain(edit self, core: Size, at: Size) {
  proved require core < @cores.size, @cores[core].can_extend(at)
  claim have_same_locks(@cores, old @cores) and @cores[core].chain != chains.unknown

  make_room(edit @checked, edit @cores)
  edit state = @cores[core]
  spec table = @checked
  chain =
    @checked.add_nameless(state.held[at].parent, proof_only(state.chain_before(state.held.size)))
  proof ids_stay_right(@cores, table, @checked)
  state.set_chain_after(state.held.size - 1, chain)
}

// Returns the id for the chain that a core's latest lock has made, and checks it if it's new or
// has only been made by a try or an early release.
inline fn Findings.find_chain(
  edit self,
  edit checked: Chains,
  edit cores: [Core<Site>],
  core: Size,
  edit warnings: List<Warning>,
) -> chains.Id {
  spec state = (old cores)[core]
  spec last = state.held.size - 1

  proved require core < cores.size, state.can_extend(last), have_right_ids(cores, checked)
  proved require has_just_taken(@history, core, state.held[state.base..])
  proved require @known().has_checked_all(checked)
  claim have_same_locks(cores, old cores) and have_right_ids(cores, checked)
  claim checked.stands_for(result, state.chain_before(last + 1))
  claim @known().has_checked(state.chain_before(last + 1), checked.marks_at(result))
  claim checked.marks_at(result) & unchecked == 0
  claim @known().has_checked_all(checked) and (old self).known().is_within(@known())
  claim @order.links
    == with_links(old @order.links, state.chain_before(last), state.held[last].class.index)
  claim @has_warned(old self, warnings, old warnings, state.held[last].event)

  at = cores[core].held.size - 1
  class = cores[core].held[at].class
  proof id_is_right(state, at, checked)
  found = checked.find(cores[core].held[at].parent, class.index)
  if found is some(id) and checked.marks(id) & unchecked == 0 {
    proof checked_chain_adds_no_edge(
      @known(),
      state.chain_before(at),
      class.index,
      checked.marks_at(id),
    )
    return id
  }

  is_repeated = @check_chain(core, cores[core].held[cores[core].base..], edit warnings)
  marks = @marks_for(class, is_repeated)

  spec chain = state.chain_before(at + 1)
  prove chain_of(state.held[state.base..])[..at - state.base] == state.chain_before(at)
  proof links_are_added(old @order.links, state.chain_before(at), class.index)
  proof marks_stay_right((old self).known(), @known(), checked)
  proof marks_are_kept(@known(), chain, marks)
  id = found else return add_chain(edit checked, edit cores, core, at, marks)
  checked.set_marks(id, marks)
  proof ids_stay_right(cores, old checked, checked)
  proof told_marks_are_right(@known(), old checked, checked, chain, marks)
  id
}

// Makes the checks that are left for a core's latest lock, and clears the marks that are done.
inline fn Findings.make_checks(
  edit self,
  core: Size,
  state: Core<Site>,
  edit checked: Chains,
  edit warnings: List<Warning>,
) {
  spec chain = state.chain_before(state.held.size)

  proved require has_just_taken(@history, core, state.held[state.base..])
  proved require last_is_seen(@history, core, state.held[state.base..], state.mode)
  proved require checked.stands_for(state.chain, chain), @known().has_checked_all(checked)
  proved require @known().has_checked(chain, checked.marks_at(state.chain))
  proved require checked.marks_at(state.chain) & unchecked == 0
  proved require are_earlier_ranks_checked(@misnested, state.held[state.base..])
  claim @known().has_judged(state.held[state.base..], state.mode)
  claim checked.keeps_ids_of(old checked) and @known().has_checked_all(checked)
  claim @adds_no_edge(old self)
  claim @has_warned(old self, warnings, old warnings, state.held[state.held.size - 1].event)

  prove chain_of(state.held[state.base..]) == chain
  mode = state.mode
  marks = checked.marks(state.chain)
  if mode.may_skip(marks) {
    proof due_checks_are_enough(@known(), @known(), state.held[state.base..], marks, mode)
    return
  }

  taken = state.held[state.held.size - 1]
  due = marks & mode.filter
  if due & repeats_class != 0 { @check_rank(core, state.held[state.base..], edit warnings) }
  if due & new_to_handlers != 0 {
    @note_in_handler(core, taken, mode.code.urgency(), edit warnings)
  }

  if due & unexposed != 0 {
    @note_exposed(core, taken, taken.event, mode.level, edit warnings)
  }

  if mode.is_unmaskable() { @note_unmaskable(core, taken, edit warnings) }

  proof due_checks_are_enough((old self).known(), @known(), state.held[state.base..], marks, mode)
  proof marks_stay_right((old self).known(), @known(), checked)
  if due == 0 { return }

  // Ranks differ from one time to the next, so a repeated class stays marked.
  left = @marks_for(taken.class, marks & repeats_class != 0)
  checked.set_marks(state.chain, left)
  proof told_marks_are_right(@known(), old checked, checked, chain, left)
}

// Sets the id of the chain that ends with one of the running code's locks.
inline fn Core.set_chain_after(edit self, at: Size, chain: chains.Id) {
  proved require @base <= at < @held.size, chain != chains.unknown
  claim @has_same_locks(old self) and @id_before(at + 1) == chain
  claim every table: Chains {
    if (old self).has_right_ids(table)
        and table.stands_for(chain, (old self).chain_before(at + 1)) {
      @has_right_ids(table)
    }
  } by {
    id_is_set(old self, self, at + 1, table)
  }

  if at + 1 < @held.size { @held[at + 1].parent = chain } else { @chain = chain }
}

// Remembers the chain that ends with one of a core's locks.
inline fn add_chain<Site: Owned + Copy>(
  edit checked: Chains,
  edit cores: [Core<Site>],
  core: Size,
  at: Size,
  marks: chains.Marks,
) -> chains.Id {
  spec chain = (old cores)[core].chain_before(at + 1)

  proved require have_right_ids(cores, checked), core < cores.size, cores[core].can_extend(at)
  claim have_same_locks(cores, old cores) and have_right_ids(cores, checked)
  claim checked.stands_for(result, chain) and checked.marks_at(result) == chains.kept(marks)
  claim has_been_told(checked, old checked, chain, marks)

  make_room(edit checked, edit cores)

  spec table = checked
  proof id_is_right(cores[core], at, checked)
  id = checked.add(cores[core].held[at].parent, cores[core].held[at].class.index, marks)
  proof ids_stay_right(cores, table, checked)
  id
}

inline fn make_room<Site: Owned + Copy>(edit checked: Chains, edit cores: [Core<Site>]) {
  if checked.is_at_limit() { forget_chains(edit checked, cores) }
  if checked.is_crowded() { grow_chains(edit checked, edit cores) }
}

fn forget_chains<Site: Owned + Copy>(edit checked: Chains, cores: [Core<Site>]) {
  proved require have_right_ids(cores, checked)
  claim have_right_ids(cores, checked) and not checked.is_at_limit()
  claim every id: chains.Id { not checked.remembers(id) }

  if checked.forget_without_freeing() {
    proof ids_stay_right(cores, old checked, checked)
    return
  }

  var in_use = List<chains.Id>()
  for core, state in cores {
    invariant every done in 0..core { cores[done].has_ids_among(in_use) }

    state.list_ids(edit in_use)
  }

  checked.forget(in_use)
  prove every state in cores { state.has_right_ids(checked) } by {
    ids_carry_over(state, state, old checked, checked)
  }
}

inline fn Core.list_ids(self, edit ids: List<chains.Id>) {
  claim @has_ids_among(ids) and every id in old ids { ids.has(id) }

  ids.push(@chain)
  for held in @held { ids.push(held.parent) }
  for waiting in @interrupted { ids.push(waiting.chain) }
}

fn grow_chains<Site: Owned + Copy>(edit checked: Chains, edit cores: [Core<Site>]) {
  proved require have_right_ids(cores, checked)
  claim have_same_locks(cores, old cores) and have_right_ids(cores, checked)
  claim every core, state in cores { state.is_renamed((old cores)[core], old checked, checked) }
  claim checked.is_drawn_from(old checked) and checked.is_at_limit() == (old checked).is_at_limit()

  new_ids = checked.grow()
  for edit state in cores { state.renumber(new_ids) }
  prove every core, state in cores {
    state.is_renamed((old cores)[core], old checked, checked)
  } by {
    renumbering_renames((old cores)[core], state, new_ids, old checked, checked)
  }

  prove every core, state in cores { state.has_right_ids(checked) } by {
    ids_carry_over((old cores)[core], state, old checked, checked)
  }
}

fn Core.renumber(edit self, new_ids: [chains.Id]) {
  claim @has_same_locks(old self) and @is_renumbered(old self, new_ids)

  @chain = new_ids[@chain]
  for edit held in @held { held.parent = new_ids[held.parent] }
  for edit waiting in @interrupted { waiting.chain = new_ids[waiting.chain] }
}
