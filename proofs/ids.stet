// Why each id that a core has stands for the chain of the locks that it took before, however often
// the table forgets or grows.

part of lockorder

spec fn chain_of<Site: Owned + Copy>(locks: [Held<Site>]) -> [u32] {
  claim result.size == locks.size
  claim every at, held in locks { result[at] == held.class.index }

  locks.map(held => u32(held.class.index))
}

// The id for the locks before a position, given the one for all of them.
spec fn id_before<Site: Owned + Copy>(locks: [Held<Site>], chain: chains.Id, at: Int) -> chains.Id {
  if 0 <= at < locks.size { locks[at].parent } else { chain }
}

// Whether one piece of code, whose locks start at `base`, has the right ids.
spec fn code_has_right_ids<Site: Owned + Copy>(
  locks: [Held<Site>],
  base: Size,
  chain: chains.Id,
  table: Chains,
) -> Bool {
  opaque

  base <= locks.size
    and id_before(locks, chain, base) != chains.unknown
    and every at in base..locks.size + 1 {
      id_before(locks, chain, at) == chains.unknown
        or table.stands_for(id_before(locks, chain, at), chain_of(locks)[base..at])
    }
}

spec fn waiting_have_right_ids<Site: Owned + Copy>(
  locks: [Held<Site>],
  interrupted: [Interrupted],
  table: Chains,
) -> Bool {
  opaque

  last = interrupted.last() else return true
  last.base <= locks.size
    and code_has_right_ids(locks, last.base, last.chain, table)
    and waiting_have_right_ids(locks[..last.base], interrupted[..interrupted.size - 1], table)
}

spec fn Core.has_right_ids(self, table: Chains) -> Bool {
  opaque

  code_has_right_ids(@held, @base, @chain, table)
    and waiting_have_right_ids(@held[..@base], @interrupted, table)
}

spec fn have_right_ids<Site: Owned + Copy>(cores: [Core<Site>], table: Chains) -> Bool {
  every state in cores { state.has_right_ids(table) }
}

spec fn Core.id_before(self, at: Int) -> chains.Id { id_before(@held, @chain, at) }

// The chain of the running code's locks before a position.
spec fn Core.chain_before(self, at: Int) -> [u32] {
  if @base <= at <= @held.size { chain_of(@held)[@base..at] } else { [] }
}

proof fn id_is_right<Site: Owned + Copy>(state: Core<Site>, at: Int, table: Chains) {
  spec id = id_before(state.held, state.chain, at)

  require state.has_right_ids(table), state.base <= at <= state.held.size

  claim table.is_in_use(id)
  claim if id == chains.unknown {
    at > state.base
  } else {
    table.stands_for(id, state.chain_before(at))
  }
}

// The running code may change its locks, as long as each id is unknown, right or as it was.
proof fn running_ids_change<Site: Owned + Copy>(
  before: Core<Site>,
  after: Core<Site>,
  table: Chains,
) {
  require before.has_right_ids(table),
    after.base == before.base,
    after.interrupted == before.interrupted
  require identical(after.held[..after.base], before.held[..before.base])
  require id_before(after.held, after.chain, after.base) != chains.unknown
  require every at in after.base..after.held.size + 1 {
    id = id_before(after.held, after.chain, at)
    id == chains.unknown
      or table.stands_for(id, after.chain_before(at))
      or (at <= before.held.size
        and id == id_before(before.held, before.chain, at)
        and after.chain_before(at) == before.chain_before(at))
  }

  claim after.has_right_ids(table)
}

proof fn lock_is_pushed<Site: Owned + Copy>(before: Core<Site>, after: Core<Site>, table: Chains) {
  spec size = before.held.size

  require after.base == before.base, after.interrupted == before.interrupted
  require after.held.size == size + 1,
    identical(after.held[..size], before.held),
    after.held[size].parent == before.chain

  claim if before.has_right_ids(table)
      and (after.chain == chains.unknown
        or table.stands_for(
          after.chain,
          before.chain_before(size) + [after.held[size].class.index],
        )) {
    after.has_right_ids(table)
  }

  if before.has_right_ids(table)
      and (after.chain == chains.unknown
        or table.stands_for(
          after.chain,
          before.chain_before(size) + [after.held[size].class.index],
        )) {
    running_ids_change(before, after, table)
  }
}

proof fn id_is_set<Site: Owned + Copy>(
  before: Core<Site>,
  after: Core<Site>,
  at: Size,
  table: Chains,
) {
  require after.has_same_locks(before),
    after.interrupted == before.interrupted,
    before.base < at <= before.held.size
  require every other in 0..before.held.size + 1 {
    other == at or after.id_before(other) == before.id_before(other)
  }

  claim if before.has_right_ids(table)
      and table.stands_for(after.id_before(at), before.chain_before(at)) {
    after.has_right_ids(table)
  }

  if before.has_right_ids(table)
      and table.stands_for(after.id_before(at), before.chain_before(at)) {
    running_ids_change(before, after, table)
  }
}

proof fn ids_lose_lock<Site: Owned + Copy>(
  before: Core<Site>,
  after: Core<Site>,
  at: Size,
  table: Chains,
) {
  require after.is_without(before, at), before.has_right_ids(table)
  claim after.has_right_ids(table)

  id_is_right(before, before.base, table)
  running_ids_change(before, after, table)
}

spec fn locks_are_renamed<Site: Owned + Copy>(
  before: [Held<Site>],
  after: [Held<Site>],
  old_table: Chains,
  table: Chains,
) -> Bool {
  after.size == before.size and every at, held in after {
    held.class == before[at].class and table.carries_over(old_table, before[at].parent, held.parent)
  }
}

spec fn waiting_are_renamed(
  before: [Interrupted],
  after: [Interrupted],
  old_table: Chains,
  table: Chains,
) -> Bool {
  after.size == before.size and every depth, waiting in after {
    waiting.base == before[depth].base
      and table.carries_over(old_table, before[depth].chain, waiting.chain)
  }
}

// Whether each of a core's ids means in one table what it used to mean in another.
spec fn Core.is_renamed(self, earlier: Core<Site>, old_table: Chains, table: Chains) -> Bool {
  @base == earlier.base
    and table.carries_over(old_table, earlier.chain, @chain)
    and locks_are_renamed(earlier.held, @held, old_table, table)
    and waiting_are_renamed(earlier.interrupted, @interrupted, old_table, table)
}

spec fn Core.is_renumbered(self, earlier: Core<Site>, new_ids: [chains.Id]) -> Bool {
  opaque

  @has_same_locks(earlier)
    and new_ids.get(earlier.chain) == @chain
    and (every at, held in @held { new_ids.get(earlier.held[at].parent) == held.parent })
    and every at, waiting in @interrupted {
      new_ids.get(earlier.interrupted[at].chain) == waiting.chain
    }
}

proof fn renumbering_renames<Site: Owned + Copy>(
  before: Core<Site>,
  after: Core<Site>,
  new_ids: [chains.Id],
  old_table: Chains,
  table: Chains,
) {
  require after.is_renumbered(before, new_ids), table.renames_all(old_table, new_ids)
  claim after.is_renamed(before, old_table, table)
}

proof fn code_ids_carry_over<Site: Owned + Copy>(
  before: [Held<Site>],
  after: [Held<Site>],
  base: Size,
  old_chain: chains.Id,
  chain: chains.Id,
  old_table: Chains,
  table: Chains,
) {
  require code_has_right_ids(before, base, old_chain, old_table), table.limit == old_table.limit
  require locks_are_renamed(before, after, old_table, table),
    table.carries_over(old_table, old_chain, chain)
  claim code_has_right_ids(after, base, chain, table)
}

proof fn waiting_ids_carry_over<Site: Owned + Copy>(
  before: [Held<Site>],
  after: [Held<Site>],
  old_waiting: [Interrupted],
  waiting: [Interrupted],
  old_table: Chains,
  table: Chains,
) {
  require waiting_have_right_ids(before, old_waiting, old_table), table.limit == old_table.limit
  require locks_are_renamed(before, after, old_table, table)
  require waiting_are_renamed(old_waiting, waiting, old_table, table)
  decreases waiting.size
  claim waiting_have_right_ids(after, waiting, table)

  if waiting.last() is some(last) {
    depth = waiting.size - 1
    code_ids_carry_over(
      before,
      after,
      last.base,
      old_waiting[depth].chain,
      last.chain,
      old_table,
      table,
    )
    waiting_ids_carry_over(
      before[..last.base],
      after[..last.base],
      old_waiting[..depth],
      waiting[..depth],
      old_table,
      table,
    )
  }
}

proof fn ids_carry_over<Site: Owned + Copy>(
  before: Core<Site>,
  after: Core<Site>,
  old_table: Chains,
  table: Chains,
) {
  require before.has_right_ids(old_table), table.limit == old_table.limit
  require after.is_renamed(before, old_table, table)
  claim after.has_right_ids(table)

  base = before.base
  code_ids_carry_over(before.held, after.held, base, before.chain, after.chain, old_table, table)
  waiting_ids_carry_over(
    before.held[..base],
    after.held[..base],
    before.interrupted,
    after.interrupted,
    old_table,
    table,
  )
}

proof fn ids_stay_right<Site: Owned + Copy>(cores: [Core<Site>], old_table: Chains, table: Chains) {
  require have_right_ids(cores, old_table), table.keeps_ids_of(old_table)
  claim have_right_ids(cores, table)

  prove every state in cores { state.has_right_ids(table) } by {
    ids_carry_over(state, state, old_table, table)
  }
}

spec fn Core.has_ids_among(self, ids: [chains.Id]) -> Bool {
  ids.has(@chain)
    and (every held in @held { ids.has(held.parent) })
    and (every waiting in @interrupted { ids.has(waiting.chain) })
}

// Whether one of the running code's locks is at a position, and the id before it is known.
spec fn Core.can_extend(self, at: Int) -> Bool {
  @base <= at < @held.size and @id_before(at) != chains.unknown
}

proof fn same_chains<Site: Owned + Copy>(a: Core<Site>, b: Core<Site>) {
  require a.has_same_locks(b)
  claim chain_of(a.held) == chain_of(b.held)
}
