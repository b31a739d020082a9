// Why a remembered chain can skip each check that its marks don't call for.

part of lockorder

// Whether a chain's marks leave out no check that's still to be made.
spec fn Known.has_checked(self, chain: [u32], marks: chains.Marks) -> Bool {
  opaque

  class = chain.last() else return false
  earlier = chain[..chain.size - 1]
  marks & unchecked != 0
    or (has_links(@links, earlier, class)
      and (marks & repeats_class != 0) == earlier.has(class)
      and (marks & new_to_handlers != 0 or @highest_urgency(class) == top_urgency)
      and (marks & unexposed != 0 or @lowest_level(class) == 0))
}

spec fn Known.has_checked_all(self, table: Chains) -> Bool {
  opaque

  every id: chains.Id {
    if table.remembers(id) { @has_checked(table.chain(id), table.marks_at(id)) }
  }
}

// Whether nothing has been unlearned since this.
spec fn Known.is_within(self, later: Known<Site>) -> Bool {
  (every link in @links { later.links.has(link) })
    and (every class: Class {
      if @misnested.has(class) { later.misnested.has(class) }
    })
    and (every class: Class {
      if @unmaskable_waits.has(class) { later.unmaskable_waits.has(class) }
    })
    and (every index: Int { later.highest_urgency(index) >= @highest_urgency(index) })
    and (every index: Int { later.lowest_level(index) <= @lowest_level(index) })
}

// Whether no edge has been added since earlier findings, and nothing has been unlearned.
spec fn Findings.adds_no_edge(self, earlier: Findings<Site>) -> Bool {
  @order.links == earlier.order.links and earlier.known().is_within(@known())
}

proof fn marks_stay_right<Site: Owned + Copy>(
  known: Known<Site>,
  later: Known<Site>,
  table: Chains,
) {
  require known.has_checked_all(table), known.is_within(later)
  claim later.has_checked_all(table)

  prove every id: chains.Id {
    if table.remembers(id) { later.has_checked(table.chain(id), table.marks_at(id)) }
  }
}

// The table keeps only the bits that can be marks.
proof fn marks_are_kept<Site: Owned + Copy>(known: Known<Site>, chain: [u32], marks: chains.Marks) {
  claim known.has_checked(chain, chains.kept(marks)) == known.has_checked(chain, marks)
}

// Whether a table differs from an earlier one just by what it has been told of one chain.
spec fn has_been_told(table: Chains, earlier: Chains, chain: [u32], marks: chains.Marks) -> Bool {
  every id: chains.Id {
    if table.remembers(id) {
      earlier.has(table.chain(id), table.marks_at(id))
        or (table.chain(id) == chain and table.marks_at(id) == chains.kept(marks))
    }
  }
}

proof fn told_marks_are_right<Site: Owned + Copy>(
  known: Known<Site>,
  old_table: Chains,
  table: Chains,
  chain: [u32],
  marks: chains.Marks,
) {
  require known.has_checked_all(old_table), known.has_checked(chain, marks)
  require has_been_told(table, old_table, chain, marks)
  claim known.has_checked_all(table)
}

proof fn checked_chain_adds_no_edge<Site: Owned + Copy>(
  known: Known<Site>,
  earlier: [u32],
  class: u32,
  marks: chains.Marks,
) {
  require known.has_checked(earlier + [class], marks), marks & unchecked == 0
  claim with_links(known.links, earlier, class) == known.links

  links_are_added(known.links, earlier, class)
}

proof fn running_chain<Site: Owned + Copy>(state: Core<Site>, core: Size, history: [Report<Site>]) {
  require state.follows(core, history)
  claim classes_of(state_of(history, core).running) == state.chain_before(state.held.size)
}
