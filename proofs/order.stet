// Why firmware that waits for locks only in one order has no cycle or nesting, whatever it tries.

part of lockorder

proof fn steps_are_in_order<Site: Owned + Copy>(history: [Report<Site>], order: LockOrder) {
  require waits_in_order(history, order)
  decreases history.size
  claim every step: Step<Site> {
    if is_step(history, step) { order.puts_before(step.held.lock, step.taken.lock) }
  }

  if history.size > 0 { steps_are_in_order(history[..history.size - 1], order) }
}

// If every edge leads to a later place, no walk leads to an earlier one.
proof fn walks_never_fall(links: [Link], order: LockOrder, from: Int, to: Int) {
  require every link in links { order.place(link.from) < order.place(link.to) }
  decreases links.size
  claim if has_walk(links, from, to) { order.place(from) <= order.place(to) }

  if links.last() is some(last) {
    before = links[..links.size - 1]
    walks.one_more_link(before, last)
    prove has_walk(before + [last], from, to) == walks.has_walk_with(before, last, from, to)
    walks_never_fall(before, order, from, to)
    walks_never_fall(before, order, from, last.from)
    walks_never_fall(before, order, last.to, to)
  }
}

proof fn rising_links_close_no_cycle(links: [Link], order: LockOrder) {
  require every link in links { order.place(link.from) < order.place(link.to) }
  decreases links.size
  claim every link: Link { not closes_cycle(links, link) }

  if links.last() is some(last) {
    before = links[..links.size - 1]
    rising_links_close_no_cycle(before, order)
    walks_never_fall(before, order, last.to, last.from)
  }
}

proof fn order_rules_out_cycles_and_nesting<Site: Owned + Copy>(
  history: [Report<Site>],
  order: LockOrder,
  hazard: Hazard,
) {
  require waits_in_order(history, order)
  claim if has_hazard(history, hazard) { hazard is not :cycle(_, _) | :nesting(_) }

  steps_are_in_order(history, order)
  prove every link in links_of(history) { order.place(link.from) < order.place(link.to) } by {
    links_are_steps(history, link)
  }

  rising_links_close_no_cycle(links_of(history), order)
}
