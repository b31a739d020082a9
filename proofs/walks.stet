// What it means for one node to lead to another, given a list of edges. Only proofs use this.

pub spec data Link { from: Int, to: Int }

spec data Walk { nodes: List<Int> }

spec fn is_walk(links: [Link], nodes: [Int], from: Int, to: Int) -> Bool {
  nodes.size > 0
    and nodes[0] == from
    and nodes[nodes.size - 1] == to
    and every at in 1..nodes.size { links.has(Link { from: nodes[at - 1], to: nodes[at] }) }
}

// Every node leads to itself.
pub spec fn has_walk(links: [Link], from: Int, to: Int) -> Bool {
  opaque

  any walk: Walk { is_walk(links, walk.nodes, from, to) }
}

proof fn walk_counts(links: [Link], walk: Walk, from: Int, to: Int) {
  require is_walk(links, walk.nodes, from, to)
  claim has_walk(links, from, to)
}

pub proof fn leads_to_itself(links: [Link], node: Int) {
  claim has_walk(links, node, node)

  walk_counts(links, Walk { nodes: [node] }, node, node)
}

// A new edge adds just the walks that go by it.
pub proof fn one_more_link(links: [Link], link: Link) {
  claim every from: Int {
    every to: Int {
      has_walk(links + [link], from, to) == has_walk_with(links, link, from, to)
    }
  } by {
    one_more_link_between(links, link, from, to)
  }
}

pub spec fn has_walk_with(links: [Link], link: Link, from: Int, to: Int) -> Bool {
  has_walk(links, from, to) or (has_walk(links, from, link.from) and has_walk(links, link.to, to))
}

proof fn one_more_link_between(links: [Link], link: Link, from: Int, to: Int) {
  spec more = links + [link]

  claim has_walk(more, from, to) == has_walk_with(links, link, from, to)

  if has_walk(more, from, to) {
    prove every walk: Walk {
      if is_walk(more, walk.nodes, from, to) { has_walk_with(links, link, from, to) }
    } by {
      splits(links, link, walk.nodes, from, to)
    }
  } else {
    extends(more, from, link)
    joins(more, from, link.to, to)
  }
}

proof fn splits(links: [Link], link: Link, nodes: [Int], from: Int, to: Int) {
  require is_walk(links + [link], nodes, from, to)
  decreases nodes.size
  claim has_walk_with(links, link, from, to)

  leads_to_itself(links, to)
  if nodes.size > 1 {
    last = Link { from: nodes[nodes.size - 2], to }
    splits(links, link, nodes[..nodes.size - 1], from, last.from)
    extends(links, from, last)
    extends(links, link.to, last)
  }
}

pub proof fn extends(links: [Link], from: Int, link: Link) {
  claim if has_walk(links, from, link.from) and links.has(link) { has_walk(links, from, link.to) }

  unfold has_walk(links, from, link.from)
  prove every walk: Walk {
    if is_walk(links, walk.nodes, from, link.from) and links.has(link) {
      has_walk(links, from, link.to)
    }
  } by {
    walk_counts(links, Walk { nodes: walk.nodes + [link.to] }, from, link.to)
  }
}

pub proof fn joins(links: [Link], from: Int, by_way_of: Int, to: Int) {
  claim if has_walk(links, from, by_way_of) and has_walk(links, by_way_of, to) {
    has_walk(links, from, to)
  }

  prove every walk: Walk {
    if has_walk(links, from, by_way_of) and is_walk(links, walk.nodes, by_way_of, to) {
      has_walk(links, from, to)
    }
  } by {
    follows(links, from, walk.nodes, by_way_of, to)
  }
}

proof fn follows(links: [Link], from: Int, nodes: [Int], start: Int, to: Int) {
  require has_walk(links, from, start), is_walk(links, nodes, start, to)
  decreases nodes.size
  claim has_walk(links, from, to)

  if nodes.size > 1 {
    follows(links, from, nodes[..nodes.size - 1], start, nodes[nodes.size - 2])
    extends(links, from, Link { from: nodes[nodes.size - 2], to })
  }
}
