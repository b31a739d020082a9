// A directed graph that only grows, and always knows which nodes lead to which. It may have cycles.
import bitset { BitSet }

// Edges are numbered from 0, in the order that they're added.
pub data Edge { to: u32, number: u32 }

// Each list has an item for each node. A node's edges are in the order that they were added, and
// its neighbors are the nodes that they go to.
pub type Graph {
  edges: List<List<Edge>> = [],
  neighbors: List<BitSet> = [],
  reachable: List<BitSet> = [],
  edge_count: Size = 0,
}
  claim @neighbors.size == @edges.size and @reachable.size == @edges.size
  claim every nodes in @reachable {
    every node: Int {
      if nodes.has(node) { 0 <= node < @edges.size }
    }
  }

  // No path is missed: a node leads to itself, to its neighbors, and to all that those lead to.
  claim every a, nodes in @reachable { nodes.has(a) and nodes.has_all(@neighbors[a]) }
  claim every from_a in @reachable {
    every b, from_b in @reachable {
      every c: Int {
        if from_a.has(b) and from_b.has(c) { from_a.has(c) }
      }
    }
  }

pub fn Graph.new() -> Graph {
  claim result.edges.is_empty()

  Graph {}
}

// Nodes are numbered from 0, in the order that they're added.
pub fn Graph.add_node(edit self) {
  spec added = old @edges.size

  claim @edges.size == added + 1
  claim identical(@reachable[..added], old @reachable)
    and identical(@neighbors[..added], old @neighbors)
  claim every b: Size {
    @leads_to(added, b) == (b == added) and not @has_edge(added, b)
  }

  @reachable.push(BitSet.of([@edges.size]))
  @neighbors.push(BitSet.new())
  @edges.push([])
}

pub fn Graph.has_edge(self, from: Size, to: Size) -> Bool { @neighbors[from].has(to) }

// Every node leads to itself.
pub fn Graph.leads_to(self, from: Size, to: Size) -> Bool { @reachable[from].has(to) }

// Returns all the nodes that one leads to.
pub fn Graph.reachable_from(self, from: Size) -> read BitSet { @reachable[from] }

pub fn Graph.add_edge(edit self, from: Size, to: Size) {
  require from < @edges.size, to < @edges.size, not @has_edge(from, to)

  // Nothing is made up: there's one new edge, and the only new paths are those that go by it.
  claim @edges.size == old @edges.size
  claim every a in 0..@edges.size {
    every b: Size {
      @has_edge(a, b) == ((old self).has_edge(a, b) or (a == from and b == to))
    }
  }

  claim every a in 0..@edges.size {
    every b: Size {
      @leads_to(a, b)
        == ((old self).leads_to(a, b)
          or ((old self).leads_to(a, from) and (old self).leads_to(to, b)))
    }
  }

  is_shortcut = @leads_to(from, to)
  push_tightly(edit @edges[from], Edge { to: u32(to), number: u32(@edge_count) })
  @edge_count += 1
  @neighbors[from].add(to)
  if is_shortcut { return }

  // Whatever led to `from` now leads to all that `to` does.
  onward = copy @reachable[to]
  for node in 0..@reachable.size {
    invariant every a, before in old @reachable {
      every b: Int {
        @reachable[a].has(b) == (before.has(b) or (a < node and before.has(from) and onward.has(b)))
      }
    }

    edit nodes = @reachable[node]
    if nodes.has(from) and not nodes.has(to) { nodes.add_all(onward) }
  }
}

// The lists of edges are most of the graph, so they grow by a few at a time, and not by doubling.
fn push_tightly(edit edges: List<Edge>, edge: Edge) {
  step = max(4, (1 << edges.size.bit_width()) / 8)
  if edges.size % step == 0 { edges.reserve_exact(step) }
  edges.push(edge)
}

pub fn Graph.edge_number(self, from: Size, to: Size) -> u32? {
  edge = try @edges[from].first_where(edge => edge.to == to)
  edge.number
}

// How a search came to a node: from which node, and by which of that node's edges.
type Arrival { from: Size, by: Size }

// Returns a shortest path among the first edges that were added. A node's path to itself is empty.
pub fn Graph.path(self, from: Size, to: Size, usable: Size) -> List<Edge>? {
  var arrivals = List<Arrival?>.filled(@edges.size, none), queue = Deque<Size>()
  queue.push_back(from)
  while to != from and arrivals[to] is none {
    node = try queue.pop_front()
    for position, edge in @edges[node] {
      if edge.to == from or arrivals[edge.to] is not none { continue }
      if not @leads_to(edge.to, to) or edge.number >= usable { continue }
      arrivals[edge.to] = Arrival { from: node, by: position }
      queue.push_back(edge.to)
    }
  }

  var path = List<Edge>(), at = to
  while arrivals[at] is some(arrival) {
    path.push(@edges[arrival.from][arrival.by])
    at = arrival.from
  }

  path.reverse()
  path
}
