// A directed graph that only grows, and always knows which nodes lead to which. It may have cycles.
import bitset { BitSet }
import ./proofs/walks { Link, has_walk }

// Edges are numbered from 0, in the order that they're added.
pub data Edge { to: u32, number: u32 }

// Each list has an item for each node. A node's edges are in the order that they were added, and
// its neighbors are the nodes that they go to.
pub type Graph {
  edges: List<List<Edge>> = [],
  neighbors: List<BitSet> = [],
  reachable: List<BitSet> = [],
  edge_count: Size = 0,

  // All the edges, by number.
  pub readonly links: ProofOnly<List<Link>> = proof_only([]),
}
  claim @neighbors.size == @edges.size and @reachable.size == @edges.size

  // A node leads only to nodes that exist. No other claim here limits where an edge ends.
  claim every nodes in @reachable {
    every node: Int {
      if nodes.has(node) { 0 <= node < @edges.size }
    }
  }

  // Each edge starts at a node that exists, which is how `add_node` knows that a new one has none.
  claim every link in @links { 0 <= link.from < @edges.size }

  // Its answers are exactly those of a search of its edges, so no path is missed or made up.
  claim @links.size == @edge_count
  claim every from, nodes in @neighbors {
    every to: Int { nodes.has(to) == @links.has(Link { from, to }) }
  }

  claim every from, nodes in @reachable {
    every to: Int { nodes.has(to) == has_walk(@links, from, to) }
  }

  claim every from, edges in @edges {
    every edge in edges { goes_from(@links, from, edge) }
  }

// Whether an edge is the one with its number, and starts at this node.
pub spec fn goes_from(links: [Link], from: Int, edge: Edge) -> Bool {
  links.get(edge.number) == Link { from, to: edge.to }
}

// Whether some of the first edges lead from one node to another, each from where the last ended.
pub spec fn is_path(links: [Link], path: [Edge], from: Int, to: Int, usable: Int) -> Bool {
  node_after(path, from, path.size) == to and every at, edge in path {
    edge.number < usable and goes_from(links, node_after(path, from, at), edge)
  }
}

pub spec fn node_after(path: [Edge], from: Int, count: Int) -> Int {
  if 0 < count <= path.size { path[count - 1].to } else { from }
}

pub fn Graph.new() -> Graph {
  claim result.edges.is_empty() and result.links.is_empty()

  Graph {}
}

// Nodes are numbered from 0, in the order that they're added.
pub fn Graph.add_node(edit self) {
  spec added = old @edges.size

  claim @edges.size == added + 1
  claim identical(@reachable[..added], old @reachable)
    and identical(@neighbors[..added], old @neighbors)
  claim every b: Size {
    @leads_to(added, b) == (b == added) and not @has_edge(added, b)
  }

  proof walks.leads_to_itself(@links, added)

  @reachable.push(BitSet.of([@edges.size]))
  @neighbors.push(BitSet.new())
  @edges.push([])
}

pub fn Graph.has_edge(self, from: Size, to: Size) -> Bool {
  claim result == @links.has(Link { from, to })

  @neighbors[from].has(to)
}

// Every node leads to itself.
pub fn Graph.leads_to(self, from: Size, to: Size) -> Bool {
  claim result == has_walk(@links, from, to)

  @reachable[from].has(to)
}

// Returns all the nodes that one leads to.
pub fn Graph.reachable_from(self, from: Size) -> read BitSet {
  claim every to: Int { result.has(to) == has_walk(@links, from, to) }

  @reachable[from]
}

pub fn Graph.add_edge(edit self, from: Size, to: Size) {
  require from < @edges.size, to < @edges.size, not @has_edge(from, to)

  // Nothing is made up: there's one new edge, and the only new paths are those that go by it.
  claim @edges.size == old @edges.size and @links == old @links + [Link { from, to }]
  claim every a in 0..@edges.size {
    every b: Size {
      @has_edge(a, b) == ((old self).has_edge(a, b) or (a == from and b == to))
    }
  }

  claim every a in 0..@edges.size {
    every b: Size {
      @leads_to(a, b)
        == ((old self).leads_to(a, b)
          or ((old self).leads_to(a, from) and (old self).leads_to(to, b)))
    }
  }

  is_shortcut = @leads_to(from, to)
  push_tightly(edit @edges[from], Edge { to: u32(to), number: u32(@edge_count) })
  @edge_count += 1
  proof walks.one_more_link(@links, Link { from, to })
  @links = proof_only(@links + [Link { from, to }])
  @neighbors[from].add(to)
  if is_shortcut { return }

  // Whatever led to `from` now leads to all that `to` does.
  onward = copy @reachable[to]
  for node in 0..@reachable.size {
    invariant every a, before in old @reachable {
      every b: Int {
        @reachable[a].has(b) == (before.has(b) or (a < node and before.has(from) and onward.has(b)))
      }
    }

    edit nodes = @reachable[node]
    if nodes.has(from) and not nodes.has(to) { nodes.add_all(onward) }
  }
}

// The lists of edges are most of the graph, so they grow by a few at a time, and not by doubling.
fn push_tightly(edit edges: List<Edge>, edge: Edge) {
  claim edges == old edges + [edge]

  step = max(4, (1 << edges.size.bit_width()) / 8)
  if edges.size % step == 0 { edges.reserve_exact(step) }
  edges.push(edge)
}

pub fn Graph.edge_number(self, from: Size, to: Size) -> u32? {
  claim if result is some(number) { @links.get(number) == Link { from, to } }

  edge = try @edges[from].first_where(edge => edge.to == to)
  edge.number
}

// How a search came to a node: by which edge, and from which of the earlier arrivals.
type Arrival { edge: Edge, from: u32 }

// The first arrival is at the start, and each later one came by a usable edge.
spec fn are_real(links: [Link], arrivals: [Arrival], start: Int, usable: Int) -> Bool {
  arrivals.size > 0 and arrivals[0].edge.to == start and every at in 1..arrivals.size {
    arrivals[at].from < at
      and arrivals[at].edge.number < usable
      and goes_from(links, arrivals[arrivals[at].from].edge.to, arrivals[at].edge)
  }
}

// Returns a shortest path among the first edges that were added. Of those that are as short, it's
// the one that takes the oldest edge at each node. A node's path to itself is empty.
pub fn Graph.path(self, from: Size, to: Size, usable: Size) -> List<Edge>? {
  claim if result is some(path) { is_path(@links, path, from, to, usable) }

  if from == to { return List() }
  if @usable_edge(from, to, usable) is some(edge) { return [edge] }

  // This is a breadth-first search, which ends as soon as it arrives one edge short of its goal.
  var unseen = copy @reachable[from], arrivals = List<Arrival>(), next = 0
  unseen.remove(from)
  arrivals.push(Arrival { edge: Edge { to: u32(from), number: 0 }, from: 0 })
  while next < arrivals.size {
    invariant next >= 0 and are_real(@links, arrivals, from, usable)

    node = arrivals[next].edge.to
    next += 1

    // In a dense graph, most nodes have nothing new, and their sets tell that 64 nodes at a time.
    if @edges[node].size * 64 > @edges.size and not @neighbors[node].has_any(unseen) { continue }
    for edge in @edges[node] {
      if edge.number >= usable { break }
      if not unseen.has(edge.to) { continue }
      unseen.remove(edge.to)
      if not @leads_to(edge.to, to) { continue }
      arrivals.push(Arrival { edge, from: u32(next - 1) })
      if @usable_edge(edge.to, to, usable) is some(last) {
        return @retrace(arrivals, last, proof_only(usable))
      }
    }
  }

  none
}

inline fn Graph.usable_edge(self, from: Size, to: Size, usable: Size) -> Edge? {
  claim if result is some(edge) {
    edge.to == to and edge.number < usable and goes_from(@links, from, edge)
  }

  if not @has_edge(from, to) { return none }
  edge = @edges[from].first_where(edge => edge.to == to or edge.number >= usable)
    else panic("each neighbor has an edge")
  if edge.number < usable { edge } else { none }
}

// Returns the path that goes by the latest arrival, and then by one last edge.
fn Graph.retrace(self, arrivals: [Arrival], last: Edge, usable: ProofOnly<Size>) -> List<Edge> {
  proved require arrivals.size > 0, are_real(@links, arrivals, arrivals[0].edge.to, usable)
  proved require last.number < usable, goes_from(@links, arrivals[arrivals.size - 1].edge.to, last)
  claim is_path(@links, result, arrivals[0].edge.to, last.to, usable)

  var path: List<Edge> = [last], at = arrivals.size - 1
  while at > 0 {
    invariant every place, edge in path {
      edge.number < usable
        and goes_from(@links, (path.get(place + 1) else arrivals[at].edge).to, edge)
    }

    path.push(arrivals[at].edge)
    at = arrivals[at].from
  }

  path.reverse()
  path
}
