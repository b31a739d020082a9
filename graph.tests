type Node = Int where 0 <= it < 6

// Each edge's label is its two ends.
fn graph_of(size: Size, edges: [(Int, Int)]) -> Graph<(Int, Int)> {
  var graph = Graph<(Int, Int)>.new()
  for _ in 0..size { graph.add_node() }
  for (from, to) in edges {
    if not graph.has_edge(from, to) { graph.add_edge(from, to, (from, to)) }
  }

  graph
}

// The fewest edges that lead from one node to another.
fn slow_distance(edges: [(Int, Int)], from: Int, to: Int) -> Int? {
  var reached: List<Int> = [from]
  for distance in 0..=edges.size {
    if reached.has(to) { return distance }
    reached = edges.filter(edge => reached.has(edge.0)).map(edge => edge.1)
    reached = Set.of(reached).keys()
  }

  none
}

test "it finds the paths that a slow search does" (drawn: List<(Node, Node)>) {
  edges = drawn.map(((from, to)) => (Int(from), Int(to)))
  graph = graph_of(6, edges)
  for from in 0..6 {
    for to in 0..6 {
      distance = slow_distance(edges, from, to)
      expect graph.leads_to(from, to) == (distance is not none)
      expect graph.has_edge(from, to) == edges.has((from, to))
      expect (graph.label(from, to) == (from, to)) == edges.has((from, to))

      path = graph.path(from, to, _ => true)
      expect path?.size == distance
      var at = from
      for edge in path else continue {
        expect edge.0 == at and edges.has(edge)
        at = edge.1
      }

      expect at == to
    }
  }
}

test "a path goes around an edge that isn't usable" {
  graph = graph_of(3, [(0, 2), (0, 1), (1, 2)])
  expect graph.path(0, 2, edge => edge != (0, 2)) == [(0, 1), (1, 2)]
  expect graph.path(0, 2, edge => edge.1 != 2) is none
}

test "two long lines are joined by one edge" {
  var graph = graph_of(200, List.filled_by(199, i => (i, i + 1)).filter(edge => edge.0 != 99))
  expect not graph.leads_to(0, 199)
  graph.add_edge(99, 100, (99, 100))
  expect graph.path(0, 199, _ => true)?.size == 199
  expect graph.leads_to(0, 199) and not graph.leads_to(199, 0)
}
