type Node = Int where 0 <= it < 6

fn graph_of(size: Size, edges: [(Int, Int)]) -> Graph {
  var graph = Graph.new()
  for _ in 0..size { graph.add_node() }
  for (from, to) in edges {
    if not graph.has_edge(from, to) { graph.add_edge(from, to) }
  }

  graph
}

// The fewest edges that lead from one node to another.
fn slow_distance(edges: [(Int, Int)], from: Int, to: Int) -> Int? {
  var reached: List<Int> = [from]
  for distance in 0..=edges.size {
    if reached.has(to) { return distance }
    reached = edges.filter(edge => reached.has(edge.0)).map(edge => edge.1)
    reached = Set.of(reached).keys()
  }

  none
}

test "it finds the paths that a slow search does" (drawn: List<(Node, Node)>) {
  edges = Set.of(drawn.map(((from, to)) => (Int(from), Int(to)))).keys()
  graph = graph_of(6, edges)
  for from in 0..6 {
    for to in 0..6 {
      distance = slow_distance(edges, from, to)
      expect graph.leads_to(from, to) == (distance is not none)
      expect graph.has_edge(from, to) == edges.has((from, to))
      expect graph.edge_number(from, to).map(number => Int(number)) == edges.find((from, to))

      path = graph.path(from, to, edges.size)
      expect path?.size == distance
      var at = from
      for edge in path else continue {
        expect edges[edge.number] == (at, Int(edge.to))
        at = edge.to
      }

      expect at == to
    }
  }
}

test "a path goes around an edge that isn't usable" {
  graph = graph_of(3, [(0, 1), (1, 2), (0, 2)])
  expect graph.path(0, 2, 3) == [Edge { to: 2, number: 2 }]
  expect graph.path(0, 2, 2) == [Edge { to: 1, number: 0 }, Edge { to: 2, number: 1 }]
  expect graph.path(0, 2, 1) is none
}

test "two long lines are joined by one edge" {
  var graph = graph_of(200, List.filled_by(199, i => (i, i + 1)).filter(edge => edge.0 != 99))
  expect not graph.leads_to(0, 199)
  graph.add_edge(99, 100)
  expect graph.path(0, 199, 199)?.size == 199
  expect graph.leads_to(0, 199) and not graph.leads_to(199, 0)
}

test "of two paths that are as short, it takes the older edge at the first node where they part" {
  graph = graph_of(6, [(1, 3), (3, 5), (0, 2), (0, 1), (4, 5), (2, 4), (2, 3)])
  expect graph.path(0, 5, 7).map(path => path.map(edge => edge.number)) == [2, 5, 4]
  expect graph.path(0, 5, 5).map(path => path.map(edge => edge.number)) == [3, 0, 1]
}
