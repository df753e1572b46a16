fn network_with(node_count: Size) -> Network {
  var network = Network()
  for _ in 0..node_count { _ = network.add_node() }
  network
}

type Node = Int where 0 <= it < 6

test "the flow equals the cheapest of all cuts" (edges: List<(Node, Node, u8)>) {
  var network = network_with(6), numbers = List<Size>()
  for (from, to, capacity) in edges { numbers.push(network.add_edge(from, to, capacity)) }
  is_reached = network.maximize(0, 5)

  var gains = [0; 6]
  for at, (from, to, capacity) in edges {
    sent = network.flow_on(numbers[at])
    expect sent <= capacity
    if is_reached[from] and not is_reached[to] { expect sent == capacity }
    gains[from] -= sent
    gains[to] += sent
  }

  // Each bit says whether a node is on the source's side.
  var cuts = List<Int>()
  for side in 1..32 by 2 {
    cuts.push(edges.sum(((from, to, capacity)) => {
      if ((side >> from) & 1) > ((side >> to) & 1) { Int(capacity) } else { 0 }
    }))
  }

  expect gains[1..5].all(gain => gain == 0) and cuts.min() == gains[5]
  expect is_reached[0] and not is_reached[5]
}

test "a path can be long, and can carry the largest Int" {
  var network = network_with(100_000)
  for node in 1..100_000 { _ = network.add_edge(node - 1, node, Int.max_value()) }
  _ = network.maximize(0, 99_999)
  expect network.flow_on(0) == Int.max_value()
}
