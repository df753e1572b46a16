// Maximum flow, by Dinic's algorithm. The library's graph.Network has u32 capacities, which would
// limit a report to 42 million in cents, so this one uses Ints.
//
// Nothing here is proved. Its callers check what it proposes.

pub type Capacity = Int where it >= 0

// `room` is how much more can be sent along the arc.
type Arc { to: Size, room: Capacity }

// Arcs come in pairs: an edge at an even index, and then its reverse, whose room is the edge's
// flow. `leaving` has the indexes of the arcs that leave each node.
pub type Network { arcs: List<Arc>, leaving: List<List<Size>> }

fn reverse_of(arc: Size) -> Size { arc ^ 1 }

pub fn Network.new() -> Network { Network { arcs: [], leaving: [] } }

pub fn Network.add_node(edit self) -> Size {
  @leaving.push([])
  @leaving.size - 1
}

// Returns the edge's number, for `flow_on`.
pub fn Network.add_edge(edit self, from: Size, to: Size, capacity: Capacity) -> Size {
  edge = @arcs.size
  @arcs.push(Arc { to, room: capacity })
  @arcs.push(Arc { to: from, room: 0 })
  @leaving[from].push(edge)
  @leaving[to].push(reverse_of(edge))
  edge
}

pub fn Network.flow_on(self, edge: Size) -> Capacity { @arcs[reverse_of(edge)].room }

// Sends as much as possible from the source to the sink. Returns whether the source could still
// send more to each node. Those nodes are the source's side of the minimum cut that's nearest to
// it.
pub fn Network.maximize(edit self, source: Size, sink: Size) -> List<Bool> {
  require source != sink

  loop {
    distances = @distances_from(source)
    if distances[sink] is none { return distances.map(distance => distance is not none) }
    @fill_shortest_paths(source, sink, distances)
  }
}

// The number of arcs with room that it takes to reach each node.
fn Network.distances_from(self, source: Size) -> List<Int?> {
  var distances = List<Int?>.filled(@leaving.size, none), queue = Deque<(Size, Int)>()
  distances[source] = 0
  queue.push_back((source, 0))
  while queue.pop_front() is some((node, distance)) {
    for index in @leaving[node] {
      arc = @arcs[index]
      if arc.room > 0 and distances[arc.to] is none {
        distances[arc.to] = distance + 1
        queue.push_back((arc.to, distance + 1))
      }
    }
  }

  distances
}

// A depth-first search that keeps its own stack, since a path may visit every node.
fn Network.fill_shortest_paths(edit self, source: Size, sink: Size, distances: [Int?]) {
  var path = List<Size>(), arcs_tried = List.filled(@leaving.size, 0)
  loop {
    node = if path.last() is some(last) { @arcs[last].to } else { source }
    if node == sink {
      path.truncate(@fill(path))
    } else if @leaving[node].get(arcs_tried[node]) is some(index) {
      arc = @arcs[index]
      is_dead_end = arcs_tried[arc.to] == @leaving[arc.to].size
      if arc.room > 0 and distances[arc.to] == path.size + 1 and not is_dead_end {
        path.push(index)
      } else {
        arcs_tried[node] += 1
      }
    } else if path.pop() is none {
      return
    }
  }
}

// Sends all that the path has room for, and returns the position of the first arc that's now full.
fn Network.fill(edit self, path: [Size]) -> Size {
  narrowest = path.find_min_by(arc => @arcs[arc].room) else panic("the source isn't the sink")
  amount = @arcs[path[narrowest]].room
  for arc in path {
    @arcs[arc].room -= amount
    @arcs[reverse_of(arc)].room += amount
  }

  narrowest
}
