// What it means for the nodes to be a tournament, and why its root is then the largest leaf.

part of longest

spec fn length_in(entry: Entry) -> Int { Int(entry) / (1 << 32) }

spec fn queue_in(entry: Entry) -> Int { Int(entry) % (1 << 32) }

spec fn winner_at(nodes: [Entry], node: Int) -> Entry {
  require 1 <= node, 2 * node + 1 < nodes.size

  max(nodes[2 * node], nodes[2 * node + 1])
}

// A leaf is 0 until its queue first grows.
spec fn has_own_leaves(nodes: [Entry]) -> Bool {
  every leaf in nodes.size / 2..nodes.size {
    nodes[leaf] == 0 or queue_in(nodes[leaf]) == leaf - nodes.size / 2
  }
}

spec fn is_tournament(nodes: [Entry]) -> Bool {
  nodes.size % 2 == 0
    and nodes.size <= 1 << 33
    and has_own_leaves(nodes)
    and every node in 1..nodes.size / 2 { nodes[node] == winner_at(nodes, node) }
}

proof fn root_is_largest(nodes: [Entry]) {
  require is_tournament(nodes)
  claim every node in 1..nodes.size { nodes[node] <= nodes[1] }
}

proof fn root_is_a_leaf(nodes: [Entry], node: Int) {
  require is_tournament(nodes), 1 <= node < nodes.size
  decreases nodes.size - node
  claim nodes[node] == 0
    or (queue_in(nodes[node]) < nodes.size / 2
      and nodes[nodes.size / 2 + queue_in(nodes[node])] == nodes[node])

  if node < nodes.size / 2 {
    root_is_a_leaf(nodes, 2 * node)
    root_is_a_leaf(nodes, 2 * node + 1)
  }
}
