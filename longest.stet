// Finds the queue that takes up the most blocks, without searching them all.
//
// It's a tournament tree that's told when a queue grows, but not when one shrinks, so sending pays
// nothing for it. An entry is thus only an upper limit, which is corrected if it ever wins.

part proofs/longest

import ./queues { Queue }
import ./resident

// A length above a queue's number, so that one comparison orders by both.
type Entry = u64

// Node 1 is the root, and node i is the larger of 2i and 2i + 1. The second half is the queues.
pub type Longest { nodes: List<Entry> }
  claim is_tournament(@nodes)

pub spec fn Longest.queue_count(self) -> Int { @nodes.size / 2 }

// The most blocks that this queue may hold.
pub spec fn Longest.limit(self, queue: Int) -> Int {
  require 0 <= queue < @queue_count()

  length_in(@nodes[@queue_count() + queue])
}

// No queue is longer than its limit. This reads `chain.blocks` and not `length()`, since a
// `proved require` that leads to ordinary code breaks users' releases (see tether.stet).
pub spec fn Longest.covers(self, queues: [Queue]) -> Bool {
  queues.size == @queue_count()
    and every queue in 0..@queue_count() { queues[queue].chain.blocks <= @limit(queue) }
}

pub fn Longest.new(queue_count: Size) -> Longest {
  proved require queue_count <= 1 << 32
  claim result.queue_count() == queue_count

  Longest { nodes: resident.filled(2 * queue_count, u64(0)) }
}

// This has to be called whenever a queue grows.
pub fn Longest.note_growth(edit self, queue: u32, length: u32) {
  proved require queue < @queue_count()
  claim never panics
  claim terminates
  claim @queue_count() == (old self).queue_count() and @limit(queue) >= length
  claim every other in 0..@queue_count() { @limit(other) >= (old self).limit(other) }

  entry = entry_for(queue, length)
  var node = @leaf_of(queue)
  while node > 0 and @nodes[node] < entry {
    invariant @nodes.size == old @nodes.size and node < @nodes.size
    invariant every i in 0..@nodes.size { @nodes[i] >= (old @nodes)[i] }
    invariant node == @nodes.size / 2 + queue
      or (node < @nodes.size / 2 and @nodes[@nodes.size / 2 + queue] == entry)
    invariant has_own_leaves(@nodes)
    invariant every i in 1..@nodes.size / 2 {
      winner_at(@nodes, i) == if i == node { max(@nodes[i], entry) } else { @nodes[i] }
    }

    @nodes[node] = entry
    node /= 2
  }
}

// Returns the longest queue, or the last of those that tie. At least one has to hold something.
pub fn Longest.find(edit self, queues: [Queue]) -> u32 {
  proved require 0 < @queue_count() and @covers(queues)
  claim never panics
  claim terminates
  claim @queue_count() == (old self).queue_count() and result < @queue_count()
  claim @covers(queues)
  claim every queue in 0..@queue_count() { queues[queue].length() <= queues[result].length() }
  claim every queue in result + 1..@queue_count() {
    queues[queue].length() < queues[result].length() or queues[result].length() == 0
  }

  loop {
    invariant @covers(queues)
    decreases @nodes[@nodes.size / 2..].sum()

    proof root_is_largest(@nodes)
    proof root_is_a_leaf(@nodes, 1)
    queue = u32.wrap(@nodes[1])
    entry = entry_for(queue, queues[queue].length())
    if entry == @nodes[1] { return queue }
    @correct(queue, entry)
  }
}

fn Longest.correct(edit self, queue: u32, entry: Entry) {
  proved require queue < @queue_count() and queue_in(entry) == queue
  claim never panics
  claim terminates
  claim @nodes.size == old @nodes.size
  claim @nodes[@nodes.size / 2..] == (old @nodes)[@nodes.size / 2..].with_item_at(queue, entry)

  var node = @leaf_of(queue), winner = entry
  while node > 1 {
    spec count = @nodes.size / 2

    invariant if node >= count {
      node == count + queue and winner == entry
    } else {
      winner == winner_at(@nodes, node) and @nodes[count + queue] == entry
    }

    invariant every i in count..@nodes.size { i == count + queue or @nodes[i] == (old @nodes)[i] }
    invariant every i in 1..count { i == node or @nodes[i] == winner_at(@nodes, i) }

    @nodes[node] = winner
    winner = max(winner, @nodes[node ^ 1])
    node /= 2
  }

  @nodes[1] = winner
}

fn Longest.leaf_of(self, queue: u32) -> Size { @nodes.size / 2 + queue }

fn entry_for(queue: u32, length: u32) -> Entry {
  claim result == length * (1 << 32) + queue

  (u64(length) << 32) | u64(queue)
}
