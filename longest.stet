// Finds the queue that holds the most bytes, without searching them all.
//
// It's a tournament tree that's told when a queue grows, but not when one shrinks, so sending pays
// nothing for it. An entry is thus only an upper limit, which is corrected if it ever wins.

// A length above a queue's number, so that one comparison orders by both.
type Entry = u64

// Node 1 is the root, and node i is the larger of 2i and 2i + 1. The second half is the queues.
pub type Longest { nodes: List<Entry> }

pub fn Longest.new(queue_count: Size) -> Longest {
  Longest { nodes: List.filled(2 * queue_count, u64(0)) }
}

// This has to be called whenever a queue grows.
pub fn Longest.note_growth(edit self, queue: u32, length: u32) {
  entry = entry_for(queue, length)
  var node = @leaf_of(queue)
  while node > 0 and @nodes[node] < entry {
    @nodes[node] = entry
    node /= 2
  }
}

// Returns the longest queue, or the last of those that tie. At least one has to hold something.
pub fn Longest.find(edit self, length_of: fn(u32) -> u32) -> u32 {
  loop {
    queue = u32.wrap(@nodes[1])
    entry = entry_for(queue, length_of(queue))
    if entry == @nodes[1] { return queue }
    @correct(queue, entry)
  }
}

fn Longest.correct(edit self, queue: u32, entry: Entry) {
  var node = @leaf_of(queue), winner = entry
  while node > 1 {
    @nodes[node] = winner
    winner = max(winner, @nodes[node ^ 1])
    node /= 2
  }

  @nodes[1] = winner
}

fn Longest.leaf_of(self, queue: u32) -> Size { @nodes.size / 2 + queue }

fn entry_for(queue: u32, length: u32) -> Entry { (u64(length) << 32) | u64(queue) }
