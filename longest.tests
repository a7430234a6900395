import ./store

type QueueCount = Int where 1 <= it <= 11

// Each change gives a queue a new length, and may be followed by a search.
test "it finds what a search of every queue would" (count: QueueCount, changes: [(u8, u32, Bool)]) {
  var longest = Longest.new(count), lengths = List.filled(count, u32(0))
  for (pick, length, should_find) in changes {
    queue = u32(pick % count)
    if length > lengths[queue] { longest.note_growth(queue, length) }
    lengths[queue] = length

    if should_find and lengths.max() is some(most) and most > 0 {
      queues =
        lengths.map(blocks => Queue { ..Queue.new(1, 1), chain: store.chain_of_length(blocks) })
      expect Int(longest.find(queues)) == lengths.find_last_where(n => n == most)
    }
  }
}
