import ./store { Block, Store }

// A message whose bytes depend on its serial number and their position, so that a block that's
// misplaced or overwritten shows.
pub fn sample(serial: Int, size: Int) -> List<u8> {
  List.filled_by(size, at => u8((serial * 37 + at) % 251))
}

// Whether each block is either free or in exactly one of these messages.
pub fn owns_each_block_once(blocks: Store, messages: [Block]) -> Bool {
  var owners = List.filled(blocks.next.size, 0)
  mark_chain(blocks, blocks.first_free, blocks.free_count, edit owners)
  for message in messages {
    mark_chain(blocks, message, Int(blocks.size_of(message)).ceil_div(64), edit owners)
  }

  owners.all(count => count == 1)
}

fn mark_chain(blocks: Store, first: Block, length: Int, edit owners: [Int]) {
  var block = first
  for _ in 0..length {
    owners[block] += 1
    block = blocks.next[block]
  }
}
