// Whether each block is either free or in exactly one message, lone or of these chains, each page
// is either spare or in exactly one chain, and the counts of blocks, messages and bytes are right.
pub fn owns_each_block_once(store: Store, chains: [Chain], lone_size: Int = 0) -> Bool {
  block_count = store.bytes.size / 64
  page_blocks = store.pages.blocks_each()
  var block_owners = List.filled(block_count, 0)
  var page_owners = List.filled(block_count / page_blocks, 0)
  if lone_size > 0 and not chains.all(chain => chain.is_empty()) { return false }
  block_owners[..lone_size.ceil_div(64)].fill(1)
  for chain in chains {
    var block = chain.head, bytes = 0, blocks = 0
    for _ in 0..chain.messages {
      if bytes > 0 and store.pages.is_boundary(block) { block = store.pages.next_start(block - 1) }
      size = Int(store.sizes.starting_at(store.pages, block, proof_only([]), proof_only(0)))
      for step in 0..size.ceil_div(64) {
        if step > 0 and store.pages.is_boundary(block) { block = store.pages.next_start(block - 1) }
        if bytes + step == 0 or store.pages.is_boundary(block) {
          page_owners[block / page_blocks] += 1
        }

        block_owners[block] += 1
        block += 1
      }

      bytes += size
      blocks += size.ceil_div(64)
    }

    if bytes != chain.bytes or blocks != chain.blocks { return false }
    if bytes > 0 and block != chain.tail { return false }
  }

  var spares = copy store.pages
  for _ in 0..page_owners.count(count => count == 0) {
    page_owners[spares.borrow(proof_only(0)) / page_blocks] += 1
  }

  block_owners.all(count => count <= 1)
    and page_owners.all(count => count == 1)
    and block_owners.sum() + store.unchained_count - lone_size.ceil_div(64) == store.capacity / 64
}

// A chain that has nothing but a count of blocks.
pub fn chain_of_length(blocks: u32) -> Chain { Chain { blocks } }

pub fn has_written_times(store: Store) -> Bool { store.dates.is_in_use }
