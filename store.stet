// Keeps messages of any size in a fixed number of equal blocks.
//
// A message is a chain of blocks, and the free blocks are one more chain. A chain has no end mark,
// since its length is always known. A new message takes the front of the free chain, which is
// already linked, so saving or freeing a message rewrites at most one link.

// Large enough to copy at full speed, and small enough that a tiny message wastes little.
pub const block_size = 64

// The most blocks for which a message's size still fits in 32 bits: just under 4 GiB.
pub const max_blocks = (1 << 32) / block_size - 1

pub type BlockCount = Int where 1 <= it <= max_blocks

// A message goes by the number of its first block.
pub type Block = u32

pub type Store {
  blocks: List<[u8; block_size]>,
  // For each block, the one that follows it in its chain.
  pub readonly next: List<Block>,
  // For the first block of each message, the message's size in bytes.
  sizes: List<u32>,
  pub readonly first_free: Block,
  pub readonly free_count: Size,
}

pub fn blocks_for(size: Size) -> Size {
  // They hold the message, and one fewer wouldn't.
  claim (result - 1) * block_size < size <= result * block_size

  (size + block_size - 1) / block_size
}

pub fn Store.new(block_count: BlockCount) -> Store {
  Store {
    blocks: List.filled(block_count, [u8(0); block_size]),
    next: List.filled_by(block_count, block => u32(block + 1)),
    sizes: List.filled(block_count, u32(0)),
    first_free: 0,
    free_count: block_count,
  }
}

// The size of the largest message that the store could hold.
pub fn Store.capacity(self) -> Int { @blocks.size * block_size }

pub fn Store.has_room_for(self, size: Size) -> Bool { blocks_for(size) <= @free_count }

pub fn Store.size_of(self, message: Block) -> u32 { @sizes[message] }

// Copies a message in, and returns its first block.
pub fn Store.save(edit self, bytes: [u8]) -> Block {
  require bytes.size > 0, @has_room_for(bytes.size)

  message = @first_free
  var block = message, at = 0
  while bytes.size - at > block_size {
    @blocks[block][..].copy_from(bytes[at..at + block_size])
    block = @next[block]
    at += block_size
  }

  @blocks[block][..bytes.size - at].copy_from(bytes[at..])
  @sizes[message] = u32(bytes.size)
  @first_free = @next[block]
  @free_count -= blocks_for(bytes.size)
  message
}

// Copies a message out, and frees its blocks.
pub fn Store.move_out(edit self, message: Block, edit out: [u8]) {
  require out.size == @size_of(message)

  var block = message, at = 0
  while out.size - at > block_size {
    out[at..at + block_size].copy_from(@blocks[block])
    block = @next[block]
    at += block_size
  }

  rest = out.size - at
  out[at..].copy_from(@blocks[block][..rest])
  @free_chain(message, block)
}

// Frees a message's blocks without reading them.
pub fn Store.discard(edit self, message: Block) {
  var last = message
  for _ in 1..blocks_for(@size_of(message)) { last = @next[last] }
  @free_chain(message, last)
}

// The chain goes to the front, so that the next message reuses blocks that are still in the cache.
fn Store.free_chain(edit self, message: Block, last: Block) {
  @next[last] = @first_free
  @first_free = message
  @free_count += blocks_for(@size_of(message))
}
