// Remembers each message's size at both of its ends, in two bytes for each block.
//
// A size that doesn't fit in those is marked as 0, and its halves go to the next two blocks inward.
// Such a message has over a thousand blocks, so its two ends can't meet.

import ./pages { Block, Pages }
import ./resident

pub type Sizes { pub readonly marks: List<u16> }

// One message's blocks, in order. Only the proofs need them.
type Blocks = ProofOnly<List<Int>>

pub fn Sizes.new(block_count: Size) -> Sizes {
  claim result.marks.size == block_count

  Sizes { marks: resident.filled(block_count, u16(0)) }
}

// Whether both ends of a message that has these blocks give this size.
pub spec fn Sizes.records(self, blocks: [Int], size: Int) -> Bool {
  last = blocks.size - 1
  if blocks.is_empty() or size <= 0 { return false }
  if size < 1 << 16 {
    return @mark(blocks[0]) == size and @mark(blocks[last]) == size
  }

  blocks.size >= 6
    and @records_huge(blocks[0], blocks[1], blocks[2], size)
    and @records_huge(blocks[last], blocks[last - 1], blocks[last - 2], size)
}

spec fn Sizes.records_huge(self, end: Int, second: Int, third: Int, size: Int) -> Bool {
  @mark(end) == 0 and @mark(second) * (1 << 16) + @mark(third) == size
}

pub spec fn Sizes.mark(self, block: Int) -> Int { @marks.get(block) else 0 }

// Whether the pages lead through these blocks in both directions, and each has a mark of its own.
pub spec fn Sizes.can_follow(self, pages: Pages, blocks: [Int]) -> Bool {
  pages.has_geometry()
    and @marks.size == pages.block_count()
    and not blocks.is_empty()
    and (every block in blocks { 0 <= block < @marks.size })
    and blocks.all_distinct(block => block)
    and every at in 1..blocks.size {
      pages.successor(blocks[at - 1]) == blocks[at]
        and pages.predecessor(blocks[at]) == blocks[at - 1]
    }
}

// The message's pages have to be linked already.
pub inline fn Sizes.set(
  edit self,
  pages: Pages,
  first: Block,
  last: Block,
  size: u32,
  blocks: Blocks,
) {
  proved require @can_follow(pages, blocks)
    and first == blocks[0]
    and last == blocks[blocks.size - 1]
  proved require 0 < size <= 64 * blocks.size
  claim never panics
  claim @records(blocks, size) and @marks.size == old @marks.size
  claim every block in 0..@marks.size {
    blocks.has(block) or @mark(block) == (old self).mark(block)
  }

  mark = u16.of(size) else return @set_huge(pages, first, last, size, blocks)
  @marks[first] = mark
  @marks[last] = mark
}

// The size of the message that starts with this block.
pub inline fn Sizes.starting_at(
  self,
  pages: Pages,
  first: Block,
  blocks: Blocks,
  size: ProofOnly<Int>,
) -> u32 {
  proved require @can_follow(pages, blocks) and first == blocks[0] and @records(blocks, size)
  claim never panics
  claim result == size

  if @marks[first] != 0 { return @marks[first] }
  second = pages.block_after(first)
  @read_huge(second, pages.block_after(second))
}

// The size of the message that ends with this block.
pub fn Sizes.ending_at(
  self,
  pages: Pages,
  last: Block,
  blocks: Blocks,
  size: ProofOnly<Int>,
) -> u32 {
  proved require @can_follow(pages, blocks)
    and last == blocks[blocks.size - 1]
    and @records(blocks, size)
  claim never panics
  claim result == size

  if @marks[last] != 0 { return @marks[last] }
  second = pages.block_before(last)
  @read_huge(second, pages.block_before(second))
}

fn Sizes.set_huge(edit self, pages: Pages, first: Block, last: Block, size: u32, blocks: Blocks) {
  proved require @can_follow(pages, blocks)
    and first == blocks[0]
    and last == blocks[blocks.size - 1]
  proved require 1 << 16 <= size <= 64 * blocks.size
  claim never panics
  claim @records(blocks, size) and @marks.size == old @marks.size
  claim every block in 0..@marks.size {
    blocks.has(block) or @mark(block) == (old self).mark(block)
  }

  (second, second_last) = (pages.block_after(first), pages.block_before(last))
  @write_huge(first, second, pages.block_after(second), size)
  @write_huge(last, second_last, pages.block_before(second_last), size)
}

fn Sizes.write_huge(edit self, end: Block, second: Block, third: Block, size: u32) {
  @marks[end] = 0
  @marks[second] = u16(size >> 16)
  @marks[third] = u16(size & 0xffff)
}

fn Sizes.read_huge(self, second: Block, third: Block) -> u32 {
  (u32(@marks[second]) << 16) | u32(@marks[third])
}
