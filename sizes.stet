// Remembers each message's size at both of its ends, in two bytes for each block.
//
// A size that doesn't fit in those is marked as 0, and its halves go to the next two blocks inward.
// Such a message has over a thousand blocks, so its two ends can't meet.

import ./pages { Block, Pages }

pub type Sizes { marks: List<u16> }

pub fn Sizes.new(block_count: Size) -> Sizes { Sizes { marks: List.filled(block_count, u16(0)) } }

// The message's pages have to be linked already.
pub inline fn Sizes.set(edit self, pages: Pages, first: Block, last: Block, size: u32) {
  mark = u16.of(size) else return @set_huge(pages, first, last, size)
  @marks[first] = mark
  @marks[last] = mark
}

// The size of the message that starts with this block.
pub inline fn Sizes.starting_at(self, pages: Pages, first: Block) -> u32 {
  if @marks[first] != 0 { return @marks[first] }
  @read_huge(first, block => pages.block_after(block))
}

// The size of the message that ends with this block.
pub fn Sizes.ending_at(self, pages: Pages, last: Block) -> u32 {
  if @marks[last] != 0 { return @marks[last] }
  @read_huge(last, block => pages.block_before(block))
}

fn Sizes.set_huge(edit self, pages: Pages, first: Block, last: Block, size: u32) {
  @write_huge(first, size, block => pages.block_after(block))
  @write_huge(last, size, block => pages.block_before(block))
}

fn Sizes.write_huge(edit self, end: Block, size: u32, inward: fn(Block) -> Block) {
  second = inward(end)
  @marks[end] = 0
  @marks[second] = u16(size >> 16)
  @marks[inward(second)] = u16(size & 0xffff)
}

fn Sizes.read_huge(self, end: Block, inward: fn(Block) -> Block) -> u32 {
  second = inward(end)
  (u32(@marks[second]) << 16) | u32(@marks[inward(second)])
}
