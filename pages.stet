// Lends out the store's blocks a page at a time, and links each borrower's pages in order.
//
// A page is a run of adjacent blocks. Its length is a power of two, so a block's number says which
// page it's in. A list of pages has no end marks, since its owner knows where it starts and ends.

pub type Block = u32

// A page has 2^shift blocks. Beyond 64 of them, copying gets hardly any faster.
pub type PageShift = Int where 0 <= it <= 6

type Links {
  // The first block of the next page, in a borrower's list or among the spare pages.
  next: Block,
  // One past the last block of the previous page.
  previous_end: Block = 0,
}

pub type Pages { links: List<Links>, shift: PageShift, mask: u32, first_spare: Block = 0 }

pub fn Pages.new(count: Size, shift: PageShift) -> Pages {
  links = List.filled_by(count, page => Links { next: u32((page + 1) << shift) })
  Pages { links, shift, mask: u32((1 << shift) - 1) }
}

// Whether one page ends, and another starts, just before this block.
pub fn Pages.is_boundary(self, block: Block) -> Bool { (block & @mask) == 0 }

// The blocks of a page from this one on.
pub fn Pages.blocks_from(self, block: Block) -> Int { Int(~block & @mask) + 1 }

// The blocks of a page up to this one, and including it.
pub fn Pages.blocks_through(self, block: Block) -> Int { Int(block & @mask) + 1 }

// Returns the first block of a spare page.
pub fn Pages.borrow(edit self) -> Block {
  first = @first_spare
  @first_spare = @links[first >> @shift].next
  first
}

// Borrows a page to follow the one that has this block, and returns its first block.
pub fn Pages.borrow_after(edit self, block: Block) -> Block {
  first = @borrow()
  @links[block >> @shift].next = first
  @links[first >> @shift].previous_end = (block | @mask) + 1
  first
}

// Takes back the page that has this block. It's the next to be lent, while it's still in the cache.
pub fn Pages.give_back(edit self, block: Block) {
  @links[block >> @shift].next = @first_spare
  @first_spare = block & ~@mask
}

// The first block of the page after the one that has this block.
pub fn Pages.next_start(self, block: Block) -> Block { @links[block >> @shift].next }

// One past the last block of the page before the one that has this block.
pub fn Pages.previous_end(self, block: Block) -> Block { @links[block >> @shift].previous_end }
