// Lends out the store's blocks a page at a time, and links each borrower's pages in order.
//
// A page is a run of adjacent blocks. Its length is a power of two, so a block's number says which
// page it's in. A list of pages has no end marks, since its owner knows where it starts and ends.

pub type Block = u32

// A page has 2^shift blocks. Beyond 64 of them, copying gets hardly any faster.
pub type PageShift = Int where 0 <= it <= 6

// The spare pages are a list of those that were given back, which leads on to the fresh ones. Those
// run from first_fresh to the end of the store, and need no links.
pub type Pages {
  // The first half has, for each page, the first block of the next in its list. The second half has
  // one past the last block of the previous. Only drops read those, so they're kept out of the way.
  links: List<Block>,
  shift: PageShift,
  mask: u32,
  first_spare: Block = 0,
  first_fresh: Block = 0,
}

pub fn Pages.new(count: Size, shift: PageShift) -> Pages {
  Pages { links: List.filled(2 * count, u32(0)), shift, mask: u32((1 << shift) - 1) }
}

// Makes every page fresh again, so that they're lent in order from the start of the store.
pub fn Pages.reset(edit self) {
  @first_spare = 0
  @first_fresh = 0
}

// Whether one page ends, and another starts, just before this block.
pub fn Pages.is_boundary(self, block: Block) -> Bool { (block & @mask) == 0 }

pub fn Pages.blocks_each(self) -> Int { Int(@mask) + 1 }

// The blocks of a page from this one on.
pub fn Pages.blocks_from(self, block: Block) -> Int { Int(~block & @mask) + 1 }

// The blocks of a page up to this one, and including it.
pub fn Pages.blocks_through(self, block: Block) -> Int { Int(block & @mask) + 1 }

// Returns the first block of a spare page.
pub fn Pages.borrow(edit self) -> Block {
  first = @first_spare
  if first == @first_fresh {
    @first_fresh += @mask + 1
    @first_spare = @first_fresh
  } else {
    @first_spare = @next_start(first)
  }

  first
}

// Borrows a page to follow the one that has this block, and returns its first block.
pub fn Pages.borrow_after(edit self, block: Block) -> Block {
  first = @borrow()
  @links[block >> @shift] = first
  @links[@back_link(first)] = (block | @mask) + 1
  first
}

// Takes back the page that has this block. It's the next to be lent, while it's still in the cache.
pub fn Pages.give_back(edit self, block: Block) { @give_back_all(block, block) }

// Takes back the pages from the one that has `first` to the one that has `last`. They're linked in
// that order already, so this is as quick as for one.
pub fn Pages.give_back_all(edit self, first: Block, last: Block) {
  @links[last >> @shift] = @first_spare
  @first_spare = first & ~@mask
}

// The first block of the page after the one that has this block.
pub fn Pages.next_start(self, block: Block) -> Block { @links[block >> @shift] }

// One past the last block of the page before the one that has this block.
pub fn Pages.previous_end(self, block: Block) -> Block { @links[@back_link(block)] }

// These two step through a borrower's blocks, from one page to another where they have to.
pub fn Pages.block_after(self, block: Block) -> Block {
  if @is_boundary(block + 1) { @next_start(block) } else { block + 1 }
}

pub fn Pages.block_before(self, block: Block) -> Block {
  if @is_boundary(block) { @previous_end(block) - 1 } else { block - 1 }
}

fn Pages.back_link(self, block: Block) -> Int { @links.size / 2 + (block >> @shift) }
