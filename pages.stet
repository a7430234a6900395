// Lends out the store's blocks a page at a time, and links each borrower's pages in order.
//
// A page is a run of adjacent blocks. Its length is a power of two, so a block's number says which
// page it's in. A list of pages has no end marks, since its owner knows where it starts and ends.

part proofs/pages

import ./resident

pub type Block = u32

// A page has 2^shift blocks. Beyond 64 of them, copying gets hardly any faster.
pub type PageShift = Int where 0 <= it <= 6

// A borrower's number. Only the proofs need it.
pub type Borrower = ProofOnly<Int>

// Every block that one borrower has been lent, in order. It still has those from `start` on. The
// earlier ones stay in the list so that a block's place in it never changes.
pub spec data Loan { blocks: List<Int> = [], start: Int = 0 }

pub spec fn Loan.end(self) -> Int { @blocks.size }

pub spec fn Loan.size(self) -> Int { @blocks.size - @start }

// The spare pages are a list of those that were given back, which leads on to the fresh ones. Those
// run from first_fresh to the end of the store, and need no links.
pub type Pages {
  // The first half has, for each page, the first block of the next in its list. The second half has
  // one past the last block of the previous. Only drops read those, so they're kept out of the way.
  links: List<Block>,
  pub readonly shift: PageShift,
  mask: u32,
  first_spare: Block = 0,
  pub readonly first_fresh: Block = 0,
  pub readonly loans: ProofOnly<List<Loan>>,
  // The blocks that were given back, in the order that they'll be lent again.
  pub readonly returned: ProofOnly<List<Int>> = proof_only([]),
}

pub fn Pages.new(count: Size, shift: PageShift, borrower_count: ProofOnly<Int>) -> Pages {
  proved require borrower_count >= 0 and count << shift <= 1 << 31
  claim result.is_sound() and result.shift == shift and result.block_count() == count << shift
  claim result.loans.size == borrower_count and every loan in result.loans { loan.size() == 0 }

  Pages {
    links: resident.filled(2 * count, u32(0)),
    shift,
    mask: u32((1 << shift) - 1),
    loans: proof_only(range_list(0, borrower_count).map(_ => Loan {})),
  }
}

// Makes every page fresh again, so that they're lent in order from the start of the store.
pub fn Pages.reset(edit self) {
  proved require @is_sound() and every loan in @loans { loan.size() == 0 }
  claim @is_sound() and @has_shape_of(old self) and @loans == old @loans
  claim @returned.is_empty() and @first_fresh == 0 and @lent_count() == 0

  @first_spare = 0
  @first_fresh = 0
  @returned = proof_only([])
}

// Whether one page ends, and another starts, just before this block.
pub fn Pages.is_boundary(self, block: Block) -> Bool {
  proved require @has_geometry()
  claim result == (@offset(block) == 0)

  (block & @mask) == 0
}

pub fn Pages.blocks_each(self) -> Int {
  proved require @has_geometry()
  claim result == @page_size()

  Int(@mask) + 1
}

// The blocks of a page from this one on.
pub fn Pages.blocks_from(self, block: Block) -> Int {
  proved require @has_geometry()
  claim result == @page_size() - @offset(block)

  Int(~block & @mask) + 1
}

// The blocks of a page up to this one, and including it.
pub fn Pages.blocks_through(self, block: Block) -> Int {
  proved require @has_geometry()
  claim result == @offset(block) + 1

  Int(block & @mask) + 1
}

// Lends a page to a borrower that has none, and returns its first block.
pub fn Pages.borrow(edit self, borrower: Borrower) -> Block {
  proved require @is_sound() and 0 <= borrower < @loans.size and @loans[borrower].size() == 0
  proved require @lent_count() < @block_count()
  claim never panics
  claim @has_lent_page(old self, borrower, result)

  spec before = self
  first = @take_spare()
  @loans =
    proof_only(@loans.with_item_at(borrower, @loans[borrower].with_page(first, @page_size())))
  proof lending_is_sound(before, self, borrower, first)
  first
}

// Lends a page to follow the borrower's last, which has this block, and returns its first block.
pub fn Pages.borrow_after(edit self, block: Block, borrower: Borrower) -> Block {
  proved require @is_sound() and 0 <= borrower < @loans.size and @loans[borrower].size() > 0
  proved require @page(block) == @page(@loans[borrower].blocks[@loans[borrower].end() - 1])
  proved require @lent_count() < @block_count()
  claim never panics
  claim @has_lent_page(old self, borrower, result)

  spec before = self
  proof page_around(self, borrower, @loans[borrower].end() - 1)
  first = @take_spare()
  proof masks(block, @shift, @mask)
  proof masks(first, @shift, @mask)
  @links[block >> @shift] = first
  @links[@back_link(first)] = (block | @mask) + 1
  @loans =
    proof_only(@loans.with_item_at(borrower, @loans[borrower].with_page(first, @page_size())))
  proof lending_is_sound(before, self, borrower, first)
  first
}

// Takes back a borrower's first page, which has this block. It's the next to be lent, while it's
// still in the cache.
pub fn Pages.give_back_first(edit self, block: Block, borrower: Borrower) {
  proved require @is_sound() and 0 <= borrower < @loans.size and @loans[borrower].size() > 0
  proved require @page(block) == @page(@loans[borrower].blocks[@loans[borrower].start])
  spec loan = (old @loans)[borrower]
  claim never panics
  claim @has_taken_back(old self, borrower, Loan { ..loan, start: loan.start + @page_size() })

  proof page_around(self, borrower, loan.start)
  @give_back_all(
    block,
    block,
    borrower,
    proof_only(Loan { ..loan, start: loan.start + @page_size() }),
  )
}

// Takes back a borrower's last page, which has this block.
pub fn Pages.give_back_last(edit self, block: Block, borrower: Borrower) {
  proved require @is_sound() and 0 <= borrower < @loans.size and @loans[borrower].size() > 0
  proved require @page(block) == @page(@loans[borrower].blocks[@loans[borrower].end() - 1])
  spec loan = (old @loans)[borrower]
  claim never panics
  claim loan.size() >= @page_size()
  claim @has_taken_back(old self, borrower, Loan {
    ..loan,
    blocks: loan.blocks[..loan.end() - @page_size()],
  })

  proof page_around(self, borrower, loan.end() - 1)
  @give_back_all(
    block,
    block,
    borrower,
    proof_only(Loan { ..loan, blocks: loan.blocks[..loan.end() - @page_size()] }),
  )
}

// Takes back the pages from the one that has `first` to the one that has `last`, which leaves the
// borrower with `kept`. They're linked in that order already, so this is as quick as for one.
pub fn Pages.give_back_all(
  edit self,
  first: Block,
  last: Block,
  borrower: Borrower,
  kept: ProofOnly<Loan>,
) {
  proved require @is_sound() and 0 <= borrower < @loans.size
  proved require @can_give_back(@loans[borrower], kept, first, last)
  claim never panics
  claim @has_taken_back(old self, borrower, kept)

  spec before = self
  spec (from, to) = part_between(@loans[borrower], kept)
  proof page_around(self, borrower, from)
  proof page_around(self, borrower, to - 1)
  proof masks(first, @shift, @mask)
  proof masks(last, @shift, @mask)
  @links[last >> @shift] = @first_spare
  @first_spare = first & ~@mask
  @returned = proof_only(@loans[borrower].blocks[from..to] + @returned)
  @loans = proof_only(@loans.with_item_at(borrower, kept))
  proof taking_back_is_sound(before, self, borrower, from, to)
}

// The first block of the page after the one that has this block.
pub fn Pages.next_start(self, block: Block) -> Block {
  proved require @has_geometry() and block < @block_count()
  claim never panics
  claim result == @link_after(block)

  @links[block >> @shift]
}

// One past the last block of the page before the one that has this block.
pub fn Pages.previous_end(self, block: Block) -> Block {
  proved require @has_geometry() and block < @block_count()
  claim never panics
  claim result == @link_before(block)

  @links[@back_link(block)]
}

// These two step through a borrower's blocks, from one page to another where they have to.
pub fn Pages.block_after(self, block: Block) -> Block {
  proved require @has_geometry() and block < @block_count()
  claim never panics
  claim result == @successor(block)

  if @is_boundary(block + 1) { @next_start(block) } else { block + 1 }
}

pub fn Pages.block_before(self, block: Block) -> Block {
  proved require @has_geometry() and block < @block_count() and @predecessor(block) >= 0
  claim never panics
  claim result == @predecessor(block)

  if @is_boundary(block) { @previous_end(block) - 1 } else { block - 1 }
}

// Takes a page off the spare list, and returns its first block.
fn Pages.take_spare(edit self) -> Block {
  proved require @is_sound() and @lent_count() < @block_count()
  claim never panics
  claim result == old @first_spare
    and @offset(result) == 0
    and result + @page_size() <= @block_count()
  claim @has_geometry()
    and @has_unlisted_page(old self)
    and @links == old @links
    and @loans == old @loans

  proof first_spare_page(self)
  first = @first_spare
  if first == @first_fresh {
    @first_fresh += @mask + 1
    @first_spare = @first_fresh
  } else {
    @first_spare = @next_start(first)
    @returned = proof_only(@returned[@page_size()..])
  }

  first
}

fn Pages.back_link(self, block: Block) -> Int { @links.size / 2 + (block >> @shift) }
