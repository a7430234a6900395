// What it means for the pages to be sound, and why lending them and taking them back keeps that.
//
// This is all stated in blocks, so that the store's proofs never multiply by a page's size.

part of pages

// These four are opaque so that the other proofs need no arithmetic on a page's size.
pub spec fn size_for(shift: PageShift) -> Int {
  opaque

  claim 1 <= result <= 64

  1 << shift
}

pub spec fn page_of(block: Int, shift: PageShift) -> Int {
  opaque
  block.floor_div(1 << shift)
}

pub spec fn start_of(page: Int, shift: PageShift) -> Int {
  opaque
  page * (1 << shift)
}

pub spec fn offset_of(block: Int, shift: PageShift) -> Int {
  opaque

  claim 0 <= result < size_for(shift) by { cases shift }
  claim block == start_of(page_of(block, shift), shift) + result by { cases shift }

  block.floor_mod(1 << shift)
}

pub spec fn Pages.page_size(self) -> Int { size_for(@shift) }

pub spec fn Pages.page(self, block: Int) -> Int { page_of(block, @shift) }

pub spec fn Pages.offset(self, block: Int) -> Int { offset_of(block, @shift) }

pub spec fn Pages.block_count(self) -> Int { start_of(@links.size / 2, @shift) }

pub spec fn Pages.lent_count(self) -> Int { @loans.sum(loan => loan.size()) }

pub spec fn Pages.link_after(self, block: Int) -> Int { @links.get(@page(block)) else 0 }

pub spec fn Pages.link_before(self, block: Int) -> Int {
  @links.get(@links.size / 2 + @page(block)) else 0
}

pub spec fn Pages.successor(self, block: Int) -> Int {
  if @offset(block) == @page_size() - 1 { @link_after(block) } else { block + 1 }
}

pub spec fn Pages.predecessor(self, block: Int) -> Int {
  if @offset(block) == 0 { @link_before(block) - 1 } else { block - 1 }
}

pub spec fn Pages.has_geometry(self) -> Bool {
  @mask == @page_size() - 1 and @links.size % 2 == 0 and @block_count() <= 1 << 31
}

pub spec fn Pages.has_shape_of(self, other: Pages) -> Bool {
  @shift == other.shift and @block_count() == other.block_count()
}

// Each block before first_fresh is in just one loan or among the returned, and the links agree.
pub spec fn Pages.is_sound(self) -> Bool {
  opaque

  claim if result {
    @has_geometry() and every loan in @loans { 0 <= loan.start <= loan.end() }
  }

  @has_geometry()
    and @first_fresh <= @block_count()
    and @offset(@first_fresh) == 0
    and (every loan in @loans {
      @is_linked(loan.blocks, loan.start) and @is_linked_back(loan)
    })
    and @is_linked(@returned, 0)
    and @lists_returned()
    and are_apart(@loans, @returned)
    and @lent_count() + @returned.size == @first_fresh
}

// From `start` on, these blocks are whole pages, each of which links to the next.
spec fn Pages.is_linked(self, blocks: [Int], start: Int) -> Bool {
  0 <= start <= blocks.size
    and (every at in start..blocks.size { 0 <= blocks[at] < @first_fresh })
    and (start == blocks.size
      or (@offset(blocks[start]) == 0 and @offset(blocks[blocks.size - 1]) == @page_size() - 1))
    and every at in start..blocks.size - 1 { @leads_to(blocks[at], blocks[at + 1]) }
}

spec fn Pages.leads_to(self, block: Int, next: Int) -> Bool {
  if @offset(block) == @page_size() - 1 {
    next == @link_after(block) and @offset(next) == 0
  } else {
    next == block + 1
  }
}

spec fn Pages.is_linked_back(self, loan: Loan) -> Bool {
  0 <= loan.start and every at in loan.start + 1..loan.end() {
    if @offset(loan.blocks[at]) == 0 { @link_before(loan.blocks[at]) == loan.blocks[at - 1] + 1 }
  }
}

spec fn Pages.lists_returned(self) -> Bool {
  if @returned.is_empty() {
    @first_spare == @first_fresh
  } else {
    @first_spare == @returned[0] and @link_after(@returned[@returned.size - 1]) == @first_fresh
  }
}

spec fn are_apart(loans: [Loan], returned: [Int]) -> Bool {
  share_nothing(loans)
    and (every j in 0..returned.size {
      every i in 0..j { returned[i] != returned[j] }
    })
    and every loan in loans {
      every at in max(loan.start, 0)..loan.end() {
        every block in returned { block != loan.blocks[at] }
      }
    }
}

// No block is lent twice.
pub spec fn share_nothing(loans: [Loan]) -> Bool {
  every a in 0..loans.size {
    every b in 0..loans.size {
      every i in max(loans[a].start, 0)..loans[a].end() {
        every j in max(loans[b].start, 0)..loans[b].end() {
          if loans[a].blocks[i] == loans[b].blocks[j] { a == b and i == j }
        }
      }
    }
  }
}

pub spec fn Loan.with_page(self, first: Int, page_size: Int) -> Loan {
  Loan { ..self, blocks: @blocks + range_list(first, first + page_size) }
}

pub spec fn Pages.has_lent_page(self, before: Pages, borrower: Int, first: Int) -> Bool {
  @is_sound()
    and @has_shape_of(before)
    and 0 <= borrower < before.loans.size
    and @loans
      == before.loans.with_item_at(borrower, before.loans[borrower].with_page(first, @page_size()))
    and @lent_count() == before.lent_count() + @page_size()
    and @offset(first) == 0
    and if before.returned.is_empty() {
      @returned.is_empty() and first == before.first_fresh and @first_fresh == first + @page_size()
    }
}

pub spec fn Pages.has_taken_back(self, before: Pages, borrower: Int, kept: Loan) -> Bool {
  @is_sound()
    and @has_shape_of(before)
    and 0 <= borrower < before.loans.size
    and @loans == before.loans.with_item_at(borrower, kept)
    and every block in 0..@block_count() { @link_before(block) == before.link_before(block) }
}

// The places in a loan of the blocks that aren't kept.
spec fn part_between(loan: Loan, kept: Loan) -> (Int, Int) {
  if kept.start > loan.start { (loan.start, kept.start) } else { (kept.end(), loan.end()) }
}

spec fn is_cut_from(loan: Loan, kept: Loan, from: Int, to: Int) -> Bool {
  if not 0 <= loan.start <= from < to <= loan.end() { return false }
  (from == loan.start and kept == Loan { ..loan, start: to })
    or (to == loan.end() and kept == Loan { ..loan, blocks: loan.blocks[..from] })
}

// Only whole pages can go, and only from one end of a loan.
pub spec fn Pages.can_give_back(self, loan: Loan, kept: Loan, first: Int, last: Int) -> Bool {
  (from, to) = part_between(loan, kept)
  is_cut_from(loan, kept, from, to)
    and @offset(loan.blocks[from]) == 0
    and @offset(loan.blocks[to - 1]) == @page_size() - 1
    and @page(first) == @page(loan.blocks[from])
    and @page(last) == @page(loan.blocks[to - 1])
}

spec fn Pages.has_unlisted_page(self, before: Pages) -> Bool {
  @shift == before.shift
    and if before.returned.is_empty() {
      @returned.is_empty()
        and @first_fresh == before.first_fresh + @page_size()
        and @first_spare == @first_fresh
    } else {
      before.returned.size >= @page_size()
        and @returned == before.returned[@page_size()..]
        and @first_fresh == before.first_fresh
        and @first_spare == before.link_after(before.first_spare)
    }
}

// The whole page of the block at this place is in the list, in order.
pub spec fn Pages.has_page_around(self, blocks: [Int], start: Int, at: Int) -> Bool {
  require 0 <= start <= at < blocks.size

  (block, from) = (blocks[at], at - @offset(blocks[at]))
  start <= from
    and from + @page_size() <= blocks.size
    and every other in from..from + @page_size() {
      blocks[other] == block + other - at
        and @offset(blocks[other]) == other - from
        and @page(blocks[other]) == @page(block)
    }
}

pub spec fn Pages.loan(self, borrower: Int) -> Loan { @loans.get(borrower) else Loan {} }

pub spec fn Pages.differs_only_at(self, before: Pages, borrower: Int) -> Bool {
  0 <= borrower < @loans.size
    and @loans.size == before.loans.size
    and @has_shape_of(before)
    and @loans == before.loans.with_item_at(borrower, @loans[borrower])
}

// The borrower may have been lent more pages, and nothing else has changed.
pub spec fn Pages.has_grown(self, before: Pages, borrower: Int) -> Bool {
  @is_sound()
    and @differs_only_at(before, borrower)
    and @loan(borrower).start == before.loan(borrower).start
    and before.loan(borrower).blocks.is_prefix_of(@loan(borrower).blocks)
}

// Whether this block has this place in the loan, which is in the borrower's last page.
pub spec fn Pages.is_in_last_page(self, borrower: Int, at: Int, block: Int) -> Bool {
  loan = @loan(borrower)
  0 <= loan.start <= at < loan.end()
    and loan.blocks[at] == block
    and at == loan.end() - @page_size() + @offset(block)
}

// The only blocks that have been lent since a reset are this borrower's, up to this page.
pub spec fn Pages.has_lent_in_order(self, borrower: Int, page: Int) -> Bool {
  loan = @loan(borrower)
  @returned.is_empty()
    and @offset(page) == 0
    and @first_fresh == page + @page_size()
    and @lent_count() == @first_fresh
    and loan.size() == @first_fresh
    and loan.start >= 0
    and every at in loan.start..loan.end() { loan.blocks[at] == at - loan.start }
}

// The borrower may have given back some pages, and nothing else has changed.
pub spec fn Pages.has_shrunk(self, before: Pages, borrower: Int) -> Bool {
  @is_sound()
    and @differs_only_at(before, borrower)
    and @loan(borrower).blocks.is_prefix_of(before.loan(borrower).blocks)
}

pub spec fn Pages.is_in_first_page(self, borrower: Int, at: Int, block: Int) -> Bool {
  loan = @loan(borrower)
  0 <= loan.start <= at < loan.end()
    and loan.blocks[at] == block
    and at == loan.start + @offset(block)
}

proof fn masks(block: u32, shift: PageShift, mask: u32) {
  require mask == size_for(shift) - 1
  claim block >> shift == page_of(block, shift)
  claim block & mask == offset_of(block, shift)
  claim ~block & mask == mask - offset_of(block, shift)
  claim block & ~mask == block - offset_of(block, shift)
  claim block | mask == block - offset_of(block, shift) + mask
}

pub proof fn same_page(block: Int, step: Int, shift: PageShift) {
  spec offset = offset_of(block, shift) + step
  claim if 0 <= offset < size_for(shift) {
    offset_of(block + step, shift) == offset
      and page_of(block + step, shift) == page_of(block, shift)
  }

  claim if offset == size_for(shift) { offset_of(block + step, shift) == 0 }
}

proof fn page_is_in_range(block: Int, count: Int, shift: PageShift) {
  about page_of(block, shift), start_of(count, shift)
  claim (0 <= block < start_of(count, shift)) == (0 <= page_of(block, shift) < count)

  claim if block < start_of(count, shift) {
    block - offset_of(block, shift) + size_for(shift) <= start_of(count, shift)
  }
}

proof fn runs_on(pages: Pages, blocks: [Int], start: Int, at: Int, step: Int) {
  require pages.is_linked(blocks, start), start <= at < blocks.size
  require 0 <= pages.offset(blocks[at]) + step < pages.page_size()
  decreases step.abs()
  claim start <= at + step < blocks.size and blocks[at + step] == blocks[at] + step

  if step > 0 {
    runs_on(pages, blocks, start, at, step - 1)
    same_page(blocks[at], step - 1, pages.shift)
  }

  if step < 0 {
    runs_on(pages, blocks, start, at, step + 1)
    same_page(blocks[at], step + 1, pages.shift)
  }
}

proof fn list_has_page(pages: Pages, blocks: [Int], start: Int, at: Int) {
  require pages.is_linked(blocks, start), start <= at < blocks.size
  claim pages.has_page_around(blocks, start, at)

  from = at - pages.offset(blocks[at])
  runs_on(pages, blocks, start, at, from - at)
  runs_on(pages, blocks, start, at, from + pages.page_size() - 1 - at)
  prove every other in from..from + pages.page_size() {
    blocks[other] == blocks[at] + other - at
      and pages.offset(blocks[other]) == other - from
      and pages.page(blocks[other]) == pages.page(blocks[at])
  } by {
    same_page(blocks[at], other - at, pages.shift)
  }
}

// All that a borrower needs to know about the page of the block at one place in its loan.
pub proof fn page_around(pages: Pages, borrower: Int, at: Int) {
  require pages.is_sound(), 0 <= borrower < pages.loans.size

  spec loan = pages.loans[borrower]

  require loan.start <= at < loan.end()

  spec block = loan.blocks[at]
  spec from = at - pages.offset(block)
  spec to = from + pages.page_size()
  claim pages.has_page_around(loan.blocks, loan.start, at)
  claim 0 <= block - pages.offset(block)
    and block - pages.offset(block) + pages.page_size() <= pages.block_count()
  claim pages.offset(loan.blocks[loan.start]) == 0
    and pages.offset(loan.blocks[loan.end() - 1]) == pages.page_size() - 1
  claim if to < loan.end() {
    pages.link_after(block) == loan.blocks[to] and pages.offset(loan.blocks[to]) == 0
  }

  claim if from > loan.start {
    pages.link_before(block) == loan.blocks[from - 1] + 1
      and pages.offset(loan.blocks[from - 1]) == pages.page_size() - 1
  }

  unfold pages.is_sound()
  list_has_page(pages, loan.blocks, loan.start, at)
}

proof fn first_spare_page(pages: Pages) {
  require pages.is_sound(), pages.lent_count() < pages.block_count()

  spec first = Int(pages.first_spare)
  spec size = pages.page_size()
  claim pages.offset(first) == 0 and first + size <= pages.block_count()
  claim (first == pages.first_fresh) == pages.returned.is_empty()
  claim if not pages.returned.is_empty() {
    size <= pages.returned.size
      and (every at in 0..size { pages.returned[at] == first + at })
      and pages.link_after(first)
        == (if size < pages.returned.size { pages.returned[size] } else { Int(pages.first_fresh) })
      and pages.offset(pages.link_after(first)) == 0
  }

  if not pages.returned.is_empty() {
    list_has_page(pages, pages.returned, 0, 0)
    prove if size < pages.returned.size {
      pages.leads_to(pages.returned[size - 1], pages.returned[size])
    }
  }
}

proof fn lending_is_sound(before: Pages, after: Pages, borrower: Int, first: Int) {
  require before.is_sound(), before.lent_count() < before.block_count(), first == before.first_spare
  require after.has_geometry(), after.has_unlisted_page(before), 0 <= borrower < before.loans.size

  spec loan = before.loans[borrower]

  require after.loans
    == before.loans.with_item_at(borrower, loan.with_page(first, before.page_size()))
  require after.links.size == before.links.size
  require if loan.size() == 0 {
    after.links == before.links
  } else {
    last = loan.blocks[loan.end() - 1]
    after.link_after(last) == first
      and after.link_before(first) == last + 1
      and every at in 0..after.links.size {
        at == before.page(last)
          or at == after.links.size / 2 + before.page(first)
          or after.links[at] == before.links[at]
      }
  }

  claim after.has_lent_page(before, borrower, first)

  size = before.page_size()
  unfold before.is_sound()
  first_spare_page(before)
  same_page(first, size, before.shift)

  prove every other in before.loans {
    every at in other.start..other.end() { not first <= other.blocks[at] < first + size }
  } by {
    prove if not before.returned.is_empty() and first <= other.blocks[at] < first + size {
      before.returned[other.blocks[at] - first] == other.blocks[at]
    }
  }

  prove every at in 0..after.returned.size { not first <= after.returned[at] < first + size }

  prove first + size <= after.first_fresh
  prove every block in 0..before.block_count() {
    if before.offset(block) == size - 1
        and (loan.size() == 0 or block != loan.blocks[loan.end() - 1]) {
      after.link_after(block) == before.link_after(block)
    }
  }

  prove every block in 0..before.block_count() {
    if before.offset(block) == 0 and block != first {
      after.link_before(block) == before.link_before(block)
    }
  }

  prove share_nothing(after.loans)
  prove are_apart(after.loans, after.returned)
  prove after.is_linked(after.returned, 0)
  prove after.is_linked(after.loans[borrower].blocks, loan.start)
  prove after.is_linked_back(after.loans[borrower])
  prove every other in 0..after.loans.size {
    after.is_linked(after.loans[other].blocks, after.loans[other].start)
  }

  prove every other in 0..after.loans.size { after.is_linked_back(after.loans[other]) }
}

proof fn taking_back_is_sound(before: Pages, after: Pages, borrower: Int, from: Int, to: Int) {
  require before.is_sound(),
    0 <= borrower < before.loans.size,
    after.loans.size == before.loans.size

  spec loan = before.loans[borrower]
  spec kept = after.loans[borrower]

  require is_cut_from(loan, kept, from, to),
    after.loans == before.loans.with_item_at(borrower, kept)

  spec last = loan.blocks[to - 1]

  require before.offset(loan.blocks[from]) == 0, before.offset(last) == before.page_size() - 1
  require after.shift == before.shift,
    after.mask == before.mask,
    after.first_fresh == before.first_fresh
  require after.returned == loan.blocks[from..to] + before.returned,
    after.first_spare == loan.blocks[from]
  require 0 <= before.page(last) < before.links.size / 2
  require after.links == before.links.with_item_at(before.page(last), before.first_spare)

  claim after.has_taken_back(before, borrower, kept)

  size = before.page_size()
  unfold before.is_sound()
  page_around(before, borrower, from)
  page_around(before, borrower, to - 1)
  prove every block in 0..before.block_count() {
    if before.offset(block) == size - 1 and block != last {
      after.link_after(block) == before.link_after(block)
    }
  }

  prove every block in 0..before.block_count() {
    after.link_before(block) == before.link_before(block)
  }

  prove share_nothing(after.loans)
  prove are_apart(after.loans, after.returned)
  prove after.is_linked(after.returned, 0)
  prove after.lists_returned()
  prove after.is_linked(kept.blocks, kept.start)
  prove every other in 0..after.loans.size {
    after.is_linked(after.loans[other].blocks, after.loans[other].start)
  }

  prove every other in 0..after.loans.size { after.is_linked_back(after.loans[other]) }
  prove after.lent_count() == before.lent_count() - (to - from)
  unfold after.is_sound()
}

// A count of blocks loses less than a page when it's rounded down to whole pages.
pub proof fn rounding_to_pages(count: Int, shift: PageShift) {
  require count >= 0
  claim count - size_for(shift) < (count >> shift) << shift <= count
}

// A loan's blocks can be followed by their links, in either direction.
pub proof fn steps_through(pages: Pages, borrower: Int, at: Int) {
  require pages.is_sound(), 0 <= borrower < pages.loans.size

  spec loan = pages.loans[borrower]

  require loan.start < at < loan.end()

  claim pages.successor(loan.blocks[at - 1]) == loan.blocks[at]
  claim pages.predecessor(loan.blocks[at]) == loan.blocks[at - 1]

  page_around(pages, borrower, at - 1)
}

pub proof fn loans_are_apart(pages: Pages) {
  require pages.is_sound()
  claim share_nothing(pages.loans)
  claim every loan in pages.loans {
    every at in loan.start..loan.end() { 0 <= loan.blocks[at] < pages.block_count() }
  }
}
