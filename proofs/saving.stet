// Why there are always pages for a message that fits, and why writing it harms no other.

part of store

// Where a chain's next message will start in its loan.
spec fn Store.next_place(self, owner: Int) -> Int {
  require 0 <= owner < @held.size

  if @held[owner].messages.is_empty() { @loan(owner).end() } else { @held[owner].tail() }
}

spec fn Held.with_newest(self, message: [u8], time: Int, from: Int) -> Held {
  to = from + blocks_in(message.size)
  Held {
    messages: @messages + [message],
    times: @times + [time],
    starts: if @messages.is_empty() { [from, to] } else { @starts + [to] },
  }
}

proof fn slack_adds_up(loans: [Loan], held: [Held], slack: Int) {
  require loans.size == held.size, slack >= 0
  require every at in 0..held.size {
    held[at].used() >= 0
      and loans[at].size() <= held[at].used() + if held[at].used() > 0 { slack } else { 0 }
  }

  spec used = held.sum(each => each.used())

  decreases held.size

  claim loans.sum(loan => loan.size()) <= used + slack * held.size
  claim loans.sum(loan => loan.size()) <= used + slack * used

  if held.size > 0 {
    last = held.size - 1
    slack_adds_up(loans[..last], held[..last], slack)
  }
}

// If the count of free blocks says that a message fits, there are pages for it. That's so even if
// it leaves its chain's first and last pages as empty as can be, and every other chain's are too.
proof fn extra_blocks_are_enough(store: Store, owner: Int, needed: Int) {
  require store.is_sound(), 0 <= owner < store.held.size, 1 <= needed <= store.room()

  spec lent_to_others = store.pages.lent_count() - store.loan(owner).size()
  claim lent_to_others + store.held[owner].used() + needed + store.pages.page_size() - 1
    <= store.pages.block_count()

  (loans, held, asked) = (store.pages.loans, store.held, store.capacity / 64)
  slack = 2 * (store.pages.page_size() - 1)

  slack_adds_up(loans.without(owner), held.without(owner), slack)
  used_by_others = held.without(owner).sum(each => each.used())
  prove slack * used_by_others <= slack * (asked - 1)
  prove lent_to_others
    <= used_by_others + slack_for(min(held.size, asked), store.pages.shift) - slack
}

// The listed blocks from `from` to `to` have the start of a message, and no others have changed.
spec fn has_written(
  before: [u8],
  after: [u8],
  blocks: [Int],
  from: Int,
  to: Int,
  message: [u8],
) -> Bool {
  before.size == after.size
    and 0 <= from <= to <= blocks.size
    and (every at in from..to { has_part(after, blocks[at], message, at - from) })
    and every block in 0..after.size / 64 {
      is_same_block(before, after, block) or any at in from..to { blocks[at] == block }
    }
}

proof fn reading_is_written(
  before: [u8],
  after: [u8],
  lender: Pages,
  owner: Int,
  from: Int,
  message: [u8],
) {
  spec blocks = lender.loan(owner).blocks

  require before.size == after.size, 0 <= from < blocks.size

  spec start = 64 * blocks[from]

  require readings.is_packed(after, start, message)
  require every at in 0..after.size { start <= at < start + 64 or after[at] == before[at] }

  claim has_written(before, after, blocks, from, from + 1, message)
}

// One copy within a page carries a write on from `place`.
proof fn run_is_written(
  original: [u8],
  before: [u8],
  after: [u8],
  lender: Pages,
  owner: Int,
  from: Int,
  place: Int,
  size: Int,
  message: [u8],
) {
  require lender.is_sound(),
    0 <= owner < lender.loans.size,
    before.size == 64 * lender.block_count(),
    after.size == before.size

  spec loan = lender.loan(owner)

  require loan.start <= from <= place < loan.end(), not 8 <= message.size <= 64
  require has_written(original, before, loan.blocks, from, place, message)

  spec (start, done) = (64 * loan.blocks[place], 64 * (place - from))

  require 0 < size <= 64 * (lender.page_size() - lender.offset(loan.blocks[place]))
  require done + size == message.size or (done + size < message.size and size % 64 == 0)
  require 0 <= start,
    start + size <= after.size,
    after[start..start + size] == message[done..done + size]
  require every at in 0..after.size { start <= at < start + size or after[at] == before[at] }

  claim has_written(original, after, loan.blocks, from, place + blocks_in(size), message)

  (first, to) = (loan.blocks[place], place + blocks_in(size))
  pages.page_around(lender, owner, place)
  pages.loans_are_apart(lender)
  prove every block in first..first + to - place { loan.blocks[place + block - first] == block }

  prove every at in from..place { has_part(after, loan.blocks[at], message, at - from) } by {
    prove if first <= loan.blocks[at] < first + to - place {
      loan.blocks[place + loan.blocks[at] - first] == loan.blocks[at]
    }
  }

  prove every at in place..to { has_part(after, loan.blocks[at], message, at - from) }
}

proof fn chaining_is_sound(before: Store, after: Store, owner: Int, time: Int, chain: Chain) {
  require before.is_sound(), before.lone_size() > 0, 0 <= owner < before.held.size

  spec (message, from, count) =
    (before.lone_message, before.loan(owner).end(), blocks_in(before.lone_size()))
  spec loan = after.loan(owner)

  require after.pages.has_grown(before.pages, owner),
    after.has_frame_of(before),
    after.bytes == before.bytes,
    after.has_dated(before, 0, time)
  require loan.start == from, loan.end() - after.pages.page_size() < from + count <= loan.end()
  require every at in from..from + count { loan.blocks[at] == at - from }
  require after.sizes.records(loan.blocks[from..from + count], message.size),
    after.room() == before.room() - count
  require after.held == before.held.with_item_at(owner, Held {
    messages: [message],
    times: [time],
    starts: [from, from + count],
  })

  require chain.head == 0, chain.tail == count, chain.messages == 1, chain.bytes == message.size
  require chain.blocks == count

  claim after.has_changed(before, owner, [message]) and after.has_chain(owner, chain)

  about_lone(before)
  prove every at in from..from + count {
    has_part(after.bytes, loan.blocks[at], message, at - from)
  }

  change_is_sound(before, after, owner)
}

proof fn saving_is_sound(
  before: Store,
  after: Store,
  owner: Int,
  message: [u8],
  time: Int,
  chain: Chain,
) {
  require before.is_sound(), 0 <= owner < before.held.size, message.size > 0

  spec (held, loan, from) = (before.held[owner], after.loan(owner), before.next_place(owner))
  spec to = from + blocks_in(message.size)

  require after.pages.has_grown(before.pages, owner), after.has_frame_of(before)
  require after.pages.is_in_last_page(owner, to - 1, chain.tail - 1)
  require has_written(before.bytes, after.bytes, loan.blocks, from, to, message)
  require after.has_dated(before, loan.blocks[from], time)
  require after.sizes.records(loan.blocks[from..to], message.size),
    after.room() == before.room() - (to - from)
  require every block in 0..after.sizes.marks.size {
    loan.blocks[from..to].has(block) or after.sizes.mark(block) == before.sizes.mark(block)
  }

  require after.held == before.held.with_item_at(owner, held.with_newest(message, time, from))
  require loan.blocks.get(after.held[owner].head()) == Int(chain.head)
  require chain.messages == held.messages.size + 1,
    chain.bytes == bytes_of(held.messages) + message.size,
    chain.blocks == held.used() + blocks_in(message.size)

  claim after.has_changed(before, owner, held.messages + [message])
    and after.has_chain(owner, chain)

  about_chain(before, owner)
  pages.loans_are_apart(after.pages)
  prove loan.start <= from
  prove every other, lent in after.pages.loans {
    every at in lent.start..lent.end() {
      (other == owner and at >= from) or after.has_same_block(before, lent.blocks[at])
    }
  } by {
    prove (other == owner and at >= from)
      or every place in from..to { loan.blocks[place] != lent.blocks[at] }
  }

  messages_are_kept(before, after, held, before.loan(owner), loan.blocks, held.messages.size)
  unfold is_stored(after.bytes, after.sizes, message, loan.blocks, from)
  prove after.held[owner].lies_in(loan, after.pages.page_size())
  prove after.holds(after.held[owner], loan)
  change_is_sound(before, after, owner)
  unfold chain.describes(after.held[owner], loan.blocks)
}
