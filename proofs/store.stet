// What it means for a store to be sound, and what follows from that.
//
// The pages give each chain a list of blocks that no other has, which is its loan. A chain's
// messages lie end to end in that list, so two messages at different places share no block.

part of store

pub spec fn blocks_in(size: Int) -> Int { (size + 63) / 64 }

pub spec fn bytes_of(messages: [List<u8>]) -> Int { messages.sum(message => message.size) }

pub spec fn blocks_of(messages: [List<u8>]) -> Int {
  messages.sum(message => blocks_in(message.size))
}

pub spec fn Store.chain_count(self) -> Int { @held.size }

// The blocks that aren't in a chain's message.
pub spec fn Store.room(self) -> Int { @unchained_count }

// This is 0 if there's no lone message.
pub spec fn Store.lone_size(self) -> Int { @lone_message.size }

// A chain's messages, oldest first.
pub spec fn Store.messages(self, owner: Int) -> [List<u8>] {
  if 0 <= owner < @held.size { @held[owner].messages } else { [] }
}

// The time that was given with each of a chain's messages.
pub spec fn Store.times(self, owner: Int) -> [Int] {
  if 0 <= owner < @held.size { @held[owner].times } else { [] }
}

spec fn Store.date(self, block: Int) -> Int { @dates.times.get(block) else 0 }

spec fn Store.loan(self, owner: Int) -> Loan { @pages.loan(owner) }

// The store is sound, one chain now has these messages, and the other chains are as they were.
pub spec fn Store.has_changed(self, before: Store, owner: Int, messages: [List<u8>]) -> Bool {
  @is_sound()
    and @capacity == before.capacity
    and @lone_size() == 0
    and @held.size == before.held.size
    and @messages(owner) == messages
    and @room() + blocks_of(messages) == before.room() + blocks_of(before.messages(owner))
    and @differs_only_at(before, owner)
}

spec fn Store.differs_only_at(self, before: Store, owner: Int) -> Bool {
  0 <= owner < @held.size
    and @held.size == before.held.size
    and @held == before.held.with_item_at(owner, @held[owner])
    and @pages.differs_only_at(before.pages, owner)
}

pub spec fn Store.has_no_chained(self) -> Bool {
  every held in @held { held.messages.is_empty() }
}

pub spec fn Store.is_new(self, block_count: Int, chain_count: Int) -> Bool {
  @is_sound()
    and @capacity == 64 * block_count
    and @bytes.size <= 64 * (block_count + block_count / 8)
    and @chain_count() == chain_count
    and @has_no_chained()
    and @lone_size() == 0
}

pub spec fn Store.has_chains_of(self, other: Store) -> Bool {
  @held == other.held
    and @pages.loans == other.pages.loans
    and @capacity == other.capacity
    and @room() == other.room()
}

// Whether this is the record of the chain that has this number.
pub spec fn Store.has_chain(self, owner: Int, chain: Chain) -> Bool {
  0 <= owner < @held.size
    and owner < @pages.loans.size
    and chain.describes(@held[owner], @pages.loans[owner].blocks)
}

spec fn Chain.describes(self, held: Held, blocks: [Int]) -> Bool {
  opaque

  claim if result {
    @messages == held.messages.size
      and @bytes == bytes_of(held.messages)
      and @blocks == blocks_of(held.messages)
      and (@bytes == 0) == held.messages.is_empty()
  }

  @messages == held.messages.size
    and @bytes == bytes_of(held.messages)
    and @blocks == blocks_of(held.messages)
    and (@bytes == 0) == held.messages.is_empty()
    and (held.messages.is_empty()
      or (blocks.get(held.head()) == Int(@head) and blocks.get(held.tail() - 1) == @tail - 1))
}

spec fn Held.head(self) -> Int { @starts.first() else 0 }

spec fn Held.tail(self) -> Int { @starts.last() else 0 }

spec fn Held.used(self) -> Int { blocks_of(@messages) }

// The blocks that this many chains can leave unused in their first and last pages.
spec fn slack_for(chain_count: Int, shift: PageShift) -> Int {
  chain_count * 2 * (pages.size_for(shift) - 1)
}

// Every message is intact in blocks of its own, and the count of the other blocks is right.
pub spec fn Store.is_sound(self) -> Bool {
  opaque

  claim if result { @pages.loans.size == @held.size }
  claim if result and @lone_size() > 0 { @has_no_chained() }
  claim if result {
    every held in @held { held.times.size == held.messages.size }
  }

  @has_geometry()
    and @pages.is_sound()
    and (every owner in 0..@held.size { @holds(@held[owner], @pages.loans[owner]) })
    and @unchained_count == @capacity / 64 - @held.sum(held => held.used())
    and (@lone_size() == 0 or (@has_no_chained() and @holds_lone()))
}

spec fn Store.has_geometry(self) -> Bool {
  (asked, total) = (@capacity / 64, @pages.block_count())
  @capacity % 64 == 0
    and 1 <= asked <= total
    and @bytes.size == 64 * total
    and @sizes.marks.size == total
    and @dates.times.size == total
    and @pages.loans.size == @held.size
    and asked + slack_for(min(@held.size, asked), @pages.shift) < total + @pages.page_size()
}

spec fn Store.holds_lone(self) -> Bool {
  @lone_size() <= @capacity
    and if 8 <= @lone_size() <= 64 {
      readings.is_packed(@bytes, 0, @lone_message)
    } else {
      appears_at(@bytes, @lone_message, 0)
    }
}

spec fn Store.holds(self, held: Held, loan: Loan) -> Bool {
  held.lies_in(loan, @pages.page_size()) and every at in 0..held.messages.size {
    @has_message(held.messages[at], held.times[at], loan.blocks, held.starts[at])
  }
}

// The messages lie end to end, and there's no page in the loan that they don't use.
spec fn Held.lies_in(self, loan: Loan, page_size: Int) -> Bool {
  @starts.size == @messages.size + 1
    and @times.size == @messages.size
    and (every at in 0..@messages.size {
      @messages[at].size > 0 and @starts[at + 1] == @starts[at] + blocks_in(@messages[at].size)
    })
    and (every later in 0..@starts.size {
      every at in 0..later { @starts[at] < @starts[later] }
    })
    and @tail() - @head() == @used()
    and if @messages.is_empty() {
      loan.size() == 0
    } else {
      0 <= loan.start <= @head() < loan.start + page_size
        and loan.end() - page_size < @tail() <= loan.end()
    }
}

// Whether a message, its size and its time are in the blocks that are listed from this place on.
spec fn Store.has_message(self, message: [u8], time: Int, blocks: [Int], from: Int) -> Bool {
  is_stored(@bytes, @sizes, message, blocks, from) and @date(blocks.get(from) else 0) == time
}

spec fn is_stored(bytes: [u8], sizes: Sizes, message: [u8], blocks: [Int], from: Int) -> Bool {
  opaque
  to = from + blocks_in(message.size)
  0 <= from < to <= blocks.size
    and sizes.records(blocks[from..to], message.size)
    and every at in from..to { has_part(bytes, blocks[at], message, at - from) }
}

// Whether a block has one 64-byte part of a message.
spec fn has_part(bytes: [u8], block: Int, message: [u8], part: Int) -> Bool {
  opaque
  if part < 0 or block < 0 or 64 * block + 64 > bytes.size { return false }
  if 8 <= message.size <= 64 { return readings.is_packed(bytes, 64 * block, message) }
  every at in 64 * part..min(64 * part + 64, message.size) {
    bytes[64 * (block - part) + at] == message[at]
  }
}

spec fn is_same_block(before: [u8], after: [u8], block: Int) -> Bool {
  before.size == after.size
    and 0 <= block
    and 64 * block + 64 <= after.size
    and every at in 64 * block..64 * block + 64 { after[at] == before[at] }
}

spec fn Store.has_same_block(self, before: Store, block: Int) -> Bool {
  is_same_block(before.bytes, @bytes, block)
    and @sizes.mark(block) == before.sizes.mark(block)
    and @date(block) == before.date(block)
}

// The store has this time for the block, and no other block's has changed.
spec fn Store.has_dated(self, before: Store, block: Int, time: Int) -> Bool {
  @date(block) == time
    and every other in 0..@dates.times.size { other == block or @date(other) == before.date(other) }
}

spec fn Store.has_frame_of(self, before: Store) -> Bool {
  @capacity == before.capacity
    and @bytes.size == before.bytes.size
    and @sizes.marks.size == before.sizes.marks.size
    and @dates.times.size == before.dates.times.size
    and @lone_size() == 0
}

// The blocks of one of a chain's messages.
pub spec fn Store.blocks_of_message(self, owner: Int, at: Int) -> [Int] {
  (starts, blocks) = ((@held.get(owner) else Held {}).starts, @loan(owner).blocks)
  (from, to) = (starts.get(at) else 0, starts.get(at + 1) else 0)
  if 0 <= from <= to <= blocks.size { blocks[from..to] } else { [] }
}

proof fn bounds_of(messages: [List<u8>]) {
  claim 0 <= bytes_of(messages) <= 64 * blocks_of(messages)
  claim if every message in messages { message.size > 0 } {
    messages.size <= blocks_of(messages) <= bytes_of(messages)
  }
}

// What the rest of the package needs to know about a store's counts.
pub proof fn totals(store: Store) {
  require store.is_sound()
  claim store.capacity % 64 == 0
    and 64 <= store.capacity <= store.bytes.size
    and store.lone_size() <= store.capacity
  claim store.room() == store.capacity / 64 - store.held.sum(held => blocks_of(held.messages))
  claim if store.has_no_chained() { store.room() == store.capacity / 64 }
  claim store.room() <= store.capacity / 64
}

proof fn about_lone(store: Store) {
  require store.is_sound(), store.lone_size() > 0
  claim store.holds_lone() and store.room() == store.capacity / 64
  claim every loan in store.pages.loans { loan.size() == 0 }

  unfold store.is_sound()
}

proof fn about_chain(store: Store, owner: Int) {
  require store.is_sound(), 0 <= owner < store.held.size

  spec held = store.held[owner]
  claim store.has_geometry() and store.pages.is_sound() and store.holds(held, store.loan(owner))
  claim held.messages.size <= held.used() <= bytes_of(held.messages) <= 64 * held.used()
  claim held.used() + store.room() <= store.capacity / 64

  unfold store.is_sound()
}

// Where a chain's two ends are in its loan.
proof fn about_ends(store: Store, owner: Int, chain: Chain) {
  require store.is_sound(), store.has_chain(owner, chain)

  spec (held, loan) = (store.held[owner], store.loan(owner))
  spec is_busy = not held.messages.is_empty()
  claim if is_busy {
    store.pages.is_in_last_page(owner, held.tail() - 1, chain.tail - 1)
      and 0 < chain.tail <= store.pages.block_count()
  }

  claim if is_busy {
    store.pages.page(chain.tail - 1) == store.pages.page(loan.blocks[loan.end() - 1])
  }

  claim if is_busy {
    (store.pages.offset(chain.tail) == 0) == (held.tail() == loan.end())
  }

  claim if is_busy and held.tail() < loan.end() {
    store.pages.is_in_last_page(owner, held.tail(), chain.tail)
  }

  claim if is_busy {
    loan.blocks[held.head()] == chain.head
      and held.head() == loan.start + store.pages.offset(chain.head)
  }

  about_chain(store, owner)
  if is_busy {
    pages.page_around(store.pages, owner, loan.start)
    pages.page_around(store.pages, owner, loan.end() - 1)
  }
}

proof fn can_follow_loan(sizes: Sizes, lender: Pages, owner: Int, from: Int, to: Int) {
  require lender.is_sound(),
    0 <= owner < lender.loans.size,
    sizes.marks.size == lender.block_count()

  spec loan = lender.loan(owner)

  require loan.start <= from < to <= loan.end()

  claim sizes.can_follow(lender, loan.blocks[from..to])
}

// A chain keeps its first `count` messages if their blocks are left alone.
proof fn messages_are_kept(
  before: Store,
  after: Store,
  held: Held,
  loan: Loan,
  blocks: [Int],
  count: Int,
) {
  require before.holds(held, loan), 0 <= count <= held.messages.size
  require count == 0
    or (held.starts[count] <= blocks.size and every at in held.head()..held.starts[count] {
      blocks[at] == loan.blocks[at] and after.has_same_block(before, loan.blocks[at])
    })

  claim every at in 0..count {
    after.has_message(held.messages[at], held.times[at], blocks, held.starts[at])
  }
}

// A change to one chain needn't look at the others, as long as it leaves their blocks alone.
proof fn change_is_sound(before: Store, after: Store, owner: Int) {
  require before.is_sound(), after.pages.is_sound(), after.differs_only_at(before, owner)
  require after.has_frame_of(before), after.holds(after.held[owner], after.loan(owner))
  require after.room() + after.held[owner].used() == before.room() + before.held[owner].used()
  require every other, loan in before.pages.loans {
    other == owner or every at in max(loan.start, 0)..loan.end() {
      after.has_same_block(before, loan.blocks[at])
    }
  }

  claim after.has_changed(before, owner, after.messages(owner))

  prove every other in 0..after.held.size {
    after.holds(after.held[other], after.pages.loans[other])
  } by {
    if other != owner {
      (held, loan) = (before.held[other], before.pages.loans[other])
      messages_are_kept(before, after, held, loan, loan.blocks, held.messages.size)
    }
  }
}

proof fn about_message(store: Store, owner: Int, at: Int) {
  require store.is_sound(), 0 <= at < store.messages(owner).size

  spec (held, loan) = (store.held[owner], store.loan(owner))
  spec (message, blocks) = (held.messages[at], store.blocks_of_message(owner, at))
  spec (from, to) = (held.starts.get(at) else 0, held.starts.get(at + 1) else 0)
  claim held.starts.size == held.messages.size + 1
  claim 0 <= loan.start <= held.head() <= from < to <= held.tail() <= loan.end()
    and to == from + blocks_in(message.size)
  claim blocks == loan.blocks[from..to]
  claim store.sizes.can_follow(store.pages, blocks) and store.sizes.records(blocks, message.size)
  claim every place in from..to {
    has_part(store.bytes, loan.blocks[place], message, place - from)
  }

  claim if 8 <= message.size <= 64 {
    readings.is_packed(store.bytes, 64 * loan.blocks[from], message)
  }

  claim message.size + held.messages.size - 1 <= bytes_of(held.messages)
  claim blocks_in(message.size) <= held.used()
  claim (message.size == bytes_of(held.messages)) == (held.messages.size == 1)

  about_chain(store, owner)
  can_follow_loan(store.sizes, store.pages, owner, from, to)
}

pub proof fn messages_are_apart(
  store: Store,
  owner: Int,
  at: Int,
  other_owner: Int,
  other_at: Int,
) {
  require store.is_sound(),
    0 <= at < store.messages(owner).size,
    0 <= other_at < store.messages(other_owner).size

  spec (blocks, others) =
    (store.blocks_of_message(owner, at), store.blocks_of_message(other_owner, other_at))
  claim blocks.size == blocks_in(store.messages(owner)[at].size)
  claim every i, block in blocks {
    every j, other in others {
      if block == other { owner == other_owner and at == other_at and i == j }
    }
  }

  about_chain(store, owner)
  about_message(store, owner, at)
  about_message(store, other_owner, other_at)
  pages.loans_are_apart(store.pages)
}
