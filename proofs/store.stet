part of store

pub spec fn blocks_in(size: Int) -> Int { (size + 63) / 64 }

pub spec fn bytes_of(messages: [List<u8>]) -> Int { messages.sum(message => message.size) }

pub spec fn blocks_of(messages: [List<u8>]) -> Int {
  messages.sum(message => blocks_in(message.size))
}

pub spec fn Store.chain_count(self) -> Int { @held.size }

// The blocks that aren't in a chain's message.
pub spec fn Store.room(self) -> Int { @unchained_count }

pub spec fn Store.has_no_chained(self) -> Bool {
  every held in @held { held.messages.is_empty() }
}

pub spec fn Store.is_new(self, block_count: Int, chain_count: Int) -> Bool {
  @is_sound()
    and @capacity == 64 * block_count
    and @chain_count() == chain_count
    and @has_no_chained()
    and @lone_size == 0
}

pub spec fn Store.has_chains_of(self, other: Store) -> Bool {
  @held == other.held
    and @pages.loans == other.pages.loans
    and @capacity == other.capacity
    and @room() == other.room()
}

// Whether this is the record of the chain that has this number.
pub spec fn Store.has_chain(self, owner: Int, chain: Chain) -> Bool {
  0 <= owner < @held.size
    and owner < @pages.loans.size
    and chain.describes(@held[owner], @pages.loans[owner].blocks)
}

spec fn Chain.describes(self, held: Held, blocks: [Int]) -> Bool {
  opaque

  claim if result {
    @messages == held.messages.size
      and @bytes == bytes_of(held.messages)
      and (@bytes == 0) == held.messages.is_empty()
  }

  @messages == held.messages.size
    and @bytes == bytes_of(held.messages)
    and (@bytes == 0) == held.messages.is_empty()
    and (held.messages.is_empty()
      or (blocks.get(held.head()) == Int(@head) and blocks.get(held.tail() - 1) == @tail - 1))
}

spec fn Held.head(self) -> Int { @starts.first() else 0 }

spec fn Held.tail(self) -> Int { @starts.last() else 0 }

spec fn Held.used(self) -> Int { blocks_of(@messages) }

// The blocks that this many chains can leave unused in their first and last pages.
spec fn slack_for(chain_count: Int, shift: PageShift) -> Int {
  chain_count * 2 * (pages.size_for(shift) - 1)
}

// Every message is intact in blocks of its own, and the count of the other blocks is right.
pub spec fn Store.is_sound(self) -> Bool {
  opaque

  claim if result {
    @lone_message.size == @lone_size and @pages.loans.size == @held.size
  }

  claim if result and @lone_size > 0 { @has_no_chained() }

  @has_geometry()
    and @pages.is_sound()
    and (every owner in 0..@held.size { @holds(@held[owner], @pages.loans[owner]) })
    and @unchained_count == @capacity / 64 - @held.sum(held => held.used())
    and @lone_message.size == @lone_size
    and (@lone_size == 0 or (@has_no_chained() and @holds_lone()))
}

spec fn Store.has_geometry(self) -> Bool {
  (asked, total) = (@capacity / 64, @pages.block_count())
  @capacity % 64 == 0
    and 1 <= asked <= total
    and @bytes.size == 64 * total
    and @sizes.marks.size == total
    and @pages.loans.size == @held.size
    and asked + slack_for(min(@held.size, asked), @pages.shift) < total + @pages.page_size()
}

spec fn Store.holds_lone(self) -> Bool {
  @lone_size <= @capacity
    and if 8 <= @lone_size <= 64 {
      readings.is_packed(@bytes, 0, @lone_message)
    } else {
      appears_at(@bytes, @lone_message, 0)
    }
}

spec fn Store.holds(self, held: Held, loan: Loan) -> Bool {
  held.lies_in(loan, @pages.page_size()) and every at in 0..held.messages.size {
    @has_message(held.messages[at], loan.blocks, held.starts[at])
  }
}

// The messages lie end to end, and there's no page in the loan that they don't use.
spec fn Held.lies_in(self, loan: Loan, page_size: Int) -> Bool {
  @starts.size == @messages.size + 1
    and (every at in 0..@messages.size {
      @messages[at].size > 0 and @starts[at + 1] == @starts[at] + blocks_in(@messages[at].size)
    })
    and (every later in 0..@starts.size {
      every at in 0..later { @starts[at] < @starts[later] }
    })
    and @tail() - @head() == @used()
    and if @messages.is_empty() {
      loan.size() == 0
    } else {
      0 <= loan.start <= @head() < loan.start + page_size
        and loan.end() - page_size < @tail() <= loan.end()
    }
}

// Whether a message and its size are in the blocks that are listed from this place on.
spec fn Store.has_message(self, message: [u8], blocks: [Int], from: Int) -> Bool {
  is_stored(@bytes, @sizes, message, blocks, from)
}

spec fn is_stored(bytes: [u8], sizes: Sizes, message: [u8], blocks: [Int], from: Int) -> Bool {
  opaque
  to = from + blocks_in(message.size)
  0 <= from < to <= blocks.size
    and sizes.records(blocks[from..to], message.size)
    and every at in from..to { has_part(bytes, blocks[at], message, at - from) }
}

// Whether a block has one 64-byte part of a message.
spec fn has_part(bytes: [u8], block: Int, message: [u8], part: Int) -> Bool {
  opaque
  if part < 0 or block < 0 or 64 * block + 64 > bytes.size { return false }
  if 8 <= message.size <= 64 { return readings.is_packed(bytes, 64 * block, message) }
  every at in 64 * part..min(64 * part + 64, message.size) {
    bytes[64 * (block - part) + at] == message[at]
  }
}

proof fn bounds_of(messages: [List<u8>]) {
  claim 0 <= bytes_of(messages) <= 64 * blocks_of(messages)
  claim if every message in messages { message.size > 0 } {
    messages.size <= blocks_of(messages) <= bytes_of(messages)
  }
}

// What the rest of the package needs to know about a store's counts.
pub proof fn totals(store: Store) {
  require store.is_sound()
  claim store.capacity % 64 == 0
    and 64 <= store.capacity <= store.bytes.size
    and store.lone_size <= store.capacity
  claim store.room() == store.capacity / 64 - store.held.sum(held => blocks_of(held.messages))
  claim if store.has_no_chained() { store.room() == store.capacity / 64 }

  unfold store.is_sound()
}

proof fn lone_is_stored(store: Store) {
  require store.is_sound(), store.lone_size > 0
  claim store.holds_lone()

  unfold store.is_sound()
}

proof fn lone_change_is_sound(before: Store, after: Store) {
  require before.is_sound(), before.has_no_chained(), after.has_chains_of(before)
  require identical(after.pages, before.pages),
    identical(after.sizes, before.sizes),
    after.bytes.size == before.bytes.size
  require after.lone_message.size == after.lone_size, after.lone_size == 0 or after.holds_lone()
  claim after.is_sound()

  unfold before.is_sound()
  unfold after.is_sound()
}
