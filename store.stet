// Keeps each queue's messages in a fixed number of equal blocks.
//
// A queue's messages lie end to end in a list of pages, each starting on a block of its own. So a
// large one is copied a page at a time, and the store never breaks up into scattered blocks.
//
// A queue's first and last pages may be partly empty. The store has enough extra blocks to make up
// for that, so a message fits whenever the count of free blocks says that it does.
//
// An empty store can also hold one lone message in its first blocks, outside any chain. It keeps
// only the bytes, and the caller remembers the rest.
//
// The store also keeps a time for each chained message.
//
// A call's `owner` is the number of its chain. Only the proofs read it.

part proofs/store, proofs/saving, proofs/removing

import ./dates { Dates }
import ./pages { Block, Borrower, Loan, PageShift, Pages }
import ./readings { is_reading }
import ./resident
import ./sizes { Sizes }

// Large enough to copy at full speed, and small enough that a tiny message wastes little.
pub const block_size = 64

// The most blocks for which a message's size still fits in 32 bits: just under 4 GiB.
pub const max_blocks = (1 << 32) / block_size - 1

pub type BlockCount = Int where 1 <= it <= max_blocks

// One queue's messages. While it has none, it has no pages, and its two ends mean nothing.
pub type Chain {
  // The first block of the oldest message, and one past the last block of the newest.
  head: Block = 0,
  tail: Block = 0,
  pub readonly messages: u32 = 0,
  pub readonly bytes: u32 = 0,
  pub readonly blocks: u32 = 0,
}

pub fn Chain.new() -> Chain { Chain {} }

pub fn Chain.is_empty(self) -> Bool { @bytes == 0 }

// What the proofs know of a chain: its messages, oldest first, their times, and the place in its
// loan at which each starts. One more place follows those, which is where the next message will go.
pub spec data Held { messages: List<List<u8>> = [], times: List<Int> = [], starts: List<Int> = [0] }

pub type Store {
  bytes: List<u8>,
  sizes: Sizes,
  dates: Dates,
  pages: Pages,
  // The size of the largest message that the store could hold.
  pub readonly capacity: u32,
  // The blocks that aren't in a chain's message.
  pub readonly unchained_count: u32,
  // What the blocks stand for: any lone message, and each chain's messages. While there's a lone
  // one, every chain is empty.
  pub readonly lone_message: ProofOnly<List<u8>> = proof_only([]),
  pub readonly held: ProofOnly<List<Held>>,
}

pub fn blocks_for(size: Size) -> Size {
  // They hold the message, and one fewer wouldn't.
  claim (result - 1) * block_size < size <= result * block_size

  (size + block_size - 1) / block_size
}

// Takes the largest pages for which the extra blocks are at most an eighth of the store. It's all
// in memory at once, apart from the messages' times if no queue has an age limit.
pub fn Store.new(block_count: BlockCount, chain_count: Size, has_limits: Bool) -> Store {
  claim never panics
  claim result.is_new(block_count, chain_count)

  var shift: PageShift = 6
  while shift > 0 and extra_blocks(block_count, chain_count, shift) > block_count / 8 { shift -= 1 }
  Store.with_pages(block_count, chain_count, shift, has_limits)
}

// Tests pass larger pages than the proofs allow, so that a small store can have them.
pub fn Store.with_pages(
  block_count: BlockCount,
  chain_count: Size,
  shift: PageShift,
  has_limits: Bool,
) -> Store {
  proved require extra_needed(block_count, chain_count, shift) <= block_count / 8
  claim never panics
  claim result.is_new(block_count, chain_count)

  page_count = (block_count + extra_blocks(block_count, chain_count, shift)) >> shift

  // Rounding down to whole pages loses less than a page of the extra blocks.
  proof pages.rounding_to_pages(block_count + extra_blocks(block_count, chain_count, shift), shift)
  store = Store {
    bytes: resident.filled((page_count << shift) * block_size, u8(0)),
    sizes: Sizes.new(page_count << shift),
    dates: Dates.new(page_count << shift, has_limits),
    pages: Pages.new(page_count, shift, proof_only(chain_count)),
    capacity: u32(block_count * block_size),
    unchained_count: u32(block_count),
    held: proof_only(range_list(0, chain_count).map(_ => Held {})),
  }

  store
}

// At worst, each chain that isn't empty uses just one block of its first page, and one of its last.
fn extra_blocks(block_count: BlockCount, chain_count: Size, shift: PageShift) -> Size {
  claim never panics
  claim result == extra_needed(block_count, chain_count, shift)

  min(max(chain_count, 1), block_count) * 2 * ((1 << shift) - 1)
}

// The number that extra_blocks works out. A `proved require` has to use this one, since one that
// calls ordinary code breaks users' releases (see tether.stet).
spec fn extra_needed(block_count: Int, chain_count: Int, shift: PageShift) -> Int {
  slack_for(min(max(chain_count, 1), block_count), shift)
}

// This counts only the chained messages.
pub fn Store.has_room_for(self, size: Size) -> Bool {
  claim result == (blocks_in(size) <= @room())

  blocks_for(size) <= @unchained_count
}

// Copies a message into an empty store.
pub inline fn Store.save_lone(edit self, message: [u8]) {
  require 0 < message.size <= @capacity
  proved require @is_sound() and @has_no_chained() and @lone_size() == 0
  claim never panics
  claim @is_sound() and @has_chains_of(old self) and @lone_message == message

  @lone_message = proof_only(message)
  if is_reading(message.size) {
    readings.pack(edit @bytes[..block_size], message)
  } else {
    @bytes[..message.size].copy_from(message)
  }
}

// Copies the lone message out, which leaves the store empty.
pub inline fn Store.move_out_lone(edit self, edit out: [u8]) {
  proved require @is_sound() and @lone_size() > 0 and out.size == @lone_size()
  claim never panics
  claim @is_sound() and @has_chains_of(old self) and @lone_size() == 0
  claim out == old @lone_message

  if is_reading(out.size) {
    readings.unpack(@bytes[..block_size], edit out, @lone_message)
  } else {
    out.copy_from(@bytes[..out.size])
  }

  @lone_message = proof_only([])
}

// Empties the store without reading the lone message. Only the proofs see a difference.
pub fn Store.discard_lone(edit self) {
  proved require @is_sound()
  claim @is_sound() and @has_chains_of(old self) and @lone_size() == 0

  @lone_message = proof_only([])
}

// Returns a chain of the lone message. It needn't be moved, since fresh pages are lent in order.
pub fn Store.chain_lone(edit self, size: u32, time: Int, owner: Borrower) -> Chain {
  require size > 0
  proved require size == @lone_size()
  proved require @is_sound() and 0 <= owner < @chain_count()
  claim never panics
  claim terminates
  claim @has_changed(old self, owner, [old @lone_message]) and @has_chain(owner, result)
  claim @times(owner) == [time]

  spec before = self
  spec from = @loan(owner).end()
  proof about_chain(self, owner)
  proof about_lone(self)
  tail = u32(blocks_for(size))
  @pages.reset()
  var page = @pages.borrow(owner)
  while page + @pages.blocks_from(page) < tail {
    invariant @pages.has_grown(before.pages, owner) and page < tail
    invariant @pages.has_lent_in_order(owner, page)
    decreases tail - page

    page = @pages.borrow_after(page, owner)
  }

  spec blocks = @loan(owner).blocks[from..from + tail]
  proof can_follow_loan(@sizes, @pages, owner, from, from + tail)
  @sizes.set(@pages, 0, tail - 1, size, proof_only(blocks))
  @dates.set(0, time)
  @unchained_count -= tail
  @held = proof_only(
    @held.with_item_at(owner, Held {
      messages: [@lone_message],
      times: [time],
      starts: [from, from + tail],
    })
  )
  @lone_message = proof_only([])
  chain = Chain { head: 0, tail, messages: 1, bytes: size, blocks: tail }
  proof chaining_is_sound(before, self, owner, time, chain)
  chain
}

pub inline fn Store.oldest_size(self, chain: Chain, owner: Borrower) -> u32 {
  proved require @is_sound() and @has_chain(owner, chain) and not @messages(owner).is_empty()
  claim never panics
  claim result == @messages(owner)[0].size

  proof about_message(self, owner, 0)
  @sizes.starting_at(
    @pages,
    chain.head,
    proof_only(@blocks_of_message(owner, 0)),
    proof_only(@messages(owner)[0].size),
  )
}

pub inline fn Store.oldest_time(self, chain: Chain, owner: Borrower) -> Int {
  proved require @is_sound() and @has_chain(owner, chain) and not @messages(owner).is_empty()
  claim never panics
  claim @times(owner).first() == result

  proof about_chain(self, owner)
  @dates.times[chain.head]
}

// Copies a message to the back of a chain.
pub inline fn Store.save(edit self, edit chain: Chain, message: [u8], time: Int, owner: Borrower) {
  require message.size > 0, @has_room_for(message.size)
  proved require @is_sound() and @has_chain(owner, chain) and @lone_size() == 0
  claim never panics
  claim terminates
  claim @has_changed(old self, owner, (old self).messages(owner) + [message])
    and @has_chain(owner, chain)
  claim @times(owner) == (old self).times(owner) + [time]

  spec before = self
  spec from = @next_place(owner)
  spec to = from + blocks_in(message.size)
  proof about_chain(self, owner)
  proof about_ends(self, owner, chain)
  proof extra_blocks_are_enough(self, owner, blocks_in(message.size))
  var first = chain.tail
  if chain.is_empty() {
    first = @pages.borrow(owner)
    chain.head = first
  } else if @pages.is_boundary(first) {
    first = @pages.borrow_after(first - 1, owner)
  }

  prove @pages.has_grown(before.pages, owner) and @pages.is_in_last_page(owner, from, first)
  proof pages.page_around(@pages, owner, from)
  size = u32(message.size)
  @dates.set(first, time)
  chain.messages += 1
  chain.bytes += size
  if is_reading(message.size) {
    at = Int(first) * block_size
    readings.pack(edit @bytes[at..at + block_size], message)
    chain.tail = first + 1
    proof reading_is_written(before.bytes, @bytes, @pages, owner, from, message)
    proof can_follow_loan(@sizes, @pages, owner, from, to)
    @sizes.set(@pages, first, first, size, proof_only(@loan(owner).blocks[from..to]))
    chain.blocks += 1
    @unchained_count -= 1
  } else {
    chain.tail = @write_pages(first, message, owner)
    proof can_follow_loan(@sizes, @pages, owner, from, to)
    @sizes.set(@pages, first, chain.tail - 1, size, proof_only(@loan(owner).blocks[from..to]))
    chain.blocks += u32(blocks_for(size))
    @unchained_count -= u32(blocks_for(size))
  }

  @held = proof_only(@held.with_item_at(owner, @held[owner].with_newest(message, time, from)))
  proof saving_is_sound(before, self, owner, message, time, chain)
}

// Copies a chain's oldest message out, and frees its blocks. `out` has to be that message's size.
pub inline fn Store.move_out(edit self, edit chain: Chain, edit out: [u8], owner: Borrower) {
  require not chain.is_empty()
  proved require @is_sound() and @has_chain(owner, chain) and out.size == @messages(owner)[0].size
  spec messages = (old self).messages(owner)
  claim never panics
  claim terminates
  claim out == messages[0]
    and @has_changed(old self, owner, messages[1..])
    and @has_chain(owner, chain)
  claim @times(owner) == (old self).times(owner)[1..]

  spec before = self
  spec to = @held[owner].starts[1]
  proof about_chain(self, owner)
  proof about_ends(self, owner, chain)
  proof about_message(self, owner, 0)
  var end = chain.head + 1
  if is_reading(out.size) {
    at = Int(chain.head) * block_size
    readings.unpack(@bytes[at..at + block_size], edit out, proof_only(messages[0]))
    chain.blocks -= 1
    @unchained_count += 1
  } else {
    end = @read_pages(chain.head, edit out, owner)
    chain.blocks -= u32(blocks_for(out.size))
    @unchained_count += u32(blocks_for(out.size))
  }

  prove @pages.has_shrunk(before.pages, owner) and @pages.is_in_first_page(owner, to - 1, end - 1)
  proof pages.page_around(@pages, owner, to - 1)
  proof pages.same_page(end - 1, 1, @pages.shift)
  @pass_oldest(edit chain, u32(out.size), end, owner)
  proof removal_is_sound(before, self, owner, chain, 1)
}

// Frees the blocks of a chain's oldest message without reading them, and returns its size.
pub fn Store.discard_oldest(edit self, edit chain: Chain, owner: Borrower) -> u32 {
  require not chain.is_empty()
  proved require @is_sound() and @has_chain(owner, chain)
  spec messages = (old self).messages(owner)
  claim never panics
  claim terminates
  claim result == messages[0].size
  claim @has_changed(old self, owner, messages[1..]) and @has_chain(owner, chain)
  claim @times(owner) == (old self).times(owner)[1..]

  spec before = self
  spec to = @held[owner].starts[1]
  proof about_chain(self, owner)
  proof about_ends(self, owner, chain)
  proof about_message(self, owner, 0)
  size = @oldest_size(chain, owner)
  chain.blocks -= u32(blocks_for(size))
  @unchained_count += u32(blocks_for(size))

  var left = blocks_for(size), first = chain.head
  while left > @pages.blocks_from(first) {
    invariant @pages.has_shrunk(before.pages, owner)
      and @loan(owner).blocks == before.loan(owner).blocks
    invariant left > 0 and @pages.is_in_first_page(owner, to - left, first)
    decreases left

    proof pages.page_around(@pages, owner, to - left)
    left -= @pages.blocks_from(first)
    first = @finish_page(first, owner)
  }

  proof pages.page_around(@pages, owner, to - left)
  end = first + u32(left)
  prove @pages.is_in_first_page(owner, to - 1, end - 1)
  proof pages.page_around(@pages, owner, to - 1)
  proof pages.same_page(end - 1, 1, @pages.shift)
  @pass_oldest(edit chain, size, end, owner)
  proof removal_is_sound(before, self, owner, chain, 1)
  size
}

// Moves a chain's head past its oldest message, whose pages but the last have been given back.
// `end` is one past that message's last block.
inline fn Store.pass_oldest(edit self, edit chain: Chain, size: u32, end: Block, owner: Borrower) {
  chain.messages -= 1
  chain.bytes -= size
  if chain.is_empty() {
    @pages.give_back_first(end - 1, owner)
  } else {
    chain.head = if @pages.is_boundary(end) { @finish_page(end - 1, owner) } else { end }
  }

  @held = proof_only(@held.with_item_at(owner, @held[owner].without_oldest()))
}

// Frees the blocks of a chain's newest message without reading them, and returns its size.
pub fn Store.discard_newest(edit self, edit chain: Chain, owner: Borrower) -> u32 {
  require not chain.is_empty()
  proved require @is_sound() and @has_chain(owner, chain)
  spec messages = (old self).messages(owner)
  spec newest = messages.size - 1
  claim never panics
  claim terminates
  claim result == messages[newest].size
  claim @has_changed(old self, owner, messages[..newest]) and @has_chain(owner, chain)
  claim @times(owner) == (old self).times(owner)[..newest]

  spec before = self
  spec from = @held[owner].starts[newest]
  proof about_chain(self, owner)
  proof about_ends(self, owner, chain)
  proof about_message(self, owner, newest)
  size = @sizes.ending_at(
    @pages,
    chain.tail - 1,
    proof_only(@blocks_of_message(owner, newest)),
    proof_only(messages[newest].size),
  )
  chain.messages -= 1
  chain.bytes -= size
  chain.blocks -= u32(blocks_for(size))
  @unchained_count += u32(blocks_for(size))

  var left = blocks_for(size), last = chain.tail - 1
  while left > @pages.blocks_through(last) {
    invariant @pages.has_shrunk(before.pages, owner)
      and @loan(owner).start == before.loan(owner).start
    invariant left > 0 and @pages.is_in_last_page(owner, from + left - 1, last)
    decreases left

    proof pages.page_around(@pages, owner, from + left - 1)
    left -= @pages.blocks_through(last)
    @pages.give_back_last(last, owner)
    last = @pages.previous_end(last) - 1
  }

  proof pages.page_around(@pages, owner, from + left - 1)
  proof pages.same_page(last, 1 - left, @pages.shift)
  chain.tail = last + 1 - u32(left)
  if chain.is_empty() or @pages.is_boundary(chain.tail) {
    @pages.give_back_last(last, owner)
    chain.tail = @pages.previous_end(last)
  }

  @held = proof_only(@held.with_item_at(owner, @held[owner].without_newest()))
  proof removal_is_sound(before, self, owner, chain, 0)
  size
}

// Borrows more pages as it needs them. Returns one past the message's last block.
//
// `simd` gives this wider copies, and keeps it from crowding a reading's path.
simd fn Store.write_pages(edit self, first: Block, message: [u8], owner: Borrower) -> Block {
  proved require @has_geometry() and @pages.is_sound() and 0 <= owner < @held.size
  spec from = (old self).loan(owner).end() - (old @pages).page_size() + (old @pages).offset(first)
  spec to = from + blocks_in(message.size)
  proved require @pages.is_in_last_page(owner, from, first)
    and message.size > 0
    and not 8 <= message.size <= 64
  proved require @pages.lent_count() + to - @loan(owner).end() <= @pages.block_count()
  claim never panics
  claim terminates
  claim @pages.has_grown(old @pages, owner) and @pages.is_in_last_page(owner, to - 1, result - 1)
  claim has_written(old @bytes, @bytes, @loan(owner).blocks, from, to, message)

  spec before = self
  spec var place = from
  var block = first, rest = message, room = @pages.blocks_from(first) * block_size
  while rest.size > room {
    invariant @pages.has_grown(before.pages, owner) and @pages.is_in_last_page(owner, place, block)
    invariant @pages.lent_count() - @loan(owner).end()
      == before.pages.lent_count() - before.loan(owner).end()
    invariant from <= place
      and 64 * (place - from) < message.size
      and rest == message[64 * (place - from)..]
    invariant room == 64 * (@loan(owner).end() - place)
    invariant has_written(before.bytes, @bytes, @loan(owner).blocks, from, place, message)
    decreases rest.size

    spec unwritten = @bytes
    proof pages.page_around(@pages, owner, place)
    at = Int(block) * block_size
    copy_blocks(edit @bytes[at..at + room], rest[..room])
    proof run_is_written(before.bytes, unwritten, @bytes, @pages, owner, from, place, room, message)
    spec place = @loan(owner).end()
    rest = rest[room..]
    block = @pages.borrow_after(block, owner)
    room = @pages.blocks_each() * block_size
  }

  spec unwritten = @bytes
  proof pages.page_around(@pages, owner, place)
  at = Int(block) * block_size
  @bytes[at..at + rest.size].copy_from(rest)
  proof run_is_written(
    before.bytes, unwritten, @bytes, @pages, owner, from, place, rest.size, message,
  )
  block + u32(blocks_for(rest.size))
}

// Gives back each of the message's pages but the last. Returns one past its last block.
//
// It's `simd` for the same reasons as write_pages.
simd fn Store.read_pages(edit self, first: Block, edit out: [u8], owner: Borrower) -> Block {
  proved require @is_sound() and not @messages(owner).is_empty()
  spec loan = (old self).loan(owner)
  spec from = (old @held)[owner].head()
  spec message = (old self).messages(owner)[0]
  proved require @pages.is_in_first_page(owner, from, first)
    and out.size == message.size
    and not 8 <= out.size <= 64
  claim never panics
  claim terminates
  claim out == message
    and @pages.has_shrunk(old @pages, owner)
    and @loan(owner).blocks == loan.blocks
  claim @pages.is_in_first_page(owner, from + blocks_in(out.size) - 1, result - 1)

  proof about_chain(self, owner)
  proof about_message(self, owner, 0)
  spec var place = from
  var block = first, finished = first, done = 0, room = @pages.blocks_from(first) * block_size
  while out.size - done > room {
    invariant from <= place < loan.end()
      and block == loan.blocks[place]
      and done == 64 * (place - from)
      and done < out.size
    invariant room == 64 * (@pages.page_size() - @pages.offset(block))
    invariant place == from
      or (@pages.offset(block) == 0
        and @pages.offset(loan.blocks[place - 1]) == @pages.page_size() - 1
        and @pages.page(finished) == @pages.page(loan.blocks[place - 1]))
    invariant every at in 0..done { out[at] == message[at] }
    decreases out.size - done

    proof pages.page_around(@pages, owner, place)
    proof run_is_read(self, owner, place, room)
    spec place += @pages.page_size() - @pages.offset(block)
    at = Int(block) * block_size
    copy_blocks(edit out[done..done + room], @bytes[at..at + room])
    done += room
    finished = block
    block = @pages.next_start(block)
    room = @pages.blocks_each() * block_size
  }

  spec kept = Loan { ..loan, start: place }
  proof pages.page_around(@pages, owner, from)
  proof pages.page_around(@pages, owner, place)
  proof run_is_read(self, owner, place, out.size - done)
  if done > 0 {
    @pages.give_back_all(first, finished, owner, proof_only(kept))
  }

  (at, left) = (Int(block) * block_size, out.size - done)
  out[done..].copy_from(@bytes[at..at + left])
  block + u32(blocks_for(left))
}

// A store that's shared by very many queues has pages of one block. A copy whose size is a constant
// needs no call, which matters there.
inline fn copy_blocks(edit to: [u8], from: [u8]) {
  require to.size == from.size
  claim to == from

  if from.size == block_size {
    to[..block_size].copy_from(from[..block_size])
  } else {
    to.copy_from(from)
  }
}

// Gives back the page that has this block, and returns the first block of the next.
fn Store.finish_page(edit self, block: Block, owner: Borrower) -> Block {
  proved require @pages.is_sound()
    and 0 <= owner < @pages.loans.size
    and block < @pages.block_count()
  spec loan = (old self).loan(owner)
  proved require loan.size() > 0 and @pages.page(block) == @pages.page(loan.blocks[loan.start])
  claim never panics
  claim result == (old @pages).link_after(block)
  claim @pages.has_taken_back(old @pages, owner, Loan {
    ..loan,
    start: loan.start + @pages.page_size(),
  })

  next = @pages.next_start(block)
  @pages.give_back_first(block, owner)
  next
}
