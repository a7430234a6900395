// Why a message is read back as it was written, and why removing it harms no other.

part of store

// The part of a chain's oldest message that's in one page can be read by one copy.
proof fn run_is_read(store: Store, owner: Int, place: Int, size: Int) {
  require store.is_sound(), not store.messages(owner).is_empty()

  spec (held, loan) = (store.held[owner], store.loan(owner))
  spec (message, done) = (held.messages[0], 64 * (place - held.head()))

  require not 8 <= message.size <= 64,
    0 <= done,
    0 < size <= message.size - done,
    0 <= place < loan.end()
  require size <= 64 * (store.pages.page_size() - store.pages.offset(loan.blocks[place]))

  spec start = 64 * loan.blocks[place]
  claim 0 <= start and start + size <= store.bytes.size
  claim every at in done..done + size { store.bytes[start + at - done] == message[at] }

  about_chain(store, owner)
  pages.page_around(store.pages, owner, place)
  prove every at in done..done + size { store.bytes[start + at - done] == message[at] } by {
    part = at / 64
    prove has_part(store.bytes, loan.blocks[held.head() + part], message, part)
  }
}

spec fn Held.without_oldest(self) -> Held {
  require @messages.size > 0, @times.size > 0, @starts.size > 0

  Held { messages: @messages[1..], times: @times[1..], starts: @starts[1..] }
}

spec fn Held.without_newest(self) -> Held {
  require @messages.size > 0, @times.size > 0, @starts.size > 0

  Held {
    messages: @messages[..@messages.size - 1],
    times: @times[..@times.size - 1],
    starts: @starts[..@starts.size - 1],
  }
}

// A chain has lost one message. It's the oldest if `skipped` is 1, and the newest if that's 0.
proof fn removal_is_sound(before: Store, after: Store, owner: Int, chain: Chain, skipped: Int) {
  require before.is_sound(), not before.messages(owner).is_empty(), 0 <= skipped <= 1
  require after.pages.has_shrunk(before.pages, owner), after.has_frame_of(before)
  require after.bytes == before.bytes,
    identical(after.sizes, before.sizes),
    after.dates.times == before.dates.times

  spec (held, loan, page_size) = (before.held[owner], after.loan(owner), after.pages.page_size())

  require held.times.size > 0, held.starts.size > 0

  spec kept = if skipped == 1 { held.without_oldest() } else { held.without_newest() }
  spec size = held.messages[if skipped == 1 { 0 } else { held.messages.size - 1 }].size

  require after.held == before.held.with_item_at(owner, kept),
    after.room() == before.room() + blocks_in(size)
  require chain.messages == kept.messages.size, chain.bytes == bytes_of(held.messages) - size
  require chain.blocks == held.used() - blocks_in(size)
  require if kept.messages.is_empty() {
    loan.size() == 0
  } else {
    0 <= loan.start <= kept.head() < loan.start + page_size
      and loan.end() - page_size < kept.tail() <= loan.end()
      and loan.blocks.get(kept.head()) == Int(chain.head)
      and loan.blocks.get(kept.tail() - 1) == chain.tail - 1
  }

  claim after.has_changed(before, owner, kept.messages) and after.has_chain(owner, chain)

  about_chain(before, owner)
  pages.loans_are_apart(before.pages)
  prove kept.used() == held.used() - blocks_in(size)
    and bytes_of(kept.messages) == bytes_of(held.messages) - size
  prove kept.lies_in(loan, page_size)
  if not kept.messages.is_empty() {
    messages_are_kept(
      before,
      after,
      held,
      before.loan(owner),
      loan.blocks,
      kept.messages.size + skipped,
    )
  }

  prove after.holds(kept, loan)
  change_is_sound(before, after, owner)
  bounds_of(kept.messages)
  unfold chain.describes(kept, loan.blocks)
}
