part of tether

proof fn about_scheduler(link: Scheduler) {
  claim link.turns.is_empty() == link.store.has_no_chained()
  claim link.store.capacity % 64 == 0 and link.queues.size <= 1 << 32
  claim if link.store.has_no_chained() { link.store.room() == link.block_count() }
  claim link.store.room() <= link.block_count()

  turns.about_line(link.turns, link.queues)
  store.totals(link.store)
}

// What's true of the drops that made room is still true once the arrival is queued or dropped.
proof fn drops_carry_over(
  before: Scheduler,
  lined_up: Scheduler,
  cleared: Scheduler,
  after: Scheduler,
  queue: Int,
  message: [u8],
  fits: Bool,
) {
  spec count = before.queues.size
  spec arriving_length = before.length(queue) + message.size
  spec needed = blocks_in(message.size)

  require lined_up.queues.size == count,
    cleared.queues.size == count,
    after.queues.size == count,
    0 <= queue < count
  require every other in 0..count { lined_up.waiting(other) == before.waiting(other) }
  require every other in 0..count {
    other == queue or after.waiting(other) == cleared.waiting(other)
  }

  require cleared.waiting(queue) == before.waiting(queue)
  require after.waiting(queue) == before.waiting(queue) + if fits { [message] } else { [] }
  require after.room() == cleared.room() - if fits { needed } else { 0 }
  require every other in 0..count {
    if cleared.has_lost(lined_up, other) { cleared.was_longest(lined_up, other, arriving_length) }
  }

  require cleared.has_dropped_no_more_than(lined_up, needed)

  claim every other in 0..count {
    if after.has_lost(before, other) { after.was_longest(before, other, arriving_length) }
  }

  claim after.has_dropped_no_more_than(before, if fits { 0 } else { needed })

  prove after.length(queue) <= arriving_length
  prove every other in 0..count {
    after.has_lost(before, other) == cleared.has_lost(lined_up, other)
  }

  prove every other in 0..count {
    other == queue or after.length(other) == cleared.length(other)
  }

  prove every other in 0..count {
    other == queue
      or after.size_of_last_lost(before, other) == cleared.size_of_last_lost(lined_up, other)
  }

  prove every other in 0..count {
    if cleared.was_last_to_lose(lined_up, other, needed) {
      after.was_last_to_lose(before, other, if fits { 0 } else { needed })
    }
  }
}
