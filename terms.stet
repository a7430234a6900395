// The terms in which the scheduler's claims are stated. None of this is ever built.

part of tether

// A queue's waiting messages, oldest first.
pub spec fn Scheduler.waiting(self, queue: Int) -> [List<u8>] {
  if @lone.size > 0 and @lone.queue == queue {
    [@store.lone_message]
  } else {
    @store.messages(queue)
  }
}

spec fn Scheduler.is_busy(self, queue: Int) -> Bool { not @waiting(queue).is_empty() }

// The time at which each of a queue's waiting messages was accepted.
pub spec fn Scheduler.times(self, queue: Int) -> [Int] {
  if @lone.size > 0 and @lone.queue == queue { [@lone.time] } else { @store.times(queue) }
}

pub spec fn Scheduler.age_limit(self, queue: Int) -> AgeLimit? {
  if 0 <= queue < @age_limits.size { @age_limits[queue] } else { none }
}

// Whether a message that was accepted at this time would be over this limit by `now`.
//
// Code always holds a limit as an AgeLimit. These terms take any number, so that a claim can ask
// about one that set_age_limit hasn't checked yet.
pub spec fn is_over(limit: Int?, time: Int, now: Int) -> Bool {
  limit is some(most) and now - time > most
}

// None of this queue's waiting messages would be over this limit by `now`.
pub spec fn Scheduler.is_within(self, queue: Int, limit: Int?, now: Int) -> Bool {
  every time in @times(queue) { not is_over(limit, time, now) }
}

pub spec fn Scheduler.is_fresh(self, queue: Int, now: Int) -> Bool {
  @is_within(queue, @age_limit(queue), now)
}

// This queue is first in the line, and can afford its oldest message.
spec fn Scheduler.is_chosen(self, queue: Int) -> Bool {
  0 <= queue < @queues.size
    and @turns.is_busy(queue)
    and @turns.first == queue
    and not @queues[queue].seat.is_short()
}

pub spec fn Scheduler.block_count(self) -> Int { @store.capacity / 64 }

// The blocks that no waiting message needs.
pub spec fn Scheduler.room(self) -> Int { @store.room() - blocks_in(@lone.size) }

// The blocks that the waiting messages need. A loop that takes messages `decreases` this.
pub spec fn Scheduler.backlog(self) -> Int {
  claim result >= 0 by { about_scheduler(self) }

  @block_count() - @room()
}

// A Tally that can't overflow.
pub spec data Count { messages: Int = 0, bytes: Int = 0 }

pub spec fn Count.of(tally: Tally) -> Count {
  Count { messages: tally.messages, bytes: tally.bytes }
}

pub spec fn count_of(messages: [List<u8>]) -> Count {
  Count { messages: messages.size, bytes: bytes_of(messages) }
}

pub spec fn Count.plus(self, other: Count) -> Count {
  Count { messages: @messages + other.messages, bytes: @bytes + other.bytes }
}

spec fn Count.minus(self, other: Count) -> Count {
  Count { messages: @messages - other.messages, bytes: @bytes - other.bytes }
}

spec fn Count.is_possible(self) -> Bool { @messages >= 0 and @bytes >= 0 }

// These three are the counts that `stats` gives as accepted, dropped and sent.
pub spec fn Scheduler.accepted(self, queue: Int) -> Count {
  if 0 <= queue < @queues.size { Count.of(@queues[queue].accepted) } else { Count {} }
}

pub spec fn Scheduler.dropped(self, queue: Int) -> Count {
  Count.of(@losses.dropped.get(queue) else Tally {})
}

pub spec fn Scheduler.sent(self, queue: Int) -> Count {
  @accepted(queue).minus(count_of(@waiting(queue))).minus(@dropped(queue))
}

// This is the count that `expired` gives. A term can't share that call's name.
pub spec fn Scheduler.expired_count(self, queue: Int) -> Count {
  Count.of(@losses.expired.get(queue) else Tally {})
}

pub spec fn Scheduler.has_shape_of(self, before: Scheduler) -> Bool {
  @queues.size == before.queues.size
    and @store.capacity == before.store.capacity
    and @size_limit == before.size_limit
    and every queue in 0..@queues.size { @credit_per_turn(queue) == before.credit_per_turn(queue) }
}

spec fn Scheduler.is_unchanged(self, before: Scheduler, queue: Int) -> Bool {
  @waiting(queue) == before.waiting(queue)
    and @times(queue) == before.times(queue)
    and @accepted(queue) == before.accepted(queue)
    and @dropped(queue) == before.dropped(queue)
}

// No other queue's messages or counts have changed.
spec fn Scheduler.has_left_others_alone(self, before: Scheduler, queue: Int) -> Bool {
  every other in 0..@queues.size {
    other == queue
      or (@is_unchanged(before, other) and @expired_count(other) == before.expired_count(other))
  }
}

// This queue has at most lost its newest messages, and exactly those were counted as dropped.
pub spec fn Scheduler.has_only_dropped(self, before: Scheduler, queue: Int) -> Bool {
  @waiting(queue).is_prefix_of(before.waiting(queue))
    and @times(queue).is_prefix_of(before.times(queue))
    and @accepted(queue) == before.accepted(queue)
    and @dropped(queue).plus(count_of(@waiting(queue)))
      == before.dropped(queue).plus(count_of(before.waiting(queue)))
}

// Only this queue's oldest messages can have gone, and the rest have the times that they had.
pub spec fn Scheduler.keeps_times_of(self, before: Scheduler, queue: Int) -> Bool {
  gone = before.waiting(queue).size - @waiting(queue).size
  0 <= gone <= before.times(queue).size and @times(queue) == before.times(queue)[gone..]
}

// This queue has at most lost its oldest messages, each of which is over this limit by `now`.
// Exactly those were counted as dropped, and as expired.
pub spec fn Scheduler.has_only_expired(
  self,
  before: Scheduler,
  queue: Int,
  limit: Int?,
  now: Int,
) -> Bool {
  gone = before.waiting(queue).size - @waiting(queue).size
  count = count_of(before.waiting(queue)).minus(count_of(@waiting(queue)))
  @keeps_times_of(before, queue)
    and @waiting(queue) == before.waiting(queue)[gone..]
    and (every at in 0..gone { is_over(limit, before.times(queue)[at], now) })
    and @accepted(queue) == before.accepted(queue)
    and @dropped(queue) == before.dropped(queue).plus(count)
    and @expired_count(queue) == before.expired_count(queue).plus(count)
}

// Each queue in the line has the credit that it had, any turn that it had, and the same ones behind
// it, apart from those that have left. It may have been paid for a turn that has come to it since.
// A lone message keeps any turn too.
pub spec fn Scheduler.keeps_places_of(self, before: Scheduler) -> Bool {
  @lone == Lone { ..before.lone, size: @lone.size } and every a in 0..@queues.size {
    if @turns.is_busy(a) {
      before.turns.is_busy(a)
        and @carried(a) == before.carried(a)
        and (before.turns.first != a or @turns.first == a)
        and every b in 0..@queues.size {
          if @turns.is_busy(b) { @turns.is_ahead(a, b) == before.turns.is_ahead(a, b) }
        }
    }
  }
}

// The credit that a queue in the line has saved from its earlier turns.
spec fn Scheduler.carried(self, queue: Int) -> Int {
  if 0 <= queue < @queues.size { @turns.carried(queue, @queues[queue].seat) } else { 0 }
}

// What a dequeue promises when it returns a message. `was` is the buffer as it was passed in.
spec fn Scheduler.has_sent(
  self,
  before: Scheduler,
  queue: Int,
  size: Size,
  was: [u8],
  buffer: [u8],
) -> Bool {
  0 <= queue < @queues.size
    // It copied out the whole of that queue's oldest message, and left the rest of the buffer.
    and size <= buffer.size == was.size
    and before.waiting(queue) == [buffer[..size]] + @waiting(queue)
    and buffer[size..] == was[size..]
    and @sent(queue) == before.sent(queue).plus(Count { messages: 1, bytes: size })
    // A queue that had already been chosen is the one that sent.
    and (every other in 0..@queues.size {
      if before.is_chosen(other) { other == queue }
    })
    // A loop that takes messages until there's none comes to an end.
    and @backlog() < before.backlog()
    and @has_only_sent_from(before, queue)
}

// What a dequeue promises when it returns none.
spec fn Scheduler.had_nothing_to_send(self, before: Scheduler, was: [u8], buffer: [u8]) -> Bool {
  (every queue in 0..@queues.size { not before.is_busy(queue) })
    and buffer == was
    and @has_only_sent_from(before, turns.no_queue)
}

// What a dequeue promises when it fails.
spec fn Scheduler.was_held_up(
  self,
  before: Scheduler,
  needed: Int,
  was: [u8],
  buffer: [u8],
) -> Bool {
  needed > buffer.size
    // That's the size of a queue's oldest message.
    and (any queue in 0..@queues.size {
      @waiting(queue).first() is some(oldest) and oldest.size == needed
    })
    // With a buffer as large as the limit, no message can hold up the link.
    and buffer.size < @size_limit
    and buffer == was
    and @has_only_sent_from(before, turns.no_queue)
    and @has_records_of(before)
}

// No other queue's messages or counts have changed, and nothing was counted as accepted or dropped.
// The messages that are left keep their times, and an idle queue's record wasn't touched.
spec fn Scheduler.has_only_sent_from(self, before: Scheduler, sender: Int) -> Bool {
  @queues.size == before.queues.size and every queue in 0..@queues.size {
    @accepted(queue) == before.accepted(queue)
      and @dropped(queue) == before.dropped(queue)
      and @keeps_times_of(before, queue)
      and (queue == sender
        or (@waiting(queue) == before.waiting(queue) and @sent(queue) == before.sent(queue)))
      and (before.is_busy(queue) or identical(@queues[queue], before.queues[queue]))
  }
}

// The store is exactly as it was, and so is each queue's record of what it holds.
spec fn Scheduler.has_records_of(self, before: Scheduler) -> Bool {
  identical(@store, before.store)
    and identical(@losses, before.losses)
    and @lone == Lone { ..before.lone, has_turn: @lone.has_turn }
    and @queues.size == before.queues.size
    and every number, queue in @queues {
      was = before.queues[number]
      identical(queue.chain, was.chain)
        and queue.accepted == was.accepted
        and queue.seat.cost == was.seat.cost
    }
}

// The blocks that a queue's waiting messages need.
pub spec fn Scheduler.length(self, queue: Int) -> Int { blocks_of(@waiting(queue)) }

pub spec fn Scheduler.has_lost(self, before: Scheduler, queue: Int) -> Bool {
  @waiting(queue).size < before.waiting(queue).size
}

// A queue loses its newest message first, so the last that it lost is the oldest of those.
spec fn Scheduler.size_of_last_lost(self, before: Scheduler, queue: Int) -> Int {
  if @has_lost(before, queue) { before.waiting(queue)[@waiting(queue).size].size } else { 0 }
}

spec fn Scheduler.length_at_loss(self, before: Scheduler, queue: Int) -> Int {
  @length(queue) + blocks_in(@size_of_last_lost(before, queue))
}

// With its last loss put back, this queue would be the longest, and longer than the arrival's.
pub spec fn Scheduler.was_longest(
  self,
  before: Scheduler,
  queue: Int,
  arriving_length: Int,
) -> Bool {
  length = @length_at_loss(before, queue)
  length > arriving_length and every other in 0..@queue_count() { @length(other) <= length }
}

// These messages need more than the store's blocks divided by the number of queues.
pub spec fn Scheduler.is_over_share(self, messages: [List<u8>]) -> Bool {
  blocks_of(messages) * @queue_count() > @block_count()
}

// If anything was lost, then putting back the very last loss would leave fewer blocks than needed.
pub spec fn Scheduler.has_dropped_no_more_than(self, before: Scheduler, needed: Int) -> Bool {
  (every queue in 0..@queue_count() { not @has_lost(before, queue) })
    or any queue in 0..@queue_count() { @was_last_to_lose(before, queue, needed) }
}

// Losses go from the longest queue down, so the last was from the one that was then the shortest.
spec fn Scheduler.was_last_to_lose(self, before: Scheduler, queue: Int, needed: Int) -> Bool {
  @has_lost(before, queue)
    and @room() - blocks_in(@size_of_last_lost(before, queue)) < needed
    and every other in 0..@queue_count() {
      if @has_lost(before, other) {
        @length_at_loss(before, queue) <= @length_at_loss(before, other)
      }
    }
}

// A queue's weight times the quantum.
pub spec fn Scheduler.credit_per_turn(self, queue: Int) -> Int {
  if 0 <= queue < @queues.size { @queues[queue].seat.credit_per_turn } else { 0 }
}

// The size of the largest message that a queue has accepted.
pub spec fn Scheduler.largest(self, queue: Int) -> Int { @largest_sizes.get(queue) else 0 }

pub spec fn Scheduler.are_busy(self, a: Int, b: Int) -> Bool { @is_busy(a) and @is_busy(b) }

// The bytes that each has sent for each turn's credit differ by at most one turn, and the turns
// that each would need for its largest message. Both sides are multiplied by the two credits.
pub spec fn Scheduler.has_shared_fairly(self, before: Scheduler, a: Int, b: Int) -> Bool {
  (sent_a, sent_b) = (@sent(a).bytes - before.sent(a).bytes, @sent(b).bytes - before.sent(b).bytes)
  (turn_a, turn_b) = (@credit_per_turn(a), @credit_per_turn(b))
  (sent_a * turn_b - sent_b * turn_a).abs()
    <= turn_a * turn_b + @largest(a) * turn_b + @largest(b) * turn_a
}

// The blocks that hold one of a queue's waiting messages.
pub spec fn Scheduler.blocks(self, queue: Int, at: Int) -> [Int] {
  if @lone.size > 0 {
    range_list(0, blocks_in(@lone.size))
  } else {
    @store.blocks_of_message(queue, at)
  }
}

// Take any two waiting messages, or the same one twice. It has just the blocks that it needs, and
// none of them is listed twice or is in the other.
pub proof fn no_block_is_shared(
  link: Scheduler,
  queue: Int,
  at: Int,
  other_queue: Int,
  other_at: Int,
) {
  require 0 <= at < link.waiting(queue).size, 0 <= other_at < link.waiting(other_queue).size

  spec (blocks, others) = (link.blocks(queue, at), link.blocks(other_queue, other_at))
  claim blocks.size == blocks_in(link.waiting(queue)[at].size)
  claim every i, block in blocks {
    every j, other in others {
      if block == other { queue == other_queue and at == other_at and i == j }
    }
  }

  if link.lone.size == 0 {
    store.messages_are_apart(link.store, queue, at, other_queue, other_at)
  }
}

// Every block that isn't in a waiting message is free.
pub proof fn no_block_is_lost(link: Scheduler) {
  claim link.free_blocks()
      + range_list(0, link.queue_count()).sum(queue => blocks_of(link.waiting(queue)))
    == link.block_count()

  store.totals(link.store)
  waiting_adds_up(link, link.queue_count())
}

// Former names for two of the counts, kept only because a user's own claims may have them.
pub spec fn Scheduler.lost(self, queue: Int) -> Count { @dropped(queue) }

pub spec fn Scheduler.lost_to_age(self, queue: Int) -> Count { @expired_count(queue) }
