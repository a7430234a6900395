// Joins the store's, the line's and the tournament's proofs into the scheduler's claims.

part of tether

spec fn Scheduler.is_within_largest(self, queue: Int) -> Bool {
  require 0 <= queue < @queues.size

  (every message in @waiting(queue) { message.size <= @largest(queue) })
    and (not @turns.is_busy(queue) or @turns.carried(queue, @queues[queue].seat) < @largest(queue))
}

// These times run from 0 to `now`, and never go back.
spec fn is_in_order(times: [Int], now: Int) -> Bool {
  every later in 0..times.size {
    0 <= times[later] <= now and every at in 0..later { times[at] <= times[later] }
  }
}

// Only this queue has lost anything, and only it can have left the line.
spec fn Scheduler.has_only_shortened(self, before: Scheduler, queue: Int) -> Bool {
  @has_shape_of(before)
    and @lone.size == 0
    and @now == before.now
    and @keeps_turns_of(before)
    and @turns.has_closed_up(before.turns, queue)
    and (every other in 0..@queues.size {
      if @turns.is_busy(other) { @carried(other) == before.carried(other) }
    })
    and @has_left_others_alone(before, queue)
}

// The bytes that a queue in the line has been charged for, counted from some fixed point.
spec fn Scheduler.charged(self, queue: Int) -> Int {
  if 0 <= queue < @queues.size { @turns.spent(queue, @queues[queue].seat) } else { 0 }
}

// No queue that has stayed in the line has been charged, or has gained or lost a turn on another.
spec fn Scheduler.keeps_turns_of(self, before: Scheduler) -> Bool {
  every a in 0..@queues.size {
    if @turns.is_busy(a) and before.turns.is_busy(a) {
      @charged(a) == before.charged(a) and every b in 0..@queues.size {
        if a != b and @turns.is_busy(b) and before.turns.is_busy(b) {
          @turns.stagger(a, b) == before.turns.stagger(a, b)
        }
      }
    }
  }
}

// Each has been charged for exactly what it has sent, and they've taken their turns alternately.
pub spec fn Scheduler.is_in_step_with(self, before: Scheduler, a: Int, b: Int) -> Bool {
  @sent(a).bytes - @charged(a) == before.sent(a).bytes - before.charged(a)
    and @sent(b).bytes - @charged(b) == before.sent(b).bytes - before.charged(b)
    and @turns.stagger(a, b) == before.turns.stagger(a, b)
    and @largest(a) >= before.largest(a)
    and @largest(b) >= before.largest(b)
}

pub spec fn Scheduler.keeps_step_with(self, before: Scheduler) -> Bool {
  every a in 0..@queues.size {
    every b in 0..@queues.size {
      if a != b and before.are_busy(a, b) and @are_busy(a, b) { @is_in_step_with(before, a, b) }
    }
  }
}

proof fn about_scheduler(link: Scheduler) {
  claim link.turns.is_empty() == link.store.has_no_chained()
  claim link.store.capacity % 64 == 0 and link.queues.size <= 1 << 32
  claim if link.store.has_no_chained() { link.store.room() == link.block_count() }
  claim link.store.room() <= link.block_count()

  store.totals(link.store)
}

// What's true of the drops that made room is still true once the arrival is queued or dropped.
proof fn drops_carry_over(
  before: Scheduler,
  lined_up: Scheduler,
  cleared: Scheduler,
  after: Scheduler,
  queue: Int,
  message: [u8],
  fits: Bool,
) {
  spec count = before.queues.size
  spec arriving_length = before.length(queue) + blocks_in(message.size)
  spec needed = blocks_in(message.size)

  require lined_up.queues.size == count,
    cleared.queues.size == count,
    after.queues.size == count,
    0 <= queue < count
  require every other in 0..count { lined_up.waiting(other) == before.waiting(other) }
  require every other in 0..count {
    other == queue or after.waiting(other) == cleared.waiting(other)
  }

  require cleared.waiting(queue) == before.waiting(queue)
  require after.waiting(queue) == before.waiting(queue) + if fits { [message] } else { [] }
  require after.room() == cleared.room() - if fits { needed } else { 0 }
  require every other in 0..count {
    if cleared.has_lost(lined_up, other) { cleared.was_longest(lined_up, other, arriving_length) }
  }

  require cleared.has_dropped_no_more_than(lined_up, needed)

  claim every other in 0..count {
    if after.has_lost(before, other) { after.was_longest(before, other, arriving_length) }
  }

  claim after.has_dropped_no_more_than(before, if fits { 0 } else { needed })

  prove after.length(queue) <= arriving_length
  prove every other in 0..count {
    after.has_lost(before, other) == cleared.has_lost(lined_up, other)
  }

  prove every other in 0..count {
    other == queue or after.length(other) == cleared.length(other)
  }

  prove every other in 0..count {
    other == queue
      or after.size_of_last_lost(before, other) == cleared.size_of_last_lost(lined_up, other)
  }

  prove every other in 0..count {
    if cleared.was_last_to_lose(lined_up, other, needed) {
      after.was_last_to_lose(before, other, if fits { 0 } else { needed })
    }
  }
}

// Just before each loss, the queues and the arrival needed more than the whole store. The longest
// of them therefore needed more than an equal share.
proof fn losers_were_over_share(
  before: Scheduler,
  after: Scheduler,
  queue: Int,
  message: [u8],
  fits: Bool,
) {
  spec count = after.queues.size
  spec arriving_length = before.length(queue) + blocks_in(message.size)
  spec needed = if fits { 0 } else { blocks_in(message.size) }

  require 0 <= queue < count
  require after.waiting(queue) == before.waiting(queue) + if fits { [message] } else { [] }
  require fits
    or (needed > after.room()
      and every other in 0..count { after.length(other) <= arriving_length })
  require every other in 0..count {
    if after.has_lost(before, other) {
      after.waiting(other).is_prefix_of(before.waiting(other))
        and after.was_longest(before, other, arriving_length)
    }
  }

  require after.has_dropped_no_more_than(before, needed)

  claim fits or after.is_over_share(before.waiting(queue) + [message])
  claim every other in 0..count {
    if after.has_lost(before, other) {
      after.is_over_share(before.waiting(other)[..after.waiting(other).size + 1])
    }
  } by {
    if after.has_lost(before, other) {
      prove blocks_of(before.waiting(other)[..after.waiting(other).size + 1])
        == after.length_at_loss(before, other)
      prove every last in 0..count {
        if after.was_last_to_lose(before, last, needed) {
          after.length_at_loss(before, other) * count > after.block_count()
        }
      } by {
        if after.was_last_to_lose(before, last, needed) {
          lost = blocks_in(after.size_of_last_lost(before, last))
          lengths_add_up(
            after,
            count,
            after.length_at_loss(before, other),
            queue,
            needed,
            last,
            lost,
          )
        }
      }
    }
  }

  no_block_is_lost(after)
  if not fits {
    lengths_add_up(after, count, arriving_length, queue, needed, queue, 0)
  }
}

// If no queue is longer than `most`, even with the arrival's blocks and a loss put back, then the
// first `count` need at most that much each.
proof fn lengths_add_up(
  link: Scheduler,
  count: Int,
  most: Int,
  queue: Int,
  needed: Int,
  loser: Int,
  lost: Int,
) {
  require 0 <= count, 0 <= queue, 0 <= loser
  require every other in 0..count {
    link.length(other)
        + (if other == queue { needed } else { 0 })
        + (if other == loser { lost } else { 0 })
      <= most
  }

  decreases count

  claim range_list(0, count).sum(other => blocks_of(link.waiting(other)))
      + (if queue < count { needed } else { 0 })
      + (if loser < count { lost } else { 0 })
    <= most * count

  if count > 0 {
    lengths_add_up(link, count - 1, most, queue, needed, loser, lost)
  }
}

// How far one busy queue's charges lead another's, apart from their stagger, is within a range.
proof fn lead_is_bounded(link: Scheduler, a: Int, b: Int) {
  require 0 <= a < link.queues.size, 0 <= b < link.queues.size, a != b, link.are_busy(a, b)

  spec (turn_a, turn_b) = (link.credit_per_turn(a), link.credit_per_turn(b))
  spec lead =
    link.charged(a) * turn_b - link.charged(b) * turn_a - link.turns.stagger(a, b) * turn_a * turn_b
  claim turn_a > 0 and turn_b > 0
  claim -turn_a * turn_b - link.largest(a) * turn_b <= lead <= link.largest(b) * turn_a

  turns.about_pair(link.turns, link.queues, a, b)
  (carried_a, carried_b) =
    (link.turns.carried(a, link.queues[a].seat), link.turns.carried(b, link.queues[b].seat))
  prove carried_a * turn_b <= link.largest(a) * turn_b
    and carried_b * turn_a <= link.largest(b) * turn_a

  // The laps cancel against the stagger, which leaves just the credit that each has carried.
  if link.turns.is_ahead(a, b) {} else { prove lead == carried_b * turn_a - carried_a * turn_b }
}

pub proof fn keeping_in_step_is_fair(before: Scheduler, after: Scheduler, a: Int, b: Int) {
  require 0 <= a < after.queue_count(),
    0 <= b < after.queue_count(),
    a != b,
    after.has_shape_of(before)
  require before.are_busy(a, b), after.are_busy(a, b), after.is_in_step_with(before, a, b)
  claim after.has_shared_fairly(before, a, b)

  lead_is_bounded(before, a, b)
  lead_is_bounded(after, a, b)
  (turn_a, turn_b) = (after.credit_per_turn(a), after.credit_per_turn(b))
  prove before.largest(a) * turn_b <= after.largest(a) * turn_b
    and before.largest(b) * turn_a <= after.largest(b) * turn_a
}

// A queue that's busy before and after an arrival was busy throughout it.
proof fn arrival_keeps_step(
  before: Scheduler,
  lined_up: Scheduler,
  cleared: Scheduler,
  after: Scheduler,
  queue: Int,
) {
  spec count = before.queues.size

  require lined_up.queues.size == count,
    cleared.queues.size == count,
    after.queues.size == count,
    0 <= queue < count
  require lined_up.lone.size == 0, cleared.lone.size == 0, after.lone.size == 0
  require every other in 0..count { lined_up.waiting(other) == before.waiting(other) }
  require every other in 0..count {
    cleared.waiting(other)
      == if other == queue { before.waiting(other) } else { after.waiting(other) }
  }

  require every other in 0..count {
    after.sent(other) == before.sent(other) and after.largest(other) >= before.largest(other)
  }

  require before.lone.size > 0 or lined_up.keeps_turns_of(before)
  require cleared.keeps_turns_of(lined_up), after.keeps_turns_of(cleared)

  claim after.keeps_step_with(before)

  prove every other in 0..count {
    if not before.waiting(other).is_empty() and not after.waiting(other).is_empty() {
      lined_up.turns.is_busy(other) and cleared.turns.is_busy(other) and after.turns.is_busy(other)
    }
  }
}

proof fn waiting_adds_up(link: Scheduler, count: Int) {
  require 0 <= count <= link.queues.size
  decreases count

  spec lone_blocks = if link.lone.queue < count { blocks_in(link.lone.size) } else { 0 }
  claim range_list(0, count).sum(queue => blocks_of(link.waiting(queue)))
    == link.store.held[..count].sum(held => blocks_of(held.messages)) + lone_blocks

  if count > 0 { waiting_adds_up(link, count - 1) }
}
