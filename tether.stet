// Shares one thin link among weighted queues, whose messages all live in one fixed store.
//
// Queues with something waiting take turns, by deficit round-robin. When the store is full, the
// queue that takes up the most blocks loses its newest messages. A queue may also have an age
// limit, past which its messages expire, and that can be changed at any time. Only Scheduler.new
// allocates.
//
// This file has the public calls and their claims. Their steps are in lone.stet, chained.stet and
// expiry.stet, and the claims' terms are in terms.stet. `stet doc FILE --code` shows a file without
// its proofs.
//
// No `proved require` in this package may lead to ordinary code, even queue_count, so they use
// fields and spec functions. A user's release would have to assume that the code returns, and could
// then use none of the claims for a `must` line. Only slow/release.sh shows that.

pub module

part lone, chained, expiry, terms, proofs/tether

import ./longest { Longest }
import ./queues { Queue }
import ./resident
import ./stats { Losses }
import ./store { Store, blocks_for, blocks_in, blocks_of, bytes_of }
import ./turns { Turns }

// A message takes up whole blocks of this many bytes.
pub const block_size = store.block_size

// From 1 to 2^26 - 1 blocks, which is just under 4 GiB.
pub type BlockCount = store.BlockCount

// Each of these is from 1 to 2^30. A queue earns its weight times the quantum, in bytes, each turn.
pub type Weight = turns.Weight
pub type Quantum = turns.Quantum

// The most bytes that a message may have. It may be more than the store could hold.
pub type SizeLimit = Int where it >= 1

// The greatest age at which a queue's messages are worth sending, in the unit of set_time.
pub type AgeLimit = Int where it >= 1

// A queue's accepted, sent, waiting and dropped messages, each as a Tally of messages and bytes.
pub type Stats = stats.Stats
pub type Tally = stats.Tally

// What became of an accepted message as it arrived. One that's queued may still be dropped later.
pub type Arrival = queued | dropped

// Why a message wasn't accepted. An empty one would hold a block and the link without paying for
// either, and one that's larger than the whole store could never be sent. One that's over the
// caller's limit might not fit their buffer, and one that would take its queue's accepted bytes
// past the largest Int couldn't be accounted for. If several reasons apply, the first is given.
pub type Refused =
  | unknown_queue(Int)
  | empty
  | larger_than_store(Size)
  | larger_than_limit(size: Size, limit: SizeLimit)
  | count_is_full

Refused is Shown {
  fn text(self) -> Text {
    match self {
      :unknown_queue(queue) => "there's no queue {queue}"
      :empty => "a message can't be empty"
      :larger_than_store(size) => "a message of {size} bytes is larger than the whole store"
      :larger_than_limit(size, limit) =>
        "a message of {size} bytes is larger than the limit of {limit}"
      :count_is_full => "the queue has accepted too many bytes to count this message"
    }
  }
}

// The message that's now in the first `size` bytes of the caller's buffer.
pub data Sent { queue: Int, size: Size }

// The same, with how long the message waited. That's none if its queue has no age limit.
//
// Sent has no such field, so that a program which takes one apart still builds.
pub data Dated { queue: Int, size: Size, age: Int? }

pub data BufferTooSmall { needed: Size }

BufferTooSmall is Shown {
  fn text(self) -> Text { "the next message needs a buffer of {@needed} bytes" }
}

pub data TimeWentBack { from: Int, to: Int }

TimeWentBack is Shown {
  fn text(self) -> Text { "the time can't go back from {@from} to {@to}" }
}

// Why an age limit wasn't changed. If both reasons apply, the first is given.
//
// These aren't cases of Refused, so that a program which matches all of those still builds.
pub type LimitRefused = unknown_queue(Int) | under_one(Int)

LimitRefused is Shown {
  fn text(self) -> Text {
    match self {
      :unknown_queue(queue) => "there's no queue {queue}"
      :under_one(limit) => "an age limit has to be 1 or more, and {limit} isn't"
    }
  }
}

// It's unique so that the whole store can't be copied by accident.
pub unique type Scheduler {
  store: Store,
  queues: List<Queue>,
  losses: Losses,
  turns: Turns,
  longest: Longest,
  // If the caller gave none, this is the largest Int, which no message can exceed.
  size_limit: SizeLimit,
  now: Int = 0,
  // This is for each queue, since any may be given a limit later.
  age_limits: List<AgeLimit?>,
  // How many queues have an age limit. While none has, setting the time visits no queue.
  limited_count: Int,
  lone: Lone = Lone {},
  // For each queue, the size of the largest message that it has accepted.
  largest_sizes: ProofOnly<List<Int>>,
}
  claim @losses.dropped.size == @queues.size and @losses.expired.size == @queues.size
  claim @lone.size == @store.lone_size() and (@lone.size == 0 or @lone.queue < @queues.size)
  claim @now >= 0 and @age_limits.size == @queues.size
  claim @limited_count == @age_limits.count(limit => limit is not none)
  // Every waiting message is intact in blocks of its own, and each queue's record agrees.
  claim @store.is_sound() and @store.chain_count() == @queues.size
  claim every number, queue in @queues { @store.has_chain(number, queue.chain) }
  // The line has just the queues with a chained message, and knows the size of each one's oldest.
  claim @turns.is_sound(@queues)
  claim every number, queue in @queues {
    @turns.is_busy(number) == not @store.messages(number).is_empty()
      and (not @turns.is_busy(number) or queue.seat.cost == @store.messages(number)[0].size)
  }
  // The tournament has been told of every queue's growth.
  claim @longest.covers(@queues)
  // No more is waiting or dropped than was accepted.
  claim every queue in 0..@queues.size {
    @sent(queue).is_possible() and @dropped(queue).is_possible()
  }
  // No message is empty, so a queue's count of bytes runs out before its count of messages.
  claim every queue in @queues { queue.accepted.messages <= queue.accepted.bytes }
  // No queue carries as much credit from one turn to the next as its largest message costs.
  claim @largest_sizes.size == @queues.size
  claim every queue in 0..@queues.size { @is_within_largest(queue) }
  // No queue has accepted a message that's over the limit.
  claim every queue in 0..@queues.size { @largest(queue) <= @size_limit }
  // No waiting message is over its queue's age limit, and none is older than one that's ahead of
  // it.
  claim every queue in 0..@queues.size {
    @is_fresh(queue, @now) and is_in_order(@times(queue), @now)
  }
  // What has expired is among what was dropped.
  claim every queue in 0..@queues.size {
    @expired_count(queue).is_possible()
      and @dropped(queue).minus(@expired_count(queue)).is_possible()
  }
  // The queues, their weights, the store's size and the limit on a message's size are fixed.
  claim every pub method { @has_shape_of(old self) }
  // Only the calls after `except` change each of these.
  claim every pub method except [set_time] { @now == old @now }
  claim every pub method except [set_age_limit] { @age_limits == old @age_limits }
  claim every pub method except [set_time, set_age_limit] { @losses.expired == old @losses.expired }
  claim every pub method except [enqueue] { @largest_sizes == old @largest_sizes }
  // Any two queues that stay busy keep in step, which bounds how far one can get ahead.
  claim every pub method { @keeps_step_with(old self) }

// Makes a queue for each weight, numbered from 0, and a store that they all share. A smaller
// quantum mixes the queues more finely, and a larger one sends longer bursts from each.
//
// Give the size of your buffer as size_limit. Larger messages are then refused, so that none can
// hold up the link.
//
// age_limits is in the order of the weights. A queue that's past its end has no limit.
//
// It takes its memory now, so that a store that's too large shows at once. If no queue has a limit,
// the room for ages is left untouched until it's used.
pub fn Scheduler.new(
  weights: [Weight],
  block_count: BlockCount,
  quantum: Quantum = 256,
  size_limit: SizeLimit? = none,
  age_limits: [AgeLimit?] = [],
) -> Scheduler {
  require weights.size <= 1 << 32  // A queue's number is kept in 32 bits.
  require age_limits.size <= weights.size
  claim never panics
  claim result.queue_count() == weights.size and result.block_count() == block_count
  claim result.size_limit == (size_limit else Int.max_value()) and result.now == 0
  claim every queue in 0..weights.size {
    result.waiting(queue).is_empty()
      and result.accepted(queue) == Count {}
      and result.dropped(queue) == Count {}
      and result.credit_per_turn(queue) == weights[queue] * quantum
      and result.largest(queue) == 0
      and result.expired_count(queue) == Count {}
      and result.age_limit(queue) == if queue < age_limits.size { age_limits[queue] } else { none }
  }

  queues = weights.map(weight => Queue.new(weight, quantum))
  line = Turns.new(proof_only(queues))
  limited_count = age_limits.count(limit => limit is not none)
  has_limits = limited_count > 0
  var limits = resident.filled_if<AgeLimit?>(has_limits, weights.size, none)
  limits[..age_limits.size].copy_from(age_limits)
  prove limits == age_limits + limits[age_limits.size..]
  Scheduler {
    store: Store.new(block_count, weights.size, has_limits),
    queues,
    losses: Losses.new(weights.size, has_limits),
    turns: line,
    longest: Longest.new(weights.size),
    size_limit: size_limit else Int.max_value(),
    age_limits: limits,
    limited_count,
    largest_sizes: proof_only(weights.map(_ => 0)),
  }
}

// Copies a message to the back of a queue. Until the store has room for it, the queue that takes up
// the most blocks drops its newest message. This one counts as its queue's newest, so it may be
// dropped.
pub fn Scheduler.enqueue(edit self, queue: Int, message: [u8]) -> Arrival fails Refused {
  claim never allocates
  claim never frees
  claim never panics
  claim terminates

  // A refusal changes nothing, and gives the first reason that applies.
  spec is_known = 0 <= queue < (old self).queue_count()
  claim succeeds
    == (is_known
      and not message.is_empty()
      and blocks_in(message.size) <= @block_count()
      and message.size <= @size_limit
      and (old self).accepted(queue).bytes + message.size <= Int.max_value())
  claim if fails { identical(self, old self) }
  claim if fails reason {
    if not is_known {
      reason is :unknown_queue(number) and number == queue
    } else if message.is_empty() {
      reason is :empty
    } else if blocks_in(message.size) > @block_count() {
      reason is :larger_than_store(size) and size == message.size
    } else if message.size > @size_limit {
      reason is :larger_than_limit(size, limit) and size == message.size and limit == @size_limit
    } else {
      reason is :count_is_full
    }
  }

  // Otherwise the message is counted as accepted. It goes to the back of its queue, where its age
  // is counted from now, or else it's counted as dropped.
  claim if succeeds {
    @accepted(queue) == (old self).accepted(queue).plus(count_of([message]))
  }

  claim if succeeds {
    (waiting, dropped) = ((old self).waiting(queue), (old self).dropped(queue))
    if result == :queued {
      @waiting(queue) == waiting + [message] and @dropped(queue) == dropped
    } else {
      @waiting(queue) == waiting and @dropped(queue) == dropped.plus(count_of([message]))
    }
  }

  claim if succeeds {
    @times(queue) == (old self).times(queue) + if result == :queued { [@now] } else { [] }
  }

  // Another queue can only lose whole messages from its back, and those are counted as dropped.
  claim every other in 0..@queue_count() { other == queue or @has_only_dropped(old self, other) }

  // The bound on shares goes by the messages that were really accepted.
  claim if succeeds {
    every number in 0..@queue_count() {
      before = (old self).largest(number)
      @largest(number) == if number == queue { max(before, message.size) } else { before }
    }
  }

  // Nothing is counted as sent.
  claim every number in 0..@queue_count() { @sent(number) == (old self).sent(number) }

  // If there's room, nothing is dropped.
  claim if succeeds and blocks_in(message.size) <= (old self).room() {
    result == :queued and every other in 0..@queue_count() { not @has_lost(old self, other) }
  }

  // The arrival is dropped only if there's still no room, and its queue would be the longest.
  spec arriving_length = (old self).length(queue) + blocks_in(message.size)
  claim if succeeds and result == :dropped {
    blocks_in(message.size) > @room()
      and every other in 0..@queue_count() { @length(other) <= arriving_length }
  }

  // A queue lost its last message only while it was the longest, and longer than the arrival's.
  claim every other in 0..@queue_count() {
    if @has_lost(old self, other) { @was_longest(old self, other, arriving_length) }
  }

  // No queue loses a message while it's within an equal share of the store, its arrival included.
  claim if succeeds and result == :dropped { @is_over_share((old self).waiting(queue) + [message]) }
  claim every other in 0..@queue_count() {
    if @has_lost(old self, other) {
      @is_over_share((old self).waiting(other)[..@waiting(other).size + 1])
    }
  }

  // Dropping stops as soon as there's room. Earlier drops stand even if the arrival is dropped too.
  claim if succeeds {
    @has_dropped_no_more_than(old self, if result == :queued { 0 } else { blocks_in(message.size) })
  }

  proof about_scheduler(self)
  if not 0 <= queue < @queues.size { fail :unknown_queue(queue) }
  if message.is_empty() { fail :empty }
  if message.size > @store.capacity { fail :larger_than_store(message.size) }
  if message.size > @size_limit { fail :larger_than_limit(message.size, @size_limit) }
  if @queues[queue].accepted.bytes > Int.max_value() - message.size { fail :count_is_full }

  spec uncounted = @queues
  @queues[queue].accepted.add(message.size)
  @largest_sizes =
    proof_only(@largest_sizes.with_item_at(queue, max(@largest_sizes[queue], message.size)))
  proof turns.only_seats_matter(@turns, uncounted, @queues)
  if @hold_if_alone(u32(queue), message) { return :queued }

  spec lined_up = self
  fits = @store.has_room_for(message.size) or @make_room(queue, message.size)
  spec cleared = self
  prove every number in 0..@queue_count() { @sent(number) == lined_up.sent(number) }
  if fits { @append(u32(queue), message) } else { @losses.add_drop(queue, message.size) }
  prove every number in 0..@queue_count() { @sent(number) == (old self).sent(number) }
  proof drops_carry_over(old self, lined_up, cleared, self, queue, message, fits)
  proof losers_were_over_share(old self, self, queue, message, fits)
  proof arrival_keeps_step(old self, lined_up, cleared, self, queue)
  if fits { :queued } else { :dropped }
}

// Moves the message that should go next into the buffer, and counts it as sent. Returns none if
// nothing is waiting. If the buffer is too small, the message stays where it is, with the turn.
pub fn Scheduler.dequeue(edit self, edit buffer: [u8]) -> Sent? fails BufferTooSmall {
  claim never allocates
  claim never frees
  claim never panics
  claim terminates

  // Each way that it can end has a term in terms.stet, which dequeue_dated shares.
  claim if succeeds and result is some(sent) {
    @has_sent(old self, sent.queue, sent.size, old buffer, buffer)
  }

  claim if succeeds and result is none { @had_nothing_to_send(old self, old buffer, buffer) }
  claim if fails problem { @was_held_up(old self, problem.needed, old buffer, buffer) }

  queue = try @next_sender()
  Sent { queue, size: @send_oldest(queue, edit buffer) }
}

// Does what dequeue does, and also gives the message's age if its queue has an age limit.
pub fn Scheduler.dequeue_dated(edit self, edit buffer: [u8]) -> Dated? fails BufferTooSmall {
  claim never allocates
  claim never frees
  claim never panics
  claim terminates

  // It promises just what dequeue does.
  claim if succeeds and result is some(sent) {
    @has_sent(old self, sent.queue, sent.size, old buffer, buffer)
  }

  claim if succeeds and result is none { @had_nothing_to_send(old self, old buffer, buffer) }
  claim if fails problem { @was_held_up(old self, problem.needed, old buffer, buffer) }

  // And the age is that message's own, and is never over the limit.
  claim if succeeds and result is some(sent) {
    if @age_limit(sent.queue) is some(limit) {
      sent.age is some(age) and age == @now - (old self).times(sent.queue)[0] and 0 <= age <= limit
    } else {
      sent.age is none
    }
  }

  queue = try @next_sender()
  age = @oldest_age(queue)
  Dated { queue, size: @send_oldest(queue, edit buffer), age }
}

// Tells the scheduler the time, in any unit. It starts at 0, and can't go back. Each waiting
// message that's now over its queue's age limit expires.
pub fn Scheduler.set_time(edit self, now: Int) fails TimeWentBack {
  claim never allocates
  claim never frees
  claim never panics
  claim terminates
  claim succeeds == (now >= old @now)
  claim if fails reason {
    reason.from == @now and reason.to == now and identical(self, old self)
  }

  claim if succeeds { @now == now }

  // Only messages that are over their limit go, and each is counted as dropped and as expired.
  claim every queue in 0..@queue_count() {
    @has_only_expired(old self, queue, @age_limit(queue), now)
  }

  // A queue that still has messages keeps its place, its credit and any turn.
  claim @keeps_places_of(old self)

  if now < @now { fail TimeWentBack { from: @now, to: now } }
  if now > @now and @limited_count > 0 { @expire_all(now) }
  @now = now
}

// Gives a queue a new age limit, or none. It holds at once, so each waiting message that's over it
// expires. The limit is any Int, so that one under 1 is refused and doesn't panic in mid-dive.
pub fn Scheduler.set_age_limit(edit self, queue: Int, limit: Int?) fails LimitRefused {
  claim never allocates
  claim never frees
  claim never panics
  claim terminates
  spec is_known = 0 <= queue < (old self).queue_count()
  claim succeeds == (is_known and (limit else 1) >= 1)
  claim if fails reason {
    identical(self, old self) and match reason {
      :unknown_queue(number) => number == queue and not is_known
      :under_one(number) => is_known and limit == number and number < 1
    }
  }

  // No waiting message is over the new limit. Only those that were over it go, and each is counted
  // as dropped and as expired.
  claim if succeeds {
    @age_limit(queue) == limit
      and @is_within(queue, limit, @now)
      and @has_only_expired(old self, queue, limit, @now)
  }

  // No other queue's limit, messages or counts change.
  claim @has_left_others_alone(old self, queue)
  claim every other in 0..@queue_count() {
    other == queue or @age_limit(other) == (old self).age_limit(other)
  }

  // A queue that still has messages keeps its place, its credit and any turn.
  claim @keeps_places_of(old self)

  // The limit that it already has changes nothing.
  claim if limit == (old self).age_limit(queue) { identical(self, old self) }

  if not 0 <= queue < @queues.size { fail :unknown_queue(queue) }
  var checked: AgeLimit? = none
  if limit is some(number) { checked = AgeLimit.of(number) else fail :under_one(number) }
  if checked == @age_limits[queue] { return }

  @expire_queue(queue, checked)
  if @age_limits[queue] is none { @limited_count += 1 }
  if checked is none { @limited_count -= 1 }
  @age_limits[queue] = checked
}

pub fn Scheduler.queue_count(self) -> Size {
  claim never allocates

  @queues.size
}

pub fn Scheduler.free_blocks(self) -> Size {
  claim never allocates
  claim never panics
  claim result == @room()

  @free_count()
}

pub fn Scheduler.stats(self, queue: Int) -> Stats {
  require 0 <= queue < @queue_count()
  claim never allocates
  claim never panics
  claim Count.of(result.waiting) == count_of(@waiting(queue))
  claim Count.of(result.accepted) == @accepted(queue)
    and Count.of(result.dropped) == @dropped(queue)
  claim Count.of(result.sent) == @sent(queue)

  Stats.new(@queues[queue].accepted, @waiting_tally(queue), @losses.dropped[queue])
}

// The messages and bytes, among those that `stats` counts as dropped, that were lost to age.
pub fn Scheduler.expired(self, queue: Int) -> Tally {
  require 0 <= queue < @queue_count()
  claim never allocates
  claim never panics
  claim Count.of(result) == @expired_count(queue)

  @losses.expired[queue]
}
