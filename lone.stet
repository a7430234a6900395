// The scheduler's one special case, which is a message that's alone in the store.
//
// While the link keeps up, most messages come to an empty store and leave before the next arrives.
// Such a lone message goes next whatever its queue's credit. So it's just copied to the store's
// first blocks, and joins its queue's chain and the line only if another message arrives.
//
// The public calls go through this file, so they never have to ask which kind a message is.
//
// A `proved require` here says `@queues.size` and not `@queue_count()`, as tether.stet explains.

part of tether

// While there's no lone message, the size is 0 and the rest means nothing. A dequeue that failed
// has given it the turn.
type Lone { size: u32 = 0, queue: u32 = 0, time: Int = 0, has_turn: Bool = false }

inline fn Lone.is_in(self, queue: Int) -> Bool { @size > 0 and @queue == queue }

// If nothing is waiting, this keeps the arrival as the lone message, and returns true. Otherwise it
// leaves every waiting message in a chain, ready for the arrival to join them.
inline fn Scheduler.hold_if_alone(edit self, queue: u32, message: [u8]) -> Bool {
  proved require queue < @queues.size and 0 < message.size <= @store.capacity
  proved require @sent(queue).messages >= 1 and @sent(queue).bytes >= message.size
  proved require message.size <= @largest(queue)

  proof about_scheduler(self)
  if not @turns.is_empty() { return false }
  if @lone.size > 0 {
    @line_up_lone()
    return false
  }

  @store.save_lone(message)
  @lone = Lone { size: u32(message.size), queue, time: @now }
  true
}

// Leaves things as if the lone message had been appended like any other.
//
// It needs no vectors. `simd` keeps it from being inlined, since a copy of it inside enqueue would
// slow enqueue's common path.
simd fn Scheduler.line_up_lone(edit self) {
  proved require @lone.size > 0
  claim never panics
  claim terminates
  claim @lone.size == 0 and @has_shape_of(old self) and @room() == (old self).room()
  claim every queue in 0..@queue_count() { @is_unchanged(old self, queue) }

  proof about_scheduler(self)
  spec unchained = @queues
  (queue, size) = (@lone.queue, replace(edit @lone.size, 0))
  @queues[queue].chain = @store.chain_lone(size, @lone.time, proof_only(queue))
  proof turns.only_seats_matter(@turns, unchained, @queues)
  @longest.note_growth(queue, @queues[queue].length())
  @turns.join(edit @queues, queue, size)
  if @lone.has_turn { _ = @turns.choose(edit @queues) }
}

// The queue whose oldest message goes next, or none if nothing is waiting.
inline fn Scheduler.next_sender(edit self) -> u32? {
  prove @lone.size == 0 or not @waiting(@lone.queue).is_empty()
  @turns.choose(edit @queues) else if @lone.size > 0 { @lone.queue } else { none }
}

// Moves the oldest message of the queue that next_sender chose into the buffer. Returns its size.
inline fn Scheduler.send_oldest(edit self, queue: u32, edit buffer: [u8]) -> Size {
  proved require @is_chosen(queue) or (@lone.size > 0 and @lone.queue == queue)

  if not @turns.is_empty() { return @send_chained(queue, edit buffer) }
  size = @lone.size
  if size > buffer.size {
    @lone.has_turn = true
    fail BufferTooSmall { needed: size }
  }

  @lone.size = 0
  @store.move_out_lone(edit buffer[..size])
  size
}

// When a busy queue's oldest message was accepted.
inline fn Scheduler.oldest_time(self, queue: u32) -> Int {
  proved require queue < @queues.size and @is_busy(queue)

  if @turns.is_empty() { return @lone.time }
  @store.oldest_time(@queues[queue].chain, proof_only(queue))
}

// Expires every message that's over its queue's limit by `now`.
//
// This and expire_queue ask which kind is waiting before any loop begins. One loop for both kinds
// costs set_time a third more for each busy queue.
inline fn Scheduler.expire_all(edit self, now: Int) {
  proved require now >= @now

  if @lone.size > 0 { @expire_lone(@age_limits[@lone.queue], now) } else { @expire_line(now) }
}

// Expires each of one queue's messages that's over this limit.
inline fn Scheduler.expire_queue(edit self, queue: Int, limit: AgeLimit?) {
  proved require 0 <= queue < @queues.size

  if @lone.is_in(queue) {
    @expire_lone(limit, @now)
  } else if not @queues[queue].chain.is_empty() {
    @expire_chained(u32(queue), limit, @now)
  }
}

fn Scheduler.expire_lone(edit self, limit: AgeLimit?, now: Int) {
  proved require @lone.size > 0 and now >= @now
  spec queue = old @lone.queue
  claim never panics
  claim @has_shape_of(old self) and identical(@turns, old @turns) and @queues == old @queues
  claim @has_only_expired(old self, queue, limit, now) and @is_within(queue, limit, now)
  claim @has_left_others_alone(old self, queue)

  prove @times(queue) == [@lone.time] and @waiting(queue) == [@store.lone_message]
  most = limit else return
  if not is_stale(@lone.time, most, now) { return }
  size = replace(edit @lone.size, 0)
  @store.discard_lone()
  @losses.add_expiry(@lone.queue, size)
}

inline fn Scheduler.waiting_tally(self, queue: Int) -> Tally {
  proved require 0 <= queue < @queues.size

  chain = @queues[queue].chain
  var waiting = Tally { messages: chain.messages, bytes: chain.bytes }
  if @lone.is_in(queue) { waiting.add(@lone.size) }
  waiting
}

inline fn Scheduler.free_count(self) -> Size { @store.unchained_count - blocks_for(@lone.size) }
