// The scheduler's one special case, which is a message that's alone in the store.
//
// While the link keeps up, most messages come to an empty store and leave before the next arrives.
// Such a lone message goes next whatever its queue's credit. So it's just copied to the store's
// first blocks, and joins its queue's chain and the line only if another message arrives.
//
// Each function here works on a waiting message of either kind, so no other code has to ask which.

part of tether

// While there's no lone message, the size is 0 and the rest means nothing. A dequeue that failed
// has given it the turn.
type Lone { size: u32 = 0, queue: u32 = 0, time: Int = 0, has_turn: Bool = false }

inline fn Lone.is_in(self, queue: Int) -> Bool { @size > 0 and @queue == queue }

// Keeps an arrival and returns true if nothing is waiting. Otherwise it leaves every waiting
// message in a chain, ready for the arrival to join them.
inline fn Scheduler.hold_if_alone(edit self, queue: u32, message: [u8]) -> Bool {
  proved require queue < @queues.size and 0 < message.size <= @store.capacity
  proved require @sent(queue).messages >= 1 and @sent(queue).bytes >= message.size
  proved require message.size <= @largest(queue)

  proof about_scheduler(self)
  if not @turns.is_empty() { return false }
  if @lone.size > 0 {
    @line_up_lone()
    return false
  }

  @store.save_lone(message)
  @lone = Lone { size: u32(message.size), queue, time: @now }
  true
}

// Leaves things as if the lone message had been appended like any other.
//
// This and make_room are `simd` only so that they aren't inlined, which slows the common path.
simd fn Scheduler.line_up_lone(edit self) {
  proved require @lone.size > 0
  claim never panics
  claim terminates
  claim @lone.size == 0 and @has_shape_of(old self) and @room() == (old self).room()
  claim every queue in 0..@queue_count() { @is_unchanged(old self, queue) }

  proof about_scheduler(self)
  spec unchained = @queues
  (queue, size) = (@lone.queue, replace(edit @lone.size, 0))
  @queues[queue].chain = @store.chain_lone(size, @lone.time, proof_only(queue))
  proof turns.only_seats_matter(@turns, unchained, @queues)
  @longest.note_growth(queue, @queues[queue].length())
  @turns.join(edit @queues, queue, size)
  if @lone.has_turn { _ = @turns.choose(edit @queues) }
}

// The queue whose oldest message goes next, or none if nothing is waiting.
inline fn Scheduler.next_sender(edit self) -> u32? {
  prove @lone.size == 0 or not @waiting(@lone.queue).is_empty()
  @turns.choose(edit @queues) else if @lone.size > 0 { @lone.queue } else { none }
}

// Moves the oldest message of the queue that next_sender chose into the buffer. Returns its size.
inline fn Scheduler.send_oldest(edit self, queue: u32, edit buffer: [u8]) -> Size {
  proved require @has_turn(queue) or (@lone.size > 0 and @lone.queue == queue)

  if not @turns.is_empty() { return @send_chained(queue, edit buffer) }
  size = @lone.size
  if size > buffer.size {
    @lone.has_turn = true
    fail BufferTooSmall { needed: size }
  }

  @lone.size = 0
  @store.move_out_lone(edit buffer[..size])
  size
}

// When a queue's oldest message was accepted, or none if the queue is idle.
inline fn Scheduler.oldest_time(self, queue: u32) -> Int? {
  proved require queue < @queues.size

  chain = @queues[queue].chain
  if not chain.is_empty() { return @store.oldest_time(chain, proof_only(queue)) }
  if @lone.is_in(queue) { @lone.time } else { none }
}

inline fn Scheduler.waiting_tally(self, queue: Int) -> Tally {
  proved require 0 <= queue < @queues.size

  chain = @queues[queue].chain
  var waiting = Tally { messages: chain.messages, bytes: chain.bytes }
  if @lone.is_in(queue) { waiting.add(@lone.size) }
  waiting
}

inline fn Scheduler.free_count(self) -> Size { @store.unchained_count - blocks_for(@lone.size) }
