// Adds and removes the messages that wait in chains, and keeps the line and the tournament in step.
//
// A `proved require` here says `@queues.size` and not `@queue_count()`, as tether.stet explains.

part of tether

inline fn Scheduler.append(edit self, queue: u32, bytes: [u8]) {
  proved require queue < @queues.size
    and @lone.size == 0
    and 0 < bytes.size
    and blocks_in(bytes.size) <= @room()
  proved require @sent(queue).messages >= 1 and @sent(queue).bytes >= bytes.size
  proved require bytes.size <= @largest(queue)
  claim never panics
  claim terminates
  claim @keeps_turns_of(old self)
  claim @has_shape_of(old self) and @waiting(queue) == (old self).waiting(queue) + [bytes]
  claim @times(queue) == (old self).times(queue) + [@now]
  claim @room() == (old self).room() - blocks_in(bytes.size)
  claim @accepted(queue) == (old self).accepted(queue)
    and @dropped(queue) == (old self).dropped(queue)
  claim every other in 0..@queue_count() { other == queue or @is_unchanged(old self, other) }

  proof about_scheduler(self)
  if @queues[queue].chain.is_empty() { @turns.join(edit @queues, queue, u32(bytes.size)) }
  spec joined = @queues
  edit owner = @queues[queue]
  @store.save(edit owner.chain, bytes, @now, proof_only(queue))
  proof turns.only_seats_matter(@turns, joined, @queues)
  @longest.note_growth(queue, owner.length())
}

// Moves the oldest message of the queue that has the turn into the buffer, and returns its size.
inline fn Scheduler.send_chained(edit self, queue: u32, edit buffer: [u8]) -> Size {
  proved require @is_chosen(queue)

  edit sender = @queues[queue]
  size = sender.seat.cost
  if size > buffer.size { fail BufferTooSmall { needed: size } }

  @store.move_out(edit sender.chain, edit buffer[..size], proof_only(queue))
  spec uncharged = @queues
  if sender.chain.is_empty() {
    @turns.retire_first(edit @queues)
  } else {
    sender.seat.charge(@store.oldest_size(sender.chain, proof_only(queue)))
    proof turns.charging_is_sound(@turns, uncharged, @queues)
  }

  size
}

// Drops other queues' messages until an arrival of this size fits. Returns false if it gets to
// where the arrival's own queue would be the longest.
//
// It needs no vectors. `simd` keeps it from being inlined, since a copy of it inside enqueue would
// slow enqueue's common path.
simd fn Scheduler.make_room(edit self, queue: Int, size: Size) -> Bool {
  proved require 0 <= queue < @queues.size and @lone.size == 0 and size <= @store.capacity
  claim never panics
  claim terminates
  claim @has_shape_of(old self) and @lone.size == 0 and result == (blocks_in(size) <= @room())
  claim @is_unchanged(old self, queue) and @keeps_turns_of(old self)
  claim every other in 0..@queue_count() { @has_only_dropped(old self, other) }
  spec arriving_length = (old self).length(queue) + blocks_in(size)
  claim result or every other in 0..@queue_count() { @length(other) <= arriving_length }
  claim every other in 0..@queue_count() {
    if @has_lost(old self, other) { @was_longest(old self, other, arriving_length) }
  }

  claim @has_dropped_no_more_than(old self, blocks_in(size))

  spec before = self
  while not @store.has_room_for(size) {
    invariant @has_shape_of(before) and @lone.size == 0 and @is_unchanged(before, queue)
    invariant @keeps_turns_of(before)
    invariant every other in 0..@queue_count() { @has_only_dropped(before, other) }
    invariant every other in 0..@queue_count() {
      if @has_lost(before, other) { @was_longest(before, other, arriving_length) }
    }

    invariant @has_dropped_no_more_than(before, blocks_in(size))
    decreases blocks_in(size) - @room()

    victim = @longest.find(@queues)
    if @queues[queue].length() + blocks_for(size) >= @queues[victim].length() { return false }
    spec undropped = self
    prove every other in 0..@queue_count() { @length(other) <= @length(victim) }
    @drop_newest(victim)
    prove @has_lost(before, victim) and @length_at_loss(before, victim) == undropped.length(victim)
    prove every other in 0..@queue_count() { @length(other) <= undropped.length(other) }
    prove every other in 0..@queue_count() {
      if @has_lost(before, other) { @length_at_loss(before, other) >= undropped.length(victim) }
    }

    prove @was_last_to_lose(before, victim, blocks_in(size))
  }

  true
}

// The oldest message goes last, so a queue keeps its turn and its credit while it has any left.
fn Scheduler.drop_newest(edit self, queue: u32) {
  proved require queue < @queues.size and not @store.messages(queue).is_empty()
  spec waiting = (old self).waiting(queue)
  claim never panics
  claim terminates
  claim @has_shape_of(old self) and @lone.size == 0 and @room() > (old self).room()
  claim @room() == (old self).room() + blocks_in(waiting[waiting.size - 1].size)
  claim @keeps_turns_of(old self)
  claim @waiting(queue) == waiting[..waiting.size - 1] and @has_only_dropped(old self, queue)
  claim every other in 0..@queue_count() { other == queue or @is_unchanged(old self, other) }

  spec undropped = @queues
  edit victim = @queues[queue]
  @losses.add_drop(queue, @store.discard_newest(edit victim.chain, proof_only(queue)))
  proof turns.only_seats_matter(@turns, undropped, @queues)
  if victim.chain.is_empty() { @turns.leave(edit @queues, queue) }
}
