// Shares one thin link among weighted queues, whose messages all live in one fixed store.
//
// Queues with something waiting take turns, by deficit round-robin. When the store is full, the
// queue holding the most bytes loses its newest messages. Only Scheduler.new allocates.

pub module

import ./longest { Longest }
import ./queues { Queue }
import ./stats
import ./store { Store }
import ./turns { Turns }

// A message takes up whole blocks of this many bytes.
pub const block_size = store.block_size

// From 1 to 2^26 - 1 blocks, which is just under 4 GiB.
pub type BlockCount = store.BlockCount

// Each of these is from 1 to 2^30. A queue earns its weight times the quantum, in bytes, each turn.
pub type Weight = turns.Weight
pub type Quantum = turns.Quantum

// A queue's accepted, sent, waiting and dropped messages, each as a Tally of messages and bytes.
pub type Stats = stats.Stats
pub type Tally = stats.Tally

// What became of an accepted message as it arrived. One that's queued may still be dropped later.
pub type Arrival = queued | dropped

// Why a message wasn't accepted. An empty one would hold a block and the link without paying for
// either, and one that's larger than the whole store could never be sent.
pub type Refused = unknown_queue(Int) | empty | larger_than_store(Size)

Refused is Shown {
  fn text(self) -> Text {
    match self {
      :unknown_queue(queue) => "there's no queue {queue}"
      :empty => "a message can't be empty"
      :larger_than_store(size) => "a message of {size} bytes is larger than the whole store"
    }
  }
}

// The message that's now in the first `size` bytes of the caller's buffer.
pub data Sent { queue: Int, size: Size }

pub data BufferTooSmall { needed: Size }

BufferTooSmall is Shown {
  fn text(self) -> Text { "the next message needs a buffer of {@needed} bytes" }
}

// A message that's alone in the store goes next whatever its queue's credit, so that queue stays
// out of the line until another message arrives. A dequeue that failed has given it the turn.
type Lone { queue: u32 = 0, has_turn: Bool = false }

// It's unique so that the whole store can't be copied by accident.
pub unique type Scheduler {
  store: Store,
  queues: List<Queue>,
  // For each queue. Few messages need this, so it stays out of the queue's record.
  dropped: List<Tally>,
  turns: Turns,
  longest: Longest,
  // This means nothing unless the store has a lone message.
  lone: Lone = Lone {},
}
  claim @dropped.size == @queues.size
  claim @store.lone_size == 0 or @lone.queue < @queues.size

// Makes a queue for each weight, numbered from 0, and a store that they all share. A smaller
// quantum mixes the queues more finely, and a larger one sends longer bursts from each.
pub fn Scheduler.new(
  weights: [Weight],
  block_count: BlockCount,
  quantum: Quantum = 256,
) -> Scheduler {
  require weights.size <= 1 << 32  // A queue's number is kept in 32 bits.

  queues = weights.map(weight => Queue.new(weight, quantum))
  turns = Turns.new(proof_only(queues))
  Scheduler {
    store: Store.new(block_count, weights.size),
    queues,
    dropped: List.filled(weights.size, Tally {}),
    turns,
    longest: Longest.new(weights.size),
  }
}

// Copies a message to the back of a queue. Until the store has room for it, the queue holding the
// most bytes drops its newest message. This one counts as its queue's newest, so it may be dropped.
pub fn Scheduler.enqueue(edit self, queue: Int, message: [u8]) -> Arrival fails Refused {
  claim never allocates
  claim never frees
  claim succeeds == (0 <= queue < old @queues.size and 0 < message.size <= old @store.capacity)
  claim if fails { identical(self, old self) }
  claim if succeeds {
    (before, after) = ((old self).stats(queue).accepted, @stats(queue).accepted)
    after.messages == before.messages + 1 and after.bytes == before.bytes + message.size
  }

  if not 0 <= queue < @queues.size { fail :unknown_queue(queue) }
  if message.is_empty() { fail :empty }
  if message.size > @store.capacity { fail :larger_than_store(message.size) }

  @queues[queue].accepted.add(message.size)
  if @turns.is_empty() {
    if @store.lone_size == 0 {
      @store.save_lone(message)
      @lone = Lone { queue: u32(queue) }
      return :queued
    }

    @line_up_lone()
  }

  if not @store.has_room_for(message.size) and not @make_room(queue, message.size) {
    @dropped[queue].add(message.size)
    return :dropped
  }

  @append(u32(queue), message)
  :queued
}

// Moves the message that should go next into the buffer, and counts it as sent. Returns none if
// nothing is waiting. If the buffer is too small, the message stays where it is, with the turn.
pub fn Scheduler.dequeue(edit self, edit buffer: [u8]) -> Sent? fails BufferTooSmall {
  claim never allocates
  claim never frees
  claim if fails {
    identical(@store, old @store)
      and identical(@dropped, old @dropped)
      and @lone.queue == old @lone.queue
      and @queues.size == old @queues.size
      and every queue in 0..@queues.size {
        (before, after) = ((old @queues)[queue], @queues[queue])
        identical(after.chain, before.chain) and after.accepted == before.accepted
      }
  }

  claim if succeeds and result is some(sent) {
    (before, after) = ((old self).stats(sent.queue).sent, @stats(sent.queue).sent)
    after.messages == before.messages + 1 and after.bytes == before.bytes + sent.size
  }

  queue = @turns.choose(edit @queues) else return @send_lone(edit buffer)
  edit sender = @queues[queue]
  size = sender.seat.cost
  if size > buffer.size { fail BufferTooSmall { needed: size } }

  @store.move_out(edit sender.chain, edit buffer[..size], proof_only(queue))
  if sender.chain.is_empty() {
    @turns.retire_first(edit @queues)
  } else {
    sender.seat.charge(@store.oldest_size(sender.chain, proof_only(queue)))
  }

  Sent { queue, size }
}

pub fn Scheduler.queue_count(self) -> Size { @queues.size }

pub fn Scheduler.free_blocks(self) -> Size { @store.free_count() }

pub fn Scheduler.stats(self, queue: Int) -> Stats {
  require 0 <= queue < @queue_count()

  chain = @queues[queue].chain
  var waiting = Tally { messages: chain.messages, bytes: chain.bytes }
  if @store.lone_size > 0 and @lone.queue == queue { waiting.add(@store.lone_size) }
  Stats.new(@queues[queue].accepted, waiting, @dropped[queue])
}

inline fn Scheduler.send_lone(edit self, edit buffer: [u8]) -> Sent? {
  size = @store.lone_size
  if size == 0 { return none }
  if size > buffer.size {
    @lone.has_turn = true
    fail BufferTooSmall { needed: size }
  }

  @store.move_out_lone(edit buffer[..size])
  Sent { queue: @lone.queue, size }
}

// Leaves things as if the lone message had been appended like any other.
//
// This and make_room are `simd` only so that they aren't inlined, which slows the common path.
simd fn Scheduler.line_up_lone(edit self) {
  (queue, size) = (@lone.queue, @store.lone_size)
  @queues[queue].chain = @store.chain_lone(proof_only(queue))
  @longest.note_growth(queue, size)
  @turns.join(edit @queues, queue, size)
  if @lone.has_turn { _ = @turns.choose(edit @queues) }
}

inline fn Scheduler.append(edit self, queue: u32, bytes: [u8]) {
  if @queues[queue].chain.is_empty() { @turns.join(edit @queues, queue, u32(bytes.size)) }
  edit owner = @queues[queue]
  @store.save(edit owner.chain, bytes, proof_only(queue))
  @longest.note_growth(queue, owner.length())
}

// Drops other queues' messages until an arrival of this size fits. Returns false if it gets to
// where the arrival's own queue would be the longest.
simd fn Scheduler.make_room(edit self, queue: Int, size: Size) -> Bool {
  while not @store.has_room_for(size) {
    victim = @longest.find(other => @queues[other].length())
    if @queues[queue].length() + size >= @queues[victim].length() { return false }
    @drop_newest(victim)
  }

  true
}

// The oldest message goes last, so a queue keeps its turn and its credit while it has any left.
fn Scheduler.drop_newest(edit self, queue: u32) {
  edit victim = @queues[queue]
  @dropped[queue].add(@store.discard_newest(edit victim.chain, proof_only(queue)))
  if victim.chain.is_empty() { @turns.leave(edit @queues, queue) }
}
