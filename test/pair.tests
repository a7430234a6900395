// Makes each call on both the real scheduler and the model, and expects the same answer.

import tether {
  AgeLimit, BlockCount, PageShift, Quantum, Scheduler, SizeLimit, Tally, TimeWentBack, Weight,
}
import ./helpers { sample }
import ./model { Message, Model }

// The real scheduler and the model side by side, with counts of what went in and came out.
pub type Pair {
  pub readonly link: Scheduler,
  pub readonly model: Model,
  offered: List<Tally>,
  received: List<Tally>,
  serial: Int = 0,
}

pub fn Pair.new(
  weights: [Weight],
  blocks: BlockCount,
  quantum: Quantum,
  size_limit: SizeLimit? = none,
  age_limits: [AgeLimit?] = [],
) -> Pair {
  ages = age_limits.map(limit => limit.map(age => Int(age)))
  Pair {
    link: Scheduler.new(weights, blocks, quantum, size_limit, age_limits),
    model: Model.new(weights.map(weight => Int(weight)), blocks, quantum, size_limit, ages),
    offered: weights.map(_ => Tally {}),
    received: weights.map(_ => Tally {}),
  }
}

// A small store would have pages of one block, so this lets a test choose their size.
pub fn Pair.paged(
  weights: [Weight],
  blocks: BlockCount,
  quantum: Quantum,
  shift: PageShift,
  age_limits: [AgeLimit?] = [],
) -> Pair {
  var pair = Pair.new(weights, blocks, quantum, age_limits: age_limits)
  tether.use_pages(edit pair.link, blocks, shift)
  pair
}

pub fn Pair.enqueue(edit self, queue: Int, size: Int) {
  @serial += 1
  message = sample(@serial, size)
  if @model.is_over_limit(message) {
    expect @link.enqueue(queue, message) fails :larger_than_limit(_, _)
    return
  }

  @offered[queue].messages += 1
  @offered[queue].bytes += size
  expect (@link.enqueue(queue, message) == :queued) == @model.enqueue(queue, message)
}

// Offers a buffer of this size, and checks that nothing but the message is written to it.
pub fn Pair.dequeue(edit self, room: Int, is_dated: Bool = false) {
  var buffer = List.filled(room, u8(255))
  needed = @model.choose().map(queue => @model.waiting[queue][0].bytes.size) else 0
  if needed > room {
    reported = {
      if is_dated { _ = @link.dequeue_dated(edit buffer) } else { _ = @link.dequeue(edit buffer) }
      0
    } catch e {
      e.needed
    }

    expect reported == needed
    expect buffer == List.filled(room, u8(255))
    return
  }

  expected = @model.dequeue()
  if is_dated {
    sent = @link.dequeue_dated(edit buffer)
    expect sent.map(it => (it.queue, copy buffer[..it.size], it.age)) == expected
  } else {
    sent = @link.dequeue(edit buffer)
    expect sent.map(it => (it.queue, copy buffer[..it.size])) == expected.map(it => (it.0, it.1))
  }

  expect buffer[needed..] == List.filled(room - needed, u8(255))
  if expected is some((queue, bytes, _)) {
    @received[queue].messages += 1
    @received[queue].bytes += bytes.size
  }
}

pub fn Pair.drain(edit self, room: Int) {
  while @model.choose() is not none { @dequeue(room) }
}

pub fn Pair.set_time(edit self, now: Int) {
  if @model.set_time(now) {
    @link.set_time(now)
  } else {
    expect @link.set_time(now) fails TimeWentBack { .. }
  }
}

pub fn Pair.set_age_limit(edit self, queue: Int, limit: Int?) {
  is_changed = {
    @link.set_age_limit(queue, limit)
    true
  } catch _ {
    false
  }

  expect is_changed == @model.set_age_limit(queue, limit)
}

fn tally_of(messages: [Message]) -> Tally {
  Tally { messages: messages.size, bytes: messages.sum(message => message.bytes.size) }
}

// Checks the counts against the model, and that each block is free or in one waiting message.
pub fn Pair.audit(self) {
  for number in 0..@link.queue_count() {
    counts = @link.stats(number)
    expect counts.accepted == @offered[number]
    expect counts.sent == @received[number]
    expect counts.waiting == tally_of(@model.waiting[number])
    expect counts.dropped == tally_of(@model.dropped[number])
    expect @link.expired(number) == tally_of(@model.expired[number])
  }

  expect @link.free_blocks() == @model.free_blocks()
  expect tether.owns_each_block_once(@link)
}
