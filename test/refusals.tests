// What each call refuses, and which of a caller's mistakes panic.

import sim
import tasks
import tether {
  AgeLimit, BufferTooSmall, LimitRefused, Refused, Scheduler, Sent, SizeLimit, Tally, TimeWentBack,
  Weight,
}
import ./helpers { drain, sample }

test "a refused message isn't counted, and costs nobody anything" {
  var link = Scheduler.new([1], 2)
  _ = link.enqueue(0, "kept")
  expect link.enqueue(1, "x") fails :unknown_queue(1)
  expect link.enqueue(-1, "x") fails :unknown_queue(-1)
  expect link.enqueue(0, "") fails :empty
  expect link.enqueue(0, sample(0, 129)) fails :larger_than_store(129)
  expect link.stats(0).accepted == Tally { messages: 1, bytes: 4 }
  expect drain(edit link) == ["0:kept"]
}

test "a message that's over the limit is refused, and one of exactly the limit is sent" {
  var link = Scheduler.new([1, 1], 64, size_limit: 1000), buffer = [u8(0); 1000]
  expect link.enqueue(0, sample(0, 1001)) fails :larger_than_limit(1001, 1000)
  expect link.enqueue(0, sample(1, 1000)) == :queued
  expect link.enqueue(1, "4.02 C") == :queued
  expect link.dequeue(edit buffer) == Sent { queue: 1, size: 6 }
  expect link.dequeue(edit buffer) == Sent { queue: 0, size: 1000 }
  expect link.dequeue(edit buffer) is none
  expect link.stats(0).accepted == Tally { messages: 1, bytes: 1000 }
  expect link.stats(0).dropped == Tally {}
}

test "a limit may exceed the store, and a buffer that's too small still fails" {
  var link = Scheduler.new([1], 2, size_limit: each(1000, 1 << 32, Int.max_value()))
  var buffer = [u8(0); 128]
  expect link.enqueue(0, sample(0, 129)) fails :larger_than_store(129)
  expect link.enqueue(0, sample(0, 128)) == :queued
  expect link.dequeue(edit buffer[..127]) fails BufferTooSmall { needed: 128 }
  expect link.dequeue(edit buffer) == Sent { queue: 0, size: 128 }
}

expect SizeLimit.of(0) is none and SizeLimit.of(1) == 1

expect AgeLimit.of(0) is none and AgeLimit.of(1) == 1

test "the time starts at 0, and may stay the same but can't go back" {
  var link = Scheduler.new([1], 8)
  expect link.set_time(-1) fails TimeWentBack { from: 0, to: -1 }
  for now in [0, 7, 7] { link.set_time(now) }
  expect link.set_time(5) fails TimeWentBack { from: 7, to: 5 }
  expect link.set_time(6) fails TimeWentBack { from: 7, to: 6 }

  link.set_time(Int.max_value())
  expect link.set_time(Int.min_value()) fails TimeWentBack { .. }
}

test "a refused limit changes nothing, and nor does the one that a queue has" {
  var link = Scheduler.new([1, 1], 8, age_limits: [10, 10])
  expect link.enqueue(0, sample(5, 5)) == :queued
  link.set_time(10)
  expect link.set_age_limit(2, 1) fails :unknown_queue(2)
  expect link.set_age_limit(-1, 1) fails :unknown_queue(-1)
  expect link.set_age_limit(2, 0) fails :unknown_queue(2)
  expect link.set_age_limit(0, 0) fails :under_one(0)
  expect link.set_age_limit(0, Int.min_value()) fails :under_one(_)
  link.set_age_limit(0, 10)
  expect link.stats(0).waiting == Tally { messages: 1, bytes: 5 }

  link.set_time(11)
  expect link.expired(0) == Tally { messages: 1, bytes: 5 }
}

test "each failure says what was wrong" {
  expect "{Refused.unknown_queue(7)}" == "there's no queue 7"
  expect "{Refused.empty}" == "a message can't be empty"
  expect "{Refused.larger_than_store(99)}" == "a message of 99 bytes is larger than the whole store"
  over_limit = Refused.larger_than_limit(1001, 1000)
  expect "{over_limit}" == "a message of 1001 bytes is larger than the limit of 1000"
  expect "{Refused.count_is_full}" == "the queue has accepted too many bytes to count this message"
  too_small = BufferTooSmall { needed: 5 }
  expect "{too_small}" == "the next message needs a buffer of 5 bytes"
  went_back = TimeWentBack { from: 7, to: 5 }
  expect "{went_back}" == "the time can't go back from 7 to 5"
  expect "{LimitRefused.unknown_queue(2)}" == "there's no queue 2"
  expect "{LimitRefused.unknown_queue(-1)}" == "there's no queue -1"
  expect "{LimitRefused.under_one(0)}" == "an age limit has to be 1 or more, and 0 isn't"
}

fn is_stopped(create: concurrent fn() -> Int) -> Bool {
  _ = tasks.isolated(() => create()) catch _ { return true }
  false
}

test "a limit under 1, or one for a queue that doesn't exist, panics as a bad weight does" {
  sim.allow_panics(3)
  number = each(-1, 0, 1)
  expect is_stopped(() => Scheduler.new([number], 8).queue_count()) == (number < 1)
  expect is_stopped(() => Scheduler.new([1], 8, age_limits: [number]).queue_count()) == (number < 1)
  weights = List<Weight>.filled(number + 1, 1)
  expect is_stopped(() => Scheduler.new(weights, 8, age_limits: [none, 5]).queue_count())
    == (weights.size < 2)
}

test "asking about a queue that doesn't exist panics" {
  sim.allow_panics(2)
  (link, queue) = (Scheduler.new([1, 1], 8), each(-1..=2))
  is_unknown = queue == -1 or queue == 2
  expect is_stopped(() => link.stats(queue).sent.messages) == is_unknown
  expect is_stopped(() => link.expired(queue).messages) == is_unknown
}

fn can_make(
  weight: Int = 1,
  block_count: Int = 8,
  quantum: Int = 256,
  size_limit: Int = 1,
) -> Bool {
  not is_stopped(() => Scheduler.new([weight], block_count, quantum, size_limit).queue_count())
}

test "making a scheduler with a number that's out of range panics" {
  sim.allow_panics(6)
  expect can_make() and can_make(weight: 1 << 30, block_count: 1, quantum: 1 << 30)
  expect not can_make(block_count: 0) and not can_make(block_count: 1 << 26)
  expect not can_make(quantum: 0) and not can_make(quantum: (1 << 30) + 1)
  expect not can_make(weight: (1 << 30) + 1) and not can_make(size_limit: 0)
}
