// The scheduler's tests that have to reach inside it. The rest are in test/.

import ./test/helpers { drain, sample }
import ./pages

// Stands in for the billions of dropped arrivals that slow/counts.stet really offers.
fn Scheduler.count_as_dropped(edit self, queue: Int, bytes: Size, times: Int) {
  for _ in 0..times {
    @queues[queue].accepted.add(bytes)
    @losses.add_drop(queue, bytes)
  }
}

test "a queue that can't count any more bytes refuses them, and the link carries on" {
  var link = Scheduler.new([1, 1], 4)
  link.count_as_dropped(0, (1 << 56) - 1, 128)
  expect link.stats(0).accepted.bytes == Int.max_value() - 127

  expect link.enqueue(1, "4C") == :queued
  expect link.enqueue(0, sample(0, 128)) fails :count_is_full
  expect link.enqueue(0, "a".repeat(127)) == :queued
  expect link.enqueue(0, "x") fails :count_is_full
  expect link.stats(0).accepted == Tally { messages: 129, bytes: Int.max_value() }

  expect link.enqueue(1, "5C") == :queued
  expect drain(edit link) == ["1:4C", "1:5C", "0:" + "a".repeat(127)]
}

test "a refusal gives the first reason that applies" {
  var link = Scheduler.new([1], 2, size_limit: 100)
  expect link.enqueue(1, sample(0, 101)) fails :unknown_queue(1)
  expect link.enqueue(0, "") fails :empty
  expect link.enqueue(0, sample(0, 129)) fails :larger_than_store(129)
  expect link.enqueue(0, sample(0, 128)) fails :larger_than_limit(128, 100)
  counts = link.stats(0)
  expect [counts.accepted, counts.sent, counts.waiting, counts.dropped].all(it => it == Tally {})
  expect link.free_blocks() == 2

  link.count_as_dropped(0, (1 << 56) - 1, 128)
  expect link.enqueue(0, "x") == :queued
  link.count_as_dropped(0, 100, 1)
  expect link.enqueue(0, sample(0, 101)) fails :larger_than_limit(101, 100)
  expect link.enqueue(0, sample(0, 100)) fails :count_is_full
}

test "with no age limits, setting the time has no queue to visit" {
  link = Scheduler.new([1, 1], 8, age_limits: List<AgeLimit?>.filled(each(0..=2), none))
  expect link.limited_count == 0
  expect link.expired(1) == Tally {}
}

test "once the last age limit is taken away, setting the time has no queue to visit" {
  var link = Scheduler.new([1, 1], 8, age_limits: [5])
  for queue in 0..2 { link.set_age_limit(queue, 7) }
  expect link.limited_count == 2
  for queue in [0, 0, 1] { link.set_age_limit(queue, none) }
  expect link.limited_count == 0
}

test "a program that never sets the time doesn't touch the memory for times" {
  var link = Scheduler.new([1, 1], 8)
  for queue in [0, 1, 0] { _ = link.enqueue(queue, "4C") }
  expect not store.has_written_times(link.store)

  link.set_time(1)
  _ = link.enqueue(1, "5C")
  expect store.has_written_times(link.store)
}

// These let test/pair.tests and test/generated.tests reach the store.
pub type PageShift = pages.PageShift

pub fn use_pages(edit link: Scheduler, block_count: BlockCount, shift: PageShift) {
  link.store = Store.with_pages(block_count, link.queue_count(), shift, has_limits: false)
}

pub fn blocks_per_page(link: Scheduler) -> Int { link.store.pages.blocks_each() }

pub fn owns_each_block_once(link: Scheduler) -> Bool {
  store.owns_each_block_once(link.store, link.queues.map(queue => queue.chain), link.lone.size)
}
