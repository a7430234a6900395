// What an instrument can count on, whatever the others do.

import random
import tether { AgeLimit, BlockCount, Quantum, Scheduler, Weight }

// The least and the most that one queue has led another by, since both became busy.
data Leads { least: Int, most: Int }

// Four queues, each with its weight and the size of its largest message.
data Instruments { weights: List<Weight>, largest: List<Int>, quantum: Quantum }

fn Instruments.draw(edit rng: random.Rng) -> Instruments {
  Instruments {
    weights: List<Weight>.filled_by(4, _ => 1 + rng.below(8)),
    largest: List.filled_by(4, _ => 1 << rng.below(10)),
    quantum: 1 << rng.below(9),
  }
}

// A test that calls this runs with no age limits, and again with one for each queue.
fn Instruments.connect(self, block_count: BlockCount, edit rng: random.Rng) -> Scheduler {
  age_limits = List.filled_by(each(0, 4), _ => AgeLimit.of(1 << rng.below(8)))
  Scheduler.new(@weights, block_count, @quantum, age_limits: age_limits)
}

fn Instruments.draw_size(self, queue: Int, edit rng: random.Rng) -> Int {
  1 + rng.below(@largest[queue])
}

// How many more bytes a has sent than b, for each unit of weight. This and the bound are both
// multiplied by the two weights.
fn Instruments.lead(self, link: Scheduler, a: Int, b: Int) -> Int {
  link.stats(a).sent.bytes * @weights[b] - link.stats(b).sent.bytes * @weights[a]
}

// The most that a lead may move: quantum + largest / weight + largest / other weight.
fn Instruments.bound(self, a: Int, b: Int) -> Int {
  one_turn = @quantum * @weights[a] * @weights[b]
  one_message_each = @largest[a] * @weights[b] + @largest[b] * @weights[a]
  one_turn + one_message_each
}

// The bound holds over every stretch in which two queues both stay busy. Meanwhile queues fill,
// empty, and lose messages to a full store or to age.
test "busy queues get bytes in proportion to their weights" (seed: u32) {
  var rng = random.new(seed), buffer = [u8(0); 512], leads = Map<(Int, Int), Leads>()
  instruments = Instruments.draw(edit rng)
  var link = instruments.connect(64, edit rng)

  for now in 0..500 {
    if now % 5 == 0 {
      link.set_time(now)
    } else if rng.chance(0.65) {
      queue = rng.below(4)
      _ = link.enqueue(queue, buffer[..instruments.draw_size(queue, edit rng)])
    } else {
      _ = link.dequeue(edit buffer)
    }

    for a in 0..4 {
      for b in 0..a {
        if link.stats(a).waiting.messages == 0 or link.stats(b).waiting.messages == 0 {
          _ = leads.swap_remove((a, b))
          continue
        }

        lead = instruments.lead(link, a, b)
        edit seen = leads.get_or_insert((a, b), Leads { least: lead, most: lead })
        seen = Leads { least: min(seen.least, lead), most: max(seen.most, lead) }
        expect seen.most - seen.least <= instruments.bound(a, b)
      }
    }
  }
}

test "a flooding sonar gets its share and no more, and the thermometer loses nothing" {
  var link = Scheduler.new([3, 1], 200, quantum: 16), buffer = [u8(0); 4000]
  for _ in 0..3000 {
    _ = link.enqueue(0, buffer)
    while link.stats(1).waiting.messages < 10 { _ = link.enqueue(1, "4.02 C, 3810 m") }
    _ = link.dequeue(edit buffer)
  }

  (sonar, thermometer) = (link.stats(0), link.stats(1))
  expect sonar.dropped.messages > 2900 and thermometer.dropped.messages == 0
  expect (sonar.sent.bytes - 3 * thermometer.sent.bytes).abs() <= 3 * 16 + 4000 + 3 * 14
}

test "a queue can't get ahead by going idle and coming back" {
  var link = Scheduler.new([1, 1], 200, quantum: 100), buffer = [u8(0); 100]
  for _ in 0..50 { _ = link.enqueue(0, buffer) }
  for _ in 0..60 {
    if link.stats(1).waiting.messages == 0 { _ = link.enqueue(1, buffer) }
    _ = link.dequeue(edit buffer)
  }

  expect link.stats(0).sent.messages == 30 and link.stats(1).sent.messages == 30
}

// Queue 0 is topped up to `kept` messages before each is taken, beside a busy queue of weight 1.
fn sent_when_keeping(kept: Int, weight: Weight, total: Int) -> Int {
  var link = Scheduler.new([weight, 1], 1024), buffer = [u8(0); 64]
  for _ in 0..total {
    while link.stats(0).waiting.messages < kept { _ = link.enqueue(0, buffer) }
    while link.stats(1).waiting.messages < 5 { _ = link.enqueue(1, buffer) }
    _ = link.dequeue(edit buffer)
  }

  link.stats(0).sent.messages
}

test "a queue that's emptied by each message gets nothing for its weight" {
  expect sent_when_keeping(1, each(1, 3, 100), 1600) == 320
}

test "a queue that keeps two messages waiting gets its weight" {
  expect sent_when_keeping(2, 1, 1600) == 800
  expect sent_when_keeping(2, 3, 1600) == 1200
  expect sent_when_keeping(2, 100, 1616) == 1600
}

// The proved bound is only about queues that both stay busy. Here one does, and the rest keep going
// idle, by sending, by drops or by expiry. None of those may gain more on it than that same bound.
test "queues that come and go can't take a busy queue's share" (seed: u32) {
  var rng = random.new(seed), buffer = [u8(0); 512], least_leads = Map<Int, Int>()
  instruments = Instruments.draw(edit rng)
  block_count = rng.between(16, 40)
  var link = instruments.connect(block_count, edit rng)
  do_limits_change = each(false, true)

  for now in 0..600 {
    link.set_time(now)
    if do_limits_change and rng.chance(0.2) {
      link.set_age_limit(rng.below(4), if rng.chance(0.8) { 1 << rng.below(8) } else { none })
    }

    if link.stats(0).waiting.messages == 0 { least_leads.clear() }
    for queue in 0..4 {
      if link.stats(queue).waiting.messages < (if queue == 0 { 2 } else { 1 }) and rng.chance(0.9) {
        _ = link.enqueue(queue, buffer[..instruments.draw_size(queue, edit rng)])
      }

      if link.stats(0).waiting.messages == 0 { least_leads.clear() }
    }

    _ = link.dequeue(edit buffer)
    if link.stats(0).waiting.messages == 0 {
      least_leads.clear()
      continue
    }

    for other in 1..4 {
      lead = instruments.lead(link, other, 0)
      edit least = least_leads.get_or_insert(other, lead)
      least = min(least, lead)
      expect lead - least <= instruments.bound(other, 0)
    }
  }
}

// Each instrument has its own sizes, from a byte to several blocks. Whichever message is lost, its
// queue was over its share with that message and those ahead of it.
test "a queue that's within an equal share of the store loses nothing" (seed: u32) {
  var rng = random.new(seed), buffer = [u8(0); 512]
  (queue_count, block_count) = (rng.between(1, 6), rng.between(8, 60))
  size_limits = List.filled_by(queue_count, _ => 1 << rng.below(10))
  var link = Scheduler.new(List<Weight>.filled_by(queue_count, _ => 1 + rng.below(8)), block_count)
  var blocks_held = List.filled(queue_count, List<Int>())

  for _ in 0..300 {
    if rng.chance(0.2) {
      if link.dequeue(edit buffer) is some(sent) { _ = blocks_held[sent.queue].remove(0) }
      continue
    }

    sender = rng.below(queue_count)
    size = 1 + rng.below(size_limits[sender])
    _ = link.enqueue(sender, buffer[..size])
    blocks_held[sender].push(size.ceil_div(64))
    for queue in 0..queue_count {
      while blocks_held[queue].size > link.stats(queue).waiting.messages {
        expect blocks_held[queue].sum() > block_count / queue_count
        _ = blocks_held[queue].pop()
      }
    }
  }
}
