// Compares the scheduler with the model on generated calls.

import random
import tether { AgeLimit, PageShift, Weight }
import ./pair { Pair }

type Small = Int where 1 <= it <= 8
type Step = enqueue(u8, u8) | dequeue | dequeue_into(u8)

// Any of those steps, dated or not, or one that has to do with age.
type TimedStep = plain(Step) | dated(Step) | wait(Small) | set_age_limit(u8, Small?)

fn Pair.play(edit self, step: Step, is_dated: Bool = false) {
  match step {
    :enqueue(queue, size) => @enqueue(queue % 3, Int(size) + 1)
    :dequeue => @dequeue(512, is_dated)
    :dequeue_into(room) => @dequeue(room, is_dated)
  }
}

test "it agrees with the model" (
  weights: [Small; 3],
  quantum: u8,
  spare: Small,
  shift: PageShift,
  steps: [Step],
) {
  var pair = Pair.paged([weights[0], weights[1], weights[2]], 3 + spare, Int(quantum) + 1, shift)
  for step in steps {
    pair.play(step)
    pair.audit()
  }
}

test "with a limit, it agrees with the model and a buffer of that size is enough" (seed: u32) {
  var rng = random.new(seed)
  limit = 1 + rng.below(1 << rng.below(9))
  var pair = Pair.new([1, 2, 3], rng.between(8, 20), 1 << rng.below(10), limit)
  for _ in 0..200 {
    if rng.chance(0.75) {
      pair.enqueue(
        rng.below(3),
        if rng.chance(0.3) { limit + rng.below(2) } else { 1 + rng.below(2 * limit) },
      )
    } else {
      expect pair.model.waiting.all(
        messages => messages.all(message => message.bytes.size <= limit)
      )
      pair.dequeue(limit)
    }
  }

  pair.audit()
}

// Generated lists are short, so this one runs for longer, through spells of overload and of quiet.
test "it agrees with the model over a long run" (seed: u32, shift: PageShift) {
  var rng = random.new(seed)
  weights = List<Weight>.filled_by(1 + rng.below(13), _ => 1 + rng.below(5))
  var pair = Pair.paged(weights, 8 + rng.below(40), 1 << rng.below(10), shift)
  for spell in 0..6 {
    for _ in 0..100 {
      if rng.chance(if spell % 2 == 0 { 0.8 } else { 0.3 }) {
        pair.enqueue(rng.below(weights.size), 1 + rng.below(1 << rng.below(10)))
      } else {
        pair.dequeue(if rng.chance(0.9) { 512 } else { rng.below(64) })
      }
    }

    pair.audit()
  }
}

// Mostly readings, with packets, pings and a few messages of over 64 KiB. Each spell has its own
// pace, so the store is by turns empty, holding a message or two, and overflowing.
test "it agrees with the model on a dive with large messages" (seed: u32, shift: PageShift) {
  set_time_limit(120s)
  var rng = random.new(seed)
  weights = List<Weight>.filled_by(1 + rng.below(6), _ => 1 + rng.below(8))
  var pair = Pair.paged(weights, 1100 + rng.below(2000), 256, shift)
  for offer_chance in [0.3, 0.9, 0.5, 0.1, 0.45] {
    for _ in 0..40 {
      if rng.chance(offer_chance) {
        largest = [64, 64, 64, 1500, 1500, 9000, 70_000][rng.below(7)]
        pair.enqueue(rng.below(weights.size), rng.between(largest / 8, largest))
      } else {
        pair.dequeue(if rng.chance(0.9) { 70_000 } else { rng.below(1500) })
      }
    }

    pair.audit()
  }
}

// Overfills the store twice, with messages of up to a queue's share of it, and drains it after
// each.
fn Pair.flood_and_drain(edit self, edit rng: random.Rng) {
  queue_count = @link.queue_count()
  largest = 64 * @model.block_count / queue_count
  for _ in 0..2 {
    for _ in 0..8 * queue_count + 40 {
      if rng.chance(0.85) {
        @enqueue(rng.below(queue_count), 1 + rng.below(if rng.chance(0.3) { 64 } else { largest }))
      } else {
        @dequeue(if rng.chance(0.9) { largest } else { rng.below(64) })
      }
    }

    @audit()
    @drain(largest)
    @audit()
  }

  expect @model.dropped.any(lost => not lost.is_empty())
}

test "with the store that it makes for itself, it agrees with the model on every size of page" {
  set_time_limit(120s)
  (queue_count, shift) = (each(1, 3, 14), each(0..=6))

  // This is the smallest store that gets such pages, so it has the fewest blocks to spare.
  block_count = queue_count * max(16 * ((1 << shift) - 1), 2)
  var rng = random.new(u32(block_count))
  var pair = Pair.new(List<Weight>.filled_by(queue_count, _ => 1 + rng.below(8)), block_count, 256)
  expect tether.blocks_per_page(pair.link) == 1 << shift
  pair.flood_and_drain(edit rng)
}

test "it agrees with the model on dozens or hundreds of queues" (seed: u32) {
  set_time_limit(120s)
  var rng = random.new(seed)
  queue_count = if rng.chance(0.8) { rng.between(14, 70) } else { rng.between(250, 300) }
  weights = List<Weight>.filled_by(queue_count, _ => 1 + rng.below(8))
  var pair = Pair.new(weights, queue_count * rng.between(1, 50), 1 << rng.below(10))
  pair.flood_and_drain(edit rng)
}

test "with age limits, it agrees with the model" (
  age_limits: [Small?; 3],
  quantum: u8,
  spare: Small,
  shift: PageShift,
  steps: [TimedStep],
) {
  limits = List<AgeLimit?>.filled_by(3, queue => AgeLimit.of(try age_limits[queue]))
  var pair = Pair.paged([1, 2, 3], 3 + spare, Int(quantum) + 1, shift, limits)
  for step in steps {
    match step {
      :plain(call) => pair.play(call)
      :dated(call) => pair.play(call, is_dated: true)
      :wait(time) => pair.set_time(pair.model.now + time)
      :set_age_limit(queue, limit) => pair.set_age_limit(queue % 3, limit)
    }

    pair.audit()
  }
}

// Most queues get a limit, and the list may stop short of the last ones.
fn draw_age_limits(edit rng: random.Rng, queue_count: Size) -> List<AgeLimit?> {
  List<AgeLimit?>.filled_by(queue_count - rng.below(2), _ => {
    if rng.chance(0.8) { AgeLimit.of(1 + rng.below(1 << rng.below(8))) } else { none }
  })
}

// The link by turns keeps up, falls behind and is down. The clock mostly creeps, but may also
// stand still, go back or jump. A test that calls this runs with fixed age limits, and again with
// ones that keep changing, some of them to a bad number or for an unknown queue.
fn Pair.dive_by_the_clock(edit self, edit rng: random.Rng, size_limits: [Int]) {
  do_limits_change = each(false, true)
  for offer_chance in [0.3, 0.8, 1.0, 0.5] {
    for _ in 0..80 {
      if do_limits_change and rng.chance(0.1) {
        limit = if rng.chance(0.8) { rng.between(-1, 1 << rng.below(8)) } else { none }
        @set_age_limit(rng.between(-1, @link.queue_count()), limit)
        @audit()
      }

      largest = size_limits[rng.below(size_limits.size)]
      if rng.chance(0.25) {
        @set_time(@model.now + rng.between(-1, if rng.chance(0.05) { 60 } else { 3 }))
      } else if rng.chance(offer_chance) {
        @enqueue(rng.below(@link.queue_count()), rng.between(largest / 8, largest))
      } else {
        room = if rng.chance(0.8) { size_limits[size_limits.size - 1] } else { rng.below(largest) }
        @dequeue(room, is_dated: rng.chance(0.8))
      }
    }

    @audit()
  }

  @set_time(Int.max_value())
  @audit()
}

test "with age limits, it agrees with the model over a long run" (seed: u32, shift: PageShift) {
  set_time_limit(120s)
  var rng = random.new(seed)
  weights = List<Weight>.filled_by(1 + rng.below(1 << rng.between(1, 6)), _ => 1 + rng.below(5))
  age_limits = draw_age_limits(edit rng, weights.size)
  var pair = Pair.paged(weights, 8 + rng.below(80), 1 << rng.below(10), shift, age_limits)
  pair.set_time([0, (1 << 32) - 50, Int.max_value() - 20_000][rng.below(3)])
  pair.dive_by_the_clock(edit rng, [8, 64, 64, 200, 512])
}

test "made with no age limits, it agrees with the model once it's given some" (seed: u32) {
  set_time_limit(120s)
  var rng = random.new(seed)
  weights = List<Weight>.filled_by(1 + rng.below(6), _ => 1 + rng.below(5))
  var pair = Pair.new(weights, 8 + rng.below(200), 1 << rng.below(10))
  for _ in 0..rng.below(20) { pair.enqueue(rng.below(weights.size), 1 + rng.below(512)) }
  pair.dive_by_the_clock(edit rng, [8, 64, 64, 200, 512])
}

test "with age limits, it agrees with the model on large messages" (seed: u32, shift: PageShift) {
  set_time_limit(120s)
  var rng = random.new(seed)
  weights = List<Weight>.filled_by(1 + rng.below(6), _ => 1 + rng.below(8))
  age_limits = draw_age_limits(edit rng, weights.size)
  var pair = Pair.paged(weights, 1100 + rng.below(2000), 256, shift, age_limits)
  pair.dive_by_the_clock(edit rng, [64, 64, 64, 1500, 1500, 9000, 70_000])
}
