// What the long dive offers: 50 million readings, packets and pings, to 48 queues that share 4 MiB.
// The link keeps up for a million messages, carries half of the bytes for the next million, and so
// on. With age limits, three queues in four have one, and time is counted in offers.

import random
import tether { AgeLimit, Weight }

pub const message_count = 50_000_000
pub const spell_length = 1_000_000
pub const queue_count = 48
pub const block_count = 4 * 1024 * 1024 / tether.block_size
pub const largest = 32 * 1024

// These are drawn beforehand and used in rotation, so that drawing them isn't timed.
pub const offer_count = 1 << 16

pub data Offer { queue: u16, size: u16 }

fn draw_offer(edit rng: random.Rng) -> Offer {
  (queue, size) = match rng.below(100) {
    0..=89 => (rng.between(0, 35), rng.between(8, 64))
    90..=98 => (rng.between(36, 43), rng.between(200, 1500))
    else => (rng.between(44, 47), rng.between(4096, largest))
  }

  Offer { queue: u16(queue), size: u16(size) }
}

pub fn draw_offers() -> List<Offer> {
  var rng = random.new(1)
  List.filled_by(offer_count, _ => draw_offer(edit rng))
}

pub fn weight_of(queue: Size) -> Weight { 1 + queue % 8 }

pub fn weights() -> List<Weight> {
  List<Weight>.filled_by(queue_count, queue => weight_of(queue))
}

// The half bytes that the link carries for each byte of this message.
pub fn pace_at(number: Int) -> Int {
  if (number / spell_length) % 2 == 0 { 4 } else { 1 }
}

// The time is set once in this many offers.
pub const tick_length = 100

// Readings go stale soonest, then packets, and then pings.
pub fn age_limit_of(queue: Size) -> AgeLimit? {
  if queue % 4 == 3 { return none }
  match queue {
    0..=35 => 200
    36..=43 => 5000
    else => 20_000
  }
}
