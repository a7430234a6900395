// Times a long dive: 50 million readings, packets and pings, offered to 48 queues that share 4 MiB.
// The link keeps up for a million messages, carries half of the bytes for the next million, and so
// on. Standard output depends only on the scheduler's answers, so two builds can be compared by it.

import random
import tether { Scheduler, Weight }

pub const message_count = 50_000_000
pub const spell_length = 1_000_000
pub const queue_count = 48
pub const block_count = 4 * 1024 * 1024 / tether.block_size
pub const largest = 32 * 1024

// These are drawn beforehand and used in rotation, so that drawing them isn't timed.
pub const offer_count = 1 << 16

pub data Offer { queue: u16, size: u16 }

pub data Broken { problem: Text }

fn draw_offer(edit rng: random.Rng) -> Offer {
  (queue, size) = match rng.below(100) {
    0..=89 => (rng.between(0, 35), rng.between(8, 64))
    90..=98 => (rng.between(36, 43), rng.between(200, 1500))
    else => (rng.between(44, 47), rng.between(4096, largest))
  }

  Offer { queue: u16(queue), size: u16(size) }
}

pub fn draw_offers() -> List<Offer> {
  var rng = random.new(1)
  List.filled_by(offer_count, _ => draw_offer(edit rng))
}

pub fn weight_of(queue: Size) -> Weight { 1 + queue % 8 }

// The half bytes that the link carries for each byte of this message.
pub fn pace_at(number: Int) -> Int {
  if (number / spell_length) % 2 == 0 { 4 } else { 1 }
}

// Returns a digest of what the ship received, in order. Each message begins with its own number.
fn dive(edit link: Scheduler, offers: [Offer]) -> u64 {
  var message = List.filled_by(largest, at => u8(at % 251)), buffer = List.filled(largest, u8(0))
  var digest: u64 = 0

  // What the link can carry before the next offer, in half bytes. It can't save up while it's idle.
  var allowance = 0
  for first in 0..message_count by spell_length {
    pace = pace_at(first)
    for number in first..first + spell_length {
      offer = offers[number % offer_count]
      message.store_le64(0, u64(number))
      _ = link.enqueue(offer.queue, message[..offer.size])

      allowance += pace * Int(offer.size)
      while allowance > 0 {
        sent = link.dequeue(edit buffer) else {
          allowance = 0
          break
        }

        allowance -= 2 * sent.size
        digest = digest *% 31 +% buffer.load_le64(0) +% u64(sent.queue + sent.size)
      }
    }
  }

  digest
}

fn main() {
  offers = draw_offers()
  var link =
    Scheduler.new(List<Weight>.filled_by(queue_count, queue => weight_of(queue)), block_count)

  start = Clock.monotonic()
  digest = dive(edit link, offers)
  elapsed = Clock.monotonic() - start

  var sent = 0, waiting = 0, dropped = 0
  for queue in 0..queue_count {
    stats = link.stats(queue)
    sent += stats.sent.messages
    waiting += stats.waiting.messages
    dropped += stats.dropped.messages
  }

  if sent + waiting + dropped != message_count { fail Broken { problem: "a message is missing" } }
  Console.print("{sent} sent, {waiting} waiting, {dropped} dropped, digest {digest}")
  Log.line(
    "{elapsed.ms()} ms, {(F64(elapsed.micros()) * 1000.0 / F64(message_count)).to_fixed(1)} ns each"
  )
}
