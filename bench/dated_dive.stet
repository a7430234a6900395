// Times dive.stet's long dive with age limits on three queues in four. Time is counted in offers.
//
// It has its own loop, since one that could do either dive inlines less, and slows them both.

import tether { AgeLimit, Scheduler, Weight }
import ./dive { Broken, Offer, largest, message_count, offer_count, queue_count, spell_length }

// The time is set once in this many offers.
pub const tick_length = 100

// Readings go stale soonest, then packets, and then pings.
pub fn age_limit_of(queue: Size) -> AgeLimit? {
  if queue % 4 == 3 { return none }
  match queue {
    0..=35 => 200
    36..=43 => 5000
    else => 20_000
  }
}

// Returns a digest of what the ship received, in order, with the ages.
fn dive_by_the_clock(edit link: Scheduler, offers: [Offer]) -> u64 {
  var message = List.filled_by(largest, at => u8(at % 251)), buffer = List.filled(largest, u8(0))
  var digest: u64 = 0, allowance = 0
  for first in 0..message_count by spell_length {
    pace = dive.pace_at(first)
    for number in first..first + spell_length {
      if number % tick_length == 0 { link.set_time(number) }
      offer = offers[number % offer_count]
      message.store_le64(0, u64(number))
      _ = link.enqueue(offer.queue, message[..offer.size])

      allowance += pace * Int(offer.size)
      while allowance > 0 {
        sent = link.dequeue_dated(edit buffer) else {
          allowance = 0
          break
        }

        allowance -= 2 * sent.size
        digest = digest *% 31 +% buffer.load_le64(0) +% u64(sent.queue + sent.size)
        if sent.age is some(age) { digest = digest *% 31 +% u64(age) }
      }
    }
  }

  digest
}

fn main() {
  offers = dive.draw_offers()
  weights = List<Weight>.filled_by(queue_count, queue => dive.weight_of(queue))
  age_limits = List.filled_by(queue_count, queue => age_limit_of(queue))
  var link = Scheduler.new(weights, dive.block_count, age_limits: age_limits)

  start = Clock.monotonic()
  digest = dive_by_the_clock(edit link, offers)
  elapsed = Clock.monotonic() - start

  var sent = 0, waiting = 0, dropped = 0, expired = 0
  for queue in 0..queue_count {
    stats = link.stats(queue)
    sent += stats.sent.messages
    waiting += stats.waiting.messages
    dropped += stats.dropped.messages
    expired += link.expired(queue).messages
  }

  if sent + waiting + dropped != message_count { fail Broken { problem: "a message is missing" } }
  Console.print("{sent} sent, {waiting} waiting, {dropped} dropped, digest {digest}")
  Console.print("{expired} expired")
  Log.line(
    "{elapsed.ms()} ms, {(F64(elapsed.micros()) * 1000.0 / F64(message_count)).to_fixed(1)} ns each"
  )
}
