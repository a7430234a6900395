// Times the long dive of workload.stet, with its age limits.
//
// It doesn't share dive.stet's loop, since one that could do either inlines less, and slows both.

import tether { Scheduler }
import ./report
import ./workload { Offer, largest, message_count, offer_count, spell_length, tick_length }

// Returns a digest of what the ship received, in order, with the ages.
fn dive_by_the_clock(edit link: Scheduler, offers: [Offer]) -> u64 {
  var message = List.filled_by(largest, at => u8(at % 251)), buffer = List.filled(largest, u8(0))
  var digest: u64 = 0, allowance = 0
  for first in 0..message_count by spell_length {
    pace = workload.pace_at(first)
    for number in first..first + spell_length {
      if number % tick_length == 0 { link.set_time(number) }
      offer = offers[number % offer_count]
      message.store_le64(0, u64(number))
      _ = link.enqueue(offer.queue, message[..offer.size])

      allowance += pace * Int(offer.size)
      while allowance > 0 {
        sent = link.dequeue_dated(edit buffer) else {
          allowance = 0
          break
        }

        allowance -= 2 * sent.size
        digest = digest *% 31 +% buffer.load_le64(0) +% u64(sent.queue + sent.size)
        if sent.age is some(age) { digest = digest *% 31 +% u64(age) }
      }
    }
  }

  digest
}

fn main() {
  offers = workload.draw_offers()
  age_limits = List.filled_by(workload.queue_count, queue => workload.age_limit_of(queue))
  var link = Scheduler.new(workload.weights(), workload.block_count, age_limits: age_limits)

  start = Clock.monotonic()
  digest = dive_by_the_clock(edit link, offers)
  elapsed = Clock.monotonic() - start

  totals = report.totals_of(link)
  report.print_answers(totals, message_count, digest)
  Console.print("{totals.expired} expired")
  report.log_time(elapsed, message_count)
}
