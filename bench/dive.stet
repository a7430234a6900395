// Times the long dive of workload.stet, with no age limits.

import tether { Scheduler }
import ./report
import ./workload { Offer, largest, message_count, offer_count, spell_length }

// Returns a digest of what the ship received, in order. Each message begins with its own number.
fn dive(edit link: Scheduler, offers: [Offer]) -> u64 {
  var message = List.filled_by(largest, at => u8(at % 251)), buffer = List.filled(largest, u8(0))
  var digest: u64 = 0

  // What the link can carry before the next offer, in half bytes. It can't save up while it's idle.
  var allowance = 0
  for first in 0..message_count by spell_length {
    pace = workload.pace_at(first)
    for number in first..first + spell_length {
      offer = offers[number % offer_count]
      message.store_le64(0, u64(number))
      _ = link.enqueue(offer.queue, message[..offer.size])

      allowance += pace * Int(offer.size)
      while allowance > 0 {
        sent = link.dequeue(edit buffer) else {
          allowance = 0
          break
        }

        allowance -= 2 * sent.size
        digest = digest *% 31 +% buffer.load_le64(0) +% u64(sent.queue + sent.size)
      }
    }
  }

  digest
}

fn main() {
  offers = workload.draw_offers()
  var link = Scheduler.new(workload.weights(), workload.block_count)

  start = Clock.monotonic()
  digest = dive(edit link, offers)
  elapsed = Clock.monotonic() - start

  report.print_answers(report.totals_of(link), message_count, digest)
  report.log_time(elapsed, message_count)
}
