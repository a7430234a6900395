// How the benchmarks check and report their results.

import tether { Scheduler }

pub data Broken { problem: Text }

// How many messages all the queues together have under each count.
pub data Totals { sent: Int = 0, waiting: Int = 0, dropped: Int = 0, expired: Int = 0 }

pub fn totals_of(link: Scheduler) -> Totals {
  var totals = Totals {}
  for queue in 0..link.queue_count() {
    stats = link.stats(queue)
    totals.sent += stats.sent.messages
    totals.waiting += stats.waiting.messages
    totals.dropped += stats.dropped.messages
    totals.expired += link.expired(queue).messages
  }

  totals
}

// This depends only on the scheduler's answers, so two builds can be compared by it.
pub fn print_answers(totals: Totals, offered: Int, digest: u64) {
  Totals { sent, waiting, dropped, .. } = totals
  if sent + waiting + dropped != offered { fail Broken { problem: "a message is missing" } }
  Console.print("{sent} sent, {waiting} waiting, {dropped} dropped, digest {digest}")
}

// This goes to standard error, apart from the answers.
pub fn log_time(elapsed: Duration, offered: Int) {
  each_ns = F64(elapsed.micros()) * 1000.0 / F64(offered)
  Log.line("{elapsed.ms()} ms, {each_ns.to_fixed(1)} ns each")
}
