// Times set_time and set_age_limit beside a million idle queues and a million messages that stay,
// and then set_time as all of those expire at once. It fails if one expires at any other time.

import tether { AgeLimit, Scheduler, Weight }
import ./report { Broken }

const busy_queues = 48
const queue_count = busy_queues + 1_000_000
const message_count = 1_000_000
const age_limit = 1_000_000
const change_count = 10_000_000

fn main() {
  weights = List<Weight>.filled(queue_count, 1)
  age_limits = List<AgeLimit?>.filled(queue_count, age_limit)
  var link = Scheduler.new(weights, message_count, age_limits: age_limits)
  for number in 0..message_count { _ = link.enqueue(number % busy_queues, "4.02 C") }

  start = Clock.monotonic()
  for now in 1..=age_limit { link.set_time(now) }
  at_limit = Clock.monotonic()

  // Each busy queue's limit is raised, and then lowered to exactly its messages' age.
  for number in 0..change_count / 2 {
    for limit in [age_limit + 1, age_limit] { link.set_age_limit(number % busy_queues, limit) }
  }

  changed = Clock.monotonic()
  if link.free_blocks() != 0 { fail Broken { problem: "a message expired too soon" } }

  link.set_time(age_limit + 1)
  end = Clock.monotonic()
  expired = report.totals_of(link).expired
  if expired != message_count or link.free_blocks() != message_count {
    fail Broken { problem: "a stale message didn't expire" }
  }

  Console.print(
    "with nothing to expire, {1000 * (at_limit - start).micros() / age_limit} ns a call"
  )
  Console.print("{1000 * (changed - at_limit).micros() / change_count} ns to change a limit")
  Console.print("{1000 * (end - changed).micros() / message_count} ns for each expired message")
}
