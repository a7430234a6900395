// Shows how much memory a scheduler really holds, on Linux. Give it a number of queues, a number of
// blocks, and when to set an age limit. It prints three amounts in KiB: what the program holds once
// the scheduler is made, what a dive adds to that, and its peak.

import io
import tether { AgeLimit, BlockCount, Scheduler, Weight }

type Limits = no_limit | at_creation | later | taken_away

fn kib_in(file: Path, label: Str) -> Int {
  text = io.read(file).utf8_lossy()
  rest = text.cut_text(label).1 else panic("{file} has {label}")
  rest.words().first()?.to_int() else panic("a number follows {label}")
}

fn held() -> Int { kib_in("/proc/self/smaps_rollup", "Rss:") }

fn offer_readings(edit link: Scheduler, count: Int) {
  reading = [u8(7); 64]
  for serial in 0..count { _ = link.enqueue(serial % link.queue_count(), reading) }
}

// Uses every block, and then has every queue lose messages: to a full store, and to any limit.
fn dive(edit link: Scheduler, block_count: Int, limits: Limits) {
  var buffer = [u8(0); 64], sent = 0
  if limits != :no_limit { link.set_time(1) }
  offer_readings(edit link, block_count)
  while link.dequeue(edit buffer) is not none { sent += 1 }
  if sent != block_count { panic("every reading is sent") }

  offer_readings(edit link, 2 * block_count)
  if limits != :no_limit {
    for queue in 0..link.queue_count() { link.set_age_limit(queue, 10) }
    link.set_time(100)
  }

  while link.dequeue(edit buffer) is not none {}
  for queue in 0..link.queue_count() {
    (dropped, expired) = (link.stats(queue).dropped.messages, link.expired(queue).messages)
    if dropped == expired { panic("every queue loses to a full store") }
    if limits != :no_limit and expired == 0 { panic("every queue loses to its limit") }
  }
}

fn main() {
  [queues, blocks, when] = Env.args() else panic("there are three arguments")
  queue_count = queues.to_int() else panic("the queues are a number")
  block_count = BlockCount.of(blocks.to_int() else 0) else panic("the blocks are in range")
  limits = Limits.from_name(when.text()) else panic("the limits are one of Limits")

  weights = List<Weight>.filled(queue_count, 1)
  age_limit: AgeLimit? = if limits is :at_creation | :taken_away { 1_000 } else { none }
  var link = Scheduler.new(weights, block_count, age_limits: [age_limit])
  created = held()
  if limits == :taken_away { link.set_age_limit(0, none) }
  dive(edit link, block_count, limits)
  Console.print("{created} {held() - created} {kib_in("/proc/self/status", "VmHWM:")}")

  // This comes last, since the scheduler is freed after its last use.
  if link.free_blocks() != block_count { panic("every block is free again") }
}
