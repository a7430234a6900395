// Simulates a ten-minute dive in which the instruments produce far more than the tether can carry.
// It runs twice: with no age limits, and then with them.

import random
import tether { AgeLimit, Scheduler, Weight }

// Each instrument makes a message of smallest..=largest bytes every period_ms.
table Instrument | weight: Weight | period_ms: Int | smallest: Int | largest: Int {
  sonar          | 4              | 500            | 16_000        | 32_000
  camera         | 2              | 250            | 4_000         | 12_000
  hydrophone     | 1              | 50             | 800           | 800
  compass        | 1              | 100            | 24            | 24
  thermometer    | 1              | 1_000          | 12            | 12
}

table age_limit_ms(instrument: Instrument) -> AgeLimit? {
  :sonar                             => 3_000
  :camera or :hydrophone or :compass => 2_000
  :thermometer                       => none
}

const dive_ms = 600_000
const link_bytes_per_ms = 32
const store_size = 512 * 1024
const buffer_size = 32_000

// What the ship has seen of an instrument.
data Arrivals { bytes: Int = 0, longest_delay_ms: Int = 0 }

// Each message begins with the time at which it was made.
fn take_readings(edit link: Scheduler, now_ms: Int, edit rng: random.Rng, edit buffer: [u8]) {
  for instrument in Instrument.all {
    if now_ms % instrument.period_ms != 0 { continue }
    size = instrument.smallest + rng.below(instrument.largest - instrument.smallest + 1)
    buffer.store_le32(0, u32(now_ms))

    // A drop needs no handling here, since the queue's stats count it.
    _ = link.enqueue(Int(instrument), buffer[..size])
  }
}

fn dive(edit link: Scheduler) -> List<Arrivals> {
  var rng = random.new(7)
  var buffer = [u8(0); buffer_size]
  var logs = Instrument.all.map(_ => Arrivals {})

  // The bytes that have been handed to the link and aren't yet across.
  var in_flight = 0
  for now_ms in 0..dive_ms {
    link.set_time(now_ms)
    take_readings(edit link, now_ms, edit rng, edit buffer)

    // A message is only taken when the link is about to be free, so that later ones can compete.
    while in_flight < link_bytes_per_ms {
      sent = link.dequeue(edit buffer) else break
      in_flight += sent.size
      delay_ms = now_ms + in_flight / link_bytes_per_ms - Int(buffer.load_le32(0))
      edit log = logs[sent.queue]
      log.bytes += sent.size
      log.longest_delay_ms = max(log.longest_delay_ms, delay_ms)
    }

    in_flight = max(in_flight - link_bytes_per_ms, 0)
  }

  logs
}

fn print_row(name: Str, cells: [Text]) {
  Console.print(name.pad_end(12) + cells.map(cell => cell.pad_start(10)).join(""))
}

// A dive with age limits gets a column for what expired.
fn report_dive(age_limits: [AgeLimit?]) {
  weights = Instrument.all.map(instrument => instrument.weight)
  var link = Scheduler.new(weights, store_size / tether.block_size, age_limits: age_limits)
  logs = dive(edit link)

  total_bytes = logs.sum(log => log.bytes)
  var titles: List<Text> = [
    "weight", "accepted", "sent", "waiting", "dropped", "of link", "max delay",
  ]
  if not age_limits.is_empty() { titles.push("expired") }
  print_row("", titles)
  for queue, instrument in Instrument.all {
    stats = link.stats(queue)
    var cells: List<Text> = [
      "{instrument.weight}",
      stats.accepted.messages.with_commas(),
      stats.sent.messages.with_commas(),
      stats.waiting.messages.with_commas(),
      stats.dropped.messages.with_commas(),
      "{(100.0 * F64(logs[queue].bytes) / F64(total_bytes)).to_fixed(2)}%",
      "{(F64(logs[queue].longest_delay_ms) / 1000.0).to_fixed(1)} s",
    ]
    if not age_limits.is_empty() { cells.push(link.expired(queue).messages.with_commas()) }
    print_row(instrument.name, cells)
  }
}

fn main() {
  report_dive([])
  Console.print("\nThe same dive, with age limits:")
  report_dive(Instrument.all.map(instrument => age_limit_ms(instrument)))
}
