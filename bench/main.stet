// Times the scheduler on millions of made-up messages, and fails if one is lost or out of order.

import random
import tether { Quantum, Scheduler, Weight }
import ./report { Broken }

data Load {
  name: Text,
  messages: Int = 5_000_000,
  active_queues: Int = 48,
  idle_queues: Int = 0,
  quantum: Quantum = 256,
  // Every eighth queue is a sonar, with messages up to this size. The rest send up to 64 bytes.
  largest: Int = 8192,
  // How many messages are offered for every 64 that the link has time for.
  burst: Int = 64,
}

const loads: List<Load> = [
  Load { name: "tiny messages", largest: 64 },
  Load { name: "mixed sizes" },
  Load { name: "overloaded", burst: 128 },
  Load { name: "a quantum of 1 byte", quantum: 1 },
  Load { name: "a million idle queues", burst: 128, idle_queues: 1_000_000 },
]

// Each message begins with its queue's count of earlier messages.
const header_size = 8

data Offer { queue: Int, size: Int }

// These are drawn beforehand and used in rotation, so that drawing them isn't timed.
fn make_offers(load: Load) -> List<Offer> {
  var rng = random.new(1)
  List.filled_by(1 << 16, _ => {
    queue = rng.below(load.active_queues)
    largest = if queue % 8 == 0 { load.largest } else { 64 }
    Offer { queue, size: header_size + rng.below(largest - header_size + 1) }
  })
}

// The far end of the link. For each queue, it has the lowest count that may come next.
type Ship { buffer: List<u8>, next_serial: List<u64>, received: Int = 0 }

fn Ship.receive(edit self, edit link: Scheduler, most: Int) {
  for _ in 0..most {
    sent = link.dequeue(edit @buffer) else return
    serial = @buffer.load_le64(0)
    if serial < @next_serial[sent.queue] { fail Broken { problem: "a message is out of order" } }
    @next_serial[sent.queue] = serial + 1
    @received += 1
  }
}

fn run(load: Load) {
  block_count = 1 << 16
  weights = List<Weight>.filled_by(load.active_queues + load.idle_queues, queue => 1 + queue % 5)
  offers = make_offers(load)
  var link = Scheduler.new(weights, block_count, load.quantum)
  var message = List.filled(load.largest, u8(0)), serials = List.filled(load.active_queues, u64(0))
  var ship = Ship { buffer: message, next_serial: serials }

  start = Clock.monotonic()
  for first in 0..load.messages by load.burst {
    for number in first..min(first + load.burst, load.messages) {
      offer = offers[number & 0xffff]
      message.store_le64(0, serials[offer.queue])
      serials[offer.queue] += 1
      _ = link.enqueue(offer.queue, message[..offer.size])
    }

    ship.receive(edit link, 64)
  }

  ship.receive(edit link, load.messages)
  elapsed = Clock.monotonic() - start

  dropped = report.totals_of(link).dropped
  if ship.received + dropped != load.messages { fail Broken { problem: "a message is missing" } }
  if link.free_blocks() != block_count { fail Broken { problem: "a block is missing" } }

  counts = "{load.messages.with_commas()} messages, {100 * dropped / load.messages}% dropped"
  each_ns = 1000 * elapsed.micros() / load.messages
  Console.print("{load.name.pad_end(24)}{counts.pad_end(34)}{elapsed.ms()} ms, {each_ns} ns each")
}

fn main() {
  for load in loads { run(load) }
}
