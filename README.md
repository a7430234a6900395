# tether
Shares one thin link among a submersible's instruments, by deficit round-robin. Each instrument gets a weighted queue, and all messages live in one store of 64-byte blocks that's fixed at creation. When the store is full, the queue holding the most bytes loses its newest messages.

Add it to a Stet project with `stet add PATH/TO/THIS/FOLDER sub/tether`.

```stet
import sub/tether { Scheduler }

const sonar = 0
const thermometer = 1

fn main() {
  // The sonar gets 3 bytes for each of the thermometer's, while both are busy. The store is 1 MiB.
  var link = Scheduler.new([3, 1], 16_384)
  var buffer = List.filled(65_536, u8(0))  // Make this as large as your largest message.

  _ = link.enqueue(sonar, List.filled(40_000, u8(7)))
  _ = link.enqueue(thermometer, "4.02 C")

  // On a real link, take one message each time that it's free, and transmit buffer[..sent.size].
  while link.dequeue(edit buffer) is some(sent) {
    Console.print("queue {sent.queue} sends {sent.size} bytes")
  }

  Console.print("{link.stats(sonar).dropped.messages} pings were dropped")
}
```
```text
queue 1 sends 6 bytes
queue 0 sends 40000 bytes
0 pings were dropped
```

| Call | What it does |
|-|-|
| `Scheduler.new(weights, block_count, quantum = 256)` | Makes a queue for each weight, numbered from 0. A busy queue earns `weight * quantum` bytes of credit a turn. |
| `enqueue(queue, bytes)` | Copies a message in, and returns `:queued` or `:dropped`. A queued one may still be dropped later. It fails with `Refused` for an unknown queue, an empty message or one that's larger than the whole store. |
| `dequeue(edit buffer)` | Moves the next message into the buffer and returns its queue and size, or none if nothing is waiting. If it doesn't fit, the call fails with `BufferTooSmall { needed }`, and the message keeps its turn. |
| `stats(queue)` | The messages and bytes that are `accepted`, `sent`, `waiting` and `dropped`. |
| `free_blocks()`, `queue_count()` | The room that's left, and the number of queues. |

- **Limits.** A weight or a quantum is from 1 to 2^30, and a store is under 4 GiB. A scheduler has no lock of its own.
- **Memory.** The store lends its blocks to queues in pages of up to 64. It sets aside up to an eighth more blocks than you ask for, so that partly used pages never cost a message its room. Bookkeeping takes 2 bytes a block, 8 a page and 96 a queue.
- **Size the store for your largest message.** Under overload the longest queues are cut to about the same length, and a message that's longer than that is dropped as it arrives. So give each instrument that may flood room for a few of the largest. Weights divide the link, and not the store.
- **Messages go whole,** so a small one can wait behind a ping that's already on the link. If that's too long, split your pings.

## The demo
demo/main.stet simulates a ten-minute dive, with nearly 100 KB/s of readings and a 32 KB/s tether. The three busy instruments split the link 4:2:1, and the two small ones lose nothing.

```text
$ stet build demo/main.stet -o tmp/demo && tmp/demo
                weight  accepted      sent   waiting   dropped   of link max delay
sonar                4     1,200       492         7       701    56.70%    12.0 s
camera               2     2,400       779        27     1,594    28.35%    23.2 s
hydrophone           1    12,000     3,401       224     8,375    14.17%    40.8 s
compass              1     6,000     6,000         0         0     0.75%     1.3 s
thermometer          1       600       600         0         0     0.04%     1.1 s
```

## Speed
bench/dive.stet offers 50 million readings, packets and pings to 48 queues that share 4 MiB, over a link that by turns keeps up and carries half. That takes 1.4 s, or 28 ns a message, and the whole program peaks at 4.8 MB. The times here are from one core of a Xeon at 3 GHz, and include copying in and out.

`stet build bench/main.stet -o tmp/bench && tmp/bench` offers 5 million messages to 48 queues, under each of these loads.

| Load | Time for each message |
|-|-|
| 8 to 64 bytes | 28 ns |
| One queue in eight sends up to 8 KiB | 50 ns |
| The same, at twice what the link can carry | 36 ns |
| That overload, beside a million idle queues | 50 ns |
| Mixed sizes, with a quantum of 1 byte | 120 ns |

Large messages are fastest when the store has about 1,000 blocks or more for each queue, busy or idle. With fewer, the pages are smaller. Under 16 blocks a queue, a page is one block, and a large message takes two or three times as long.

## What's proved, and what's tested
Proved, for every call that returns:
- `enqueue` and `dequeue` never allocate or free memory.
- A queue's accepted count always equals its sent, waiting and dropped counts together, in messages and in bytes, since the sent count is worked out from the other three. `enqueue` counts each message that it accepts, and `dequeue` counts as sent each one that it returns. That the waiting and dropped counts match what's in the store is only tested.
- `enqueue` refuses exactly the three cases above, and then changes nothing. A `dequeue` that fails leaves every message and count as it was.

Only tested, on generated runs:
- Messages come out intact and in their queue's order, and the choices of what to send and what to drop match a plain model's.
- Each block is either free or belongs to exactly one message, and the extra blocks are always enough.
- Over any stretch in which two queues stay busy, their bytes per unit of weight differ by at most the quantum, plus each one's largest message divided by its weight.
- Choosing what to send never visits an idle queue.

test/load.sh also checks that the long dive gives the same answers as it did before the scheduler was tuned.

Checked at run time: indexes, overflow and the limits above. Passing `Scheduler.new` a number outside its limits, or `stats` an unknown queue, is a panic. slow/largest.stet tries the largest store, by hand.
