# tether
Shares one thin link among a submersible's instruments, by deficit round-robin. Each instrument gets a weighted queue, and all messages live in one store of 64-byte blocks that's fixed at creation. When the store is full, the queue that takes up the most blocks loses its newest messages. A queue may also have an age limit, past which its messages expire, and you can change that during a dive.

Add it to a Stet project with `stet add PATH/TO/THIS/FOLDER sub/tether`.

```stet
import sub/tether { Scheduler }

const sonar = 0
const thermometer = 1

fn main() {
  var buffer = List.filled(65_536, u8(0))  // Make this as large as your largest message.

  // The sonar gets 3 bytes for each of the thermometer's, while both are busy. The store is 1 MiB,
  // and a message that wouldn't fit the buffer is refused.
  var link = Scheduler.new([3, 1], 16_384, size_limit: buffer.size)

  _ = link.enqueue(sonar, List.filled(40_000, u8(7)))
  _ = link.enqueue(thermometer, "4.02 C")

  // On a real link, take one message each time that it's free, and transmit buffer[..sent.size].
  while link.dequeue(edit buffer) is some(sent) {
    decreases link.backlog()  // Only a program that says `must terminate` needs this line.

    Console.print("queue {sent.queue} sends {sent.size} bytes")
  }

  Console.print("{link.stats(sonar).dropped.messages} pings were dropped")
}
```
```text
queue 1 sends 6 bytes
queue 0 sends 40000 bytes
0 pings were dropped
```

| Call | What it does |
|-|-|
| `Scheduler.new(weights, block_count, quantum = 256, size_limit = none, age_limits = [])` | Makes a queue for each weight, numbered from 0. A busy queue earns `weight * quantum` bytes of credit a turn, and loses what's left once it's emptied. `size_limit` is the most bytes that a message may have, in any queue. `age_limits` has a limit or `none` for each queue, in the order of the weights. A queue past its end has none. |
| `enqueue(queue, bytes)` | Copies a message in, and returns `:queued` or `:dropped`. A queued one may still be dropped later. It fails with `Refused`, giving the first reason that applies, for an unknown queue, an empty message, one that's larger than the whole store, one that's larger than `size_limit`, or one that its queue can no longer count. |
| `dequeue(edit buffer)` | Moves the next message into the buffer and returns its queue and size, or none if nothing is waiting. If it doesn't fit, the call fails with `BufferTooSmall { needed }`, and the message keeps its turn. |
| `dequeue_dated(edit buffer)` | The same, and also returns the message's `age`, which is none if its queue has no age limit. |
| `set_time(now)` | Sets the time, in any unit, and expires every waiting message that's now over its queue's limit. The time starts at 0. An earlier one fails with `TimeWentBack { from, to }`, and changes nothing, even if the last one was a mistake: see [A bad clock reading](#a-bad-clock-reading). |
| `set_age_limit(queue, limit)` | Gives a queue a new age limit, or `none`, and expires each of its waiting messages that's over it. It fails with `LimitRefused`, and changes nothing, for an unknown queue, or else a limit under 1. |
| `stats(queue)` | The messages and bytes that are `accepted`, `sent`, `waiting` and `dropped`. |
| `expired(queue)` | The messages and bytes, among the `dropped`, that were lost to age. |
| `free_blocks()`, `queue_count()` | The room that's left, and the number of queues. |

- **Keep two messages waiting to get your weight.** Weights divide the link only among queues that stay busy. One that's emptied is idle, even for an instant, and loses its credit and its place in the line. So an instrument that offers its next message only when the last is handed over gets nothing for its weight. With 64-byte messages, beside a busy queue of weight 1, it gets 20% of the link whether its own weight is 1, 3 or 100. With two waiting before each `dequeue`, it gets 50%, 75% or 99%.
- **Limits.** A weight or a quantum is from 1 to 2^30, and a store is under 4 GiB. A `size_limit` is 1 or more, and may exceed the store. An age limit is 1 or more, and both it and the time may be up to 2^63 - 1. A queue accepts under 2^63 bytes in all, including those that it drops. That's 290 years at 1 GB/s, but a loop that keeps offering a dropped 1 MiB message could get there in a day or two. A scheduler has no lock of its own.
- **Memory.** The store lends its blocks to queues in pages of up to 64. It sets aside up to an eighth more blocks than you ask for, so that partly used pages never cost a message its room. Bookkeeping takes 2 bytes a block, 8 a page and 104 a queue. `Scheduler.new` writes all of that, so it's really in memory, and a store that's too large for the vehicle shows on deck.
- **The room for ages** is another 8 bytes a block, extra ones included, and up to 32 a queue. It's always reserved, since any queue may be given a limit later. If any has one at creation, this is in memory at once too. Otherwise it's left untouched, and it's the only memory that may come in mid-dive: at most `9 * block_count + 32 * queues` bytes, or 36 MiB for a 256 MiB store with a few queues. The blocks' part comes as messages are queued once the time has been set above 0, even if no queue ever has a limit. A queue's part comes when it's given a limit, or first has a message expire. To have it all on deck, give a queue a limit at creation, and take that away with `set_age_limit`.
- **Size the store for your largest message.** Under overload the longest queues are cut to about the same length, and a message that's longer than that is dropped as it arrives. What a queue can count on is an equal share of the store, `block_count` divided by the number of queues, so make that enough for a few of the largest. Weights divide the link, and not the store.
- **Batch tiny readings that may flood.** A queue's length is the blocks that its messages need, and each message is rounded up to whole blocks. So a 2-byte reading uses as much of its queue's share of the store as a 64-byte one. Credit and `stats` count the messages' own bytes.
- **Set `size_limit` to your buffer's size.** An oversized message is then refused, and `dequeue` never fails. With no limit, or a smaller buffer, a message that doesn't fit is accepted. Once it has the turn, every `dequeue` fails and no queue sends, until you pass a larger buffer or that message is dropped or expires.
- **Messages go whole,** so a small one can wait behind a ping that's already on the link. If that's too long, split your pings.

## Age limits
A message's age is the time now, less the time when it was accepted. One that's exactly at its limit stays, and nothing expires except in `set_time` and `set_age_limit`.

```stet
import sub/tether { Scheduler }

const camera = 0

fn main() {
  var buffer = List.filled(1024, u8(0))

  // The time is in milliseconds. A frame is worth sending for 2 seconds, and queue 1 has no limit.
  var link = Scheduler.new([2, 1], 1024, size_limit: buffer.size, age_limits: [2_000, none])
  for now in [60_000, 61_000, 62_500] {
    link.set_time(now)
    _ = link.enqueue(camera, "a frame")
  }

  while link.dequeue_dated(edit buffer) is some(sent) {
    decreases link.backlog()

    if sent.age is some(age) { Console.print("a frame that's {age} ms old") }
  }

  Console.print("{link.expired(camera).messages} expired")
}
```
```text
a frame that's 1500 ms old
a frame that's 0 ms old
1 expired
```

- **Set the time before the first message.** Otherwise that message is dated 0, and your clock's first real reading may expire it at once. Then keep setting it, even while the link is down. Ages are only as fine as those calls.
- **Give a large message time to earn its credit.** A queue that has been idle starts with none. While it earns enough, the other busy queues send about the message's size, times their total weight, divided by its own. So a 32 KB ping of weight 4, beside busy queues whose weights add up to 3, waits while they send 24 KB. That's 750 ms at 32 KB/s. With a limit of 700 ms, a rare ping never goes: each one expires, and its queue goes idle and loses what it had earned.
- **To choose a limit,** work out that wait for the queue's largest message at the link's slowest rate. Add the time for a turn's credit and a largest message from each other queue, and leave a margin. If readings are stale sooner than that, raise the queue's weight or split its messages.
- **Compare `expired` with `dropped`.** What expired was lost to the limit, and the rest to a full store. A full store drops the newest messages, whatever their ages.

### Changing a limit
`set_age_limit` can raise a limit, lower one, take one away, or give one to a queue that had none, even if the scheduler was made with no limits at all.

```stet
import sub/tether { Scheduler }

const camera = 0

fn main() {
  var buffer = List.filled(1024, u8(0))

  // On the way down, a frame is worth sending for 10 seconds.
  var link = Scheduler.new([2, 1], 1024, size_limit: buffer.size, age_limits: [10_000, none])
  for now in [60_000, 61_000, 61_500] {
    link.set_time(now)
    _ = link.enqueue(camera, "a frame")
  }

  // The pilot takes the controls.
  link.set_age_limit(camera, 500)
  Console.print("{link.expired(camera).messages} expired")

  while link.dequeue_dated(edit buffer) is some(sent) {
    decreases link.backlog()

    if sent.age is some(age) { Console.print("a frame that's {age} ms old") }
  }
}
```
```text
1 expired
a frame that's 500 ms old
a frame that's 0 ms old
```

- **The new limit holds at once.** Waiting messages that are over it expire in that call, with the same effect on the counts, the free blocks and the turns as in `set_time`. Raising a limit brings nothing back, and the limit that a queue already has changes nothing.
- **Ages still count from acceptance,** even if the queue had no limit then. So if you may give one later, set the time from the start. `dequeue_dated` gives an age if the queue has a limit at that moment.
- **It goes by the time that was last set.** To raise a limit, do that before you move the time on, or the old limit may expire what you meant to keep.

### A bad clock reading
**Use a clock that never jumps,** such as a monotonic one, and not the time of day. The package can't tell a bad reading from a long gap, and its time never goes back. So one reading that's far ahead is accepted, and expires what's waiting in each queue that has a limit. Every true reading after it fails with `TimeWentBack`. If you ignore those failures, the time stands still: nothing expires, and each new message goes with an age of 0, however long it has waited.

To carry on, add the difference between the refusal's two times to every reading from then on.

```stet
import sub/tether { Scheduler }

const camera = 0

type Offset = Int where it >= 0
data OutOfTime { reading: Size }

fn keep_time(edit link: Scheduler, edit offset: Offset, reading: Size) {
  now = offset.checked_add(reading) else fail OutOfTime { reading }
  link.set_time(now) catch refusal {
    Console.print("{refusal}")
    offset += refusal.from - refusal.to
  }
}

fn main() {
  var link = Scheduler.new([1], 8, age_limits: [500]), offset: Offset = 0
  keep_time(edit link, edit offset, 1_000)
  _ = link.enqueue(camera, "frame")

  keep_time(edit link, edit offset, 1 << 40)  // This reading is wrong, and the frame expires.
  keep_time(edit link, edit offset, 1_001)
  _ = link.enqueue(camera, "frame 2")

  for reading in [1_501, 1_502] {
    keep_time(edit link, edit offset, reading)
    Console.print("{link.stats(camera).waiting.bytes} bytes are waiting at {reading}")
  }
}
```
```text
the time can't go back from 1099511627776 to 1001
7 bytes are waiting at 1501
0 bytes are waiting at 1502
```

- **What has expired stays lost.** And after a reading that's close to 2^63 there's little time left to count, so make a new scheduler.
- **If it's the refused reading that's wrong, just skip it.** Adding the difference would turn the next true one into a jump ahead.

## Shipping
`stet release` ships a program that uses the package, whichever calls it makes. The program may begin with `must not panic`, `must terminate` or both, and so may each example here. Its first release takes a minute or two, since it proves the parts of the package that it uses.

- **Under `must not panic`,** the release has to prove that your own arguments are in range: the numbers that you give `Scheduler.new`, and the queue that you give `stats` or `expired`. So test any that come from outside.
- **Under `must terminate`,** begin a loop that takes messages until there's none with `decreases link.backlog()`. That's the blocks that the waiting messages need, and only a proof can read it.

## The demo
demo/main.stet simulates a ten-minute dive, with nearly 100 KB/s of readings and a 32 KB/s tether. The three busy instruments split the link 4:2:1, and the two small ones lose nothing. It then runs again, with limits of 3 seconds for the sonar, 2 for the camera, hydrophone and compass, and none for the thermometer. A delay includes the time on the link, so it can be over the limit: the largest ping takes a second to cross.

```text
$ stet build demo/main.stet -o tmp/demo && tmp/demo
                weight  accepted      sent   waiting   dropped   of link max delay
sonar                4     1,200       486         8       706    56.71%    12.0 s
camera               2     2,400       781        24     1,595    28.34%    23.2 s
hydrophone           1    12,000     3,401       216     8,383    14.16%    39.8 s
compass              1     6,000     5,995         5         0     0.75%     1.3 s
thermometer          1       600       600         0         0     0.04%     1.3 s

The same dive, with age limits:
                weight  accepted      sent   waiting   dropped   of link max delay   expired
sonar                4     1,200       485         6       709    56.68%     4.0 s       709
camera               2     2,400       746         8     1,646    28.35%     2.4 s     1,646
hydrophone           1    12,000     3,403        38     8,559    14.18%     2.0 s     8,559
compass              1     6,000     6,000         0         0     0.75%     1.3 s         0
thermometer          1       600       600         0         0     0.04%     1.1 s         0
```

## Speed
bench/dive.stet offers 50 million readings, packets and pings to 48 queues that share 4 MiB, over a link that by turns keeps up and carries half. That takes 1.4 s, or 28 ns a message, and the whole program peaks at 4.9 MB. The times here are from one core of a Xeon at 3 GHz, and include copying in and out.

bench/dated_dive.stet is that dive with age limits on 36 of the queues, and 3.1 million of its messages expire. These are medians of ten runs on a busier machine, so compare them only with each other.

| The long dive | Time | Peak memory |
|-|-|-|
| With no limits | 2.2 s, or 43 ns a message | 4.9 MB |
| With limits, setting the time once in 100 offers | 2.7 s, or 54 ns | 5.6 MB |
| With limits, setting the time before every offer | 10.9 s, or 217 ns | 5.6 MB |

If any queue has a limit, a `set_time` that moves the time on visits each busy queue, at 5 to 10 ns each. So call it once for each tick of your clock. Idle queues and the messages that stay add nothing, and a reading takes about 35 ns to expire. `set_age_limit` looks at its own queue alone, and takes about 5 ns if nothing expires. bench/clock.stet times those.

`stet build bench/main.stet -o tmp/bench && tmp/bench` offers 5 million messages to 48 queues, under each of these loads.

| Load | Time for each message |
|-|-|
| 8 to 64 bytes | 28 ns |
| One queue in eight sends up to 8 KiB | 50 ns |
| The same, at twice what the link can carry | 36 ns |
| That overload, beside a million idle queues | 50 ns |
| Mixed sizes, with a quantum of 1 byte | 120 ns |

Large messages are fastest when the store has about 1,000 blocks or more for each queue, busy or idle. With fewer, the pages are smaller. Under 16 blocks a queue, a page is one block, and a large message takes two or three times as long.

If messages are much larger than a turn's credit, a `dequeue` may walk past every busy queue. That matters only with very many: beside 10,000 busy queues of 4 to 32 KiB messages, a quantum of 1 byte is 20 times as slow as the default.

## What's proved, and what's tested
These rules are proved of the code that runs, for any weights, any size of store and any sequence of calls. What's said of `dequeue` goes for `dequeue_dated` too. A queue is *busy* while it has a message waiting, and otherwise *idle*. The busy queues wait for their turns in a *line*.

- **Messages arrive intact, once and in order.** A queued message goes to the back of its queue. `dequeue` copies out exactly the bytes of a queue's oldest message, removes that message alone, and leaves the rest of the buffer as it was. It returns none only if nothing is waiting.
- **No message goes missing.** `accepted` counts what `enqueue` took, and `sent` only what `dequeue` returned. `waiting` is what's in the store. Any other message that leaves a queue is counted as `dropped`, and nothing else is. That's so in messages and in bytes.
- **Apart from expiry, only a full store drops, and only from the longest queue,** which is the one that takes up the most blocks. If an arrival doesn't fit, the longest queue loses its newest message, whole, and that repeats only until there's room. The arrival itself is dropped only if there's still no room, and no queue is longer than its own would be. What other queues have lost by then stays lost.
- **Each queue can count on an equal share of the store.** That's `block_count` divided by the number of queues, busy or idle. A full store never drops a message that fits in that share together with those ahead of it in its queue. That goes for an arrival too, whatever the other queues hold.
- **Nothing stale is waiting or sent.** No waiting message is ever over its queue's current age limit, by the time that was last set. `dequeue_dated` gives exactly the time since that message was accepted, or none if its queue has no limit.
- **Only stale messages expire.** `set_time` removes only messages that are over their own queue's limit, whole, and counts each once as dropped and as expired. The rest keep their bytes, order and times. No other call changes the time.
- **A new limit holds at once, and only for its own queue.** `set_age_limit` expires exactly that queue's messages that are over the new limit, in the same way. Every other queue keeps its limit, messages and counts. Giving a queue the limit that it already has changes nothing. No other call changes a limit, and only this one and `set_time` change `expired`.
- **Expiry costs no credit and earns none.** A queue that still has messages keeps its place in the line, its credit and any turn. One that's emptied leaves the line.
- **Each block is either free or in exactly one message.** No two waiting messages share a block, and `free_blocks()` is `block_count` less the blocks that they need. A message that needs no more than the free blocks always fits. The store sets aside at most an eighth more blocks than you ask for.
- **Shares go by weight, while queues stay busy.** Take any stretch in which two queues both stay busy, and divide the bytes that each sends by its weight. The results differ by at most `quantum + largest_a / weight_a + largest_b / weight_b`. A queue's `largest` is the largest message that it has ever accepted, even one that was dropped or expired.
- **Idle queues get no turns.** `dequeue` changes no idle queue. To choose what to send, it passes the turn only among the busy ones, and at most twice around them. `set_time` looks for stale messages only in the busy ones.
- **A call that fails loses nothing.** `enqueue`, `set_time` and `set_age_limit` fail in exactly the cases that the table of calls lists, give the first reason that applies, and change nothing. `dequeue` fails only if a queue's oldest message is larger than the buffer. It then reports that size, and leaves the buffer and every message and count as they were.
- **If you set `size_limit`, an oversized message can't stop the link.** With a buffer at least that large, `dequeue` never fails.
- **It can't stop in mid-dive.** `enqueue`, `dequeue`, `set_time` and `set_age_limit` always end, and no index is out of range and no number overflows in any call. Each message that `dequeue` returns lessens the backlog, so a loop that only takes messages ends too.
- **Nothing is allocated after setup,** and `enqueue`, `dequeue`, `set_time` and `set_age_limit` free nothing. The compiler checks that in this package's own builds, and not again in yours.

Three mistakes by a caller are checked at run time, by a panic: a number that's outside the limits of `Scheduler.new`, more `age_limits` than queues, and an unknown queue that's passed to `stats` or `expired`.

No proof covers `Scheduler.new` running out of memory, or how long a call takes.

Only tested:
- That a queue gains nothing by going idle and coming back. It rejoins at the back of the line, with no credit. The step that puts it there is proved, but not that the rest of `enqueue` gives it no head start. Nor is it proved that such queues can't starve a busy one, or get further ahead of it than the bound on shares allows. Nothing promises a share to a queue that drops or expiry keep emptying.
- The exact order in which queues send, which of two equally long queues loses a message, that a `dequeue` fails only for the message whose turn it is, and that the message then keeps its turn. Generated runs compare these with a plain model, with up to 300 queues, and on the stores that `Scheduler.new` makes with every size of page. Runs with age limits, fixed or changing, have up to 64 queues.
- That `dequeue` and `set_time` don't even read an idle queue.
- That a million idle queues don't stall the scheduler, that `set_time` and `set_age_limit` don't search the messages that stay, and that the long dive, with limits and without, gives the same answers as a plain model, bench/plain_dive.stet. Those are in test/load.sh.
- That the memory is really there once `Scheduler.new` returns, and that only the room for ages can come later. test/memory.sh measures that on Linux. It doesn't stop a system from swapping the memory out.
- That a program which never sets the time writes no message's time.
- That a separate project can release the examples here, and each mix of the calls that change a scheduler, with the `must` lines and without. That's slow/release.sh, which is run by hand.
- The largest store on a real machine, and a queue that really accepts all the bytes that it can count. Those are in slow/, and are run by hand.

The main claims are in tether.stet, terms.stet and proved.stet, and those about the line are in turns.stet. The proofs keep their own record of the messages, the pages and the line, in `ProofOnly` fields and arguments that are never worked out. Their lemmas are in proofs/. `stet doc store.stet --code` prints a file without its proofs.
