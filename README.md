# tether
A submersible's sonar makes huge messages, its thermometer makes tiny ones, and both have to reach the ship over one thin link. This Stet package decides which message goes next.

You give each instrument a queue with a weight. Queues that have something waiting take turns, by deficit round-robin, and get bytes in proportion to their weights. All messages live in one store of 64-byte blocks, whose size is fixed at creation. When it's full, the queue that takes up the most blocks loses its newest messages. A queue may also have an age limit, past which its messages expire.

## Sending messages
Make a project with `stet new vehicle tool empty`. In its folder, run `stet add PATH/TO/THIS/FOLDER sub/tether`, save this as src/main.stet, and run `stet run`. Adding the package prints a warning of unproved guards and loops, which is expected, and is explained under [Shipping](#shipping).

```stet
import sub/tether { Scheduler }

const sonar = 0
const thermometer = 1

fn main() {
  var buffer = List.filled(65_536, u8(0))  // Make this as large as your largest message.

  // The sonar gets 3 bytes for each of the thermometer's, while both are busy. The store is 1 MiB,
  // and a message that wouldn't fit the buffer is refused.
  var link = Scheduler.new([3, 1], 16_384, size_limit: buffer.size)

  _ = link.enqueue(sonar, List.filled(40_000, u8(7)))
  _ = link.enqueue(thermometer, "4.02 C")

  // On a real link, take one message each time that it's free, and transmit buffer[..sent.size].
  while link.dequeue(edit buffer) is some(sent) {
    decreases link.backlog()  // Only a program that says `must terminate` needs this line.

    Console.print("queue {sent.queue} sends {sent.size} bytes")
  }

  Console.print("{link.stats(sonar).dropped.messages} pings were dropped")
}
```
```text
queue 1 sends 6 bytes
queue 0 sends 40000 bytes
0 pings were dropped
```

## What's proved
These rules are proved of the code that runs, for any weights, any size of store and any sequence of calls. What's said of `dequeue` goes for `dequeue_dated` too. A queue is *busy* while it has a message waiting, and otherwise *idle*. The busy queues wait for their turns in a *line*.

- **Messages arrive intact, once and in their queue's order.** `dequeue` copies out a queue's oldest message, removes just that one, and leaves the rest of the buffer alone. It returns none only if nothing is waiting.
- **No message goes missing.** Each one that's accepted is counted as sent, waiting or dropped, according to what really became of it, and so are its bytes.
- **Shares go by weight, while queues stay busy.** Over any stretch in which two queues both stay busy, the bytes that each sends, divided by its weight, differ by at most `quantum + largest_a / weight_a + largest_b / weight_b`. A queue's `largest` is the largest message that it has ever accepted.
- **Apart from expiry, only a full store drops, and only from the longest queue,** which is the one that takes up the most blocks, counting any arrival. That queue loses its newest message, whole, and this repeats only until the arrival fits or is itself dropped.
- **Each queue can count on an equal share of the store,** which is `block_count` divided by the number of queues. A full store never drops a message that fits in that share together with those ahead of it in its queue.
- **Each block is either free or in exactly one message.** A message that needs no more than the free blocks always fits.
- **Nothing stale is waiting or sent, and nothing else expires.** `set_time` and `set_age_limit` remove exactly the messages that are over their own queue's limit, and count each once as dropped and as expired. No other call expires anything, or changes the time or a limit. A queue that still has messages keeps its place in the line, its credit and any turn. The ages that `dequeue_dated` gives are exact.
- **Idle queues get no turns.** `dequeue` changes no idle queue, and passes the turn at most twice around the busy ones. `set_time` looks for stale messages only in the busy ones.
- **A call that fails loses nothing.** `enqueue`, `set_time` and `set_age_limit` fail in exactly the cases that [The calls](#the-calls) lists, and then change nothing. `dequeue` fails only for a queue's oldest message that doesn't fit, and leaves the buffer, the messages and the counts as they were. It never fails with a buffer of at least `size_limit` bytes.
- **It can't stop in mid-dive.** `enqueue`, `dequeue`, `set_time` and `set_age_limit` always end, and so does a loop that only takes messages. No call panics, apart from the caller's mistakes that are listed with the calls.
- **Nothing is allocated after setup,** and those four calls free nothing. The compiler checks that in this package's own builds, and not again in yours.

No proof covers `Scheduler.new` running out of memory, or how long a call takes.

## What's only tested
- A queue gains nothing by going idle and coming back, and queues that do so can't take a busy one's share. Of this, only the step that puts a queue at the back of the line with no credit is proved. Nothing promises a share to a queue that drops or expiry keep emptying.
- The exact order of sending, which of two equally long queues loses a message, and that a `dequeue` fails only for the message whose turn it is, which then keeps its turn. Generated runs compare these with a plain model, with up to 300 queues, or 64 with age limits. A dive of 50 million messages is compared with a second model.
- `dequeue` and `set_time` don't even read an idle queue, so a million of those don't stall them. `set_time` and `set_age_limit` don't search the messages that stay.
- The memory is really there once `Scheduler.new` returns, and only the room for ages can come later. That's measured on Linux, and it doesn't stop a system from swapping the memory out. A program that never sets the time writes no message's time.
- A separate project can release each example here, and each mix of the calls that change a scheduler. The largest store works, and so does a queue that accepts all the bytes that it can count. These tests are run by hand.

## The calls
| Call | What it does |
|-|-|
| `Scheduler.new(weights, block_count, quantum = 256, size_limit = none, age_limits = [])` | Makes a queue for each weight, numbered from 0. A busy queue earns `weight * quantum` bytes of credit a turn. `size_limit` is the most bytes that a message may have, in any queue. `age_limits` has a limit or `none` for each queue, in the order of the weights, and a queue past its end has none. |
| `enqueue(queue, bytes)` | Copies a message in, and returns `:queued` or `:dropped`. A queued one may still be dropped later. It fails with `Refused`, giving the first reason that applies: an unknown queue, an empty message, one that's larger than the whole store, one that's larger than `size_limit`, or one that its queue can no longer count. |
| `dequeue(edit buffer)` | Moves the next message into the buffer, and returns its queue and size, or none. If the message doesn't fit, it fails with `BufferTooSmall { needed }`. |
| `dequeue_dated(edit buffer)` | Does the same, and also returns the message's `age`, which is none if its queue has no age limit at that moment. |
| `set_time(now)` | Sets the time, in any unit, and expires what's now over its limit. The time starts at 0. An earlier one fails with `TimeWentBack { from, to }`. |
| `set_age_limit(queue, limit)` | Gives any queue a new age limit, or `none`, and at once expires its messages that are over it. It fails with `LimitRefused` for an unknown queue, or else for a limit under 1. |
| `stats(queue)` | Gives the messages and bytes that are `accepted`, `sent`, `waiting` and `dropped`. |
| `expired(queue)` | Gives those, among the `dropped`, that were lost to age. The rest were lost to a full store. |
| `free_blocks()`, `queue_count()` | Give the room that's left, and the number of queues. |

There may be up to 2^32 queues. A weight or a quantum is from 1 to 2^30, and `block_count` is from 1 to 2^26 - 1, which is just under 4 GiB. A `size_limit` is 1 or more, and may exceed the store. An age limit is 1 or more, and both it and the time may be up to 2^63 - 1. A queue accepts under 2^63 bytes in all, including those that it drops. That's 290 years at 1 GB/s, but a loop that keeps offering a dropped 1 MiB message could get there in a day or two.

Three mistakes by a caller panic: giving `Scheduler.new` a number that's outside those ranges, giving it more `age_limits` than queues, and giving `stats` or `expired` an unknown queue. A scheduler has no lock of its own.

## Getting your share
- **Keep two messages waiting to get your weight.** A queue that's emptied, even for an instant, loses its credit and its place in the line. So an instrument that offers its next message only when the last is handed over gets nothing for its weight. With 64-byte messages, beside a busy queue of weight 1, it gets 20% of the link whether its own weight is 1, 3 or 100. With two waiting, it gets 50%, 75% or 99%.
- **Size the store for your largest message.** Weights divide the link, and not the store. Under overload the longest queues are cut to about the same length, and a message that's longer than that is dropped as it arrives, whatever its weight. What other queues have lost to it by then stays lost. So make an equal share enough for a few of the largest.
- **Batch tiny readings that may flood.** Each message is rounded up to whole blocks, so a 2-byte reading uses as much of the store as a 64-byte one. Credit and `stats` count the messages' own bytes.
- **Set `size_limit` to your buffer's size.** Otherwise a message that doesn't fit is accepted. Once it has the turn, every `dequeue` fails and no queue sends, until you pass a larger buffer or that message is dropped or expires. If it expires, its queue can spend the credit that it saved on the messages behind it, in one long burst.
- **Messages go whole,** so a small one can wait behind a ping that's already on the link. If that's too long, split your pings.

## Age limits
A message's age is the time that was last set, less the time when it was accepted, even if its queue had no limit then. One that's exactly at its limit stays.

```stet
import sub/tether { Scheduler }

const camera = 0

fn main() {
  var buffer = List.filled(1024, u8(0))

  // The time is in milliseconds. A frame is worth sending for 2 seconds, and queue 1 has no limit.
  var link = Scheduler.new([2, 1], 1024, size_limit: buffer.size, age_limits: [2_000, none])
  for now in [60_000, 61_000, 62_000, 62_500] {
    link.set_time(now)
    _ = link.enqueue(camera, "a frame")
  }

  Console.print("{link.expired(camera).messages} expired")

  // The pilot takes the controls, and needs fresher frames.
  link.set_age_limit(camera, 500)
  Console.print("{link.expired(camera).messages} expired")

  while link.dequeue_dated(edit buffer) is some(sent) {
    decreases link.backlog()

    if sent.age is some(age) { Console.print("a frame that's {age} ms old") }
  }
}
```
```text
1 expired
2 expired
a frame that's 500 ms old
a frame that's 0 ms old
```

- **Set the time before the first message,** even if you'll only give a limit later. Otherwise that message is dated 0, and your clock's first real reading may expire it at once. Then keep setting it, even while the link is down, since ages are only as fine as those calls.
- **Give a large message time to earn its credit.** While a queue that has been idle earns enough, the other busy queues send about the message's size, times their total weight, divided by its own. So a 32 KB ping of weight 4, beside busy queues whose weights add up to 3, waits 750 ms at 32 KB/s. With a limit of 700 ms, a rare ping never goes.
- **To choose a limit,** work out that wait for the queue's largest message at the link's slowest rate. Add the time for a turn's credit and a largest message from each other queue, and leave a margin. If readings are stale sooner than that, raise the queue's weight or split its messages.
- **For the latest readings to get in during an outage, a queue needs room for a limit's worth of them.** A full store drops the newest messages, whatever their ages. Say that a queue has room for 100 readings, gets ten a second, and the link is down for 60 seconds. With no limit, it's left with the first 10 seconds. With a limit of 15 seconds, it has those from 45.4 to 55.3 seconds. With one of 9.9 seconds, it has the latest 100.
- **Raise a limit before you move the time on,** or the old one may expire what you meant to keep. Raising it brings nothing back, and giving the limit that a queue already has changes nothing.

### A bad clock reading
**Use a clock that never jumps,** such as a monotonic one. The package can't tell a bad reading from a long gap. So one that's far ahead expires what's waiting in each queue that has a limit, and every true reading after it fails with `TimeWentBack`. If you ignore those failures, the time stands still: nothing expires, and each new message goes with an age of 0.

To carry on, add the difference between the refusal's two times to every reading from then on.

```stet
import sub/tether { Scheduler }

const camera = 0

type Offset = Int where it >= 0
data OutOfTime { reading: Size }

fn keep_time(edit link: Scheduler, edit offset: Offset, reading: Size) {
  now = offset.checked_add(reading) else fail OutOfTime { reading }
  link.set_time(now) catch refusal {
    Console.print("{refusal}")
    offset += refusal.from - refusal.to
  }
}

fn main() {
  var link = Scheduler.new([1], 8, age_limits: [500]), offset: Offset = 0
  keep_time(edit link, edit offset, 1_000)
  _ = link.enqueue(camera, "frame")

  keep_time(edit link, edit offset, 1 << 40)  // This reading is wrong, and the frame expires.
  keep_time(edit link, edit offset, 1_001)
  _ = link.enqueue(camera, "frame 2")

  for reading in [1_501, 1_502] {
    keep_time(edit link, edit offset, reading)
    Console.print("{link.stats(camera).waiting.bytes} bytes are waiting at {reading}")
  }
}
```
```text
the time can't go back from 1099511627776 to 1001
7 bytes are waiting at 1501
0 bytes are waiting at 1502
```

If it's the refused reading that's wrong, just skip it, since adding the difference would turn the next true one into a jump ahead. After a reading that's close to 2^63 there's little time left to count, so make a new scheduler.

## Memory
`Scheduler.new` writes all the memory that it takes, so a store that's too large for the vehicle shows on deck. The store lends its blocks to queues in pages of up to 64. It sets aside up to an eighth more blocks than you ask for, so that partly used pages never cost a message its room, but no more than `block_count` ever hold messages. Bookkeeping takes 2 bytes a block, 8 a page and 104 a queue.

**The room for ages may come in mid-dive.** It's at most `9 * block_count + 32 * queues` bytes, or 36 MiB for a 256 MiB store. It's always reserved, but if no queue has a limit at creation, it's left untouched. The blocks' part then comes as messages are queued once the time is above 0, even if no queue ever has a limit. A queue's part comes when it's given a limit, or first has a message expire. To have it all on deck, give a queue a limit at creation, and take that away with `set_age_limit`.

## Shipping
`stet add` warns that the package has over a hundred "unproved guards that could panic", and some "loops that may not terminate". It counts those without using the package's claims, which prove that the loops end, and that no guard fails except for the three mistakes above. You needn't do anything about it, and it doesn't stop a release. To check the claims on your own machine, run `stet prove deps`.

`stet release` ships a program that uses the package. The program may begin with `must not panic`, `must terminate` or both. Its first release takes a minute or two, since it proves the parts of the package that it uses.

- **Under `must not panic`,** the release has to prove that you make none of those three mistakes. So test any number that comes from outside.
- **Under `must terminate`,** begin a loop that takes messages until there's none with `decreases link.backlog()`. That's the blocks that the waiting messages need, and only a proof can read it.

## The demo
demo/main.stet simulates a ten-minute dive, with nearly 100 KB/s of readings and a 32 KB/s tether. The three busy instruments split the link 4:2:1, and the two small ones lose nothing. It then runs again, with limits of 3 seconds for the sonar, 2 for the camera, hydrophone and compass, and none for the thermometer. A delay includes the time on the link, so it can be over the limit.

```text
$ stet build demo/main.stet -o tmp/demo && tmp/demo
                weight  accepted      sent   waiting   dropped   of link max delay
sonar                4     1,200       486         8       706    56.71%    12.0 s
camera               2     2,400       781        24     1,595    28.34%    23.2 s
hydrophone           1    12,000     3,401       216     8,383    14.16%    39.8 s
compass              1     6,000     5,995         5         0     0.75%     1.3 s
thermometer          1       600       600         0         0     0.04%     1.3 s

The same dive, with age limits:
                weight  accepted      sent   waiting   dropped   of link max delay   expired
sonar                4     1,200       485         6       709    56.68%     4.0 s       709
camera               2     2,400       746         8     1,646    28.35%     2.4 s     1,646
hydrophone           1    12,000     3,403        38     8,559    14.18%     2.0 s     8,559
compass              1     6,000     6,000         0         0     0.75%     1.3 s         0
thermometer          1       600       600         0         0     0.04%     1.1 s         0
```

## Speed
All of these figures are from one core of one shared 2.1 GHz Xeon. The times are medians of nine runs, which varied by up to half, and include copying in and out. To repeat one, run its program as in `stet build bench/dive.stet -o tmp/dive && tmp/dive`.

| Program in bench/ | Load, on 48 queues | Time for each message |
|-|-|-|
| dive.stet | 50 million readings, packets and pings, in a 4 MiB store | 38 ns |
| dated_dive.stet | The same with age limits, setting the time once in 100 offers | 50 ns |
| dated_dive.stet, with a `tick_length` of 1 | The same, setting the time before every offer | 188 ns |
| main.stet | 5 million messages of 8 to 64 bytes | 43 ns |
| main.stet | One queue in eight sends up to 8 KiB | 66 ns |
| main.stet | Those mixed sizes, at twice what the link can carry | 48 ns |
| main.stet | That overload, beside a million idle queues | 69 ns |
| main.stet | Mixed sizes, with a quantum of 1 byte | 164 ns |

The first dive peaks at 4.9 MB of memory, and the dated ones at 5.6 MB.

- **Call `set_time` once for each tick of your clock.** If any queue has a limit, moving the time on visits each busy queue. In bench/clock.stet that takes 3 ns a queue, a reading takes 36 ns to expire, and `set_age_limit` takes 5 ns if nothing expires.
- **Large messages are fastest with about 1,000 blocks or more for each queue,** busy or idle. With fewer, the pages are smaller. Under 16 blocks a queue, a page is one block, and a large message takes about three times as long.
- **A tiny quantum is slow with very many busy queues,** since a `dequeue` may walk past them all. Beside 10,000 queues of 4 to 32 KiB messages, a quantum of 1 byte is over 25 times as slow as the default.

## Working on the package
| Where | What's there |
|-|-|
| tether.stet | The public calls and their claims. terms.stet defines the claims' terms, and proved.stet has the rule about shares. |
| lone.stet, chained.stet, expiry.stet | The calls' steps: for a message that's alone in the store, for all others, and for ages. |
| store.stet, turns.stet, longest.stet | The blocks, the line, and the search for the longest queue. |
| proofs/ | The lemmas. `stet doc store.stet --code` prints a file without its proofs. |
| test/ | The tests of the public calls, by subject, with the model and the two scripts that `stet test --scripts` runs. A test that has to see inside x.stet is beside it, in x.tests. |
| slow/ | The tests that are run by hand. **Run slow/release.sh after changing a claim or a `proved require`,** since nothing else shows that users can still release. |
