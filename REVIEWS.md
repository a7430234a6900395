# Reviews

## 2027-01-07, of 34c3a23
One bug, which stops a user from shipping. I saw no wrong answer, lost message or panic.

### Bug: a program that uses age limits can't be released
**Input.** Make a project with `stet new DIR tool`, delete its sample code and tests, and add this package as the README says. Copy the README's example under "Age limits", or the one under "Changing a limit", to src/main.stet. Run `stet check --fix`, and then `stet release`.

**The right answer** is a released program. SPEC.md asks for a package that other programs import, these are the README's own examples, and `stet release` is how a Stet program ships. The README's first example does release.

**What it did,** with an empty cache too:
```text
deps/sub.tether/tether.stet:762: not proved: no proof was found of what it needs from `Sizes.starting_at`. …
  This may be a gap in Stet, so please report it, with the program. …
76 more claims weren't tried, since they depend on deps/sub.tether/tether.stet:762. …
The release wasn't built.
release: FAILED: the claim at deps/sub.tether/tether.stet:762 isn't proved.
```
- A program that calls just `Scheduler.new`, `enqueue` and `dequeue` releases, and still does with `stats`, `expired` or `free_blocks`. Adding one call of `set_time`, `set_age_limit` or `dequeue_dated` makes it fail, the last at turns.stet:58.
- `stet build` works, and both examples print what the README shows. `stet prove deps` passes in that same project, and so does `stet release` of the package by itself. The user's release still fails after `stet prove deps`, and with `--thorough`.
- It's older than the last ticket: the "Age limits" example fails the same way against e4b408e.

### For the owner to decide
Each of these follows the rules as written, but could hurt a user. I ran them all.
1. **One bad clock reading stops expiry for good.** With a limit of 500, set the time to 1,000 and then, by mistake, to 2^40. What's waiting expires, and every true time is refused from then on. A message that then waited for 60,000 ticks was sent with an age of 0. The refusals do warn the caller, but there's no way to set the clock back short of a new scheduler. Should there be?
2. **A message that's over an equal share of the store may never get in, whatever its weight.** With weights of 100, 1 and 1, and 1,024 blocks, two flooding queues shut out all 60 pings of 32,000 bytes, though the pings' own queue was empty each time. The README warns of this, but `Scheduler.new` doesn't check `size_limit` against the share.
3. **Too short an age limit silences a rare, large message.** With the README's numbers and a ping every 10 s, 0 of 60 were sent at a limit of 700 ms, and all 60 at 800 ms. The README warns of this, and `expired` shows it.
4. **By default, one oversized message stops every queue.** With no `size_limit`, a buffer of 1,024 bytes and one message of 1,025, 9,996 of 10,000 `dequeue` calls failed, and another queue lost 9,013 readings. An earlier ticket chose this default.
5. **A dropped arrival can cost another queue half of the store.** Queue 1 fills 1,000 blocks with 64-byte readings, and queue 0 offers 32,064 bytes. Queue 1 loses 499 readings, the arrival is dropped too, and 499 blocks stand free. An earlier ticket kept this rule.

### What I tried
- An optimized build of a separate program that imports the package, against a new model in Python. They agreed on every answer, byte and count in 14,613 runs of 4,000 calls. Those had 1 to 200 queues, every size of page, messages of up to 1 MiB, many ties, short buffers, bad arguments, changing limits, and the largest weights, quantum and time.
- Speed, with up to 100,000 tied queues, quanta from 1 to 2^30, and a million idle queues that had been busy. Five million offers never took over 3 s. The slowest load was one that the README warns of: tiny messages beside 1,000 or 10,000 queues of 32 KB ones, at 4.6 µs a `dequeue`.
- Memory, with 4 million queues and with 8 million blocks. It's within what the README says.
- The README's three examples and the demo print what it shows, and both programs in slow/ pass.

## 2027-01-07, a second look, of b1660b6
One new bug, which also stops a user from shipping. The one above is still open. I saw no wrong answer, lost message or unexpected panic.

### Bug: a program that says `must not panic` or `must terminate` can't be released
It's less serious than the one above, since a user can ship by giving up that line. But it needs no age limits.

**Input.** Make a project with `stet new DIR tool`, delete its sample code and tests, and add this package as the README says. Put this in src/main.stet, run `stet check --fix`, and then `stet release`. Do it again with `must terminate` as the first line.
```stet
must not panic

import sub/tether { Scheduler }

fn main() {
  var buffer = List.filled(1024, u8(0))
  var link = Scheduler.new([3, 1], 1024, size_limit: 1024)
  _ = link.enqueue(0, "abc")
  while link.dequeue(edit buffer) is some(sent) { Console.print("{sent.size}") }
}
```
For `must terminate`, change `while` to `if`, so that the program has no loop of its own.

**The right answer** is a released program. The README says that it's proved that these calls always end, and that no index is out of range and no number overflows. NOTES.md's rule 8 says that they never panic. Those two lines are how a vehicle's software asks Stet for just that, and SPEC.md asks for a package that other programs import.

**What it did:**
```text
src/main.stet:8:12: error: unproved: `enqueue` may panic, … It reaches an unproved guard at deps/sub.tether/dates.stet:25, and 76 other places that may panic. …
src/main.stet:9:14: error: unproved: `dequeue` may panic, … It reaches an unproved guard at deps/sub.tether/pages.stet:189, and 38 other places that may panic. …
release: FAILED at src/main.stet:8:12 (unproved).
```
And with `must terminate`, for this loop and those at store.stet:192, tether.stet:714 and turns.stet:138:
```text
deps/sub.tether/longest.stet:71:3: error: may-not-terminate: Can't prove that this loop ends. This is in package `sub/tether`. Its author needs to fix it. …
```
- `must not panic` still fails after `stet prove deps`, and with `--thorough`. The README's first example fails under it too, even with `--fresh`.
- That example doesn't release under the milder `must only panic explicitly` either: "Can't prove `link.queues.size > 0`, which `link.stats` requires". It does once the caller tests `queue_count()` first.
- **All of these release from a subfolder of this package,** with `import tether`. So does the README's "Age limits" example, which fails above. A check for either bug has to be a separate project that uses `stet add`.
- A tiny package of my own, with a claim on its type and a `claim never panics`, did release when added to a `must not panic` program. And `claim never panics` on a user's own function that calls `enqueue` and `dequeue` is proved, and releases. I didn't find out whether the fault is this package's or Stet's.

### For the owner to decide
These are beside the five above. Each follows the rules as written, but could hurt a user. I ran them all.
1. **An instrument that offers one message at a time gets nothing for its weight.** Queue 0 offers its next 64 bytes as soon as its last is dequeued, so it has one waiting at every `dequeue`. Beside a busy queue of weight 1, it got 20% of the link, whether its own weight was 1, 3 or 100. Keeping two waiting, it got 50%, 75% and 99%. It's idle for an instant each time, and so loses the rest of its turn. That's a natural way to send a file without drops, and the README doesn't say to keep two waiting.
2. **The system supplies the store's memory in mid-dive.** With a store of 256 MiB, the program held 0.4 MB after `Scheduler.new`, and 192 MiB after a million offers, by 49,000 page faults. Nothing is allocated in Stet's sense. But a store that's too large for the vehicle could pass setup, and run out of memory only as a backlog builds, which I didn't provoke. The README says this only of the memory for ages. Should `Scheduler.new` touch the store?
3. **A `dequeue` that fails hands out credit, which outlives the message.** Queue 0, with a limit of 100, offers 400,000 bytes at time 0 and 7,000 readings of 64 at time 50. A `dequeue` into 1,024 bytes fails, and queue 1 then offers an alarm. At time 101 the large message expires, and 400,128 bytes of readings go ahead of the alarm, which is 12 s at 32 KB/s. Without the failed call, 256 bytes do. It's within the bound on shares, and `size_limit` prevents it.
4. **After an outage, the latest readings are the ones that are missing.** With ten readings a second, 100 blocks and the link down for 60 s, the ship got only the first 10 s. With an age limit of 15 s it got those from 45.3 to 55.2 s, and none later. The README says that a full store drops the newest. Its advice on choosing a limit doesn't say that the store has to hold a limit's worth of readings for the latest to get in.

### What I tried
- Other builds of a separate program that checks every byte, age and waiting count, and the free blocks: optimized, `--dev`, `--debug`, JavaScript and Wasm. All five gave the same answers in 369 runs, with messages of up to 20 MB, sizes around multiples of 64 KiB, unaligned buffers and times past 2^32. Valgrind found nothing in a shorter run.
- Released programs without age calls: one that only enqueues, one in which four tasks share a scheduler through a port, and one for aarch64, which I couldn't run.
- In a released program, a bad weight, block count, quantum, size limit or age limit that's read at run time panics, and so does an unknown queue for `stats` or `expired`, as the README says.
- The README's way to choose an age limit, with no margin, on 3,000 mixes of weights, sizes and quanta. None of 60,000 rare messages expired.
- The slowest single calls. Expiring a full 1 MiB store of readings took 0.2 ms, and a 1 GiB one 0.34 s. The first drop after a million queues had each been long took 35 ms, and after 48 queues 2 µs.
- After setup, two million rounds of mixed calls, including failing ones, asked the system for no memory, by strace.
