# Reviews

## 2027-01-07, of 34c3a23
One bug, which stops a user from shipping. I saw no wrong answer, lost message or panic.

### Bug: a program that uses age limits can't be released
**Input.** Make a project with `stet new DIR tool`, delete its sample code and tests, and add this package as the README says. Copy the README's example under "Age limits", or the one under "Changing a limit", to src/main.stet. Run `stet check --fix`, and then `stet release`.

**The right answer** is a released program. SPEC.md asks for a package that other programs import, these are the README's own examples, and `stet release` is how a Stet program ships. The README's first example does release.

**What it did,** with an empty cache too:
```text
deps/sub.tether/tether.stet:762: not proved: no proof was found of what it needs from `Sizes.starting_at`. …
  This may be a gap in Stet, so please report it, with the program. …
76 more claims weren't tried, since they depend on deps/sub.tether/tether.stet:762. …
The release wasn't built.
release: FAILED: the claim at deps/sub.tether/tether.stet:762 isn't proved.
```
- A program that calls just `Scheduler.new`, `enqueue` and `dequeue` releases, and still does with `stats`, `expired` or `free_blocks`. Adding one call of `set_time`, `set_age_limit` or `dequeue_dated` makes it fail, the last at turns.stet:58.
- `stet build` works, and both examples print what the README shows. `stet prove deps` passes in that same project, and so does `stet release` of the package by itself. The user's release still fails after `stet prove deps`, and with `--thorough`.
- It's older than the last ticket: the "Age limits" example fails the same way against e4b408e.

### For the owner to decide
Each of these follows the rules as written, but could hurt a user. I ran them all.
1. **One bad clock reading stops expiry for good.** With a limit of 500, set the time to 1,000 and then, by mistake, to 2^40. What's waiting expires, and every true time is refused from then on. A message that then waited for 60,000 ticks was sent with an age of 0. The refusals do warn the caller, but there's no way to set the clock back short of a new scheduler. Should there be?
2. **A message that's over an equal share of the store may never get in, whatever its weight.** With weights of 100, 1 and 1, and 1,024 blocks, two flooding queues shut out all 60 pings of 32,000 bytes, though the pings' own queue was empty each time. The README warns of this, but `Scheduler.new` doesn't check `size_limit` against the share.
3. **Too short an age limit silences a rare, large message.** With the README's numbers and a ping every 10 s, 0 of 60 were sent at a limit of 700 ms, and all 60 at 800 ms. The README warns of this, and `expired` shows it.
4. **By default, one oversized message stops every queue.** With no `size_limit`, a buffer of 1,024 bytes and one message of 1,025, 9,996 of 10,000 `dequeue` calls failed, and another queue lost 9,013 readings. An earlier ticket chose this default.
5. **A dropped arrival can cost another queue half of the store.** Queue 1 fills 1,000 blocks with 64-byte readings, and queue 0 offers 32,064 bytes. Queue 1 loses 499 readings, the arrival is dropped too, and 499 blocks stand free. An earlier ticket kept this rule.

### What I tried
- An optimized build of a separate program that imports the package, against a new model in Python. They agreed on every answer, byte and count in 14,613 runs of 4,000 calls. Those had 1 to 200 queues, every size of page, messages of up to 1 MiB, many ties, short buffers, bad arguments, changing limits, and the largest weights, quantum and time.
- Speed, with up to 100,000 tied queues, quanta from 1 to 2^30, and a million idle queues that had been busy. Five million offers never took over 3 s. The slowest load was one that the README warns of: tiny messages beside 1,000 or 10,000 queues of 32 KB ones, at 4.6 µs a `dequeue`.
- Memory, with 4 million queues and with 8 million blocks. It's within what the README says.
- The README's three examples and the demo print what it shows, and both programs in slow/ pass.
