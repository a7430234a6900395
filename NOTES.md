# Notes

## Open questions about the spec
None.

## Rules that must always hold
1. No message goes missing: each one that's accepted is sent, still waiting, or counted as dropped.
2. A message reaches the ship intact, once, and in its queue's order.
3. Each block is either free or belongs to exactly one message.
4. Queues that stay busy get bytes in proportion to their weights, give or take a turn's credit and a largest message.
5. Apart from expiry, messages are dropped only when the store is full, only whole, and only from the queue that takes up the most blocks.
6. Nothing is allocated after setup. After creation, the scheduler's memory doesn't grow, apart from the room for ages in one that was made with no limits.
7. Idle queues are never visited to choose what to send, or to set the time. Setting the time doesn't search through the messages that stay.
8. `enqueue`, `dequeue`, `dequeue_dated`, `set_time` and `set_age_limit` never panic, whatever they're given.
9. Apart from expiry, a queue never loses a message while it takes up no more than an equal share of the store: the store's blocks divided by the number of queues, with its own arrival counted. That's so whatever the other instruments send.
10. With a buffer at least as large as the limit on a message's size, `dequeue` never fails.
11. No message is ever waiting, or handed over, with an age over its queue's limit. A new limit holds at once, for the waiting messages too.
12. A message expires only as the time is set or its own queue's limit is changed, only whole, and only when it's over its own queue's limit. It's then counted once, as dropped and as expired.
13. A separate program that uses the package as the README shows can be released, whichever calls it makes, and can insist that it never panics and always ends.

## Other rules
- The spec's "queue holding the most bytes" is the one that takes up the most of the store. So a queue's length is the blocks that its waiting messages need, each rounded up to whole blocks. Credit, shares of the link and every `bytes` in `stats` count the messages' own bytes.
- An arrival counts toward its queue's length, in blocks too.
- Ties are judged in blocks alone. If an arrival would make its queue exactly as long as the longest, the arrival is dropped. If other queues tie for longest, the one with the highest number loses a message.
- Queues may lose messages to an arrival that's then dropped too. Dropping the arrival alone would take from a queue that isn't the longest.
- `Scheduler.new` may be given a largest message size, in bytes, for all queues. It's 1 or more, and may exceed the store. `enqueue` refuses a larger message, and accepts one of exactly that size. By default there's no limit.
- An empty message is refused.
- A queue refuses a message that it can't count, which is one that would take its accepted bytes, dropped ones included, to 2^63. The other queues carry on.
- A refusal changes nothing and is counted nowhere. Where several reasons apply, it gives the first of these: an unknown queue, empty, larger than the whole store, larger than the limit, the count is full.
- The store may set aside up to an eighth more blocks than were asked for. No more than `block_count` ever hold messages, and the store counts as full by that number.
- A queue that sending, drops or expiry have emptied is idle, so it loses its place in the line and its credit.
- A turn ends when a `dequeue` finds that the queue can't afford its next message. So a queue that joins while that turn's last message is on the link goes ahead of the sender's next turn.
- `Scheduler.new` may be given an age limit of 1 or more for any queue, in a list that's in the order of the weights. A queue past the list's end has none. A list that's longer than the weights names a queue that doesn't exist, and panics like a limit under 1.
- Every scheduler can be given an age limit later, and there's no flag to go without the room for ages. One whose `age_limits` are all `none` counts as made with no limits.
- `set_age_limit` refuses an unknown queue, and then a limit under 1, which doesn't panic there. A refusal changes nothing, and nor does the limit that a queue already has.
- The time starts at 0, and may be set to the same or a later one, up to 2^63 - 1. An earlier one, such as a negative one, is refused with both times and changes nothing.
- A message's age is the time now, less the time when it was accepted, even if its queue had no limit then. One that's exactly at its limit stays, and raising a limit brings nothing back.
- Expired bytes cost no credit and earn none. A queue that expiry leaves with messages keeps its place, its credit and any turn, even if the expired message was holding up the link.
- A full store drops the same messages whatever the limits and ages, and those don't count as expired.
- A program that gives no age limits builds unchanged, and is about as fast as without the feature. If it never sets the time either, it doesn't touch the memory that's reserved for ages. A new field would break one that takes a `Sent` or a `Stats` apart, so the age comes from `dequeue_dated`, and the count from `expired`. From a queue that has no limit at that moment, the age is none.
