# Notes

## Open questions about the spec
None.

## Rules that must always hold
1. No message goes missing: each one that's accepted is sent, still waiting, or counted as dropped.
2. A message reaches the ship intact, once, and in its queue's order.
3. Each block is either free or belongs to exactly one message.
4. Queues that stay busy get bytes in proportion to their weights, give or take a turn's credit and a largest message.
5. Messages are dropped only when the store is full, only whole, and only from the queue that takes up the most blocks.
6. Nothing is allocated after setup.
7. Idle queues are never visited to choose what to send.
8. `enqueue` and `dequeue` never panic, whatever they're given.
9. A queue never loses a message while it takes up no more than an equal share of the store: the store's blocks divided by the number of queues, with its own arrival counted. That's so whatever the other instruments send.
10. With a buffer at least as large as the limit on a message's size, `dequeue` never fails.

## Other rules
- The spec's "queue holding the most bytes" is the one that takes up the most of the store. So a queue's length is the blocks that its waiting messages need, each rounded up to whole blocks. Credit, shares of the link and every `bytes` in `stats` count the messages' own bytes.
- An arrival counts toward its queue's length, in blocks too.
- Ties are judged in blocks alone. If an arrival would make its queue exactly as long as the longest, the arrival is dropped. If other queues tie for longest, the one with the highest number loses a message.
- Queues may lose messages to an arrival that's then dropped too. Dropping the arrival alone would take from a queue that isn't the longest.
- `Scheduler.new` may be given a largest message size, in bytes, for all queues. It's 1 or more, and may exceed the store. `enqueue` refuses a larger message, and accepts one of exactly that size. By default there's no limit.
- An empty message is refused.
- A queue refuses a message that it can't count, which is one that would take its accepted bytes, dropped ones included, to 2^63. The other queues carry on.
- A refusal changes nothing and is counted nowhere. Where several reasons apply, it gives the first of these: an unknown queue, empty, larger than the whole store, larger than the limit, the count is full.
- The store may set aside up to an eighth more blocks than were asked for. No more than `block_count` ever hold messages, and the store counts as full by that number.
- A queue that drops have emptied is idle, so it loses its place in the line and its credit.
- A turn ends when a `dequeue` finds that the queue can't afford its next message. So a queue that joins while that turn's last message is on the link goes ahead of the sender's next turn.
