# Notes

## Open questions about the spec
- **May other queues lose messages to an arrival that's then dropped too?** They may, since messages go one at a time from whichever queue is the longest, and the arrival's own can become the longest before there's room. With two queues that each hold half of a 1 MiB store in 64-byte messages, one 360,000-byte ping costs them 5,134 messages and is still dropped. The alternative is to work out first whether the arrival would get in, and otherwise drop it alone. That loses less, but each such arrival would pay for a search.
- **Should a message that's too large for the caller's buffer hold up the link?** It does: it keeps the turn, so no queue sends until the caller brings a larger buffer or the message is dropped. The alternatives are a largest size that's given at creation, above which `enqueue` refuses, or a call that drops the message.
- **Does an arriving message count toward its queue's length?** It does. Otherwise one huge sonar ping, arriving at an empty queue, could push out everything that the small instruments have waiting.
- **May a message be empty?** It's refused. It would take a block while costing no credit, so a stream of them could hold the link.
- **May the store have more blocks than were asked for?** It has up to an eighth more, fixed at creation, so that a queue's messages can lie side by side. No more than `block_count` ever hold messages, and the store counts as full by that number.
- **What should happen when a queue has accepted 2^63 bytes?** It refuses any message that it can't count, for good, and the other queues carry on. Dropped arrivals count, so only a caller that offers large messages in a tight loop can get there. The alternative is 128-bit counts, which would change the type of every `bytes` in `stats`.

## Rules that must always hold
1. No message goes missing: each one that's accepted is sent, still waiting, or counted as dropped.
2. A message reaches the ship intact, once, and in its queue's order.
3. Each block is either free or belongs to exactly one message.
4. Queues that stay busy get bytes in proportion to their weights, give or take a turn's credit and a largest message.
5. Messages are dropped only when the store is full, only whole, and only from the queue that takes up the most blocks.
6. Nothing is allocated after setup.
7. Idle queues are never visited to choose what to send.
8. `enqueue` and `dequeue` never panic, whatever they're given.
9. A queue never loses a message while it takes up no more than an equal share of the store: the store's blocks divided by the number of queues, with its own arrival counted. That's so whatever the other instruments send.

## Other rules
- The spec's "queue holding the most bytes" is the one that takes up the most of the store. So a queue's length is the blocks that its waiting messages need, each rounded up to whole blocks. Credit, shares of the link and every `bytes` in `stats` count the messages' own bytes.
- Ties are judged in blocks alone. If an arrival would make its queue exactly as long as the longest, the arrival is dropped. If other queues tie for longest, the one with the highest number loses a message.
- A queue that drops have emptied is idle, so it loses its place in the line and its credit.
- A turn ends when a `dequeue` finds that the queue can't afford its next message. So a queue that joins while that turn's last message is on the link goes ahead of the sender's next turn.
