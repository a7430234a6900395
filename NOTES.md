# Notes

## Open questions about the spec
- **Does "the most bytes" mean the messages' bytes, or the blocks that they take up?** It's taken as the messages' bytes, as it is for credit. So a queue that's flooded with tiny messages can fill more blocks than a "longer" queue that loses messages to it.
- **Does an arriving message count toward its queue's length?** It does. Otherwise one huge sonar ping, arriving at an empty queue, could push out everything that the small instruments have waiting.
- **May a message be empty?** It's refused. It would take a block while costing no credit and adding nothing to its queue's length, so a stream of them could hold both the link and the store.
- **May the store have more blocks than were asked for?** It has up to an eighth more, fixed at creation, so that a queue's messages can lie side by side. No more than `block_count` ever hold messages, and the store counts as full by that number.
- **What should happen when a queue has accepted 2^63 bytes?** It refuses any message that it can't count, for good, and the other queues carry on. Dropped arrivals count, so only a caller that offers large messages in a tight loop can get there. The alternative is 128-bit counts, which would change the type of every `bytes` in `stats`.

## Rules that must always hold
1. No message goes missing: each one that's accepted is sent, still waiting, or counted as dropped.
2. A message reaches the ship intact, once, and in its queue's order.
3. Each block is either free or belongs to exactly one message.
4. Queues that stay busy get bytes in proportion to their weights, give or take a turn's credit and a largest message.
5. Messages are dropped only when the store is full, only whole, and only from the queue holding the most bytes.
6. Nothing is allocated after setup.
7. Idle queues are never visited to choose what to send.

## Other rules
- If an arrival would make its queue exactly as long as the longest, the arrival is dropped. If other queues tie for longest, the one with the highest number loses a message.
- Longer queues may lose messages to an arrival that's then dropped too, because its own queue has become the longest before there's room.
- A queue that has been idle joins the back of the line, with no credit left from before. That goes for one that drops have emptied too.
- A turn ends when a `dequeue` finds that the queue can't afford its next message. So a queue that joins while that turn's last message is on the link goes ahead of the sender's next turn.
