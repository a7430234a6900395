# Notes

## Open questions about the spec
None.

## Rules that must always hold
1. Each message that's accepted is still waiting, counted as dropped, or has reached the ship intact, once and in its queue's order.
2. Each block is either free or belongs to exactly one message.
3. Queues that stay busy get bytes in proportion to their weights, give or take a turn's credit and a largest message.
4. Apart from expiry, messages are dropped only when the store is full, only whole, and only from the queue that takes up the most blocks, with its own arrival counted. So a queue that takes up no more than an equal share of the store loses nothing, whatever the others send.
5. No message is ever waiting, or handed over, with an age over its queue's current limit. Only such a message expires, whole, as the time is set or that limit is changed, and it's counted once, as dropped and as expired.
6. Nothing is allocated after setup, and the scheduler's memory doesn't grow, apart from the room for ages in one that was made with no limits.
7. Idle queues are never visited to choose what to send, or to set the time. Setting the time doesn't search through the messages that stay.
8. `enqueue`, `dequeue`, `dequeue_dated`, `set_time` and `set_age_limit` never panic, whatever they're given.
9. With a buffer at least as large as the limit on a message's size, `dequeue` never fails.
10. A separate program that uses the package as the README shows can be released, whichever calls it makes, and can insist that it never panics and always ends.

## Other rules
- Ties for the longest queue are judged in blocks alone. If an arrival would make its queue exactly as long as the longest, the arrival is dropped. If other queues tie, the one with the highest number loses a message.
- A turn ends when a `dequeue` finds that the queue can't afford its next message. So a queue that joins while that turn's last message is on the link goes ahead of the sender's next turn.
