// Plays the long dive through a plain scheduler that shares no code with the real one, and prints
// the answers that the real one should give, first without age limits and then with them.
//
// The model in test/model.tests keeps every byte and recounts the store for each message, so it's
// far too slow for 50 million of them.

import ./workload {
  age_limit_of, block_count, message_count, offer_count, queue_count, tick_length,
}

// Of a message's contents, the dive reads only the number that it begins with.
data Message { queue: Int, number: Int, size: Int, accepted_at: Int }

data Queue { messages: Deque<Message> = Deque(), length: Int = 0, credit: Int = 0 }

data Link {
  queues: List<Queue>,
  free_blocks: Int = block_count,
  // The busy queues in the order of their turns, and whether the first has been paid for this one.
  line: Deque<Int> = Deque(),
  is_paid: Bool = false,
  dropped: Int = 0,
  expired: Int = 0,
  now: Int = 0,
}

// Overfills the store, and then drops until it all fits.
fn Link.enqueue(edit self, message: Message) {
  queue = message.queue
  if @queues[queue].messages.is_empty() { @line.push_back(queue) }
  @queues[queue].messages.push_back(message)
  @queues[queue].length += message.size.ceil_div(64)
  @free_blocks -= message.size.ceil_div(64)

  while @free_blocks < 0 {
    var victim = 0
    for other in 0..queue_count {
      if @queues[other].length >= @queues[victim].length { victim = other }
    }

    if @queues[queue].length == @queues[victim].length { victim = queue }
    @release(@queues[victim].messages.pop_back() else panic("the longest queue isn't empty"))
    @dropped += 1
  }
}

fn Link.dequeue(edit self) -> Message? {
  loop {
    queue = copy try @line.first()
    edit sender = @queues[queue]
    if not @is_paid { sender.credit += workload.weight_of(queue) * 256 }
    @is_paid = true
    if sender.messages[0].size <= sender.credit {
      message = sender.messages.pop_front() else panic("a queue in the line isn't empty")
      sender.credit -= message.size
      @release(message)
      return message
    }

    _ = @line.pop_front()
    @line.push_back(queue)
    @is_paid = false
  }
}

fn Link.set_time(edit self, now: Int) {
  @now = now
  for queue in 0..queue_count {
    limit = age_limit_of(queue) else continue
    while @queues[queue].messages.first() is some(oldest) and now - oldest.accepted_at > limit {
      @release(@queues[queue].messages.pop_front() else panic("it has an oldest message"))
      @dropped += 1
      @expired += 1
    }
  }
}

// Accounts for a message that has just left its queue.
fn Link.release(edit self, message: Message) {
  edit owner = @queues[message.queue]
  owner.length -= message.size.ceil_div(64)
  @free_blocks += message.size.ceil_div(64)
  if not owner.messages.is_empty() { return }

  owner.credit = 0
  if @line.first() == message.queue { @is_paid = false }
  @line.retain(other => other != message.queue)
}

fn run(is_dated: Bool) {
  offers = workload.draw_offers()
  var link = Link { queues: List.filled(queue_count, Queue {}) }
  var digest: u64 = 0, allowance = 0, sent = 0
  for number in 0..message_count {
    if is_dated and number % tick_length == 0 { link.set_time(number) }
    offer = offers[number % offer_count]
    link.enqueue(Message { queue: offer.queue, number, size: offer.size, accepted_at: link.now })
    allowance += workload.pace_at(number) * Int(offer.size)
    while allowance > 0 {
      message = link.dequeue() else {
        allowance = 0
        break
      }

      allowance -= 2 * message.size
      digest = digest *% 31 +% u64(message.number + message.queue + message.size)
      if is_dated and age_limit_of(message.queue) is not none {
        digest = digest *% 31 +% u64(link.now - message.accepted_at)
      }

      sent += 1
    }
  }

  waiting = link.queues.sum(queue => queue.messages.size)
  Console.print("{sent} sent, {waiting} waiting, {link.dropped} dropped, digest {digest}")
  if is_dated { Console.print("{link.expired} expired") }
}

fn main() {
  for is_dated in [false, true] { run(is_dated) }
}
