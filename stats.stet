// Counts what has become of a queue's messages.

import ./resident

pub data Tally { messages: Int = 0, bytes: Int = 0 }

pub type Stats {
  pub readonly accepted: Tally,
  pub readonly sent: Tally,
  pub readonly waiting: Tally,
  pub readonly dropped: Tally,
}
  // Every accepted message is counted as exactly one of the other three, and so is every byte.
  // These hold by construction. It's the scheduler's claims that tie each count to real messages.
  claim @accepted.messages == @sent.messages + @waiting.messages + @dropped.messages
  claim @accepted.bytes == @sent.bytes + @waiting.bytes + @dropped.bytes

// What has been sent is worked out here, which spares each dequeue from counting it.
internal fn Stats.new(accepted: Tally, waiting: Tally, dropped: Tally) -> Stats {
  sent = Tally {
    messages: accepted.messages - waiting.messages - dropped.messages,
    bytes: accepted.bytes - waiting.bytes - dropped.bytes,
  }

  Stats { accepted, sent, waiting, dropped }
}

internal fn Tally.add(edit self, size: Size) {
  @messages += 1
  @bytes += size
}

// What each queue has had dropped, and how much of that expired. Few messages need these, so they
// stay out of the queue's record.
internal type Losses { pub readonly dropped: List<Tally>, pub readonly expired: List<Tally> }

// Any queue may be given an age limit later, so there's always room to count what expires.
internal fn Losses.new(queue_count: Size, has_limits: Bool) -> Losses {
  Losses {
    dropped: resident.filled(queue_count, Tally {}),
    expired: resident.filled_if(has_limits, queue_count, Tally {}),
  }
}

internal inline fn Losses.add_drop(edit self, queue: Int, size: Size) { @dropped[queue].add(size) }

internal inline fn Losses.add_expiry(edit self, queue: Int, size: Size) {
  @add_drop(queue, size)
  @expired[queue].add(size)
}
