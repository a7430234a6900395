// Counts what has become of a queue's messages.

pub data Tally { messages: Int = 0, bytes: Int = 0 }

pub type Stats {
  pub readonly accepted: Tally,
  pub readonly sent: Tally,
  pub readonly waiting: Tally,
  pub readonly dropped: Tally,
}
  // Every accepted message is counted as exactly one of the other three, and so is every byte.
  // These hold by construction. It's the scheduler's claims that tie each count to real messages.
  claim @accepted.messages == @sent.messages + @waiting.messages + @dropped.messages
  claim @accepted.bytes == @sent.bytes + @waiting.bytes + @dropped.bytes

// What has been sent is worked out here, which spares each dequeue from counting it.
internal fn Stats.new(accepted: Tally, waiting: Tally, dropped: Tally) -> Stats {
  sent = Tally {
    messages: accepted.messages - waiting.messages - dropped.messages,
    bytes: accepted.bytes - waiting.bytes - dropped.bytes,
  }

  Stats { accepted, sent, waiting, dropped }
}

internal fn Tally.add(edit self, size: Size) {
  @messages += 1
  @bytes += size
}
