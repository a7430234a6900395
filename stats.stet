// Counts what has become of a queue's messages.

pub data Tally { messages: Int = 0, bytes: Int = 0 }

pub type Stats {
  pub readonly accepted: Tally = Tally {},
  pub readonly sent: Tally = Tally {},
  pub readonly waiting: Tally = Tally {},
  pub readonly dropped: Tally = Tally {},
}
  // Every accepted message is counted as exactly one of the other three, and so is every byte.
  claim @accepted.messages == @sent.messages + @waiting.messages + @dropped.messages
  claim @accepted.bytes == @sent.bytes + @waiting.bytes + @dropped.bytes

internal fn Stats.new() -> Stats { Stats {} }

internal fn Stats.count_queued(edit self, size: Size) {
  @accepted.add(size)
  @waiting.add(size)
}

internal fn Stats.count_sent(edit self, size: Size) {
  @waiting.remove(size)
  @sent.add(size)
}

internal fn Stats.count_dropped(edit self, size: Size) {
  @waiting.remove(size)
  @dropped.add(size)
}

internal fn Stats.count_dropped_on_arrival(edit self, size: Size) {
  @accepted.add(size)
  @dropped.add(size)
}

fn Tally.add(edit self, size: Size) {
  @messages += 1
  @bytes += size
}

fn Tally.remove(edit self, size: Size) {
  @messages -= 1
  @bytes -= size
}
