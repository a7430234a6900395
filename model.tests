// A slow, plain scheduler to compare the real one with. It shares none of its code.

pub data Model {
  weights: List<Int>,
  quantum: Int,
  block_count: Int,
  size_limit: Int?,
  waiting: List<List<List<u8>>>,
  dropped: List<List<List<u8>>>,
  credit: List<Int>,
  // The busy queues in the order of their turns, and whether the first has been paid for this one.
  line: List<Int> = [],
  is_paid: Bool = false,
}

pub fn Model.new(weights: [Int], block_count: Int, quantum: Int, size_limit: Int?) -> Model {
  Model {
    weights,
    quantum,
    block_count,
    size_limit,
    waiting: weights.map(_ => List<List<u8>>()),
    dropped: weights.map(_ => List<List<u8>>()),
    credit: weights.map(_ => 0),
  }
}

pub fn Model.free_blocks(self) -> Int {
  @block_count - @waiting.sum(messages => messages.sum(message => message.size.ceil_div(64)))
}

pub fn Model.is_over_limit(self, message: [u8]) -> Bool {
  @size_limit is some(limit) and message.size > limit
}

// Overfills the store, and then drops until it all fits. Returns whether the message survived.
pub fn Model.enqueue(edit self, queue: Int, message: [u8]) -> Bool {
  @waiting[queue].push(copy message)
  while @free_blocks() < 0 {
    lengths = @waiting.map(messages => messages.sum(held => held.size.ceil_div(64)))
    most = lengths.max() else panic("there's a queue")
    victim = if lengths[queue] == most {
      queue
    } else {
      lengths.find_last_where(length => length == most) else panic("one is the longest")
    }

    lost = @waiting[victim].pop() else panic("the longest queue isn't empty")
    @dropped[victim].push(lost)
    @retire_if_idle(victim)
    if victim == queue { return false }
  }

  if not @line.has(queue) { @line.push(queue) }
  true
}

// Passes the turn on until a queue can afford its oldest message.
pub fn Model.choose(edit self) -> Int? {
  loop {
    queue = try @line.first()
    if not @is_paid { @credit[queue] += @weights[queue] * @quantum }
    @is_paid = true
    if @waiting[queue][0].size <= @credit[queue] { return queue }

    _ = @line.remove(0)
    @line.push(queue)
    @is_paid = false
  }
}

pub fn Model.dequeue(edit self) -> (Int, List<u8>)? {
  queue = try @choose()
  message = @waiting[queue].remove(0)
  @credit[queue] -= message.size
  @retire_if_idle(queue)
  (queue, message)
}

fn Model.retire_if_idle(edit self, queue: Int) {
  if not @waiting[queue].is_empty() { return }
  if @line.first() == queue { @is_paid = false }
  @line.retain(other => other != queue)
  @credit[queue] = 0
}
