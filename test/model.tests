// A slow, plain scheduler to compare the real one with. It shares none of its code.

pub data Message { bytes: List<u8>, accepted_at: Int }

pub data Model {
  weights: List<Int>,
  quantum: Int,
  block_count: Int,
  size_limit: Int?,
  age_limits: List<Int?>,
  now: Int = 0,
  waiting: List<List<Message>>,
  dropped: List<List<Message>>,
  expired: List<List<Message>>,
  credit: List<Int>,
  // The busy queues in the order of their turns, and whether the first has been paid for this one.
  line: List<Int> = [],
  is_paid: Bool = false,
}

pub fn Model.new(
  weights: [Int],
  block_count: Int,
  quantum: Int,
  size_limit: Int?,
  age_limits: [Int?],
) -> Model {
  Model {
    weights,
    quantum,
    block_count,
    size_limit,
    age_limits: age_limits + List<Int?>.filled(weights.size - age_limits.size, none),
    waiting: weights.map(_ => List<Message>()),
    dropped: weights.map(_ => List<Message>()),
    expired: weights.map(_ => List<Message>()),
    credit: weights.map(_ => 0),
  }
}

pub fn Model.free_blocks(self) -> Int {
  @block_count - @waiting.sum(messages => messages.sum(message => message.bytes.size.ceil_div(64)))
}

pub fn Model.is_over_limit(self, message: [u8]) -> Bool {
  @size_limit is some(limit) and message.size > limit
}

// Overfills the store, and then drops until it all fits. Returns whether the message survived.
pub fn Model.enqueue(edit self, queue: Int, message: [u8]) -> Bool {
  @waiting[queue].push(Message { bytes: message, accepted_at: @now })
  while @free_blocks() < 0 {
    lengths = @waiting.map(messages => messages.sum(held => held.bytes.size.ceil_div(64)))
    most = lengths.max() else panic("there's a queue")
    victim = if lengths[queue] == most {
      queue
    } else {
      lengths.find_last_where(length => length == most) else panic("one is the longest")
    }

    lost = @waiting[victim].pop() else panic("the longest queue isn't empty")
    @dropped[victim].push(lost)
    @retire_if_idle(victim)
    if victim == queue { return false }
  }

  if not @line.has(queue) { @line.push(queue) }
  true
}

// Passes the turn on until a queue can afford its oldest message.
pub fn Model.choose(edit self) -> Int? {
  loop {
    queue = try @line.first()
    if not @is_paid { @credit[queue] += @weights[queue] * @quantum }
    @is_paid = true
    if @waiting[queue][0].bytes.size <= @credit[queue] { return queue }

    _ = @line.remove(0)
    @line.push(queue)
    @is_paid = false
  }
}

// Returns the message's queue, its bytes and its age.
pub fn Model.dequeue(edit self) -> (Int, List<u8>, Int?)? {
  queue = try @choose()
  message = @waiting[queue].remove(0)
  @credit[queue] -= message.bytes.size
  @retire_if_idle(queue)
  (queue, message.bytes, @age_limits[queue].map(_ => @now - message.accepted_at))
}

// Looks at every message of every queue. Returns false if the time would go back.
pub fn Model.set_time(edit self, now: Int) -> Bool {
  if now < @now { return false }
  @now = now
  for queue in 0..@weights.size { @expire(queue) }
  true
}

// Returns false if there's no such queue, or the limit is under 1.
pub fn Model.set_age_limit(edit self, queue: Int, limit: Int?) -> Bool {
  if not 0 <= queue < @weights.size or (limit is some(number) and number < 1) { return false }
  @age_limits[queue] = limit
  @expire(queue)
  true
}

fn Model.expire(edit self, queue: Int) {
  limit = @age_limits[queue] else return
  now = @now
  stale = @waiting[queue].filter(message => now - message.accepted_at > limit)
  @waiting[queue].retain(message => now - message.accepted_at <= limit)
  @dropped[queue].extend(stale)
  @expired[queue].extend(stale)
  @retire_if_idle(queue)
}

fn Model.retire_if_idle(edit self, queue: Int) {
  if not @waiting[queue].is_empty() { return }
  if @line.first() == queue { @is_paid = false }
  @line.retain(other => other != queue)
  @credit[queue] = 0
}
