// Works out the messages' ages, and expires those that are over their queue's limit.
//
// A `proved require` here says `@queues.size` and not `@queue_count()`, as tether.stet explains.

part of tether

fn age_at(now: Int, accepted_at: Int) -> Int { now - accepted_at }

// A message that's exactly at its limit stays.
fn is_stale(accepted_at: Int, limit: AgeLimit, now: Int) -> Bool {
  age_at(now, accepted_at) > limit
}

// The age that dequeue_dated gives for a busy queue's oldest message.
inline fn Scheduler.oldest_age(self, queue: u32) -> Int? {
  proved require queue < @queues.size and @is_busy(queue)

  if @age_limits[queue] is none { return none }
  age_at(@now, @oldest_time(queue))
}

// Goes through the line from its back, so that a queue that leaves moves none that's still to come.
fn Scheduler.expire_line(edit self, now: Int) {
  proved require @lone.size == 0 and now >= @now
  claim never panics
  claim terminates
  claim @has_shape_of(old self) and @lone.size == 0
  claim @keeps_turns_of(old self) and @keeps_places_of(old self)
  claim every queue in 0..@queue_count() {
    @has_only_expired(old self, queue, @age_limit(queue), now) and @is_fresh(queue, now)
  }

  // It visits each busy queue once, and no idle one.
  claim before Scheduler.expire_chained(_, queue, _, _) { (old self).turns.is_busy(queue) }
  claim if succeeds { Scheduler.expire_chained.calls.size == old @turns.busy_count }

  proof turns.about_places(@turns, @queues)
  spec before = self
  var queue = @turns.last
  for _place in reverse 0..@turns.busy_count {
    invariant @has_shape_of(before) and @lone.size == 0 and @now == before.now
    invariant @keeps_turns_of(before) and @keeps_places_of(before)
    invariant _place == 0 or (@turns.is_busy(queue) and @turns.place(queue) == _place - 1)
    invariant every other in 0..@queue_count() {
      @has_only_expired(before, other, @age_limit(other), now)
    }

    invariant every other in 0..@queue_count() {
      @is_fresh(other, now) or (@turns.is_busy(other) and @turns.place(other) < _place)
    }

    invariant Scheduler.expire_chained.calls.size == before.turns.busy_count - _place

    proof turns.about_places(@turns, @queues)
    spec unexpired = self
    ahead = @queues[queue].seat.previous
    @expire_chained(queue, @age_limits[queue], now)
    prove every other in 0..@queue_count() {
      if unexpired.is_fresh(other, now) { @is_fresh(other, now) }
    }

    queue = ahead
  }

  proof turns.about_places(@turns, @queues)
}

// A queue's messages are in order of age, so this stops at the first that stays.
inline fn Scheduler.expire_chained(edit self, queue: u32, limit: AgeLimit?, now: Int) {
  proved require @turns.is_busy(queue) and @lone.size == 0 and now >= @now
  claim never panics
  claim terminates
  claim @has_only_shortened(old self, queue)
  claim @has_only_expired(old self, queue, limit, now) and @is_within(queue, limit, now)

  spec before = self
  most = limit else return
  while not @queues[queue].chain.is_empty()
      and is_stale(@store.oldest_time(@queues[queue].chain, proof_only(queue)), most, now) {
    invariant @has_only_shortened(before, queue) and @has_only_expired(before, queue, limit, now)
    decreases @waiting(queue).size

    @expire_oldest(queue, proof_only(limit), proof_only(now))
  }
}

fn Scheduler.expire_oldest(
  edit self,
  queue: u32,
  limit: ProofOnly<AgeLimit?>,
  now: ProofOnly<Int>,
) {
  proved require queue < @queues.size and not @store.messages(queue).is_empty()
  proved require is_over(limit, @times(queue)[0], now)
  claim never panics
  claim terminates
  claim @has_only_shortened(old self, queue) and @has_only_expired(old self, queue, limit, now)
  claim @waiting(queue).size == (old self).waiting(queue).size - 1

  proof about_scheduler(self)
  spec unexpired = @queues
  edit owner = @queues[queue]
  size = @store.discard_oldest(edit owner.chain, proof_only(queue))
  @losses.add_expiry(queue, size)
  if owner.chain.is_empty() {
    proof turns.only_seats_matter(@turns, unexpired, @queues)
    @turns.leave(edit @queues, queue)
  } else {
    owner.seat.reprice(@store.oldest_size(owner.chain, proof_only(queue)))
    proof turns.repricing_is_sound(@turns, unexpired, @queues, queue)
  }
}
