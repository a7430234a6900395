// Decides which queue sends next, by deficit round-robin. All that it knows of a queue is the size
// of its oldest message.
//
// The busy queues form a line, and the idle ones aren't linked to it. A queue earns its credit as
// its turn begins, and the turn lasts for as long as the credit covers its next message.

part proofs/turns

import ./queues { Queue }

// The limits on these two keep their product, which is a turn's credit, from overflowing.
pub type Weight = Int where 1 <= it <= 1 << 30
pub type Quantum = Int where 1 <= it <= 1 << 30

// A queue's place in the line. A link that would lead past either end means nothing, and nor do an
// idle queue's links and credit.
pub type Seat {
  pub readonly credit_per_turn: Int,
  credit: Int = 0,
  // The size of the queue's oldest message.
  pub readonly cost: u32 = 0,
  pub readonly previous: u32 = 0,
  next: u32 = 0,
}

pub fn Seat.new(weight: Weight, quantum: Quantum) -> Seat {
  claim result.credit_per_turn == weight * quantum and 1 <= result.credit_per_turn <= 1 << 60

  Seat { credit_per_turn: weight * quantum }
}

pub fn Seat.can_send(self) -> Bool { @credit >= @cost }

// The opposite of can_send. A `proved require` has to use this one, since one that calls ordinary
// code breaks users' releases (see tether.stet).
pub spec fn Seat.is_short(self) -> Bool { @credit < @cost }

// Charges the chosen queue for its oldest message, if it has another. next_cost is that one's size.
pub fn Seat.charge(edit self, next_cost: u32) {
  @credit -= @cost
  @cost = next_cost
}

// The queue's oldest message has gone without being sent, which costs no credit and earns none. So
// a queue may be able to afford its next message before its turn comes.
pub fn Seat.reprice(edit self, next_cost: u32) { @cost = next_cost }

// What the proofs know of each queue: whether it's in the line, its place there, and how many turns
// it has finished.
spec data Roster { is_busy: List<Bool>, places: List<Int>, laps: List<Int> }

// The two ends of the line mean nothing while no queue is busy. It's the first queue's turn.
pub type Turns {
  pub readonly first: u32 = 0,
  pub readonly last: u32 = 0,
  pub readonly busy_count: Int = 0,
  roster: ProofOnly<Roster>,
}

pub fn Turns.new(queues: ProofOnly<List<Queue>>) -> Turns {
  proved require every queue in queues { 1 <= queue.seat.credit_per_turn <= 1 << 60 }
  proved require queues.size <= 1 << 32
  claim result.is_sound(queues) and result.busy_count == 0

  spec zeros = queues.map(_ => 0)
  Turns {
    roster: proof_only(Roster { is_busy: queues.map(_ => false), places: zeros, laps: zeros }),
  }
}

pub fn Turns.is_empty(self) -> Bool { @busy_count == 0 }

// Puts an idle queue at the back of the line, with the size of its first message.
pub inline fn Turns.join(edit self, edit queues: [Queue], queue: u32, cost: u32) {
  proved require @is_sound(queues) and queue < queues.size and not @is_busy(queue) and cost > 0
  claim never panics
  claim @follows(old self, old queues, queues, queue)
    and @is_busy(queue)
    and queues[queue].seat.cost == cost

  // Going idle and coming back gains a queue nothing: no credit, and no place ahead of another.
  claim @carried(queue, queues[queue].seat) == 0
  claim every other in 0..queues.size {
    if (old self).is_busy(other) { @is_ahead(other, queue) }
  }

  @roster = proof_only(@roster.with_joined(queue, @busy_count))
  queues[queue].seat.cost = cost
  queues[queue].seat.credit = 0
  if @busy_count == 0 { @begin_turn(edit queues, queue) } else { link(edit queues, @last, queue) }
  @last = queue
  @busy_count += 1
}

// Takes a busy queue out of the line. It can't save its credit for later.
pub fn Turns.leave(edit self, edit queues: [Queue], queue: u32) {
  proved require @is_sound(queues) and @is_busy(queue)
  claim never panics
  claim @follows(old self, old queues, queues, queue) and not @is_busy(queue)
  claim @has_closed_up(old self, queue)
  claim every other in 0..queues.size {
    if @is_busy(other) {
      @carried(other, queues[other].seat) == (old self).carried(other, (old queues)[other].seat)
    }
  }

  if queue == @first { return @retire_first(edit queues) }
  seat = queues[queue].seat
  if queue == @last { @last = seat.previous } else { link(edit queues, seat.previous, seat.next) }
  @busy_count -= 1
  @roster = proof_only(@roster.without(queue))
}

// Passes the turn on until a queue can afford its oldest message, and returns that queue.
pub inline fn Turns.choose(edit self, edit queues: [Queue]) -> u32? {
  proved require @is_sound(queues)
  claim never panics
  claim terminates
  claim @follows(old self, old queues, queues, no_queue) and @busy_count == old @busy_count
  claim (result is none) == (@busy_count == 0)

  // The turn only passes to a busy queue, and idle ones add nothing to the number of passes.
  claim before Turns.pass_turn(_, _, next) { (old self).is_busy(next) }
  claim if succeeds {
    Turns.pass_turn.calls.size <= 2 * @busy_count and Turns.skip_silent_rounds.calls.size <= 1
  }

  claim if result is some(queue) {
    queue == @first and @is_busy(queue) and queues[queue].seat.can_send()
  }

  claim if @busy_count > 0 and (old queues)[old @first].seat.can_send() { @first == old @first }

  spec (before, waiting) = (self, queues)
  proof about_line(self, queues)
  if @busy_count == 0 { return none }
  start = @first
  if queues[start].seat.can_send() { return start }

  @close_ring(edit queues)
  spec var has_skipped = false
  loop {
    invariant @follows(before, waiting, queues, no_queue) and @busy_count == before.busy_count
    invariant @is_ring(queues) and @is_busy(start) and not queues[@first].seat.can_send()
    invariant has_skipped or every queue in 0..queues.size {
      if @is_busy(queue) and @wait_of(queue) >= @wait_of(start) {
        not queues[queue].seat.can_send()
      }
    }

    invariant not has_skipped or any queue in 0..queues.size {
      @is_busy(queue) and queues[queue].seat.is_nearly_ready() and @wait_of(queue) < @wait_of(start)
    }

    invariant Turns.pass_turn.calls.size + @wait_of(start)
      == if has_skipped { 2 * @busy_count } else { @busy_count }
    invariant Turns.skip_silent_rounds.calls.size == if has_skipped { 1 } else { 0 }
    decreases @wait_of(start) + if has_skipped { 0 } else { @busy_count }

    proof about_line(self, queues)
    next = queues[@first].seat.next
    if next == start {
      @skip_silent_rounds(edit queues)
      spec has_skipped = true
    }

    @pass_turn(edit queues, next)
    if queues[next].seat.can_send() { return next }
  }
}

// Closed into a ring, the line can turn without any more of its links changing.
inline fn Turns.close_ring(self, edit queues: [Queue]) {
  proved require @is_sound(queues) and @busy_count > 0
  claim never panics
  claim @follows(self, old queues, queues, no_queue) and @is_ring(queues)
  claim queues[@first].seat.credit == (old queues)[@first].seat.credit

  link(edit queues, @last, @first)
}

// Turns the ring by one place, so that the first queue becomes the last.
inline fn Turns.pass_turn(edit self, edit queues: [Queue], next: u32) {
  proved require @is_sound(queues) and @is_ring(queues)
  proved require queues[@first].seat.is_short() and next == queues[@first].seat.next
  claim never panics
  claim @follows(old self, old queues, queues, no_queue) and @is_ring(queues) and @first == next
  claim every queue in 0..queues.size {
    if @is_busy(queue) {
      (was, seat) = ((old queues)[queue].seat, queues[queue].seat)
      if queue == next {
        (old self).wait_of(queue) == 1
          and @wait_of(queue) == @busy_count
          and seat.can_send() == was.is_nearly_ready()
      } else {
        @wait_of(queue) == (old self).wait_of(queue) - 1 and seat == was
      }
    }
  }

  @roster = proof_only(@roster.turned(@first, @busy_count))
  @last = @first
  @begin_turn(edit queues, next)
}

// When no queue can afford its message, this pays out at once for all the coming rounds in which
// that would still be so. The order of sending is the same as if they'd been played, and a choice
// takes at most four trips around the ring, however small the quantum is.
fn Turns.skip_silent_rounds(edit self, edit queues: [Queue]) {
  proved require @is_sound(queues) and @is_ring(queues)
  proved require every queue in 0..queues.size {
    if @is_busy(queue) { queues[queue].seat.is_short() }
  }

  claim never panics
  claim terminates
  claim @follows(old self, old queues, queues, no_queue) and @is_ring(queues)
  claim @roster.places == old @roster.places
    and queues[@first].seat.next == (old queues)[@first].seat.next
  claim not queues[@first].seat.can_send()
  claim any queue in 0..queues.size { @is_busy(queue) and queues[queue].seat.is_nearly_ready() }

  spec unpaid = queues
  spec var soonest = Int(@first)
  var rounds = Int.max_value(), queue = @first
  for _place in 0..@busy_count {
    invariant @is_at(queue, _place) and rounds >= 0 and @is_busy(soonest)
    invariant if _place == 0 {
      rounds == Int.max_value()
    } else {
      not unpaid[soonest].seat.stays_short(rounds + 1)
    }

    invariant every other in 0..queues.size {
      if @is_busy(other) and @place(other) < _place { queues[other].seat.stays_short(rounds) }
    }

    seat = queues[queue].seat
    silent = silent_turns(seat.cost - seat.credit, seat.credit_per_turn)
    spec soonest = if silent < rounds { Int(queue) } else { soonest }
    rounds = min(rounds, silent)
    queue = seat.next
  }

  for _place in 0..@busy_count {
    invariant @is_at(queue, _place)
    invariant every other in 0..queues.size {
      is_paid(
        unpaid[other],
        queues[other],
        if @is_busy(other) and @place(other) < _place { rounds } else { 0 },
      )
    }

    edit seat = queues[queue].seat
    seat.credit += rounds * seat.credit_per_turn
    queue = seat.next
  }

  @roster = proof_only(Roster { ..@roster, laps: @roster.laps.map(laps => laps + rounds) })
  prove queues[soonest].seat.is_nearly_ready()
}

// The number of turns that a queue can take and still be short of credit.
fn silent_turns(shortfall: Int, credit_per_turn: Int) -> Int {
  require shortfall > 0, credit_per_turn > 0
  claim result * credit_per_turn < shortfall <= (result + 1) * credit_per_turn

  (shortfall - 1) / credit_per_turn
}

// Takes the chosen queue out of the line, once it has sent its last message.
pub inline fn Turns.retire_first(edit self, edit queues: [Queue]) {
  proved require @is_sound(queues) and @busy_count > 0
  claim never panics
  claim @follows(old self, old queues, queues, old @first) and not @is_busy(old @first)
  claim @has_closed_up(old self, old @first) and @roster.laps == old @roster.laps

  proof { unfold @is_sound(queues) }
  @roster = proof_only(@roster.without(@first))
  @busy_count -= 1
  if @busy_count > 0 {
    next = queues[@first].seat.next
    @begin_turn(edit queues, next)
  }

  proof { unfold @is_sound(queues) }
}

fn Turns.begin_turn(edit self, edit queues: [Queue], queue: u32) {
  @first = queue
  edit seat = queues[queue].seat
  seat.credit += seat.credit_per_turn
}

fn link(edit queues: [Queue], ahead: u32, behind: u32) {
  queues[ahead].seat.next = behind
  queues[behind].seat.previous = ahead
}
