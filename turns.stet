// Decides which queue sends next, by deficit round-robin. All that it knows of a queue is the size
// of its oldest message.
//
// The busy queues form a line, and the idle ones aren't linked to it. A queue earns its credit as
// its turn begins, and the turn lasts for as long as the credit covers its next message.

import ./queues { Queue }

// The limits on these two keep their product, which is a turn's credit, from overflowing.
pub type Weight = Int where 1 <= it <= 1 << 30
pub type Quantum = Int where 1 <= it <= 1 << 30

// A queue's place in the line. A link that would lead past either end means nothing, and nor do an
// idle queue's links and credit.
pub type Seat {
  credit_per_turn: Int,
  credit: Int = 0,
  // The size of the queue's oldest message.
  pub readonly cost: u32 = 0,
  previous: u32 = 0,
  next: u32 = 0,
}

pub fn Seat.new(weight: Weight, quantum: Quantum) -> Seat {
  Seat { credit_per_turn: weight * quantum }
}

fn Seat.can_send(self) -> Bool { @credit >= @cost }

// Charges the chosen queue for its oldest message, if it has another. next_cost is that one's size.
pub fn Seat.charge(edit self, next_cost: u32) {
  @credit -= @cost
  @cost = next_cost
}

// The two ends of the line mean nothing while no queue is busy. It's the first queue's turn.
pub type Turns { first: u32 = 0, last: u32 = 0, busy_count: Int = 0 }

pub fn Turns.new() -> Turns { Turns {} }

pub fn Turns.is_empty(self) -> Bool { @busy_count == 0 }

// Puts an idle queue at the back of the line, with the size of its first message.
pub inline fn Turns.join(edit self, edit queues: [Queue], queue: u32, cost: u32) {
  queues[queue].seat.cost = cost
  queues[queue].seat.credit = 0
  if @busy_count == 0 { @begin_turn(edit queues, queue) } else { link(edit queues, @last, queue) }
  @last = queue
  @busy_count += 1
}

// Takes a busy queue out of the line. It can't save its credit for later.
pub fn Turns.leave(edit self, edit queues: [Queue], queue: u32) {
  if queue == @first { return @retire_first(edit queues) }
  seat = queues[queue].seat
  if queue == @last { @last = seat.previous } else { link(edit queues, seat.previous, seat.next) }
  @busy_count -= 1
}

// Passes the turn on until a queue can afford its oldest message, and returns that queue.
pub inline fn Turns.choose(edit self, edit queues: [Queue]) -> u32? {
  if @busy_count == 0 { return none }
  start = @first
  if queues[start].seat.can_send() { return start }

  // Closed into a ring, the line can turn without any more of its links changing.
  link(edit queues, @last, start)
  loop {
    @last = @first
    next = queues[@first].seat.next
    if next == start { @skip_silent_rounds(edit queues) }
    @begin_turn(edit queues, next)
    if queues[next].seat.can_send() { return next }
  }
}

// When no queue can afford its message, this pays out at once for all the coming rounds in which
// that would still be so. The order of sending is the same as if they'd been played, and a choice
// takes at most four trips around the ring, however small the quantum is.
fn Turns.skip_silent_rounds(self, edit queues: [Queue]) {
  var rounds = Int.max_value(), queue = @first
  for _ in 0..@busy_count {
    seat = queues[queue].seat
    rounds = min(rounds, silent_turns(seat.cost - seat.credit, seat.credit_per_turn))
    queue = seat.next
  }

  for _ in 0..@busy_count {
    edit seat = queues[queue].seat
    seat.credit += rounds * seat.credit_per_turn
    queue = seat.next
  }
}

// The number of turns that a queue can take and still be short of credit.
fn silent_turns(shortfall: Int, credit_per_turn: Int) -> Int {
  require shortfall > 0, credit_per_turn > 0
  claim result * credit_per_turn < shortfall <= (result + 1) * credit_per_turn

  (shortfall - 1) / credit_per_turn
}

// Takes the chosen queue out of the line, once it has sent its last message.
pub inline fn Turns.retire_first(edit self, edit queues: [Queue]) {
  @busy_count -= 1
  if @busy_count == 0 { return }
  next = queues[@first].seat.next
  @begin_turn(edit queues, next)
}

fn Turns.begin_turn(edit self, edit queues: [Queue], queue: u32) {
  @first = queue
  edit seat = queues[queue].seat
  seat.credit += seat.credit_per_turn
}

fn link(edit queues: [Queue], ahead: u32, behind: u32) {
  queues[ahead].seat.next = behind
  queues[behind].seat.previous = ahead
}
