// Decides which queue sends next, by deficit round-robin. All that it knows of a queue is the size
// of its oldest message.
//
// The busy queues form a ring, and the idle ones aren't linked to it. A queue earns its credit as
// its turn begins, and the turn lasts for as long as the credit covers its next message.

// The limits on these two keep their product, which is a turn's credit, from overflowing.
pub type Weight = Int where 1 <= it <= 1 << 30
pub type Quantum = Int where 1 <= it <= 1 << 30

// A queue's place in the ring. An idle queue has no credit, and its links mean nothing.
type Seat {
  credit_per_turn: Int,
  credit: Int = 0,
  // The size of the queue's oldest message.
  cost: u32 = 0,
  previous: u32 = 0,
  next: u32 = 0,
}

// Current is the queue whose turn it is, if any are busy.
pub type Turns { seats: List<Seat>, current: u32 = 0, busy_count: Size = 0 }

pub fn Turns.new(weights: [Weight], quantum: Quantum) -> Turns {
  Turns { seats: weights.map(weight => Seat { credit_per_turn: weight * quantum }) }
}

pub fn Turns.is_empty(self) -> Bool { @busy_count == 0 }

// Puts an idle queue at the back of the line, with the size of its first message.
pub fn Turns.join(edit self, queue: u32, cost: u32) {
  @seats[queue].cost = cost
  if @busy_count == 0 {
    @link(queue, queue)
    @begin_turn(queue)
  } else {
    @link(@seats[@current].previous, queue)
    @link(queue, @current)
  }

  @busy_count += 1
}

// Takes a busy queue out of the line. It can't save its credit for later.
pub fn Turns.leave(edit self, queue: u32) {
  seat = @seats[queue]
  @link(seat.previous, seat.next)
  @seats[queue].credit = 0
  @busy_count -= 1
  if queue == @current and @busy_count > 0 { @begin_turn(seat.next) }
}

// Passes the turn on until a queue can afford its oldest message, and returns that queue.
pub fn Turns.choose(edit self) -> u32? {
  if @busy_count == 0 { return none }
  first = @current
  while @seats[@current].credit < @seats[@current].cost {
    next = @seats[@current].next
    if next == first { @skip_silent_rounds() }
    @begin_turn(next)
  }

  @current
}

// When no queue can afford its message, this pays out at once for all the coming rounds in which
// that would still be so. The order of sending is the same as if they'd been played, and a choice
// takes at most four trips around the ring, however small the quantum is.
fn Turns.skip_silent_rounds(edit self) {
  var rounds = Int.max_value(), queue = @current
  for _ in 0..@busy_count {
    seat = @seats[queue]
    rounds = min(rounds, silent_turns(seat.cost - seat.credit, seat.credit_per_turn))
    queue = seat.next
  }

  for _ in 0..@busy_count {
    edit seat = @seats[queue]
    seat.credit += rounds * seat.credit_per_turn
    queue = seat.next
  }
}

// The number of turns that a queue can take and still be short of credit.
fn silent_turns(shortfall: Int, credit_per_turn: Int) -> Int {
  require shortfall > 0, credit_per_turn > 0
  claim result * credit_per_turn < shortfall <= (result + 1) * credit_per_turn

  (shortfall - 1) / credit_per_turn
}

// Charges the chosen queue for its oldest message. next_cost is the size of the one after that, or
// none if the queue is now idle.
pub fn Turns.charge(edit self, next_cost: u32?) {
  cost = next_cost else return @leave(@current)
  edit seat = @seats[@current]
  seat.credit -= seat.cost
  seat.cost = cost
}

fn Turns.begin_turn(edit self, queue: u32) {
  @current = queue
  edit seat = @seats[queue]
  seat.credit += seat.credit_per_turn
}

fn Turns.link(edit self, first: u32, second: u32) {
  @seats[first].next = second
  @seats[second].previous = first
}
