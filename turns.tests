// The line and its queues, with only the sizes of their messages.
type Line { turns: Turns, queues: List<Queue> }

fn Line.new(weights: [Weight], quantum: Quantum) -> Line {
  queues = weights.map(weight => Queue.new(weight, quantum))
  Line { turns: Turns.new(proof_only(queues)), queues }
}

fn Line.join(edit self, queue: u32, cost: u32) { @turns.join(edit @queues, queue, cost) }

fn Line.leave(edit self, queue: u32) { @turns.leave(edit @queues, queue) }

fn Line.choose(edit self) -> u32? { @turns.choose(edit @queues) }

fn Line.charge(edit self, next_cost: u32?) {
  cost = next_cost else return @turns.retire_first(edit @queues)
  @queues[@turns.first].seat.charge(cost)
}

// Gives each queue messages of these sizes, and returns the queues in the order that they send.
fn sending_order(weights: [Weight], quantum: Quantum, sizes: [List<u32>]) -> List<u32> {
  var line = Line.new(weights, quantum), sent = List.filled(sizes.size, 0), order = List<u32>()
  for queue, messages in sizes {
    if messages.first() is some(size) { line.join(u32(queue), size) }
  }

  loop {
    queue = line.choose() else return order
    order.push(queue)
    sent[queue] += 1
    line.charge(sizes[queue].get(sent[queue]))
  }
}

test "a turn's length goes by weight" {
  expect sending_order([1, 2], 10, [[10, 10, 10], [10, 10, 10, 10]]) == [0, 1, 1, 0, 1, 1, 0]
}

test "a queue saves up for a message that's larger than a turn's credit" {
  // Queue 0 has 30 bytes of credit on its third turn, and carries 5 of them into its fourth.
  expect sending_order([1, 1], 10, [[25, 15], [10, 10, 10, 10]]) == [1, 1, 0, 1, 0, 1]
}

test "billions of silent rounds take no time, and end with the right queue" {
  huge = u32(4_000_000_000)
  expect sending_order([1, 1, 2], 1, [[huge], [huge - 1], [huge, huge]]) == [2, 1, 0, 2]
}

test "the largest weight and quantum don't overflow" {
  huge = u32.max_value()
  expect sending_order([1, 1 << 30], 1 << 30, [[huge, 1], [huge, huge]]) == [1, 1, 0, 0]
}

test "a queue that goes idle loses its credit" {
  var line = Line.new([1, 1], 10)
  line.join(0, 1)
  expect line.choose() == 0
  line.charge(none)
  expect line.choose() is none

  line.join(0, 11)
  line.join(1, 10)
  expect line.choose() == 1
}

test "a queue whose message goes unsent keeps its credit, and still waits for its turn" {
  var line = Line.new([1, 1, 1], 10)
  for (queue, cost) in [(0, 25), (1, 20), (2, 1000)] { line.join(u32(queue), u32(cost)) }
  expect line.choose() == 1

  // Queue 0 has saved 20 bytes of credit, and is last in the line.
  line.queues[0].seat.reprice(5)
  expect line.choose() == 1
  line.charge(1000)
  for _ in 0..6 {
    expect line.choose() == 0
    line.charge(5)
  }

  expect line.queues[0].seat.credit == 0
}

test "a queue can leave from anywhere in the line" {
  leaver = each(u32(0), u32(1), u32(2))
  var line = Line.new([1, 1, 1], 10)
  for queue in 0..3 { line.join(u32(queue), 10) }
  line.leave(leaver)

  for queue in 0..6 {
    if queue % 3 == leaver { continue }
    expect line.choose() == u32(queue % 3)
    line.charge(10)
  }
}

type Sender = u32 where it < 6

test "choosing never reads or changes an idle queue" (steps: List<(Sender, u8, Bool)>) {
  // The first visit to a seat like this would overflow its credit, or follow a link out of range.
  trap = Seat {
    credit_per_turn: Int.max_value(),
    credit: 1,
    previous: u32.max_value(),
    next: u32.max_value(),
  }

  var line = Line.new([1, 1, 1, 1, 1, 1], 10)
  for edit queue in line.queues { queue.seat = trap }
  for (queue, size, has_more) in steps {
    if line.queues[queue].seat == trap {
      line.queues[queue].seat = Seat { credit_per_turn: 10 }
      line.join(queue, u32(size) + 1)
      continue
    }

    idle = line.queues.map(other => other.seat == trap)
    chosen = line.choose() else panic("a queue is busy")
    expect not idle[chosen] and line.queues.map(other => other.seat == trap) == idle
    line.charge(if has_more { u32(size) + 1 } else { none })
    if not has_more { line.queues[chosen].seat = trap }
  }
}
