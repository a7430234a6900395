// What it means for the line to be sound, and what each change to it keeps.

part of turns

// The `mover` of a change in which no queue joins the line or leaves it.
pub const no_queue = -1

pub spec fn Turns.is_busy(self, queue: Int) -> Bool { @roster.is_busy.get(queue) else false }

pub spec fn Turns.place(self, queue: Int) -> Int { @roster.places.get(queue) else 0 }

// How many times the turn has to pass before this queue is next paid.
spec fn Turns.wait_of(self, queue: Int) -> Int {
  if @place(queue) == 0 { @busy_count } else { @place(queue) }
}

// Whether a walk around the ring is at this queue after this many steps.
spec fn Turns.is_at(self, queue: Int, steps: Int) -> Bool {
  @is_busy(queue) and @place(queue) == if steps == @busy_count { 0 } else { steps }
}

spec fn Seat.stays_short(self, rounds: Int) -> Bool { @credit + rounds * @credit_per_turn < @cost }

// Whether it will be able to send on its next turn.
spec fn Seat.is_nearly_ready(self) -> Bool { @credit + @credit_per_turn >= @cost }

spec fn is_paid(before: Queue, after: Queue, rounds: Int) -> Bool {
  after.seat.credit == before.seat.credit + rounds * before.seat.credit_per_turn
    and after == Queue { ..before, seat: Seat { ..before.seat, credit: after.seat.credit } }
}

spec fn Roster.with_joined(self, queue: Int, place: Int) -> Roster {
  require 0 <= queue < @is_busy.size, queue < @places.size

  Roster {
    ..self,
    is_busy: @is_busy.with_item_at(queue, true),
    places: @places.with_item_at(queue, place),
  }
}

spec fn Roster.without(self, queue: Int) -> Roster {
  require 0 <= queue < @is_busy.size, queue < @places.size

  Roster {
    ..self,
    is_busy: @is_busy.with_item_at(queue, false),
    places: @places.map(place => if place > @places[queue] { place - 1 } else { place }),
  }
}

spec fn Roster.turned(self, first: Int, busy_count: Int) -> Roster {
  require 0 <= first < @laps.size

  Roster {
    ..self,
    places: @places.map(place => if place == 0 { busy_count - 1 } else { place - 1 }),
    laps: @laps.with_item_at(first, @laps[first] + 1),
  }
}

// The busy queues have a place each, their links agree with those, and none has carried over more
// credit than a message could cost.
pub spec fn Turns.is_sound(self, queues: [Queue]) -> Bool {
  opaque

  claim if result {
    @roster.is_busy.size == queues.size and 0 <= @busy_count <= queues.size
  }

  @roster.is_busy.size == queues.size
    and @roster.places.size == queues.size
    and @roster.laps.size == queues.size
    and queues.size <= 1 << 32
    and @busy_count == @roster.is_busy.count(is_busy => is_busy)
    and (@busy_count == 0
      or (@is_busy(@first)
        and @place(@first) == 0
        and @is_busy(@last)
        and @place(@last) == @busy_count - 1))
    and (every queue in queues { 1 <= queue.seat.credit_per_turn <= 1 << 60 })
    and (every queue in 0..queues.size {
      if @is_busy(queue) {
        @is_linked(queue, queues[queue].seat) and @has_fair_credit(queue, queues[queue].seat)
      }
    })
    and every a in 0..queues.size {
      every b in 0..queues.size {
        if @is_busy(a) and @is_busy(b) and @place(a) == @place(b) { a == b }
      }
    }
}

spec fn Turns.is_linked(self, queue: Int, seat: Seat) -> Bool {
  place = @place(queue)
  0 <= place < @busy_count
    and (place == @busy_count - 1 or (@is_busy(seat.next) and @place(seat.next) == place + 1))
    and (place == 0 or (@is_busy(seat.previous) and @place(seat.previous) == place - 1))
}

spec fn Turns.has_fair_credit(self, queue: Int, seat: Seat) -> Bool {
  seat.cost > 0 and seat.credit >= 0 and @carried(queue, seat) < 1 << 32
}

spec fn Turns.is_ring(self, queues: [Queue]) -> Bool {
  @busy_count > 0
    and @first < queues.size
    and @last < queues.size
    and queues[@last].seat.next == @first
    and queues[@first].seat.previous == @last
}

// A busy queue's credit, less what it was paid for a turn that it's still taking.
pub spec fn Turns.carried(self, queue: Int, seat: Seat) -> Int {
  seat.credit - if queue == @first { seat.credit_per_turn } else { 0 }
}

// The bytes that a busy queue has been charged for, counted from some fixed point.
pub spec fn Turns.spent(self, queue: Int, seat: Seat) -> Int {
  @laps(queue) * seat.credit_per_turn - @carried(queue, seat)
}

pub spec fn Turns.laps(self, queue: Int) -> Int { @roster.laps.get(queue) else 0 }

pub spec fn Turns.is_ahead(self, a: Int, b: Int) -> Bool { @place(a) < @place(b) }

// This stays the same for as long as both queues are busy, since they take their turns alternately.
pub spec fn Turns.stagger(self, a: Int, b: Int) -> Int {
  @laps(a) - @laps(b) + if @is_ahead(a, b) { 1 } else { 0 }
}

// The line is as it was, except that if this queue has left, those behind it have moved up.
pub spec fn Turns.has_closed_up(self, before: Turns, queue: Int) -> Bool {
  (before.first == queue or @first == before.first)
    and every other: Int { other == queue or @is_busy(other) == before.is_busy(other) }
    and every other: Int {
      if @is_busy(other) {
        @place(other)
          == before.place(other)
            - if not @is_busy(queue) and before.is_ahead(queue, other) { 1 } else { 0 }
      }
    }
}

// What every change to the line keeps. Only `mover` may have joined it or left it.
pub spec fn Turns.follows(self, before: Turns, was: [Queue], queues: [Queue], mover: Int) -> Bool {
  @is_sound(queues)
    and queues.size == was.size
    and (every queue in 0..queues.size {
      (earlier, seat) = (was[queue].seat, queues[queue].seat)
      queues[queue] == Queue { ..was[queue], seat }
        and seat.credit_per_turn == earlier.credit_per_turn
        and (queue == mover
          or (@is_busy(queue) == before.is_busy(queue) and seat.cost == earlier.cost))
        // An idle queue is left alone.
        and (queue == mover or @is_busy(queue) or seat == earlier)
        // A busy one neither gains nor loses, and builds up credit only while it's short.
        and (queue == mover
          or not @is_busy(queue)
          or @spent(queue, seat) == before.spent(queue, earlier))
        and (not @is_busy(queue)
          or @carried(queue, seat) < seat.cost
          or (queue != mover and @carried(queue, seat) == before.carried(queue, earlier)))
    })
    and every a in 0..queues.size {
      every b in 0..queues.size {
        if @is_busy(a) and @is_busy(b) and a != b and a != mover and b != mover {
          @stagger(a, b) == before.stagger(a, b)
        }
      }
    }
}

pub proof fn about_line(turns: Turns, queues: [Queue]) {
  require turns.is_sound(queues)
  claim queues.size <= 1 << 32
  claim turns.busy_count == 0 or turns.is_busy(turns.first)
  claim every queue in 0..queues.size {
    if turns.is_busy(queue) { 1 <= turns.wait_of(queue) <= turns.busy_count }
  }

  claim if turns.is_ring(queues) {
    turns.is_busy(queues[turns.first].seat.next)
      and turns.wait_of(queues[turns.first].seat.next) == 1
  }
}

// Each busy queue has a place of its own, and is linked to the one that's just ahead.
pub proof fn about_places(turns: Turns, queues: [Queue]) {
  require turns.is_sound(queues)
  claim turns.busy_count == 0
    or (turns.is_busy(turns.last) and turns.place(turns.last) == turns.busy_count - 1)
  claim every queue in 0..queues.size {
    if turns.is_busy(queue) {
      (place, ahead) = (turns.place(queue), queues[queue].seat.previous)
      0 <= place < turns.busy_count
        and (place == 0 or (turns.is_busy(ahead) and turns.place(ahead) == place - 1))
        and every other in 0..queues.size {
          if turns.is_busy(other) and turns.place(other) == place { other == queue }
        }
    }
  }
}

pub proof fn only_seats_matter(turns: Turns, was: [Queue], queues: [Queue]) {
  require turns.is_sound(was), queues.size == was.size
  require every queue in 0..queues.size { queues[queue].seat == was[queue].seat }
  claim turns.is_sound(queues)
}

// The first queue has paid for a message that it could afford, and has another.
pub proof fn charging_is_sound(turns: Turns, was: [Queue], queues: [Queue]) {
  require turns.is_sound(was), queues.size == was.size, turns.is_busy(turns.first)
  require every queue in 0..queues.size {
    queue == turns.first or queues[queue].seat == was[queue].seat
  }

  spec (earlier, seat) = (was[turns.first].seat, queues[turns.first].seat)

  require earlier.can_send(), seat.cost > 0, seat.credit == earlier.credit - earlier.cost
  require seat == Seat { ..earlier, credit: seat.credit, cost: seat.cost }

  claim turns.is_sound(queues)
}

// A busy queue has a new oldest message, and is otherwise as it was.
pub proof fn repricing_is_sound(turns: Turns, was: [Queue], queues: [Queue], queue: Int) {
  require turns.is_sound(was), queues.size == was.size, turns.is_busy(queue)
  require every other in 0..queues.size { other == queue or queues[other].seat == was[other].seat }

  spec seat = queues[queue].seat

  require seat.cost > 0, seat == Seat { ..was[queue].seat, cost: seat.cost }

  claim turns.is_sound(queues)
}

// Only the queue that's ahead can be taking its turn, and so have spent what it was just paid.
pub proof fn about_pair(turns: Turns, queues: [Queue], a: Int, b: Int) {
  require turns.is_sound(queues), turns.is_busy(a), turns.is_busy(b), a != b

  spec ahead = if turns.is_ahead(a, b) { a } else { b }
  spec behind = a + b - ahead
  claim queues[a].seat.credit_per_turn > 0 and queues[b].seat.credit_per_turn > 0
  claim turns.carried(ahead, queues[ahead].seat) >= -queues[ahead].seat.credit_per_turn
  claim turns.carried(behind, queues[behind].seat) >= 0
}
