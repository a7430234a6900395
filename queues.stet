// Keeps all that a message needs of its queue in one small record.

import ./stats { Tally }
import ./store { Chain }
import ./turns { Quantum, Seat, Weight }

pub data Queue { chain: Chain, seat: Seat, accepted: Tally = Tally {} }

pub fn Queue.new(weight: Weight, quantum: Quantum) -> Queue {
  Queue { chain: Chain.new(), seat: Seat.new(weight, quantum) }
}

// The blocks that the waiting messages need, apart from a lone message.
pub fn Queue.length(self) -> u32 { @chain.blocks }
