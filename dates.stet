// Remembers when each message was accepted, beside its first block.
//
// Any queue may be given an age limit later, so every store needs these. They start as 0, and
// aren't written until some time isn't. So a program that gives no limit and never sets the time
// doesn't touch their memory.

import ./pages { Block }
import ./resident

pub type Dates { pub readonly times: List<Int>, pub readonly is_in_use: Bool = false }
  claim @is_in_use or every time in @times { time == 0 }

pub fn Dates.new(block_count: Size, has_limits: Bool) -> Dates {
  claim result.times.size == block_count

  Dates { times: resident.filled_if(has_limits, block_count, 0) }
}

pub inline fn Dates.set(edit self, first: Block, time: Int) {
  proved require first < @times.size
  claim never panics
  claim @times == (old @times).with_item_at(first, time)

  if time == 0 and not @is_in_use { return }
  @is_in_use = true
  @times[first] = time
}
