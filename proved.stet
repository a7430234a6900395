// Rules that take more than one call to state. Each is proved of a function that makes those calls.

import ./tether { Scheduler }

pub type Call =
  | enqueue(Int, List<u8>)
  | dequeue(List<u8>)
  | dequeue_dated(List<u8>)
  | set_time(Int)
  | set_age_limit(Int, Int?)

// Makes any calls, including ones that fail, for as long as two queues both stay busy. Returns
// whether they did. Since the scheduler may start in any state, that covers every such stretch.
pub fn stay_busy(edit link: Scheduler, calls: [Call], a: Int, b: Int) -> Bool {
  require 0 <= a < link.queue_count(), 0 <= b < link.queue_count(), a != b

  // Queues that stay busy get bytes in proportion to their weights.
  claim result == link.are_busy(a, b)
  claim if result { link.has_shared_fairly(old link, a, b) }

  spec before = link
  if not are_busy(link, a, b) { return false }
  for call in calls {
    invariant link.has_shape_of(before)
      and link.are_busy(a, b)
      and link.is_in_step_with(before, a, b)

    match call {
      :enqueue(queue, message) => _ = link.enqueue(queue, message) catch _ {}
      :dequeue(room) => {
        var buffer = copy room
        _ = link.dequeue(edit buffer) catch _ {}
      }
      :dequeue_dated(room) => {
        var buffer = copy room
        _ = link.dequeue_dated(edit buffer) catch _ {}
      }
      :set_time(now) => link.set_time(now) catch _ {}
      :set_age_limit(queue, limit) => link.set_age_limit(queue, limit) catch _ {}
    }

    if not are_busy(link, a, b) { return false }
  }

  proof tether.keeping_in_step_is_fair(before, link, a, b)
  true
}

fn are_busy(link: Scheduler, a: Int, b: Int) -> Bool {
  require 0 <= a < link.queue_count(), 0 <= b < link.queue_count()
  claim result == link.are_busy(a, b)

  link.stats(a).waiting.messages > 0 and link.stats(b).waiting.messages > 0
}
