test "two queues can stay busy, so the rule about their shares isn't about nothing" {
  var link = Scheduler.new([1, 2], 16, quantum: 2)
  for queue in [0, 0, 1, 1, 1] { _ = link.enqueue(queue, "4C") }
  send = Call.dequeue([0, 0])
  expect stay_busy(edit link, [send, :dequeue([]), send, :enqueue(7, []), send], 0, 1)
  expect link.stats(0).sent.bytes == 2 and link.stats(1).sent.bytes == 4
  expect not stay_busy(edit link, [send], 0, 1)
}
