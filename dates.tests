test "a time of 0 is written only once there has been another" {
  var dates = Dates.new(2, has_limits: false)
  dates.set(0, 0)
  expect not dates.is_in_use and dates.times == [0, 0]
  dates.set(1, 7)
  expect dates.times == [0, 7]
  dates.set(1, 0)
  expect dates.times == [0, 0]
}
