fn count_closed(closures: [Closure], from: Int, until: Int) -> Int {
  var seconds = 0
  for second in from..until {
    if closures.any(one => one.from <= second and (one.until is not some(end) or second < end)) {
      seconds += 1
    }
  }

  seconds
}

test "closed time agrees with a count of each second" (drawn: List<(u8, u8)>, at: u8, size: u8) {
  all = drawn.map(((start, length)) => {
    from = Second(start % 60)
    Closure { from, until: if length % 16 == 15 { none } else { from + length % 16 + 1 }, why: "" }
  })

  closed = ClosedTime(all)
  (moment, length) = (Int(at % 80), Int(size % 12) + 1)
  expect closed.seconds_within(moment, moment + length)
    == count_closed(all, moment, moment + length)

  clear = List.filled_by(120, n => n - 20).filter(n => count_closed(all, n, n + length) == 0)
  expect closed.first_clear_start(moment, length)
    == (clear.first_where(start => start >= moment) else end_of_time)
  expect closed.last_clear_start(moment, length) == clear.last_where(start => start <= moment)
}
