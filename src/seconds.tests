type Rate = u16 where it > 0

test "a third of a second is no decimal, however long" {
  third = Seconds.of(16_000, 48_000)
  expect third.compare(Seconds.of(1, 3)) == 0
  expect third.compare(Seconds.of(333_333_333_333_333_333, 1_000_000_000_000_000_000)) == 1
  expect third.compare(Seconds.of(333_333_333_333_333_334, 1_000_000_000_000_000_000)) == -1
}

test "a tenth and two tenths make three tenths" {
  expect Seconds.of(1, 10).plus(Seconds.of(9600, 48_000)).compare(Seconds.of(3, 10)) == 0
}

test "what's added can be taken away" (a: u64, a_rate: Rate, b: u64, b_rate: Rate) {
  start = Seconds.of(a, a_rate)
  length = Seconds.of(b, b_rate)
  end = start.plus(length)
  expect (try end.since(start)).compare(length) == 0
  expect (end.excess_over(start) is none) == (b == 0)
  expect start.excess_over(end) is none
}
