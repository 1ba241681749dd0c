test "each entry wins its own share of the numbers" {
  lottery = Lottery.new([1.0, 4.0, 3.0]) else panic("there are weights")
  expect List.filled_by(8, i => lottery.pick(F64(i) / 8.0)) == [0, 1, 1, 1, 1, 2, 2, 2]
  expect lottery.pick(F64(1).nextafter(0.0)) == 2
}

expect Lottery.new([]) is none
