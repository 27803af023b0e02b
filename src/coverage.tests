fn share(have: Size, need: Size) -> Coverage { Coverage { have, need } }

test "a percentage is rounded down" {
  expect share(9999, 10_000).percent() == 99
  expect share(2, 3).percent() == 66
  expect share(3000, 2000).percent() == 150
  expect ample.percent() is none
}

test "shares are compared exactly, however large their parts are" {
  large = 1 << 56
  expect share(large - 2, large - 1).is_below(share(large - 1, large))
  expect not share(large - 1, large).is_below(share(large - 2, large - 1))
  expect share(large, 1).is_below(ample)
  expect not ample.is_below(ample)
}

test "the first of those that tie is found" {
  shares = [share(2, 3), share(2, 4), ample, share(1, 2), ample]
  expect find_least(shares) == 1
  expect find_greatest(shares) == 2
  expect find_least([]) is none and find_greatest([]) is none
}
