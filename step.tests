test "a floor goes down and a ceiling goes up, on either side of zero, but never to it" {
  (number, down, up) = each((1230, 1200, 1300), (-130, -200, -100), (1, 1, 100), (-1, -100, -1))
  expect round_among(:at_least(number), [number], 100) == :at_least(down)
  expect round_among(:at_most(number), [number], 100) == :at_most(up)
}

test "a multiple stays, and so does nobody" {
  (number, step) = each((1200, 100), (0, 100), (-1200, 100), (1237, 1), (Int.min_value(), 2))
  threshold = each(Threshold.at_least(number), Threshold.at_most(number), Threshold.nobody)
  expect round_among(threshold, [number], step) == threshold
}

test "a number stays just when its multiple isn't an Int" {
  (lowest, highest) = (Int.min_value(), Int.max_value())
  expect round_among(:at_least(lowest + 7), [], 100) == :at_least(lowest + 7)
  expect round_among(:at_least(lowest + 9), [], 100) == :at_least(lowest + 8)
  expect round_among(:at_most(highest - 6), [], 100) == :at_most(highest - 6)
  expect round_among(:at_most(highest - 8), [], 100) == :at_most(highest - 7)

  expect round_among(:at_least(-1), [], highest) == :at_least(-highest)
  expect round_among(:at_most(1), [], highest) == :at_most(highest)
  expect round_among(:at_most(lowest), [], highest) == :at_most(-highest)
}

test "a number stays if its multiple would let another peer in" {
  expect round_among(:at_least(250), [250, each(249, 200)], 100) == :at_least(250)
  expect round_among(:at_least(250), [251, 250, 250, 199], 100) == :at_least(200)
  expect round_among(:at_most(250), [250, each(251, 300)], 100) == :at_most(250)
  expect round_among(:at_most(250), [249, 250, 250, 301], 100) == :at_most(300)
}
