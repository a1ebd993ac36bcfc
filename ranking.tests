fn cut(values: [Int], end: End, places: Size, ties: Ties) -> Threshold {
  threshold_for(rank(values, end), end, places, ties)
}

test "the threshold is the last value that has a place" {
  ties = each(Ties.all)
  expect cut([5, 9, 1, 7], :top, 2, ties) == :at_least(7)
  expect cut([5, 9, 1, 7], :bottom, 2, ties) == :at_most(5)
  expect cut([5, 9, 1, 7], :top, 4, ties) == :at_least(1)
}

test "a tie across the boundary is all in or all out" {
  expect cut([8, 10, 5, 8], :top, 2, :include) == :at_least(8)
  expect cut([8, 10, 5, 8], :top, 2, :exclude) == :at_least(10)
  expect cut([8, 10, 5, 8], :bottom, 2, :include) == :at_most(8)
  expect cut([8, 10, 5, 8], :bottom, 2, :exclude) == :at_most(5)
}

test "a tie that fits is never excluded" {
  expect cut([8, 10, 5, 8], :top, 3, :exclude) == :at_least(8)
  expect cut([4, 4], :top, 2, :exclude) == :at_least(4)
}

test "excluding a tie for first place leaves nobody" {
  value = each(Int.min_value(), 0, Int.max_value())
  expect cut([value, value, value], each(End.all), 2, :exclude) == :nobody
}

test "with no places, nobody is admitted" {
  ties = each(Ties.all)
  expect cut([3, 3], :top, 0, ties) == :nobody
  expect cut([], :top, 0, ties) == :nobody
}
