fn percent(part: Int) -> Fraction { Fraction { part, whole: 100 } }
fn ones(count: Size) -> List<Int> { List.filled(count, 1) }

test "a rank takes that many places, or all that there are" {
  expect count_places(ones(5), :rank(3)) == 3
  expect count_places(ones(2), :rank(3)) == 2
  expect count_places(ones(2), :rank(0)) == 0
}

test "a percentile is rounded as declared" {
  expect count_places(ones(15), :percentile(percent(10), :round_up)) == 2
  expect count_places(ones(15), :percentile(percent(10), :round_down)) == 1
  expect count_places(ones(9), :percentile(percent(10), :round_down)) == 0
}

test "an exact percentile needs no rounding" {
  rounding = each(Rounding.all)
  expect count_places(ones(9), :percentile(Fraction { part: 1, whole: 3 }, rounding)) == 3
  expect count_places(ones(100), :percentile(percent(7), rounding)) == 7
  expect count_places(ones(4), :percentile(percent(0), rounding)) == 0
  expect count_places(ones(4), :percentile(percent(100), rounding)) == 4
}

test "the value that crosses a share is in or out as declared" {
  expect count_places([50, 25, 15, 10], :share(percent(80), :round_up)) == 3
  expect count_places([50, 25, 15, 10], :share(percent(80), :round_down)) == 2
  expect count_places([90, 10], :share(percent(80), :round_down)) == 0
  expect count_places([2, 1], :share(percent(50), :round_down)) == 0
}

test "a value that meets a share exactly is in" {
  expect count_places([50, 30, 20], :share(percent(80), each(Rounding.all))) == 2
}

test "zeros aren't needed to make up a share" {
  rounding = each(Rounding.all)
  expect count_places([7, 3, 0, 0], :share(percent(100), rounding)) == 2
  expect count_places([0, 0], :share(percent(80), rounding)) == 0
  expect count_places([], :share(percent(80), rounding)) == 0
}

test "the largest values and fractions are exact" {
  most = Int.max_value()
  nearly_all = Fraction { part: most - 1, whole: most }
  expect count_places(List.filled(5, most), :share(nearly_all, :round_up)) == 5
  expect count_places(List.filled(5, most), :share(nearly_all, :round_down)) == 4
  expect count_places(ones(5), :percentile(nearly_all, :round_down)) == 4
}
