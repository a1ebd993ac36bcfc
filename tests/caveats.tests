// Each caveat that README.md lists, and the way around it.
import peerrank { Grouping, Rounding, at_most, bottom, percent, top }
import ./helpers {
  best_of, by_region, categories, everyone, later_categories, lettered, one_rule, rep, reps, threes,
}

test "the remaining of a group borrow if they're too few, unless their min_size is smaller" {
  (min_size, expected) = each((3, "A--AB--"), (2, "AB-AB--"))
  best = top("sales", :rank(1), threes, :include)
  next = top("sales", :rank(1), Grouping { ..by_region, min_size }, :include, only_remaining: true)
  records = reps("North", [9, 8, 7]) + reps("South", [90, 80, 70, 60])
  expect categories(records, lettered([[best], [next]])) == expected
}

test "a group with no peers turns every later record away, unless it has a min_size" {
  (min_size, expected) = each((0, "-"), (1, "A"))
  scheme = best_of(Grouping { ..by_region, min_size })
  records = [rep("North", none), rep("South", 900)]
  expect later_categories([rep("North", 999_999)], records, scheme) == expected
}

test "a large step takes a later record from the next rule, unless a ceiling stops it" {
  coarse = bottom("sales", :rank(1), by_region, :include, step: 1000)
  fine = bottom("sales", :rank(1), by_region, :include, step: 100)
  gold = top("sales", :rank(1), everyone, :include)
  records = [rep("North", 120)] + reps("South", [900, 300])
  later = [rep("North", 950)]
  expect later_categories(later, records, lettered([[coarse], [gold]])) == "A"
  expect later_categories(later, records, lettered([[fine], [gold]])) == "B"

  capped = lettered([[coarse, at_most("sales", 500)], [gold]])
  expect later_categories(later, records, capped) == "B"
}

test "a share takes everyone or nobody when one record dominates, unless it rounds the other way" {
  (rounding, of_bottom, of_top) =
    each((Rounding.round_up, "AAA", "A--"), (Rounding.round_down, "AA-", "---"))
  tail = bottom("sales", :share(percent(5), rounding), by_region, :include)
  head = top("sales", :share(percent(80), rounding), by_region, :include)
  expect categories(reps("North", [10, 20, 970]), one_rule([tail])) == of_bottom
  expect categories(reps("North", [900, 60, 40]), one_rule([head])) == of_top
}
