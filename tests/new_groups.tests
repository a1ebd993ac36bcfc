// `Scheme.assign`, on records in a group that no classified record was in.
import peerrank { Cutoff, CutoffKey, Grouping, LastResort, Record, at_least, classify, top }
import ./helpers {
  at_home, best_of, by_country_and_region, categories, categories_under, later_categories, lettered,
  nested_threes, one_rule, rep, store, stores, threes, two_countries, uk_north,
}

test "a new group borrows, as it does if it had a record whose value is unknown" {
  records = each(uk_north(), uk_north() + [store("UK", "Isles", none)])
  expect later_categories(stores("UK", "Isles", [950]), records, best_of(threes)) == "A"
}

test "a new group borrows the narrowest group that's large enough" {
  later = each(
    stores("UK", "West", [900, 899]),
    stores("FR", "Paris", [2000, 1999]),
    stores("DE", "East", [2000, 1999]),
  )

  expect later_categories(later, two_countries(), best_of(nested_threes)) == "A-"
}

test "without a min_size, a new group has no cutoff" {
  grouping = Grouping { ..by_country_and_region, if_still_too_small: each(LastResort.all) }
  west = [store("UK", "West", 900)]
  expect later_categories(west, two_countries(), best_of(grouping)) fails :no_cutoff(["UK", "West"])
}

test "a new group never leaves `within`, and gets the last resort there" {
  records = two_countries()
  paris = store("FR", "Paris", 2000)
  east = store("DE", "East", 2000)
  refusing = best_of(at_home(2, :refuse))
  expect later_categories([paris], records, refusing) == "A"
  expect later_categories([east], records, refusing) fails :no_cutoff(["DE", "East"])
  expect later_categories([paris, east], records, best_of(at_home(3, :admit_nobody))) == "--"
  expect later_categories([paris, east], records, best_of(at_home(3, :compare_anyway))) == "A-"
}

fn look_up(group: [Text], grouping: Grouping, records: [Record] = two_countries()) -> Cutoff? {
  classify(records, best_of(grouping)).cutoffs.get(CutoffKey { rule: 0, condition: 0, group })
}

test "a borrowed cutoff can be looked up, but isn't listed" {
  expect classify(two_countries(), best_of(nested_threes)).cutoffs.listed.map((key, _) => key.group)
    == [["UK", "North"], ["FR", "South"]]
  expect look_up(["UK", "West"], nested_threes) == Cutoff {
    threshold: :at_least(900),
    compared_with: ["UK"],
    is_too_small: false,
    peer_count: 3,
    places: 1,
  }

  expect look_up(each(["FR", "Paris"], ["DE", "East"]), nested_threes) == Cutoff {
    threshold: :at_least(2000),
    compared_with: [],
    is_too_small: false,
    peer_count: 5,
    places: 1,
  }
}

fn rated(region: Str, sales: Int, rating: Int) -> Record {
  rep(region, sales).with_value("rating", rating)
}

test "a new group borrows for each condition of a later rule" {
  selling = top("sales", :rank(2), threes, :include)
  liked = top("rating", :rank(2), threes, :include)
  scheme = lettered([[at_least("sales", 1000)], [selling, liked]])
  records = [rated("North", 900, 60), rated("North", 400, 90), rated("North", 100, 80)]
  expect categories(records, scheme) == "-B-"

  cutoffs = classify(records, scheme).cutoffs
  east = cutoffs.get(CutoffKey { rule: 1, condition: 1, group: ["East"] }) else panic("it borrows")
  expect "{east}" == "at least 80, for 2 places among 3 peers in all"

  later = [rated("East", 400, 80), rated("East", 400, 79), rated("East", 399, 80)]
  expect categories_under(cutoffs, later, scheme) == "B--"
}

test "a new group whose widest group had no records is compared with nobody" {
  records = each(two_countries(), [])
  expect look_up(["DE", "East"], at_home(3, :compare_anyway), records) == Cutoff {
    threshold: :nobody,
    compared_with: ["DE"],
    is_too_small: true,
    peer_count: 0,
    places: 0,
  }
}

test "a key has no cutoff unless it names a relative condition and a whole group" {
  scheme = one_rule([top("sales", :rank(1), nested_threes, ties: :include), at_least("sales", 0)])
  key = each(
    CutoffKey { rule: 1, condition: 0, group: ["UK", "West"] },
    CutoffKey { rule: 0, condition: 1, group: ["UK", "West"] },
    CutoffKey { rule: 0, condition: 2, group: ["UK", "West"] },
    CutoffKey { rule: 0, condition: 0, group: ["UK"] },
    CutoffKey { rule: 0, condition: 0, group: ["UK", "West", "Bath"] },
  )

  expect classify(two_countries(), scheme).cutoffs.get(key) is none
}
