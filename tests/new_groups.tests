// `Scheme.assign`, on records in a group that no classified record was in.
import peerrank { Cutoff, CutoffKey, Grouping, LastResort, Record, Scheme, at_least, classify, top }
import ./helpers { one_rule, store, stores }

const regions = Grouping { by: ["country", "region"], min_size: 3 }

fn at_home(min_size: Size, if_still_too_small: LastResort) -> Grouping {
  Grouping { within: ["country"], by: ["region"], min_size, if_still_too_small }
}

fn best_of(grouping: Grouping) -> Scheme {
  one_rule([top("sales", :rank(1), grouping, ties: :include)])
}

fn north() -> List<Record> { stores("UK", "North", [900, 400, 100]) }
fn chain() -> List<Record> { north() + stores("FR", "South", [2000, 50]) }

fn categories(later: [Record], grouping: Grouping, records: [Record] = chain()) -> Text {
  scheme = best_of(grouping)
  cutoffs = classify(records, scheme).cutoffs
  later.map(record => scheme.assign(record, cutoffs).category).join("")
}

test "a new group borrows, as it does if it had a record whose value is unknown" {
  records = each(north(), north() + [store("UK", "Isles", none)])
  by_region = Grouping { by: ["region"], min_size: 3 }
  expect categories(stores("UK", "Isles", [950]), by_region, records) == "A"
}

test "a new group borrows the narrowest group that's large enough" {
  expect categories(stores("UK", "West", [900, 899]), regions) == "A-"
  expect categories(stores("FR", "Paris", [2000, 1999]), regions) == "A-"
  expect categories(stores("DE", "East", [2000, 1999]), regions) == "A-"
}

test "without a min_size, a new group has no cutoff" {
  grouping = Grouping { by: ["country", "region"], if_still_too_small: each(LastResort.all) }
  expect categories([store("UK", "West", 900)], grouping) fails :no_cutoff(["UK", "West"])
}

test "a new group never leaves `within`, and gets the last resort there" {
  paris = store("FR", "Paris", 2000)
  east = store("DE", "East", 2000)
  expect categories([paris], at_home(2, :refuse)) == "A"
  expect categories([east], at_home(2, :refuse)) fails :no_cutoff(["DE", "East"])
  expect categories([paris, east], at_home(3, :admit_nobody)) == "--"
  expect categories([paris, east], at_home(3, :compare_anyway)) == "A-"
}

fn cutoff_for(group: [Text], grouping: Grouping, records: [Record] = chain()) -> Cutoff? {
  classify(records, best_of(grouping)).cutoffs.get(CutoffKey { rule: 0, condition: 0, group })
}

test "a borrowed cutoff can be looked up, but isn't listed" {
  expect classify(chain(), best_of(regions)).cutoffs.listed.map((key, _) => key.group)
    == [["UK", "North"], ["FR", "South"]]
  expect cutoff_for(["UK", "West"], regions) == Cutoff {
    threshold: :at_least(900),
    compared_with: ["UK"],
    is_too_small: false,
    peer_count: 3,
    places: 1,
  }

  expect cutoff_for(each(["FR", "Paris"], ["DE", "East"]), regions) == Cutoff {
    threshold: :at_least(2000),
    compared_with: [],
    is_too_small: false,
    peer_count: 5,
    places: 1,
  }
}

test "a new group whose widest group had no records is compared with nobody" {
  records = each(chain(), [])
  expect cutoff_for(["DE", "East"], at_home(3, :compare_anyway), records) == Cutoff {
    threshold: :nobody,
    compared_with: ["DE"],
    is_too_small: true,
    peer_count: 0,
    places: 0,
  }
}

test "a key has no cutoff unless it names a relative condition and a whole group" {
  scheme = one_rule([top("sales", :rank(1), regions, ties: :include), at_least("sales", 0)])
  key = each(
    CutoffKey { rule: 1, condition: 0, group: ["UK", "West"] },
    CutoffKey { rule: 0, condition: 1, group: ["UK", "West"] },
    CutoffKey { rule: 0, condition: 2, group: ["UK", "West"] },
    CutoffKey { rule: 0, condition: 0, group: ["UK"] },
    CutoffKey { rule: 0, condition: 0, group: ["UK", "West", "Bath"] },
  )

  expect classify(chain(), scheme).cutoffs.get(key) is none
}
