// Who a condition's peers are is part of the condition, and is saved with it.
import json
import peerrank { Classification, Grouping, Limit, Record, Rule, Scheme, classify, top }
import ./helpers { full_year, one_rule, rep, three_regions, two_regions }

const threes = Grouping { by: ["region"], min_size: 3 }

fn star(eligibility: [Limit]) -> Scheme {
  one_rule([top("sales", :rank(1), threes, :include, eligibility)])
}

fn medals(eligibility: [Limit], only_remaining: Bool = true) -> Scheme {
  gold = top("sales", :rank(1), Grouping { by: ["region"] }, :include)
  silver = top("sales", :rank(1), threes, :include, eligibility, only_remaining)
  Scheme {
    rules: [
      Rule { category: "G", conditions: [gold] },
      Rule { category: "S", conditions: [silver] },
    ],
    otherwise: "-",
  }
}

// Saves `user` and the result of `maker`, and joins the categories that they give once they're
// loaded.
fn after_loading(later: [Record], records: [Record], maker: Scheme, user: Scheme) -> Text {
  found = json.decode_strict<Classification>(json.encode(classify(records, maker)))
  loaded = json.decode_strict<Scheme>(json.encode(user))
  later.map(record => loaded.assign(record, found.cutoffs).category).join("")
}

test "loaded cutoffs give the same answers" {
  (records, scheme, expected) = each(
    (three_regions(), star(full_year), "A--A---"),
    (two_regions(12), medals([]), "G--GS--"),
    (two_regions(3), medals(full_year), "G--G-S-"),
  )

  expect after_loading(records, records, scheme, scheme) == expected
}

test "so do those that a new group borrows" {
  later = [rep("East", 950), rep("East", 949), rep("East", 5000, 1)]
  expect after_loading(later, three_regions(), star(full_year), star(full_year)) == "A--"
}

test "loaded cutoffs are refused if the peers differ" {
  eleven = [Limit.at_least("months", 11)]
  (records, maker, user) = each(
    (three_regions(), star(full_year), star(eleven)),
    (three_regions(), star(full_year), star([])),
    (three_regions(), star([]), star(full_year)),
    (two_regions(3), medals(full_year), medals(eleven)),
    (two_regions(3), medals(full_year), medals([])),
    (two_regions(3), medals(full_year), medals(full_year, only_remaining: false)),
    (two_regions(12), medals([]), medals([], only_remaining: false)),
    (two_regions(12), medals([], only_remaining: false), medals([])),
  )

  expect after_loading(records, records, maker, user) fails :other_rules
}

test "eligibility tests are compared as written, in order" {
  selling = [Limit.at_least("sales", 0)]
  user = star(each(selling + full_year, full_year + selling + selling))
  expect after_loading(
    three_regions(),
    three_regions(),
    star(full_year + selling),
    user,
  ) fails :other_rules
}

// Users keep these for months, so renaming a field would silently change who is ranked.
test "both declarations keep their JSON" {
  text = `{"rules":[{"category":"A","conditions":[{"measure":"sales","criterion":{"relative":[`
    + `{"end":"top","quota":{"rank":1},"ties":"include",`
    + `"eligibility":[{"measure":"months","threshold":{"at_least":12}}],"only_remaining":true},`
    + `{"by":["region"],"min_size":3,"within":[],"if_still_too_small":"refuse"}]}}]}],`
    + `"otherwise":"-"}`
  scheme = one_rule([top("sales", :rank(1), threes, :include, full_year, only_remaining: true)])
  expect json.encode(scheme) == text
  expect json.decode_strict<Scheme>(text) == scheme
}
