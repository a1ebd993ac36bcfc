// `Scheme.assign`, with cutoffs that were made before the scheme was edited.
import peerrank {
  Condition, Fraction, Record, Rule, Scheme, at_least, bottom, classify, percent, top,
}
import ./helpers { by_region, store, uk_north }

const best = top("sales", :rank(1), by_region, ties: :include)
const worst = bottom("sales", :rank(1), by_region, ties: :include)

fn star(conditions: [Condition]) -> Rule { Rule { category: "star", conditions } }
fn close() -> Rule { Rule { category: "close", conditions: [worst] } }
fn scheme_of(rules: [Rule]) -> Scheme { Scheme { rules, otherwise: "keep" } }
fn original() -> Scheme { scheme_of([star([best]), close()]) }
fn swapped() -> Scheme { scheme_of([close(), star([best])]) }

// Applies the original scheme's cutoffs.
fn category_under_original(later: Record, scheme: Scheme) -> Text {
  found = classify(uk_north(), original())
  scheme.assign(later, found.cutoffs).category
}

test "cutoffs that other rules made are refused" {
  edited = each(
    swapped(),
    scheme_of([star([top("sales", :rank(2), by_region, ties: :include)]), close()]),
    scheme_of([star([best, at_least("sales", 500)]), close()]),
    scheme_of([star([best])]),
  )

  expect category_under_original(store("UK", "North", 900), edited) fails :other_rules
}

test "the conditions have to be the same as written, and in the same rules and order" {
  half = top("sales", :percentile(percent(50), :round_up), by_region, ties: :include)
  one_in_two = Fraction { part: 1, whole: 2 }
  floor = at_least("sales", 500)
  cutoffs = classify([], scheme_of([star([half, floor])])).cutoffs
  rules: List<Rule> = each(
    [star([top("sales", :percentile(one_in_two, :round_up), by_region, ties: :include), floor])],
    [star([half, at_least("sales", 501)])],
    [star([floor, half])],
    [star([half]), star([floor])],
    [star([half, floor]), star([])],
  )

  expect scheme_of(rules).assign(store("UK", "North", none), cutoffs) fails :other_rules
}

test "they're refused before the record is read" {
  expect category_under_original(Record {}, swapped()) fails :other_rules
}

test "they're refused even if no records were classified" {
  cutoffs = classify([], original()).cutoffs
  expect swapped().assign(store("UK", "North", 900), cutoffs) fails :other_rules
  expect original().assign(store("UK", "North", 900), cutoffs) fails :no_cutoff(["North"])
}

test "the categories' names may differ" {
  var renamed = original()
  renamed.rules[0].category = "gold"
  expect category_under_original(store("UK", "North", 900), renamed) == "gold"
  renamed.otherwise = "hold"
  expect category_under_original(store("UK", "North", 400), renamed) == "hold"
}
