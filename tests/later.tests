// `Scheme.assign`, on records that weren't among those classified.
import peerrank { Record, Rule, Scheme, at_least, bottom, classify, percent, top }
import ./helpers { best_of, by_country_and_region, by_region, one_rule, only_sales, store, stores }

fn tiers() -> Scheme {
  best = top("sales", :rank(1), by_country_and_region, ties: :include)
  Scheme {
    rules: [
      Rule { category: "A", conditions: [at_least("sales", 100)] },
      Rule { category: "B", conditions: [at_least("sales", 5), best, at_least("rating", 50)] },
    ],
    otherwise: "-",
  }
}

// Applies the cutoffs from two stores in UK/North, which sold 10 and 30.
fn category(later: Record, scheme: Scheme) -> Text {
  records = stores("UK", "North", [10, 30]).map(record => record.with_value("rating", 60))
  scheme.assign(later, classify(records, scheme).cutoffs).category
}

test "the cutoffs apply to a later record, if its group has them" {
  scheme = best_of(by_region)
  cutoffs = classify(stores("UK", "North", [10, 30]), scheme).cutoffs
  expect scheme.assign(store("UK", "North", 30), cutoffs).category == "A"
  expect scheme.assign(store("UK", "North", 29), cutoffs).category == "-"
  expect scheme.assign(store("UK", "West", 99), cutoffs) fails :no_cutoff(["West"])
}

test "nothing is read for the rules after the one that's met" {
  expect category(only_sales(100), tiers()) == "A"
}

test "nothing is read for the conditions after one that isn't passed" {
  expect category(only_sales(4), tiers()) == "-"
  expect category(store("UK", "West", 4), tiers()) == "-"
  expect category(store("UK", "North", 29), tiers()) == "-"
}

test "the first thing that's needed and missing is named" {
  expect category(Record {}, tiers()) fails :no_measure("sales")
  expect category(only_sales(30), tiers()) fails :no_label("country")
  expect category(only_sales(30).with_label("country", "UK"), tiers()) fails :no_label("region")
  expect category(store("UK", "West", 30), tiers()) fails :no_cutoff(["UK", "West"])
  expect category(store("UK", "North", 30), tiers()) fails :no_measure("rating")
  expect category(store("UK", "North", 30).with_value("rating", 50), tiers()) == "B"
}

test "an unknown value needs no labels and no cutoff" {
  scheme = best_of(by_country_and_region)
  expect category(each(only_sales(none), store("UK", "West", none)), scheme) == "-"
}

test "a negative value is accepted against a share's cutoff" {
  refunds = store("UK", "North", each(-1, Int.min_value()))
  most = top("sales", :share(percent(75), :round_up), by_country_and_region, ties: :include)
  tail = bottom("sales", :share(percent(25), :round_up), by_country_and_region, ties: :include)
  expect category(refunds, one_rule([most])) == "-"
  expect category(refunds, one_rule([tail])) == "A"
}
