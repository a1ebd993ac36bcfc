import peerrank { BadRecord, Rule, Scheme, at_least, at_most, classify }
import ./helpers { categories, one_rule, store, stores }

fn bands() -> Scheme {
  Scheme {
    rules: [
      Rule { category: "A", conditions: [at_least("sales", 100), at_most("sales", 200)] },
      Rule { category: "B", conditions: [at_least("sales", 50)] },
    ],
    otherwise: "C",
  }
}

test "a record gets the first rule whose conditions it all passes" {
  records = stores("UK", "North", [49, 50, 100, 200, 201])
  expect categories(records, bands()) == "CBAAB"
  rules = classify(records, bands()).assignments.map(assignment => assignment.rule)
  expect rules == [none, 1, 0, 0, 1]
}

test "an unknown value passes neither a floor nor a ceiling" {
  condition = each(at_least("sales", Int.min_value()), at_most("sales", Int.max_value()))
  scheme = one_rule([condition])
  expect categories([store("UK", "North", none), store("UK", "North", 0)], scheme) == "-A"
}

test "there may be no records, no rules or no conditions" {
  records = stores("UK", "North", [1])
  catch_all = Rule { category: "A", conditions: [] }
  expect categories([], bands()) == ""
  expect categories(records, Scheme { rules: [], otherwise: "-" }) == "-"
  expect categories(records, Scheme { rules: [catch_all], otherwise: "-" }) == "A"
}

test "a misspelled measure is refused, even in a rule that no record reaches" {
  var scheme = bands()
  scheme.rules.push(Rule { category: "D", conditions: [at_least("slaes", 1)] })
  expect classify(stores("UK", "North", [100]), scheme) fails BadRecord {
    index: 0,
    flaw: :no_measure("slaes"),
  }
}
