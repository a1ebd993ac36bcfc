// A save from each version of the package, oldest first. Users keep these for months, so they all
// have to load: renaming a field or a case would strand them. Never edit the texts.
import json
import peerrank { Classification, Cutoffs, Record, Scheme, at_least, classify, top }
import ./helpers {
  Saved, best_of, by_region, coarse_top_two, full_year, nested_threes, one_rule, pairs, rep, reps,
  save, stores, threes, uk_north,
}

// The text loads as what classifying gives today, reproduces its assignments, and is still written
// the same way.
fn expect_unchanged(text: Str, records: [Record], scheme: Scheme) {
  loaded = json.decode_strict<Saved>(text)
  expect loaded == Saved { scheme, found: classify(records, scheme) }
  expect records.map(record => loaded.scheme.assign(record, loaded.found.cutoffs))
    == loaded.found.assignments
  expect save(records, scheme) == text
}

// The package wrote these two before a condition could say who its peers are.
const cutoffs_before_eligibility =
  `{"listed":[[{"rule":0,"condition":0,"group":["UK","North"]},{"threshold":{"at_least":900},`
    + `"compared_with":["UK","North"],"is_too_small":false,"peer_count":3,"places":1}]],`
    + `"origins":[[{"condition":{"measure":"sales","criterion":{"relative":[`
    + `{"end":"top","quota":{"rank":1},"ties":"include"},`
    + `{"by":["country","region"],"min_size":3,"within":[],"if_still_too_small":"refuse"}]}},`
    + `"wider":[[[],{"threshold":{"at_least":900},`
    + `"compared_with":[],"is_too_small":false,"peer_count":3,"places":1}],`
    + `[["UK"],{"threshold":{"at_least":900},`
    + `"compared_with":["UK"],"is_too_small":false,"peer_count":3,"places":1}]]}]]}`

test "cutoffs that were saved before eligibility still load" {
  expect json.decode_strict<Cutoffs>(cutoffs_before_eligibility)
    == classify(uk_north(), best_of(nested_threes)).cutoffs
}

const saved_before_eligibility = `{"scheme":{"rules":[{"category":"A","conditions":[`
  + `{"measure":"sales","criterion":{"relative":[{"end":"top","quota":{"rank":1},"ties":"include"},`
  + `{"by":["region"],"min_size":2,"within":[],"if_still_too_small":"refuse"}]}},`
  + `{"measure":"sales","criterion":{"absolute":{"at_least":500}}}]}],"otherwise":"-"},`
  + `"found":{"assignments":[{"category":"A","rule":0},{"category":"-"}],"cutoffs":{`
  + `"listed":[[{"rule":0,"condition":0,"group":["North"]},{"threshold":{"at_least":900},`
  + `"compared_with":["North"],"is_too_small":false,"peer_count":2,"places":1}]],`
  + `"origins":[[{"condition":{"measure":"sales","criterion":{"relative":[`
  + `{"end":"top","quota":{"rank":1},"ties":"include"},`
  + `{"by":["region"],"min_size":2,"within":[],"if_still_too_small":"refuse"}]}},`
  + `"wider":[[[],{"threshold":{"at_least":900},`
  + `"compared_with":[],"is_too_small":false,"peer_count":2,"places":1}]]},`
  + `{"condition":{"measure":"sales","criterion":{"absolute":{"at_least":500}}},"wider":[]}]]}}}`

test "so do a scheme and its result, which are still written the same way" {
  scheme = one_rule([top("sales", :rank(1), pairs, ties: :include), at_least("sales", 500)])
  expect_unchanged(saved_before_eligibility, stores("UK", "North", [900, 400]), scheme)
}

// The package has written this since a condition could say who its peers are.
const scheme_with_peers =
  `{"rules":[{"category":"A","conditions":[{"measure":"sales","criterion":{"relative":[`
    + `{"end":"top","quota":{"rank":1},"ties":"include",`
    + `"eligibility":[{"measure":"months","threshold":{"at_least":12}}],"only_remaining":true},`
    + `{"by":["region"],"min_size":3,"within":[],"if_still_too_small":"refuse"}]}}]}],`
    + `"otherwise":"-"}`

test "eligibility and only_remaining keep their JSON" {
  scheme = one_rule([top("sales", :rank(1), threes, :include, full_year, only_remaining: true)])
  expect json.encode(scheme) == scheme_with_peers
  expect json.decode_strict<Scheme>(scheme_with_peers) == scheme
}

// The package wrote this before a condition could have a step.
const condition_before_steps = `{"measure":"sales","criterion":{"relative":[`
  + `{"end":"top","quota":{"rank":1},"ties":"include",`
  + `"eligibility":[{"measure":"months","threshold":{"at_least":12}}],"only_remaining":true},`
  + `{"by":["region"],"min_size":0,"within":[],"if_still_too_small":"refuse"}]}}`

const saved_before_steps = `{"scheme":{"rules":[{"category":"A","conditions":[`
  + condition_before_steps
  + `]}],"otherwise":"-"},`
  + `"found":{"assignments":[{"category":"A","rule":0},{"category":"-"}],"cutoffs":{`
  + `"listed":[[{"rule":0,"condition":0,"group":["North"]},{"threshold":{"at_least":940},`
  + `"compared_with":["North"],"is_too_small":false,"peer_count":2,"places":1}]],`
  + `"origins":[[{"condition":`
  + condition_before_steps
  + `,"wider":[]}]]}}}`

test "what was saved before steps loads as having none, and is still written the same way" {
  scheme = one_rule([top("sales", :rank(1), by_region, :include, full_year, only_remaining: true)])
  expect_unchanged(saved_before_steps, reps("North", [940, 420]), scheme)
}

// The package has written this since a condition could have a step.
const scheme_with_step =
  `{"rules":[{"category":"A","conditions":[{"measure":"sales","criterion":{"relative":[`
    + `{"end":"top","quota":{"rank":1},"ties":"include","step":100},`
    + `{"by":["region"],"min_size":3,"within":[],"if_still_too_small":"refuse"}]}}]}],`
    + `"otherwise":"-"}`

test "a step keeps its JSON" {
  scheme = best_of(threes, step: 100)
  expect json.encode(scheme) == scheme_with_step
  expect json.decode_strict<Scheme>(scheme_with_step) == scheme
}

// The package wrote this for 870 and 420, when a floor could be rounded to zero.
const saved_with_zero = `{"assignments":[{"category":"A","rule":0},{"category":"A","rule":0}],`
  + `"cutoffs":{"listed":[[{"rule":0,"condition":0,"group":["North"]},{"threshold":{"at_least":0},`
  + `"compared_with":["North"],"is_too_small":false,"peer_count":2,"places":2}]],`
  + `"origins":[[{"condition":{"measure":"sales","criterion":{"relative":[`
  + `{"end":"top","quota":{"rank":2},"ties":"include","step":1000},`
  + `{"by":["region"],"min_size":2,"within":[],"if_still_too_small":"refuse"}]}},`
  + `"wider":[[[],{"threshold":{"at_least":0},`
  + `"compared_with":[],"is_too_small":false,"peer_count":2,"places":2}]]}]]}}`

test "a floor that was saved as zero keeps its number" {
  loaded = json.decode_strict<Classification>(saved_with_zero)
  expect coarse_top_two().assign(rep(each("North", "East"), 0), loaded.cutoffs).category == "A"
  expect json.encode(loaded) == saved_with_zero
}
