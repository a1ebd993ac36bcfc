// A step is part of its condition, and is saved with it.
import json
import peerrank { Classification, CutoffKey, Grouping, Record, Scheme, Step, classify, top }
import ./helpers { full_year, one_rule, rep, reps }

data Saved is json.Json { scheme: Scheme, found: Classification }

const threes = Grouping { by: ["region"], min_size: 3 }

fn star(step: Step) -> Scheme {
  one_rule([top("sales", :rank(1), threes, :include, step: step)])
}

fn stepless_star() -> Scheme { one_rule([top("sales", :rank(1), threes, :include)]) }
fn chain() -> List<Record> { reps("North", [940, 420, 110]) + [rep("Isles", 1270)] }

fn save(scheme: Scheme) -> Text {
  json.encode(Saved { scheme, found: classify(chain(), scheme) })
}

test "loaded cutoffs are the round ones, and give the same answers" {
  loaded = json.decode_strict<Saved>(save(star(100)))
  cutoffs = loaded.found.cutoffs
  expect loaded == Saved { scheme: star(100), found: classify(chain(), star(100)) }
  expect cutoffs.listed.map((_, cutoff) => cutoff.threshold) == [:at_least(900), :at_least(1200)]

  later = reps("North", [900, 899]) + reps("Isles", [1200, 1199]) + reps("East", [1200, 1199])
  expect later.map(record => loaded.scheme.assign(record, cutoffs).category).join("") == "A-A-A-"
}

test "the exact values aren't saved beside the round ones" {
  expect not save(star(100)).contains(each("940", "1270"))
}

test "a save can hold an exact number that isn't listed, as README.md warns" {
  records = reps("North", [1210, 420]) + reps("Isles", [1270, 300])
  first = top("sales", :rank(1), Grouping { ..threes, min_size: 2 }, :include, step: 100)
  cutoffs = classify(records, one_rule([first])).cutoffs
  expect cutoffs.listed.map((_, cutoff) => cutoff.threshold) == [:at_least(1200), :at_least(1200)]
  expect cutoffs.get(CutoffKey { rule: 0, condition: 0, group: ["East"] })?.threshold
    == :at_least(1270)
  expect json.encode(cutoffs).contains("1270")
}

test "cutoffs that were made with another step are refused" {
  (maker, user) =
    each((star(100), star(50)), (star(100), stepless_star()), (stepless_star(), star(100)))

  cutoffs = json.decode_strict<Saved>(save(maker)).found.cutoffs
  expect user.assign(rep("North", 940), cutoffs) fails :other_rules
}

test "a step of 1 is the same as none" {
  expect save(star(1)) == save(stepless_star())

  cutoffs = json.decode_strict<Saved>(save(stepless_star())).found.cutoffs
  expect star(1).assign(rep("North", 940), cutoffs).category == "A"
}

test "a step below 1 fails to load" {
  edited = `"step":` + each("0", "-100")
  scheme = json.encode(star(100)).replace(`"step":100`, edited)
  expect json.decode<Scheme>(scheme) fails json.Error { .. }
  expect json.decode_strict<Scheme>(scheme) fails json.Error { .. }

  found = json.encode(classify(chain(), star(100))).replace(`"step":100`, edited)
  expect json.decode<Classification>(found) fails json.Error { .. }
  expect json.decode_strict<Classification>(found) fails json.Error { .. }
}

// Users keep these for months, so renaming the field would silently drop their steps.
test "a step keeps its JSON" {
  text = `{"rules":[{"category":"A","conditions":[{"measure":"sales","criterion":{"relative":[`
    + `{"end":"top","quota":{"rank":1},"ties":"include","step":100},`
    + `{"by":["region"],"min_size":3,"within":[],"if_still_too_small":"refuse"}]}}]}],`
    + `"otherwise":"-"}`
  expect json.encode(star(100)) == text
  expect json.decode_strict<Scheme>(text) == star(100)
}

// The package wrote this before a condition could have a step.
const earlier_condition = `{"measure":"sales","criterion":{"relative":[`
  + `{"end":"top","quota":{"rank":1},"ties":"include",`
  + `"eligibility":[{"measure":"months","threshold":{"at_least":12}}],"only_remaining":true},`
  + `{"by":["region"],"min_size":0,"within":[],"if_still_too_small":"refuse"}]}}`

const saved_earlier = `{"scheme":{"rules":[{"category":"A","conditions":[`
  + earlier_condition
  + `]}],"otherwise":"-"},`
  + `"found":{"assignments":[{"category":"A","rule":0},{"category":"-"}],"cutoffs":{`
  + `"listed":[[{"rule":0,"condition":0,"group":["North"]},{"threshold":{"at_least":940},`
  + `"compared_with":["North"],"is_too_small":false,"peer_count":2,"places":1}]],`
  + `"origins":[[{"condition":`
  + earlier_condition
  + `,"wider":[]}]]}}}`

test "what was saved before steps loads as having none, and is still written the same way" {
  first = top("sales", :rank(1), Grouping { by: ["region"] }, :include, full_year, true)
  records = reps("North", [940, 420])
  fresh = Saved { scheme: one_rule([first]), found: classify(records, one_rule([first])) }
  loaded = json.decode_strict<Saved>(saved_earlier)
  expect loaded == fresh
  expect records.map(record => loaded.scheme.assign(record, loaded.found.cutoffs))
    == loaded.found.assignments
  expect json.encode(fresh) == saved_earlier
}

fn coarse_pair() -> Scheme {
  one_rule([top("sales", :rank(2), Grouping { by: ["region"], min_size: 2 }, :include, step: 1000)])
}

test "a borrowed floor isn't rounded to zero, fresh or loaded" {
  fresh = classify(reps("North", [870, 420]), coarse_pair())
  cutoffs = each(fresh, json.decode_strict<Classification>(json.encode(fresh))).cutoffs
  east = cutoffs.get(CutoffKey { rule: 0, condition: 0, group: ["East"] }) else panic("it borrows")
  expect "{east}" == "at least 420, for 2 places among 2 peers in all"
  expect coarse_pair().assign(rep("East", 0), cutoffs).category == "-"
}

// The package wrote this for 870 and 420, when a floor could be rounded to zero.
const saved_with_zero = `{"assignments":[{"category":"A","rule":0},{"category":"A","rule":0}],`
  + `"cutoffs":{"listed":[[{"rule":0,"condition":0,"group":["North"]},{"threshold":{"at_least":0},`
  + `"compared_with":["North"],"is_too_small":false,"peer_count":2,"places":2}]],`
  + `"origins":[[{"condition":{"measure":"sales","criterion":{"relative":[`
  + `{"end":"top","quota":{"rank":2},"ties":"include","step":1000},`
  + `{"by":["region"],"min_size":2,"within":[],"if_still_too_small":"refuse"}]}},`
  + `"wider":[[[],{"threshold":{"at_least":0},`
  + `"compared_with":[],"is_too_small":false,"peer_count":2,"places":2}]]}]]}}`

test "a floor that was saved as zero keeps its number" {
  loaded = json.decode_strict<Classification>(saved_with_zero)
  expect coarse_pair().assign(rep(each("North", "East"), 0), loaded.cutoffs).category == "A"
  expect json.encode(loaded) == saved_with_zero
}
