// Saving a scheme and its result as JSON, and reading them back.
import json
import peerrank {
  Classification, Cutoffs, Grouping, Quota, Record, Scheme, at_least, classify, percent, top,
}
import ./helpers { one_rule, store, stores }

data Saved is json.Json { scheme: Scheme, found: Classification }

fn best(quota: Quota, min_size: Size = 3) -> Scheme {
  one_rule([top("sales", quota, Grouping { by: ["country", "region"], min_size }, ties: :include)])
}

fn chain() -> List<Record> {
  stores("UK", "North", [900, 400, 100]) + stores("FR", "South", [2000, 50])
}

fn save(scheme: Scheme) -> Text {
  json.encode(Saved { scheme, found: classify(chain(), scheme) })
}

test "what's read back gives the same assignments, even in new groups" {
  scheme = best(:rank(1))
  loaded = json.decode_strict<Saved>(save(scheme))
  cutoffs = loaded.found.cutoffs
  expect chain().map(record => loaded.scheme.assign(record, cutoffs))
    == classify(chain(), scheme).assignments

  later = stores("UK", "West", [900, 899])
    + stores("FR", "Paris", [2000, 1999])
    + stores("DE", "East", [2000, 1999])
  expect later.map(record => loaded.scheme.assign(record, cutoffs).category).join("") == "A-A-A-"
}

test "what's read back gives the same refusals" {
  west = store("UK", "West", 900)
  loaded = json.decode_strict<Saved>(save(best(:rank(1))))
  expect best(:rank(2)).assign(west, loaded.found.cutoffs) fails :other_rules

  strict = json.decode_strict<Saved>(save(best(:rank(1), min_size: 0)))
  expect strict.scheme.assign(west, strict.found.cutoffs) fails :no_cutoff(["UK", "West"])
}

test "a fraction, a rank or a size that's out of range fails to load" {
  tenth: Quota = :percentile(percent(10), :round_up)
  (quota, written, edited) = each(
    (tenth, `"part":10`, `"part":101`),
    (tenth, `"part":10`, `"part":-1`),
    (tenth, `"part":10,"whole":100`, `"part":0,"whole":0`),
    (Quota.rank(1), `"rank":1`, `"rank":-1`),
    (Quota.rank(1), `"rank":1`, `"rank":72057594037927937`),
    (tenth, `"min_size":3`, `"min_size":-1`),
    (tenth, `"min_size":3`, `"min_size":72057594037927937`),
    (tenth, `"peer_count":3`, `"peer_count":-1`),
  )

  text = save(best(quota))
  expect text.contains(written)
  expect json.decode<Saved>(text.replace(written, edited)) fails json.Error { .. }
  expect json.decode_strict<Saved>(text.replace(written, edited)) fails json.Error { .. }
}

// Users keep these for months, so renaming a field or a case would strand them.
test "cutoffs that were saved earlier still load" {
  cutoffs = json.decode_strict<Cutoffs>(
    `{"listed":[[{"rule":0,"condition":0,"group":["UK","North"]},{"threshold":{"at_least":900},`
      + `"compared_with":["UK","North"],"is_too_small":false,"peer_count":3,"places":1}]],`
      + `"origins":[[{"condition":{"measure":"sales","criterion":{"relative":[`
      + `{"end":"top","quota":{"rank":1},"ties":"include"},`
      + `{"by":["country","region"],"min_size":3,"within":[],"if_still_too_small":"refuse"}]}},`
      + `"wider":[[[],{"threshold":{"at_least":900},`
      + `"compared_with":[],"is_too_small":false,"peer_count":3,"places":1}],`
      + `[["UK"],{"threshold":{"at_least":900},`
      + `"compared_with":["UK"],"is_too_small":false,"peer_count":3,"places":1}]]}]]}`
  )

  expect cutoffs == classify(stores("UK", "North", [900, 400, 100]), best(:rank(1))).cutoffs
}

// The package wrote this before a condition could say who its peers are.
const saved_earlier = `{"scheme":{"rules":[{"category":"A","conditions":[`
  + `{"measure":"sales","criterion":{"relative":[{"end":"top","quota":{"rank":1},"ties":"include"},`
  + `{"by":["region"],"min_size":2,"within":[],"if_still_too_small":"refuse"}]}},`
  + `{"measure":"sales","criterion":{"absolute":{"at_least":500}}}]}],"otherwise":"-"},`
  + `"found":{"assignments":[{"category":"A","rule":0},{"category":"-"}],"cutoffs":{`
  + `"listed":[[{"rule":0,"condition":0,"group":["North"]},{"threshold":{"at_least":900},`
  + `"compared_with":["North"],"is_too_small":false,"peer_count":2,"places":1}]],`
  + `"origins":[[{"condition":{"measure":"sales","criterion":{"relative":[`
  + `{"end":"top","quota":{"rank":1},"ties":"include"},`
  + `{"by":["region"],"min_size":2,"within":[],"if_still_too_small":"refuse"}]}},`
  + `"wider":[[[],{"threshold":{"at_least":900},`
  + `"compared_with":[],"is_too_small":false,"peer_count":2,"places":1}]]},`
  + `{"condition":{"measure":"sales","criterion":{"absolute":{"at_least":500}}},"wider":[]}]]}}}`

test "a scheme and a result that were saved earlier load, and are still written the same way" {
  first = top("sales", :rank(1), Grouping { by: ["region"], min_size: 2 }, ties: :include)
  scheme = one_rule([first, at_least("sales", 500)])
  records = stores("UK", "North", [900, 400])
  fresh = Saved { scheme, found: classify(records, scheme) }
  loaded = json.decode_strict<Saved>(saved_earlier)
  expect loaded == fresh
  expect records.map(record => loaded.scheme.assign(record, loaded.found.cutoffs))
    == loaded.found.assignments
  expect json.encode(fresh) == saved_earlier
}
