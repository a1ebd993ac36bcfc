// Saving as JSON and loading again, with what today's version writes. The fixed texts that have to
// keep loading are in old_saves.tests.
import json
import peerrank {
  Classification, CutoffKey, Limit, Quota, Record, Scheme, at_least, bottom, classify, percent, top,
}
import ./helpers {
  Saved, at_home, best_of, by_country_and_region, by_region, categories, categories_under,
  coarse_top_two, cutoffs_of, full_year, later_categories, nested_threes, north_and_isles, one_rule,
  pairs, regional_medals, rep, reps, save, store, stores, three_regions, threes, two_countries,
  two_regions,
}

// It declares everything that a condition's JSON can leave out.
const fully_declared =
  top("sales", :rank(1), pairs, :include, full_year, only_remaining: true, step: 100)

fn with_a_starter() -> List<Record> { [rep("North", 950, 2), rep("North", 900), rep("North", 400)] }
fn taking(quota: Quota) -> Scheme { one_rule([top("sales", quota, nested_threes, :include)]) }
fn stepless() -> Scheme { one_rule([top("sales", :rank(1), threes, :include)]) }

// Saves `user` and the result of `maker`, and joins the categories that they give once they're
// loaded.
fn after_loading(later: [Record], records: [Record], maker: Scheme, user: Scheme) -> Text {
  found = json.decode_strict<Classification>(json.encode(classify(records, maker)))
  loaded = json.decode_strict<Scheme>(json.encode(user))
  categories_under(found.cutoffs, later, loaded)
}

// What's loaded gives the same answers.

test "a scheme loads as it was saved" {
  loaded = json.decode_strict<Scheme>(json.encode(one_rule([fully_declared])))
  expect categories(with_a_starter(), loaded) == "-A-"
}

test "what's read back gives the same assignments, even in new groups" {
  scheme = best_of(nested_threes)
  loaded = json.decode_strict<Saved>(save(two_countries(), scheme))
  cutoffs = loaded.found.cutoffs
  expect two_countries().map(record => loaded.scheme.assign(record, cutoffs))
    == classify(two_countries(), scheme).assignments

  later = stores("UK", "West", [900, 899])
    + stores("FR", "Paris", [2000, 1999])
    + stores("DE", "East", [2000, 1999])
  expect categories_under(cutoffs, later, loaded.scheme) == "A-A-A-"
}

test "what's read back gives the same refusals" {
  west = store("UK", "West", 900)
  loaded = json.decode_strict<Saved>(save(two_countries(), best_of(nested_threes)))
  expect taking(:rank(2)).assign(west, loaded.found.cutoffs) fails :other_rules

  strict = json.decode_strict<Saved>(save(two_countries(), best_of(by_country_and_region)))
  expect strict.scheme.assign(west, strict.found.cutoffs) fails :no_cutoff(["UK", "West"])
}

test "loaded cutoffs give the same answers where some records aren't peers" {
  (records, scheme, expected) = each(
    (three_regions(), best_of(threes, full_year), "A--A---"),
    (two_regions(12), regional_medals([]), "A--AB--"),
    (two_regions(3), regional_medals(full_year), "A--A-B-"),
  )

  expect after_loading(records, records, scheme, scheme) == expected
}

test "so do those that a new group borrows" {
  scheme = best_of(threes, full_year)
  later = [rep("East", 950), rep("East", 949), rep("East", 5000, 1)]
  expect after_loading(later, three_regions(), scheme, scheme) == "A--"
}

test "loaded cutoffs are the round ones, and give the same answers" {
  hundreds = best_of(threes, step: 100)
  loaded = json.decode_strict<Saved>(save(north_and_isles(), hundreds))
  cutoffs = loaded.found.cutoffs
  expect loaded == Saved { scheme: hundreds, found: classify(north_and_isles(), hundreds) }
  expect cutoffs.listed.map((_, cutoff) => cutoff.threshold) == [:at_least(900), :at_least(1200)]

  later = reps("North", [900, 899]) + reps("Isles", [1200, 1199]) + reps("East", [1200, 1199])
  expect categories_under(cutoffs, later, loaded.scheme) == "A-A-A-"
}

test "a borrowed floor isn't rounded to zero, fresh or loaded" {
  fresh = classify(reps("North", [870, 420]), coarse_top_two())
  cutoffs = each(fresh, json.decode_strict<Classification>(json.encode(fresh))).cutoffs
  east = cutoffs.get(CutoffKey { rule: 0, condition: 0, group: ["East"] }) else panic("it borrows")
  expect "{east}" == "at least 420, for 2 places among 2 peers in all"
  expect coarse_top_two().assign(rep("East", 0), cutoffs).category == "-"
}

test "a group that's too few but compared anyway has a round cutoff, fresh or loaded" {
  scheme = best_of(at_home(3, :compare_anyway), step: 100)
  records = stores("FR", "South", [1270, 300])
  expect cutoffs_of(0, records, scheme)
    == [`FR/South: at least 1200, for 1 place among 2 peers in ["FR"], which is too few`]

  later = stores("FR", "Paris", [1200, 1199]) + [store("DE", "East", 5000)]
  expect later_categories(later, records, scheme) == "A--"
  expect after_loading(later, records, scheme, scheme) == "A--"
}

test "labels that are empty or have quotation marks keep their own cutoffs" {
  scheme = best_of(by_region)
  records = reps("", [5, 3]) + reps(`"Île"`, [9, 7])
  later = reps("", [5, 4]) + reps(`"Île"`, [9, 8])
  expect after_loading(later, records, scheme, scheme) == "A-A-"
}

test "a save loads with its names in another order" {
  text = save(with_a_starter(), one_rule([fully_declared]))
  var tree = json.parse(text).tree()
  tree.sort()
  expect tree.json() != text

  loaded = json.decode_strict<Saved>(tree.json())
  expect json.encode(loaded) == text
  expect loaded.scheme.assign(rep("North", 950, 2), loaded.found.cutoffs).category == "-"
}

// A condition's peers and its step are saved with it.

test "loaded cutoffs are refused if the peers differ" {
  eleven = [Limit.at_least("months", 11)]
  (records, maker, user) = each(
    (three_regions(), best_of(threes, full_year), best_of(threes, eleven)),
    (three_regions(), best_of(threes, full_year), best_of(threes)),
    (three_regions(), best_of(threes), best_of(threes, full_year)),
    (two_regions(3), regional_medals(full_year), regional_medals(eleven)),
    (two_regions(3), regional_medals(full_year), regional_medals([])),
    (two_regions(3), regional_medals(full_year), regional_medals(full_year, only_remaining: false)),
    (two_regions(12), regional_medals([]), regional_medals([], only_remaining: false)),
    (two_regions(12), regional_medals([], only_remaining: false), regional_medals([])),
  )

  expect after_loading(records, records, maker, user) fails :other_rules
}

test "eligibility tests are compared as written, in order" {
  selling = [Limit.at_least("sales", 0)]
  maker = best_of(threes, full_year + selling)
  user = best_of(threes, each(selling + full_year, full_year + selling + selling))
  expect after_loading(three_regions(), three_regions(), maker, user) fails :other_rules
}

test "cutoffs that were made with another step are refused" {
  hundreds = best_of(threes, step: 100)
  (maker, user) =
    each((hundreds, best_of(threes, step: 50)), (hundreds, stepless()), (stepless(), hundreds))

  cutoffs = json.decode_strict<Saved>(save(north_and_isles(), maker)).found.cutoffs
  expect user.assign(rep("North", 940), cutoffs) fails :other_rules
}

test "a step of 1 is the same as none" {
  expect save(north_and_isles(), best_of(threes, step: 1)) == save(north_and_isles(), stepless())

  cutoffs = json.decode_strict<Saved>(save(north_and_isles(), stepless())).found.cutoffs
  expect best_of(threes, step: 1).assign(rep("North", 940), cutoffs).category == "A"
}

// What the saved text gives away.

test "the exact values aren't saved beside the round ones" {
  expect not save(north_and_isles(), best_of(threes, step: 100)).contains(each("940", "1270"))
}

test "a save can hold an exact number that isn't listed, as README.md warns" {
  records = reps("North", [1210, 420]) + reps("Isles", [1270, 300])
  cutoffs = classify(records, best_of(pairs, step: 100)).cutoffs
  expect cutoffs.listed.map((_, cutoff) => cutoff.threshold) == [:at_least(1200), :at_least(1200)]
  expect cutoffs.get(CutoffKey { rule: 0, condition: 0, group: ["East"] })?.threshold
    == :at_least(1270)
  expect json.encode(cutoffs).contains("1270")
}

// What doesn't load.

test "a fraction, a rank or a size that's out of range fails to load" {
  tenth: Quota = :percentile(percent(10), :round_up)
  (quota, written, edited) = each(
    (tenth, `"part":10`, `"part":101`),
    (tenth, `"part":10`, `"part":-1`),
    (tenth, `"part":10,"whole":100`, `"part":0,"whole":0`),
    (Quota.rank(1), `"rank":1`, `"rank":-1`),
    (Quota.rank(1), `"rank":1`, `"rank":72057594037927937`),
    (tenth, `"min_size":3`, `"min_size":-1`),
    (tenth, `"min_size":3`, `"min_size":72057594037927937`),
    (tenth, `"peer_count":3`, `"peer_count":-1`),
  )

  text = save(two_countries(), taking(quota))
  expect text.contains(written)
  expect json.decode<Saved>(text.replace(written, edited)) fails json.Error { .. }
  expect json.decode_strict<Saved>(text.replace(written, edited)) fails json.Error { .. }
}

test "a step below 1 fails to load" {
  hundreds = best_of(threes, step: 100)
  edited = `"step":` + each("0", "-100")
  scheme = json.encode(hundreds).replace(`"step":100`, edited)
  expect json.decode<Scheme>(scheme) fails json.Error { .. }
  expect json.decode_strict<Scheme>(scheme) fails json.Error { .. }

  found = json.encode(classify(north_and_isles(), hundreds)).replace(`"step":100`, edited)
  expect json.decode<Classification>(found) fails json.Error { .. }
  expect json.decode_strict<Classification>(found) fails json.Error { .. }
}

fn save_with_step() -> Text {
  gold = top("sales", :rank(2), by_region, :include, step: 1000)
  save(reps("North", [870, 420]), one_rule([gold]))
}

test "a save doesn't load with an unknown case, or a step that's repeated or isn't whole" {
  (written, edited) = each(
    (`"include"`, `"inclde"`),
    (`"refuse"`, `"ignore"`),
    (`"step":1000`, `"step":1000,"step":1000`),
    (`"step":1000`, `"step":1.5`),
    (`"step":1000`, `"step":null`),
  )

  text = save_with_step()
  expect text.contains(written)
  expect json.decode_strict<Saved>(text.replace(written, edited)) fails json.Error { .. }
}

test "a save doesn't load without its last character" {
  text = save_with_step()
  expect json.decode_strict<Saved>(text) succeeds
  expect json.decode_strict<Saved>(text[..text.size - 1]) fails json.Error { .. }
}

test "a scheme with a misspelled name doesn't load, and the error says where" {
  (name, misspelled, at) = each(
    ("eligibility", "eligibilty", 0),
    ("step", "stepp", 0),
    ("only_remaining", "only_remainig", 0),
    ("min_size", "min_sise", 1),
  )

  text = json.encode(one_rule([fully_declared])).replace(name, misspelled)
  expect json.decode_strict<Scheme>(text) fails json.Error {
    path: "rules[0].conditions[0].criterion.relative[{at}].{misspelled}",
    ..,
  }
}

test "a save doesn't load if its scheme and its cutoffs agree on an unknown name" {
  text = save(with_a_starter(), one_rule([fully_declared])).replace("eligibility", "exclusions")
  expect json.decode_strict<Saved>(text) fails json.Error {
    path: "scheme.rules[0].conditions[0].criterion.relative[0].exclusions",
    ..,
  }
}

// Adds a name to each of the value's objects in turn.
fn expect_every_object_checked<T: json.Json + Owned>(value: T) {
  text = json.encode(value)
  for at, byte in text.bytes {
    if byte != '{' { continue }
    edited = text[..at + 1] + `"extra":1,` + text[at + 1..]
    _ = json.decode_strict<T>(edited) catch error {
      expect error.path.ends_with("extra") and error.offset == at + `{"extra":`.size
      continue
    }

    panic("an unknown name was ignored in {edited}")
  }
}

test "an extra name is refused at any depth of a scheme, a result or cutoffs" {
  tail = bottom("sales", :share(percent(50), :round_up), pairs, :include)
  scheme = one_rule([fully_declared, tail, at_least("sales", 500)])
  found = classify(with_a_starter(), scheme)
  expect_every_object_checked(scheme)
  expect_every_object_checked(found)
  expect_every_object_checked(found.cutoffs)
  expect_every_object_checked(Saved { scheme, found })
}

test "the forgiving reader drops a misspelled test, as README.md warns" {
  text = json.encode(one_rule([fully_declared])).replace("eligibility", "eligibilty")
  expect categories(with_a_starter(), json.decode<Scheme>(text)) == "A--"
}
