// Loading as README.md shows refuses a name that this version doesn't know.
import json
import peerrank {
  Classification, Cutoffs, Grouping, Record, Scheme, at_least, bottom, classify, percent, top,
}
import ./helpers { categories, full_year, one_rule, rep }

data Saved is json.Json { scheme: Scheme, found: Classification }

const pairs = Grouping { by: ["region"], min_size: 2 }
const best = top("sales", :rank(1), pairs, :include, full_year, only_remaining: true, step: 100)

fn team() -> List<Record> { [rep("North", 950, 2), rep("North", 900), rep("North", 400)] }

fn save(scheme: Scheme) -> Text {
  json.encode(Saved { scheme, found: classify(team(), scheme) })
}

test "a scheme loads as it was saved" {
  expect categories(team(), json.decode_strict<Scheme>(json.encode(one_rule([best])))) == "-A-"
}

test "a scheme with a misspelled name doesn't load, and the error says where" {
  (name, misspelled, at) = each(
    ("eligibility", "eligibilty", 0),
    ("step", "stepp", 0),
    ("only_remaining", "only_remainig", 0),
    ("min_size", "min_sise", 1),
  )

  text = json.encode(one_rule([best])).replace(name, misspelled)
  expect json.decode_strict<Scheme>(text) fails json.Error {
    path: "rules[0].conditions[0].criterion.relative[{at}].{misspelled}",
    ..,
  }
}

test "a save doesn't load if its scheme and its cutoffs agree on an unknown name" {
  text = save(one_rule([best])).replace("eligibility", "exclusions")
  expect json.decode_strict<Saved>(text) fails json.Error {
    path: "scheme.rules[0].conditions[0].criterion.relative[0].exclusions",
    ..,
  }
}

// Adds a name to each of the value's objects in turn.
fn expect_every_object_checked<T: json.Json + Owned>(value: T) {
  text = json.encode(value)
  for at, byte in text.bytes {
    if byte != '{' { continue }
    edited = text[..at + 1] + `"extra":1,` + text[at + 1..]
    _ = json.decode_strict<T>(edited) catch error {
      expect error.path.ends_with("extra") and error.offset == at + `{"extra":`.size
      continue
    }

    panic("an unknown name was ignored in {edited}")
  }
}

test "an extra name is refused at any depth of a scheme, a result or cutoffs" {
  tail = bottom("sales", :share(percent(50), :round_up), pairs, :include)
  scheme = one_rule([best, tail, at_least("sales", 500)])
  found = classify(team(), scheme)
  expect_every_object_checked(scheme)
  expect_every_object_checked(found)
  expect_every_object_checked(found.cutoffs)
  expect_every_object_checked(Saved { scheme, found })
}

test "a save loads with its names in another order" {
  text = save(one_rule([best]))
  var tree = json.parse(text).tree()
  tree.sort()
  expect tree.json() != text

  loaded = json.decode_strict<Saved>(tree.json())
  expect json.encode(loaded) == text
  expect loaded.scheme.assign(rep("North", 950, 2), loaded.found.cutoffs).category == "-"
}

test "the forgiving reader drops a misspelled test, as README.md warns" {
  text = json.encode(one_rule([best])).replace("eligibility", "eligibilty")
  expect categories(team(), json.decode<Scheme>(text)) == "A--"
}
