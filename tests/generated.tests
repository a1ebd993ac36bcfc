// Tries the whole package on random records and schemes. They're drawn from a few labels and
// values, so that ties and small groups are common.
import json
import peerrank {
  BadRecord, Classification, Condition, Cutoff, CutoffKey, End, Fraction, Grouping, LastResort,
  Limit, Threshold, Quota, Record, Rounding, Rule, Scheme, Selection, Ties, TooFewPeers, at_least,
  at_most, classify,
}
import random { Rng }
import ./helpers { one_rule }
import ./model

const measures: List<Text> = ["sales", "growth", "months"]
const label_names: List<Text> = ["country", "region", "format"]

fn pick<T: Copy + Owned>(edit rng: Rng, choices: [T]) -> T { choices[rng.below(choices.size)] }

fn draw_record(edit rng: Rng) -> Record {
  var record = Record {}
  for name in label_names { record.labels[name] = "{rng.below(2)}" }
  for measure in measures {
    record.values[measure] = match rng.below(30) {
      0..=2 => none
      3 => Int.max_value()
      4 if measure == "growth" => pick(edit rng, [-1, Int.min_value()])
      else => rng.below(6)
    }
  }

  record
}

// A record that may lack any of its labels and measures, and whose values are often negative.
fn draw_flawed_record(edit rng: Rng) -> Record {
  var record = draw_record(edit rng)
  for name in label_names {
    if rng.below(5) == 0 { _ = record.labels.swap_remove(name) }
  }

  for measure in measures {
    match rng.below(6) {
      0 => _ = record.values.swap_remove(measure)
      1 => record.values[measure] = -1
      else => {}
    }
  }

  record
}

// Gives the record some labels that no classified record has.
fn move_away(edit rng: Rng, take record: Record) -> Record {
  var moved = take record
  for name in label_names {
    if moved.labels.has(name) and rng.below(4) == 0 { moved.labels[name] = "new" }
  }

  moved
}

fn draw_grouping(edit rng: Rng) -> Grouping {
  var names = copy label_names
  rng.shuffle(edit names)
  used = rng.below(names.size + 1)
  fixed = rng.below(used + 1)
  Grouping {
    within: names[..fixed],
    by: names[fixed..used],
    min_size: rng.below(7),
    if_still_too_small: pick(edit rng, LastResort.all),
  }
}

fn draw_quota(edit rng: Rng) -> Quota {
  whole = 1 + rng.below(10)
  fraction = Fraction { part: rng.below(whole + 1), whole }
  rounding = pick(edit rng, Rounding.all)
  match rng.below(3) {
    0 => :rank(rng.below(6))
    1 => :percentile(fraction, rounding)
    else => :share(fraction, rounding)
  }
}

// Half of the conditions have no test of eligibility.
fn draw_eligibility(edit rng: Rng) -> List<Limit> {
  List.filled_by(pick(edit rng, [0, 0, 1, 2]), _ => {
    measure = pick(edit rng, measures)
    if rng.below(2) == 0 {
      Limit.at_least(measure, rng.below(5) - 1)
    } else {
      Limit.at_most(measure, 2 + rng.below(4))
    }
  })
}

fn draw_condition(edit rng: Rng) -> Condition {
  measure = pick(edit rng, measures)
  match rng.below(6) {
    0 => at_least(measure, rng.below(6))
    1 => at_most(measure, rng.below(6))
    else => {
      selection = Selection {
        end: pick(edit rng, End.all),
        quota: draw_quota(edit rng),
        ties: pick(edit rng, Ties.all),
        eligibility: draw_eligibility(edit rng),
        only_remaining: rng.below(2) == 0,
        step: pick(edit rng, [1, 1, 1, 2, 3, 4, 10]),
      }

      Condition { measure, criterion: :relative(selection, draw_grouping(edit rng)) }
    }
  }
}

fn draw_case(edit rng: Rng) -> (List<Record>, Scheme) {
  records = List.filled_by(rng.below(25), _ => draw_record(edit rng))
  rules = List.filled_by(1 + rng.below(4), index => {
    conditions = List.filled_by(1 + rng.below(2), _ => draw_condition(edit rng))
    Rule { category: "rule {index}", conditions }
  })

  (records, Scheme { rules, otherwise: "no rule" })
}

fn compare_with_model(records: [Record], scheme: Scheme) {
  model.check_input(records, scheme) catch refusal {
    match refusal {
      BadRecord(expected) => expect classify(records, scheme) fails BadRecord(expected)
      TooFewPeers(expected) => expect classify(records, scheme) fails TooFewPeers(expected)
    }

    return
  }

  assignments = classify(records, scheme).assignments
  expect assignments.size == records.size
  for index, record in records {
    rule = model.rule_for(record, records, scheme)
    expect assignments[index].rule == rule
    expect assignments[index].category == if rule is some(at) { "rule {at}" } else { "no rule" }
  }
}

test "assignments and refusals agree with the model" (seed: u64) {
  var rng = random.new(seed)
  (records, scheme) = draw_case(edit rng)
  compare_with_model(records, scheme)
}

test "they also agree when some records lack labels and measures" (seed: u64) {
  var rng = random.new(seed)
  (drawn, scheme) = draw_case(edit rng)
  var records = drawn + List.filled_by(1 + rng.below(3), _ => draw_flawed_record(edit rng))
  rng.shuffle(edit records)
  compare_with_model(records, scheme)
}

test "every cutoff, and their order, agrees with the model" (seed: u64) {
  var rng = random.new(seed)
  (records, scheme) = draw_case(edit rng)
  found = classify(records, scheme) catch _ { return }  // The tests above cover refusals.
  expect found.cutoffs.listed.map((key, cutoff) => (key, cutoff)) == model.cutoffs(records, scheme)
}

fn speaks_of_peers(message: Str, count: Int) -> Bool {
  message.contains(if count == 1 { " 1 peer " } else { " {count} peers " })
}

test "every message about a group's size gives the model's count of peers, as peers" (seed: u64) {
  var rng = random.new(seed)
  (records, scheme) = draw_case(edit rng)
  found = classify(records, scheme) catch refusal {
    if refusal is TooFewPeers(small) {
      model.check_input(records, scheme) catch TooFewPeers(expected) {
        expect speaks_of_peers("{small}", expected.peer_count)
      }
    }

    return
  }

  for (key, expected) in model.cutoffs(records, scheme) {
    expect speaks_of_peers("{found.cutoffs.listed[key]}", expected.peer_count)
  }
}

test "a later record's rule or refusal agrees with the model" (seed: u64) {
  var rng = random.new(seed)
  (records, scheme) = draw_case(edit rng)
  found = classify(records, scheme) catch _ { return }
  for round in 0..20 {
    drawn = draw_flawed_record(edit rng)
    later = if round < 10 { drawn } else { move_away(edit rng, drawn) }
    rule = model.rule_for_later(later, records, scheme) catch flaw {
      expect scheme.assign(later, found.cutoffs) fails flaw
      continue
    }

    expect scheme.assign(later, found.cutoffs).rule == rule
  }
}

fn not_taken_before(rule_index: Int, records: [Record], found: Classification) -> List<Record> {
  var remaining = List<Record>()
  for index, record in records {
    if (found.assignments[index].rule else rule_index) >= rule_index { remaining.push(record) }
  }

  remaining
}

test "a new group's cutoff is the one that it gets with a blank record in the batch" (seed: u64) {
  var rng = random.new(seed)
  (records, scheme) = draw_case(edit rng)
  found = classify(records, scheme) catch _ { return }
  var blank = move_away(edit rng, draw_record(edit rng))
  for measure in measures { blank.values[measure] = none }
  for rule_index, rule in scheme.rules {
    remaining = not_taken_before(rule_index, records, found)
    for index, condition in rule.conditions {
      :relative(selection, grouping) = condition.criterion else continue
      if grouping.min_size == 0 { continue }  // The test above covers groupings that don't borrow.
      key = CutoffKey { rule: rule_index, condition: index, group: grouping.group_of(blank) }
      rivals = if selection.only_remaining { remaining } else { records }
      padded = classify(rivals + [blank], one_rule([condition])) catch TooFewPeers(_) {
        expect found.cutoffs.get(key) is none
        continue
      }

      expect found.cutoffs.get(key)
        == padded.cutoffs.listed[CutoffKey { ..key, rule: 0, condition: 0 }]
    }
  }
}

// What someone would do with only the scheme and the report, calling none of the package's code.
fn passes_by_hand(
  record: Record,
  rule_index: Size,
  rule: Rule,
  cutoffs: Map<CutoffKey, Cutoff>,
) -> Bool {
  for index, condition in rule.conditions {
    threshold = match condition.criterion {
      :absolute(fixed) => fixed
      :relative(selection, grouping) => {
        for limit in selection.eligibility {
          if not is_in_by_hand(record.values[limit.measure], limit.threshold) { return false }
        }

        group = (grouping.within + grouping.by).map(name => record.labels[name])
        cutoffs[CutoffKey { rule: rule_index, condition: index, group }].threshold
      }
    }

    if not is_in_by_hand(record.values[condition.measure], threshold) { return false }
  }

  true
}

fn is_in_by_hand(found: Int?, threshold: Threshold) -> Bool {
  match (found, threshold) {
    (some(value), :at_least(floor)) => value >= floor
    (some(value), :at_most(ceiling)) => value <= ceiling
    else => false
  }
}

test "each cutoff is the one that the peers alone give, with nobody left out" (seed: u64) {
  var rng = random.new(seed)
  (records, scheme) = draw_case(edit rng)
  found = classify(records, scheme) catch _ { return }
  for key, cutoff in found.cutoffs.listed {
    condition = scheme.rules[key.rule].conditions[key.condition]
    :relative(selection, grouping) = condition.criterion else panic("it has a cutoff")
    rivals = if selection.only_remaining {
      not_taken_before(key.rule, records, found)
    } else {
      records
    }

    peers = rivals.filter(record => {
      selection.eligibility.all(
        limit => is_in_by_hand(record.values[limit.measure], limit.threshold)
      )
    })

    // The group may have no peers, so a record with no value stands in for it.
    member = records.first_where(record => grouping.group_of(record) == key.group)
      else panic("it's listed")
    plain = Selection { ..selection, eligibility: [], only_remaining: false }
    alone = classify(peers + [member.with_value(condition.measure, none)], one_rule([
      Condition { ..condition, criterion: :relative(plain, grouping) },
    ]))

    expect alone.cutoffs.listed[CutoffKey { ..key, rule: 0, condition: 0 }] == cutoff
  }
}

test "the reported cutoffs reproduce every assignment" (seed: u64) {
  var rng = random.new(seed)
  (records, scheme) = draw_case(edit rng)
  found = classify(records, scheme) catch _ { return }  // The model's test covers refusals.
  for index, record in records {
    met = List.filled_by(
      scheme.rules.size,
      at => passes_by_hand(record, at, scheme.rules[at], found.cutoffs.listed),
    )
    expect found.assignments[index].rule == met.find(true)
  }
}

fn without_step(condition: Condition) -> Condition {
  :relative(selection, grouping) = condition.criterion else return condition
  Condition { ..condition, criterion: :relative(Selection { ..selection, step: 1 }, grouping) }
}

test "steps change no category, and only loosen each number by less than a step" (seed: u64) {
  var rng = random.new(seed)
  (records, scheme) = draw_case(edit rng)
  rules = scheme.rules.map(rule => Rule { ..rule, conditions: rule.conditions.map(without_step) })
  plain = classify(records, Scheme { ..scheme, rules }) catch _ { return }
  found = classify(records, scheme)
  expect found.assignments == plain.assignments
  expect found.cutoffs.listed.keys() == plain.cutoffs.listed.keys()
  for key, cutoff in found.cutoffs.listed {
    exact = plain.cutoffs.listed[key]
    expect Cutoff { ..cutoff, threshold: exact.threshold } == exact
    expect is_in_by_hand(0, cutoff.threshold) == is_in_by_hand(0, exact.threshold)

    :relative(selection, _) =
      scheme.rules[key.rule].conditions[key.condition].criterion else panic("it has a cutoff")
    match (exact.threshold, cutoff.threshold) {
      (:at_least(from), :at_least(to)) => expect 0 <= from - to < selection.step
      (:at_most(from), :at_most(to)) => expect 0 <= to - from < selection.step
      else => expect (exact.threshold, cutoff.threshold) == (:nobody, :nobody)
    }
  }
}

test "a scheme and its result are read back from JSON as they were" (seed: u64) {
  var rng = random.new(seed)
  (records, scheme) = draw_case(edit rng)
  expect json.decode_strict<Scheme>(json.encode(scheme)) == scheme

  found = classify(records, scheme) catch _ { return }
  loaded = json.decode_strict<Classification>(json.encode(found))
  expect loaded == found
  expect loaded.cutoffs.listed.keys() == found.cutoffs.listed.keys()
  expect records.map(record => scheme.assign(record, loaded.cutoffs)) == found.assignments
}

test "records that are alike get the same category" (seed: u64) {
  var rng = random.new(seed)
  (drawn, scheme) = draw_case(edit rng)
  twin = draw_record(edit rng)
  records = [twin.with_label("name", "first")] + drawn + [twin.with_label("name", "last")]
  found = classify(records, scheme) catch _ { return }
  expect found.assignments.first() == found.assignments.last()
}

test "the order of the records doesn't matter" (seed: u64) {
  var rng = random.new(seed)
  (records, scheme) = draw_case(edit rng)
  found = classify(records, scheme) catch _ { return }
  var order = List.filled_by(records.size, index => index)
  rng.shuffle(edit order)
  shuffled = classify(order.map(index => records[index]), scheme)
  expect shuffled.assignments == order.map(index => found.assignments[index])
  expect shuffled.cutoffs == found.cutoffs
}
