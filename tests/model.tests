// A slow model, which judges one record at a time against its peers. It never applies a cutoff, and
// works out what the report should say from who got in.
import peerrank {
  BadRecord, Condition, Cutoff, CutoffKey, Flaw, Fraction, Grouping, Record, Rounding, Rule, Scheme,
  Selection, Threshold, TooFewPeers,
}

// All the records, and those that the rules before some rule didn't take.
data Batch { records: List<Record>, remaining: List<Record> }

fn batch_before(rule_index: Int, records: [Record], scheme: Scheme) -> Batch {
  var batch = Batch { records, remaining: records }
  for rule in scheme.rules[..rule_index] {
    batch.remaining = batch.remaining.filter(record => not meets(record, batch, rule))
  }

  batch
}

fn meets(record: Record, batch: Batch, rule: Rule) -> Bool {
  rule.conditions.all(condition => passes(record, batch, condition))
}

pub fn rule_for(record: Record, records: [Record], scheme: Scheme) -> Int? {
  for index, rule in scheme.rules {
    if meets(record, batch_before(index, records, scheme), rule) { return index }
  }

  none
}

// The same for a record that isn't one of `records`, and so isn't anyone's peer.
pub fn rule_for_later(later: Record, records: [Record], scheme: Scheme) -> Int? fails Flaw {
  for index, rule in scheme.rules {
    batch = batch_before(index, records, scheme)
    if rule.conditions.all(condition => passes_later(later, batch, condition)) { return index }
  }

  none
}

// A later record passes a relative test by doing at least as well as some peer that got in, once
// that peer's value is rounded.
fn passes_later(later: Record, batch: Batch, condition: Condition) -> Bool fails Flaw {
  if not later.values.has(condition.measure) { fail :no_measure(condition.measure) }
  :relative(selection, grouping) = condition.criterion else return passes(later, batch, condition)
  value = later.values[condition.measure] else return false
  for limit in selection.eligibility {
    if not later.values.has(limit.measure) { fail :no_measure(limit.measure) }
    if not is_within(later.values[limit.measure], limit.threshold) { return false }
  }

  names = grouping.within + grouping.by
  if names.first_where(name => not later.labels.has(name)) is some(name) { fail :no_label(name) }
  if not has_cutoff(later, batch, condition) { fail :no_cutoff(labels_of(later, names)) }

  peers = peers_of(later, batch, condition, grouping)
  can_compare(peers, grouping) and peers.values.any(peer => {
    bar = round_number(peer, peers.values, selection)
    is_as_good = if selection.end is :top { value >= bar } else { value <= bar }
    is_as_good and is_selected(peer, peers.values, selection)
  })
}

// A new group has a cutoff if groups borrow, and a batch with one more record in it, whose value is
// unknown, wouldn't be refused.
fn has_cutoff(later: Record, batch: Batch, condition: Condition) -> Bool {
  :relative(_, grouping) = condition.criterion else return false
  names = grouping.within + grouping.by
  if batch.records.any(record => labels_of(record, names) == labels_of(later, names)) {
    return true
  }

  blank = later.with_value(condition.measure, none)
  padded = Batch { records: batch.records + [blank], remaining: batch.remaining + [blank] }
  check_condition(padded, condition) catch _ { return false }
  grouping.min_size >= 1
}

// Lists the cutoffs by rule, then by condition, then in the order that their groups first appear.
pub fn cutoffs(records: [Record], scheme: Scheme) -> List<(CutoffKey, Cutoff)> {
  var listed = List<(CutoffKey, Cutoff)>()
  for rule_index, rule in scheme.rules {
    batch = batch_before(rule_index, records, scheme)
    for index, condition in rule.conditions {
      :relative(selection, grouping) = condition.criterion else continue
      for record in records {
        group = labels_of(record, grouping.within + grouping.by)
        key = CutoffKey { rule: rule_index, condition: index, group }
        cutoff = cutoff_for(record, batch, condition, selection, grouping)
        listed.push_unique((key, cutoff))
      }
    }
  }

  listed
}

fn cutoff_for(
  record: Record,
  batch: Batch,
  condition: Condition,
  selection: Selection,
  grouping: Grouping,
) -> Cutoff {
  peers = peers_of(record, batch, condition, grouping)
  line: List<Int> = if can_compare(peers, grouping) { line_up(peers.values, selection) } else { [] }
  threshold: Threshold = match line.filter(value => is_selected(value, line, selection)).last() {
    none => :nobody
    some(last) => {
      number = round_number(last, line, selection)
      if selection.end is :top { :at_least(number) } else { :at_most(number) }
    }
  }

  Cutoff {
    threshold,
    compared_with: peers.group,
    is_too_small: peers.values.size < grouping.min_size,
    peer_count: peers.values.size,
    places: List.filled_by(line.size, at => at).count(at => is_inside(at, line, selection)),
  }
}

// Counts away from first place until it reaches a multiple of the step. It gives up if it meets
// another peer or zero, or runs out of numbers.
fn round_number(value: Int, peers: [Int], selection: Selection) -> Int {
  var number = value
  while number % selection.step != 0 {
    number = number.checked_add(if selection.end is :top { -1 } else { 1 }) else return value
    if peers.has(number) or number == 0 { return value }
  }

  number
}

// Fails as `classify` should, if it should.
pub fn check_input(records: [Record], scheme: Scheme) fails BadRecord | TooFewPeers {
  for rule_index, rule in scheme.rules {
    batch = batch_before(rule_index, records, scheme)
    for condition in rule.conditions { check_condition(batch, condition) }
  }
}

fn check_condition(batch: Batch, condition: Condition) fails BadRecord | TooFewPeers {
  for index, record in batch.records {
    if flaw_in(record, batch, condition) is some(flaw) { fail BadRecord { index, flaw } }
  }

  :relative(_, grouping) = condition.criterion else return
  if grouping.if_still_too_small is not :refuse { return }
  for record in batch.records {
    peer_count = peers_of(record, batch, condition, grouping).values.size
    if peer_count < grouping.min_size {
      group = labels_of(record, grouping.within + grouping.by)
      fail TooFewPeers {
        measure: condition.measure,
        group,
        peer_count,
        min_size: grouping.min_size,
      }
    }
  }
}

fn flaw_in(record: Record, batch: Batch, condition: Condition) -> Flaw? {
  if not record.values.has(condition.measure) { return :no_measure(condition.measure) }
  :relative(selection, grouping) = condition.criterion else return none
  for limit in selection.eligibility {
    if not record.values.has(limit.measure) { return :no_measure(limit.measure) }
  }

  is_negative = record.values[condition.measure] is some(value) and value < 0
  if is_negative and selection.quota is :share(_, _) and is_peer(record, batch, condition) {
    return :negative_share(condition.measure)
  }

  names = grouping.within + grouping.by
  :no_label(try names.first_where(name => not record.labels.has(name)))
}

fn labels_of(record: Record, names: [Text]) -> List<Text> { names.map(name => record.labels[name]) }

data Peers { group: List<Text>, values: List<Int> }

fn can_compare(peers: Peers, grouping: Grouping) -> Bool {
  peers.values.size >= grouping.min_size or grouping.if_still_too_small is :compare_anyway
}

fn peers_of(record: Record, batch: Batch, condition: Condition, grouping: Grouping) -> Peers {
  var names = grouping.within + grouping.by
  loop {
    values = batch.records
      .filter(other => names.all(name => other.labels[name] == record.labels[name]))
      .filter(other => is_peer(other, batch, condition))
      .filter_map(other => other.values[condition.measure])
    if values.size >= grouping.min_size or names.size == grouping.within.size {
      return Peers { group: labels_of(record, names), values }
    }

    _ = names.pop()
  }
}

fn passes(record: Record, batch: Batch, condition: Condition) -> Bool {
  value = record.values[condition.measure] else return false
  match condition.criterion {
    :absolute(threshold) => is_within(value, threshold)
    :relative(selection, grouping) => {
      if not is_peer(record, batch, condition) { return false }
      peers = peers_of(record, batch, condition, grouping)
      can_compare(peers, grouping) and is_selected(value, peers.values, selection)
    }
  }
}

fn is_peer(record: Record, batch: Batch, condition: Condition) -> Bool {
  :relative(selection, _) = condition.criterion else return false
  record.values[condition.measure] is not none
    and (not selection.only_remaining or batch.remaining.has(record))
    and selection.eligibility.all(limit => is_within(record.values[limit.measure], limit.threshold))
}

fn is_within(found: Int?, threshold: Threshold) -> Bool {
  value = found else return false
  match threshold {
    :at_least(floor) => value >= floor
    :at_most(ceiling) => value <= ceiling
    :nobody => false
  }
}

fn line_up(peers: [Int], selection: Selection) -> List<Int> {
  if selection.end is :top { peers.sorted().reversed() } else { peers.sorted() }
}

// Lines the peers up, and asks about each position that this value could stand in.
fn is_selected(value: Int, peers: [Int], selection: Selection) -> Bool {
  line = line_up(peers, selection)
  positions = List.filled_by(line.size, at => at).filter(at => line[at] == value)
  match selection.ties {
    :include => positions.any(at => is_inside(at, line, selection))
    :exclude => positions.all(at => is_inside(at, line, selection))
  }
}

fn is_inside(at: Int, line: [Int], selection: Selection) -> Bool {
  match selection.quota {
    :rank(places) => at < places
    :percentile(fraction, rounding) => is_in_fraction(at, line.map(_ => 1), fraction, rounding)
    :share(fraction, _) if selection.end is :bottom and fraction.part > 0 and line[at] == 0 => true
    :share(fraction, rounding) => is_in_fraction(at, line, fraction, rounding)
  }
}

// A weight has to start before the boundary. When rounding down, it also has to end by it.
fn is_in_fraction(at: Int, weights: [Int], fraction: Fraction, rounding: Rounding) -> Bool {
  boundary = scaled_sum(weights, fraction.part)
  scaled_sum(weights[..at], fraction.whole) < boundary
    and (rounding is :round_up or scaled_sum(weights[..at + 1], fraction.whole) <= boundary)
}

fn scaled_sum(weights: [Int], scale: Int) -> i128 { weights.sum(weight => i128(weight)) * scale }
