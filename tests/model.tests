// A slow model, which judges one record at a time against its peers and never makes a cutoff.
import peerrank { Condition, Fraction, Grouping, Record, Rounding, Scheme, Selection }

pub fn rule_for(record: Record, records: [Record], scheme: Scheme) -> Int? {
  scheme.rules.find_where(
    rule => rule.conditions.all(condition => passes(record, records, condition))
  )
}

pub fn has_negative_share(records: [Record], condition: Condition) -> Bool {
  condition.criterion is :relative(selection, _)
    and selection.quota is :share(_, _)
    and records.any(record => record.values[condition.measure] is some(value) and value < 0)
}

pub fn has_too_few_peers(records: [Record], condition: Condition) -> Bool {
  condition.criterion is :relative(_, grouping)
    and grouping.if_still_too_small is :refuse
    and records.any(
      record => peers_of(record, records, condition.measure, grouping).size < grouping.min_size
    )
}

fn peers_of(record: Record, records: [Record], measure: Str, grouping: Grouping) -> List<Int> {
  var names = grouping.within + grouping.by
  loop {
    values = records
      .filter(other => names.all(name => other.labels[name] == record.labels[name]))
      .filter_map(other => other.values[measure])
    if values.size >= grouping.min_size or names.size == grouping.within.size { return values }
    _ = names.pop()
  }
}

fn passes(record: Record, records: [Record], condition: Condition) -> Bool {
  value = record.values[condition.measure] else return false
  match condition.criterion {
    :absolute(:at_least(floor)) => value >= floor
    :absolute(:at_most(ceiling)) => value <= ceiling
    :absolute(:nobody) => false
    :relative(selection, grouping) => {
      peers = peers_of(record, records, condition.measure, grouping)
      (peers.size >= grouping.min_size or grouping.if_still_too_small is :compare_anyway)
        and is_selected(value, peers, selection)
    }
  }
}

// Lines the peers up, and asks about each position that this value could stand in.
fn is_selected(value: Int, peers: [Int], selection: Selection) -> Bool {
  line = if selection.end is :top { peers.sorted().reversed() } else { peers.sorted() }
  positions = List.filled_by(line.size, at => at).filter(at => line[at] == value)
  match selection.ties {
    :include => positions.any(at => is_inside(at, line, selection))
    :exclude => positions.all(at => is_inside(at, line, selection))
  }
}

fn is_inside(at: Int, line: [Int], selection: Selection) -> Bool {
  match selection.quota {
    :rank(places) => at < places
    :percentile(fraction, rounding) => is_in_fraction(at, line.map(_ => 1), fraction, rounding)
    :share(fraction, rounding) => is_in_fraction(at, line, fraction, rounding)
  }
}

// A weight has to start before the boundary. When rounding down, it also has to end by it.
fn is_in_fraction(at: Int, weights: [Int], fraction: Fraction, rounding: Rounding) -> Bool {
  boundary = scaled_sum(weights, fraction.part)
  scaled_sum(weights[..at], fraction.whole) < boundary
    and (rounding is :round_up or scaled_sum(weights[..at + 1], fraction.whole) <= boundary)
}

fn scaled_sum(weights: [Int], scale: Int) -> i128 { weights.sum(weight => i128(weight)) * scale }
