// The things that are classified, and what can be wrong with one.

// Labels say which groups a record is in, and values are what the rules test. A value of none is
// unknown. Leaving a measure out altogether is a flaw, so that a misspelled name is noticed.
pub data Record { labels: Map<Text, Text> = Map(), values: Map<Text, Int?> = Map() }

// Why a record can't be classified.
// - `no_measure` and `no_label` hold a name that a rule uses and the record lacks.
// - `negative_share` holds a measure that a rule takes a share of, and that's below zero.
// - `no_cutoff` holds the group of a later record, when it's a new one and can't borrow.
// - `other_rules` says that the cutoffs were made by other conditions than the scheme's.
pub type Flaw =
  | no_measure(Text)
  | no_label(Text)
  | negative_share(Text)
  | no_cutoff(List<Text>)
  | other_rules

// A flaw in the record at this index of the caller's list.
pub data BadRecord { index: Size, flaw: Flaw }

pub fn Record.with_label(take self, name: Str, label: Str) -> Record {
  claim result.labels.get(name) == label and identical(result.values, old @values)
  claim every other: Text {
    other == name or result.labels.get(other) == (old @labels).get(other)
  }

  var record = take self
  record.labels[name] = label
  record
}

pub fn Record.with_value(take self, measure: Str, value: Int?) -> Record {
  claim result.values.has(measure) and result.values[measure] == value
  claim identical(result.labels, old @labels)
  claim every other: Text {
    other == measure or result.values.get(other) == (old @values).get(other)
  }

  var record = take self
  record.values[measure] = value
  record
}

internal fn Record.value(self, measure: Str) -> Int? fails Flaw {
  @values.get(measure) else fail :no_measure(measure)
}

internal fn Record.label(self, name: Str) -> Text fails Flaw {
  @labels.get(name) else fail :no_label(name)
}

// Fails at the first record that lacks the measure. An unknown value isn't lacking.
pub fn check_measure(records: [Record], measure: Text) fails BadRecord {
  claim succeeds == every record in records { record.values.has(measure) }
  claim if fails bad {
    bad.flaw == :no_measure(measure)
      and records.find_where(record => not record.values.has(measure)) == bad.index
  }

  for index, record in records {
    if not record.values.has(measure) { fail BadRecord { index, flaw: :no_measure(measure) } }
  }
}

Flaw is Shown {
  fn text(self) -> Text {
    match self {
      :no_measure(measure) => "it has no measure named {measure}"
      :no_label(name) => "it has no label named {name}"
      :negative_share(measure) => "its value for {measure} is negative, so it has no share"
      :no_cutoff(group) => "there's no cutoff for its group, {group}"
      :other_rules => "the cutoffs were made by other rules"
    }
  }
}

BadRecord is Shown {
  fn text(self) -> Text { "can't classify the record at index {@index}: {@flaw}" }
}

expect "{BadRecord { index: 3, flaw: :no_label("region") }}"
  == "can't classify the record at index 3: it has no label named region"

expect "{Flaw.no_measure("sales")}" == "it has no measure named sales"
expect "{Flaw.negative_share("sales")}" == "its value for sales is negative, so it has no share"
expect "{Flaw.no_cutoff(["UK", "West"])}" == `there's no cutoff for its group, ["UK", "West"]`
expect "{Flaw.other_rules}" == "the cutoffs were made by other rules"
