// Puts records into groups, and says what happens to a group that's too small.
import ./record { Flaw, Record }
import ./definitions/records { is_first_missing, is_in }

// Records are in the same group if they have the same label for each name in `within` and `by`.
// With no names at all, everyone is in one group.
pub data Grouping {
  // Widest first, as in ["country", "region"]. A small group widens by dropping the last of them.
  by: List<Text>,
  // The fewest peers that a comparison needs.
  min_size: Size = 0,
  // Names that are never dropped, such as a currency.
  within: List<Text> = [],
  if_still_too_small: LastResort = :refuse,
}

// What happens when even the widest group has fewer than `min_size` peers.
pub type LastResort = refuse | admit_nobody | compare_anyway

// A group's labels: those for `within`, and then those for `by`. A wider group's are a prefix.
pub type Group = List<Text>

// Returns the record's own group, which is the one that its cutoffs are reported under.
pub fn Grouping.group_of(self, record: Record) -> Group fails Flaw {
  claim if succeeds { is_in(record, result, self) }
  claim if fails flaw {
    flaw is :no_label(name) and is_first_missing(name, record, self)
  }

  (@within + @by).map(name => record.label(name))
}
