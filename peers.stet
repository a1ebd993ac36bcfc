// Decides who each record is compared with.
import ./record { Flaw, Record }
import ./definitions/records { is_first_missing, is_in }
import ./definitions/working { are_pooled, pool_of, values_in }

// Records are in the same group if they have the same label for each name in `within` and `by`.
// With no names at all, everyone is in one group.
pub data Grouping {
  // Widest first, as in ["country", "region"]. A small group widens by dropping the last of them.
  by: List<Text>,
  // The fewest peers that a comparison needs.
  min_size: Size = 0,
  // Names that are never dropped, such as a currency.
  within: List<Text> = [],
  if_still_too_small: LastResort = :refuse,
}

// What happens when even the widest group has fewer than `min_size` peers.
pub type LastResort = refuse | admit_nobody | compare_anyway

// A group's labels: those for `within`, and then those for `by`. A wider group's are a prefix.
pub type Group = List<Text>

// A record, as one condition sees it. It only has a value if it's a peer.
pub data Member { group: Group, value: Int? }

// Returns the record's own group, which is the one that its cutoffs are reported under.
pub fn Grouping.group_of(self, record: Record) -> Group fails Flaw {
  claim if succeeds { is_in(record, result, self) }
  claim if fails flaw {
    flaw is :no_label(name) and is_first_missing(name, record, self)
  }

  (@within + @by).map(name => record.label(name))
}

// The peers' values in each group.
pub type Pools = Map<Group, List<Int>>

// Pools the values for each member's group, and for every group that's wider.
pub fn pool_values(members: [Member]) -> Pools {
  claim are_pooled(result, members)

  var pools: Pools = Map()
  for at, member in members {
    invariant every group: Group { pool_of(pools, group) == values_in(members[..at], group) }

    value = member.value else continue
    spec before = pools
    for depth in 0..member.group.size + 1 {
      invariant every group: Group {
        pool_of(pools, group)
          == if group.size < depth and group.is_prefix_of(member.group) {
            pool_of(before, group) + [value]
          } else {
            pool_of(before, group)
          }
      }

      pools.get_or_insert(member.group[..depth], []).push(value)
    }
  }

  pools
}
