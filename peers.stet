// Decides who is a peer for a relative condition, and gathers the peers' values.
//
// A record is a peer if its value is known, it passes all of the condition's eligibility tests,
// and, where the condition ranks only the remaining, no earlier rule took it.
import ./cutoff { Selection }
import ./eligibility { test_every_limit }
import ./grouping { Group, Grouping }
import ./quota { Quota }
import ./record { BadRecord, Flaw, Record }
import ./scheme { Condition }
import ./definitions/records { is_in }
import ./definitions/validity { is_first_flaw, is_readable }
import ./definitions/working { are_grouped, are_pooled, is_role_of, pool_of, values_in }

// A peer is ranked by its value. A bystander isn't, but its group still gets a cutoff.
pub type Role = peer(Int) | bystander

// A record, as one relative condition sees it.
pub data Member { group: Group, role: Role }

fn role_of(value: Int?, is_eligible: Bool, was_taken: Bool, selection: Selection) -> Role {
  is_left_out = not is_eligible or (selection.only_remaining and was_taken)
  if value is some(known) and not is_left_out { :peer(known) } else { :bystander }
}

// With negative parts, a running total can cross the same share more than once.
fn spoils_share(role: Role, quota: Quota) -> Bool {
  quota is :share(_, _) and role is :peer(value) and value < 0
}

// The order of these lines decides which of a record's flaws is reported.
fn read_member(
  record: Record,
  was_taken: Bool,
  measure: Text,
  selection: Selection,
  grouping: Grouping,
) -> Member fails Flaw {
  spec condition = Condition { measure, criterion: :relative(selection, grouping) }
  claim succeeds == is_readable(record, condition, was_taken)
  claim if fails flaw { is_first_flaw(flaw, record, condition, was_taken) }
  claim if succeeds {
    is_in(record, result.group, grouping) and is_role_of(result.role, record, condition, was_taken)
  }

  value = record.value(measure)
  is_eligible = test_every_limit(record, selection.eligibility)
  role = role_of(value, is_eligible, was_taken, selection)
  if spoils_share(role, selection.quota) { fail :negative_share(measure) }
  Member { group: grouping.group_of(record), role }
}

// Returns a member for each record. `taken` says which of them an earlier rule took.
pub fn read_members(
  records: [Record],
  taken: [Bool],
  measure: Text,
  selection: Selection,
  grouping: Grouping,
) -> List<Member> fails BadRecord {
  require taken.size == records.size

  spec condition = Condition { measure, criterion: :relative(selection, grouping) }
  claim if succeeds {
    are_grouped(result, records, grouping)
      and every at, record in records { is_role_of(result[at].role, record, condition, taken[at]) }
  }

  claim succeeds == every at, record in records { is_readable(record, condition, taken[at]) }
  claim if fails bad {
    bad.index < records.size
      and is_first_flaw(bad.flaw, records[bad.index], condition, taken[bad.index])
      and every at in 0..bad.index { is_readable(records[at], condition, taken[at]) }
  }

  List.filled_by(records.size, index => {
    read_member(records[index], taken[index], measure, selection, grouping) catch flaw {
      fail BadRecord { index, flaw }
    }
  })
}

// The peers' values in each group.
pub type Pools = Map<Group, List<Int>>

// Pools the peers' values for each member's group, and for every group that's wider.
pub fn pool_values(members: [Member]) -> Pools {
  claim are_pooled(result, members)

  var pools: Pools = Map()
  for at, member in members {
    invariant every group: Group { pool_of(pools, group) == values_in(members[..at], group) }

    :peer(value) = member.role else continue
    spec before = pools
    for depth in 0..member.group.size + 1 {
      invariant every group: Group {
        pool_of(pools, group)
          == if group.size < depth and group.is_prefix_of(member.group) {
            pool_of(before, group) + [value]
          } else {
            pool_of(before, group)
          }
      }

      pools.get_or_insert(member.group[..depth], []).push(value)
    }
  }

  pools
}
