// Shows that the members and the listed cutoffs agree with what standing.stet says of the peers,
// and that widening a group step by step ends too small just when its widest group is too small.
part of report

// Marks that are out of date only reach a condition that ignores them.
proof fn marks_give_the_peers(
  taken: [Bool],
  condition: Condition,
  records: [Record],
  rules: [Rule],
  rule_index: Int,
) {
  require taken.size == records.size
  require not condition.ranks_remaining() or are_marked(taken, records, rules, rule_index)
  claim every at, record in records {
    is_peer(record, condition, taken[at])
      == is_peer(record, condition, is_taken(record, records, rules, rule_index))
  }
}

proof fn members_stand_for_peers(
  members: [Member],
  condition: Condition,
  records: [Record],
  rules: [Rule],
  rule_index: Int,
) {
  require condition.criterion is :relative(_, grouping) and are_grouped(members, records, grouping)
  require every at, record in records {
    is_role_of(members[at].role, record, condition, is_taken(record, records, rules, rule_index))
  }

  spec peers = peers_of(condition, records, rules, rule_index)
  claim condition.criterion is :relative(_, grouping)
    and stand_for(members, peers, condition.measure, grouping)

  if condition.criterion is :relative(_, grouping) {
    prove every group: Group {
      values_in(members, group) == values_under(group, peers, condition.measure, grouping)
    } by {
      same_values(
        group,
        members,
        records,
        record => is_peer(record, condition, is_taken(record, records, rules, rule_index)),
        condition.measure,
        grouping,
      )
    }
  }
}

proof fn same_values(
  group: [Text],
  members: [Member],
  records: [Record],
  counts: fn(Record) -> Bool,
  measure: Text,
  grouping: Grouping,
) {
  require are_grouped(members, records, grouping)
  require every at, record in records {
    value_of(members[at].role) == if counts(record) { known_value(record, measure) } else { none }
  }

  claim values_in(members, group) == values_under(group, records.filter(counts), measure, grouping)

  if records.size > 0 {
    last = records.size - 1
    same_values(group, members[..last], records[..last], counts, measure, grouping)
    prove group.is_prefix_of(members[last].group) == is_under(records[last], group, grouping)
  }
}

proof fn own_cutoffs_are_ready(
  own: Map<Group, Cutoff>,
  members: [Member],
  records: [Record],
  scheme: Scheme,
  rule_index: Size,
  index: Size,
) {
  require rule_index < scheme.rules.size, index < scheme.rules[rule_index].conditions.size

  spec condition = scheme.rules[rule_index].conditions[index]
  spec peers = peers_of(condition, records, scheme.rules, rule_index)

  require were_ranked(own, members, records, peers, condition)

  claim are_ready_to_list(own, records, scheme, rule_index, index)
}

// The members were read from these records and peers, and the cutoffs are those of their groups.
spec fn were_ranked(
  own: Map<Group, Cutoff>,
  members: [Member],
  records: [Record],
  peers: [Record],
  condition: Condition,
) -> Bool {
  condition.criterion is :relative(selection, grouping)
    and are_grouped(members, records, grouping)
    and stand_for(members, peers, condition.measure, grouping)
    and are_own_cutoffs(own, members, selection, grouping)
}

proof fn members_cutoff_is_of_peers(
  cutoff: Cutoff,
  group: Group,
  members: [Member],
  peers: [Record],
  condition: Condition,
) {
  require condition.criterion is :relative(selection, grouping)
    and stand_for(members, peers, condition.measure, grouping)
    and is_cutoff_of_members(cutoff, group, members, selection, grouping)
  claim is_cutoff_of_peers(cutoff, group, peers, condition)
}

// A group has only one right cutoff, so the listed ones take just the records that `is_taken` says.
pub proof fn cutoffs_take_as_peers_do(
  at: Size,
  records: [Record],
  scheme: Scheme,
  rule_index: Size,
  cutoffs: Cutoffs,
) {
  require at < records.size, rule_index < scheme.rules.size
  require is_valid_before(records, scheme.rules, rule_index + 1)
  require are_listed_before(cutoffs.listed, records, scheme, rule_index + 1)

  spec record = records[at]
  spec rule = scheme.rules[rule_index]
  claim can_decide(record, rule, rule_index, cutoffs)
  claim is_taken(record, records, scheme.rules, rule_index + 1)
    == (is_taken(record, records, scheme.rules, rule_index)
      or meets(record, rule, rule_index, cutoffs))

  prove every index, condition in rule.conditions {
    can_test(record, condition, rule_index, index, cutoffs)
      and passes(record, condition, rule_index, index, cutoffs)
        == qualifies(record, condition, peers_of(condition, records, scheme.rules, rule_index))
  } by {
    passes_as_peers_say(at, records, scheme, rule_index, index, cutoffs)
  }
}

proof fn passes_as_peers_say(
  at: Size,
  records: [Record],
  scheme: Scheme,
  rule_index: Size,
  index: Size,
  cutoffs: Cutoffs,
) {
  require at < records.size,
    rule_index < scheme.rules.size,
    index < scheme.rules[rule_index].conditions.size

  spec record = records[at]
  spec condition = scheme.rules[rule_index].conditions[index]
  spec peers = peers_of(condition, records, scheme.rules, rule_index)

  require applies(condition, records, scheme.rules, rule_index)
  require covers_condition(cutoffs.listed, records, rule_index, index, condition)
  require every key, cutoff in cutoffs.listed { belongs_in_listing(key, cutoff, records, scheme) }

  claim can_test(record, condition, rule_index, index, cutoffs)
  claim passes(record, condition, rule_index, index, cutoffs) == qualifies(record, condition, peers)

  if condition.criterion is :relative(_, grouping) {
    prove every key, listed in cutoffs.listed {
      if key.rule == rule_index and key.condition == index and is_in(record, key.group, grouping) {
        can_test(record, condition, rule_index, index, cutoffs)
          and passes(record, condition, rule_index, index, cutoffs)
            == qualifies(record, condition, peers)
      }
    } by {
      readable_peers_can_rank(condition, records, scheme.rules, rule_index)
      prove cutoffs.get(key) == listed and is_cutoff_of_peers(listed, key.group, peers, condition)
      prove every group: Group {
        if is_in(record, group, grouping) { group == key.group }
      }

      prove every cutoff: Cutoff {
        if is_cutoff_of_peers(cutoff, key.group, peers, condition) { cutoff == listed }
      } by {
        right_cutoffs_agree(cutoff, listed, key.group, peers, peers, condition)
      }
    }
  }
}

// A group is refused just when its records lack peers, so the first such group has the first such
// record.
proof fn refused_when_peers_lack(
  own: Map<Group, Cutoff>,
  members: [Member],
  records: [Record],
  peers: [Record],
  condition: Condition,
) {
  require were_ranked(own, members, records, peers, condition)
  claim condition.criterion is :relative(_, grouping)
    and have_enough_peers(records, peers, condition)
      == every _, cutoff in own { not has_to_be_refused(cutoff, grouping) }
  claim condition.criterion is :relative(_, grouping) and every small: TooFewPeers {
    if is_first_refused(small, own, condition.measure, grouping) {
      is_first_too_small(small, records, peers, condition)
    }
  }

  too_small_when_widest_is(own, members, records, peers, condition)
}

proof fn too_small_when_widest_is(
  own: Map<Group, Cutoff>,
  members: [Member],
  records: [Record],
  peers: [Record],
  condition: Condition,
) {
  require were_ranked(own, members, records, peers, condition)
  claim every at, record in records {
    agrees_with_widest(own[members[at].group], record, peers, condition)
  }

  if condition.criterion is :relative(_, grouping) {
    prove every at, record in records {
      agrees_with_widest(own[members[at].group], record, peers, condition)
    } by {
      widest_is_under(record, members[at].group, peers, condition.measure, grouping)
      wider_is_no_smaller(
        members,
        members[at].group[..grouping.within.size],
        own[members[at].group].compared_with,
      )
    }
  }
}

// The cutoff is too small just when the record's widest group is, and then it counts that group.
spec fn agrees_with_widest(
  cutoff: Cutoff,
  record: Record,
  peers: [Record],
  condition: Condition,
) -> Bool {
  :relative(_, grouping) = condition.criterion else return false
  widest = widest_count(record, peers, condition.measure, grouping)
  cutoff.is_too_small == (widest < grouping.min_size)
    and if cutoff.is_too_small { cutoff.peer_count == widest }
}

proof fn wider_is_no_smaller(members: [Member], wide: [Text], narrow: [Text]) {
  require wide.is_prefix_of(narrow)
  claim values_in(members, narrow).size <= values_in(members, wide).size

  if members.size > 0 {
    wider_is_no_smaller(members[..members.size - 1], wide, narrow)
  }
}

// Whichever group is looked up, `get` gives what's right for it.
pub proof fn get_answers_lookup(
  cutoffs: Cutoffs,
  key: CutoffKey,
  records: [Record],
  scheme: Scheme,
) {
  require come_from(cutoffs, scheme), can_lend(cutoffs, records, scheme)
  require every listed, cutoff in cutoffs.listed {
    belongs_in_listing(listed, cutoff, records, scheme)
  }

  require every index, rule in scheme.rules {
    covers(cutoffs.listed, records, index, rule.conditions)
  }

  claim answers_lookup(key, cutoffs.get(key), records, scheme)

  if not cutoffs.listed.has(key)
      and condition_of(key, scheme) is some(condition)
      and condition.criterion is :relative(selection, grouping) {
    peers = peers_of(condition, records, scheme.rules, key.rule)
    origin = cutoffs.origins[key.rule][key.condition]
    prove origin.condition == condition and are_wider_of_peers(origin.wider, condition, peers)
    prove covers(cutoffs.listed, records, key.rule, scheme.rules[key.rule].conditions)
    prove not is_classified(key, records, scheme)
    if key.group.size == grouping.within.size + grouping.by.size {
      new_group_has_no_values(key.group, condition, grouping, records, scheme.rules, key.rule)
      prove every members: List<Member> {
        if stand_for(members, peers, condition.measure, grouping)
            and are_wider(origin.wider, members, selection, grouping) {
          answers_lookup(key, cutoffs.get(key), records, scheme)
        }
      } by {
        widest = key.group[..grouping.within.size]
        prove is_borrowed(cutoffs.get(key), key.group, members, selection, grouping)
        if cutoffs.get(key) is some(cutoff) {
          wider_is_no_smaller(members, widest, cutoff.compared_with)
          members_cutoff_is_of_peers(cutoff, key.group, members, peers, condition)
        }
      }
    }
  }
}

proof fn new_group_has_no_values(
  group: [Text],
  condition: Condition,
  grouping: Grouping,
  records: [Record],
  rules: [Rule],
  rule_index: Int,
) {
  require group.size == grouping.within.size + grouping.by.size
  require every record in records { not is_in(record, group, grouping) }

  spec peers = peers_of(condition, records, rules, rule_index)
  claim values_under(group, peers, condition.measure, grouping).size == 0

  prove every record in records { not is_under(record, group, grouping) }
  prove every peer in peers { not is_under(peer, group, grouping) }
}
