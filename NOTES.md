# Notes

## Open questions about the spec
None.

## Rules that must always hold
1. Records with equal values in the same groups get the same category.
2. A tie across a boundary is all in or all out, as the rule declares.
3. Applying the reported cutoffs and the eligibility tests as plain thresholds, fresh or saved and
   loaded, reproduces every assignment.
4. A relative test takes just the places that its rank, percentile or share allows, and never
   passes over a peer to take one that's behind it.
5. A record gets the first rule that it meets, and no rank gets it past an absolute floor.
6. A group that has too few peers is compared with the narrowest wider group that has enough, and
   a group that has enough is compared with itself.
7. The order of the records changes nobody's category and no cutoff.
8. `Scheme.assign` never gives a category from cutoffs that other conditions made. A condition
   includes its eligibility tests, as written and in order, whether it ranks only the remaining,
   and its step.
9. A later record in a new group borrows just as a small classified group does.
10. A bottom share above 0% takes every peer whose value is zero, unless the group is too small to
    compare. Those places count as allowed under rule 4.
11. A record is a peer for a condition if its value is known, it passes all of that condition's
    eligibility tests, and, where the condition ranks only the remaining, no earlier rule took it.
12. A record that isn't a peer never passes that condition, and each cutoff is the one that the peers
    alone would give that group.
13. Declaring a step changes no classified record's category.
14. Rounding never makes a cutoff stricter, and moves it by less than one step.
15. Loading as README.md shows never ignores a name that it doesn't know, and accepts all that this
    or an earlier version saved.
16. Rounding never turns a number that isn't zero into zero.

## Other rules
- Percentiles aren't interpolated, so until it's rounded, a cutoff is a value that some peer has.
- A step is a whole number of 1 or more, and is 1 unless it's declared. A relative cutoff's floor is
  rounded down to a multiple of it, and its ceiling up, borrowed ones included. The number stays if
  that multiple is zero or isn't an Int, or would admit a peer that has no place.
- Any peer that was ranked stops the rounding: even one that misses a floor in the rule, one that an
  earlier rule took, and for a borrowed cutoff, one from another part of the wider group. No finer
  round number is tried, and nothing is refused.
- Loading rounds nothing, so a cutoff that an earlier version rounded to zero and saved is still zero.
- A grouping's last resort applies even to a group that has records but no peers.
- `classify` refuses a negative value in a share just when that record is a peer. So an earlier rule
  that takes the record only helps if the share ranks only the remaining. `Scheme.assign` applies the
  plain threshold to an eligible negative value, so it passes a bottom share's ceiling.
- A share stops as soon as it's reached. So the top 100% of sales leaves out the items that sold
  nothing, and a top share of a group that sold nothing takes nobody.
- A small group under `:compare_anyway` is compared, so a bottom share takes its zeros.
- Records are checked against every condition, even one that none of them reaches. The failure
  that's reported is that of the earliest condition.
- A condition reports its first flawed record, or if there's none, its first group that's too small.
  A record's measure is checked first, then the eligibility measures in their order, then its sign,
  and then its labels. It needs all of those measures and labels even if it isn't a peer.
- Labels are compared exactly, so "North" and "north" are different groups.
- Cutoffs are listed by rule, then by condition, then in the order that their groups first appear,
  counting records that aren't peers.
- `Scheme.assign` only reads what it needs to decide: a condition's value, then each eligibility test
  in order, and then the labels and the cutoff. It stops at the first unknown value or missed test.
  So a new group only gets `:no_cutoff` from a condition that its record reaches and is eligible for,
  though `classify` would refuse the batch for any condition.
- A condition's JSON leaves out an empty list of eligibility tests, `only_remaining` when it's
  false, and a step of 1. One that lacks them loads as declaring none of them.
