# Notes

## Rules that must always hold
1. Records with equal values in the same groups get the same category.
2. A tie across a boundary is all in or all out, as the rule declares.
3. Applying the reported cutoffs and the eligibility tests as plain thresholds, fresh or saved and
   loaded, reproduces every assignment.
4. A record gets the first rule that it meets, and no rank gets it past an absolute floor.
5. A record is a peer for a condition if its value is known, it passes all of that condition's
   eligibility tests, and, where the condition ranks only the remaining, no earlier rule took it.
   Only peers pass the condition, and they alone decide its cutoffs.
6. A relative test takes just the places that its rank, percentile or share allows, and never passes
   over a peer to take one that's behind it. A bottom share above 0% always allows a place for each
   peer whose value is zero, unless the group is too small to compare.
7. A group that has enough peers is compared with itself. One that has too few, or that first appears
   in a later record, is compared with the narrowest wider group that has enough.
8. The order of the records changes nobody's category and no cutoff.
9. A step changes no classified record's category. It never makes a cutoff stricter, moves it by less
   than one step, and never turns a number that isn't zero into zero.
10. `Scheme.assign` never gives a category from cutoffs that other conditions made. A condition
    includes its eligibility tests, as written and in order, whether it ranks only the remaining,
    and its step.
11. Loading as README.md shows never ignores a name that it doesn't know, and accepts all that this
    or an earlier version saved.

## Other rules
- A share stops as soon as it's reached. So the top 100% of sales leaves out the items that sold
  nothing, and a top share of a group that sold nothing takes nobody.
- `only_remaining` leaves out the records that any earlier rule took, whatever their category. Earlier
  conditions of the same rule leave nobody out.
- A grouping's last resort applies even to a group that has records but no peers. Under
  `:compare_anyway` the group counts as compared, so a bottom share takes its zeros.
- Any peer that was ranked can stop a cutoff from being rounded: even one that misses a floor in the
  rule, one that an earlier rule took, and for a borrowed cutoff, one from another part of the wider
  group. No finer round number is tried, and a step never rounds an eligibility test.
- Labels are compared exactly, so "North" and "north" are different groups.
- Cutoffs are listed by rule, then by condition, then in the order that their groups first appear,
  counting records that aren't peers.
- `classify` checks the records against every condition, even one that none of them reaches, and
  reports the earliest condition that fails. That condition names its first flawed record, or if
  there's none, its first group that's too small. A record's measure is checked first, then the
  eligibility measures in their order, then its sign, and then its labels.
- `Scheme.assign` only reads what it needs to decide: a condition's value, then each eligibility test
  in order, and then the labels and the cutoff. It stops at the first unknown value or missed test.
  So a new group only gets `:no_cutoff` from a condition that its record reaches and is eligible for.
- `Scheme.assign` never refuses a negative value, so an eligible one passes a bottom share's ceiling.
- A condition's JSON leaves out an empty list of eligibility tests, `only_remaining` when it's
  false, and a step of 1.
