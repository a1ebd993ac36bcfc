# peerrank
A Stet package that assigns categories by ordered rules. A rule can mix absolute floors with ranks,
percentiles and cumulative shares within peer groups, as in "the top tenth of the region, with sales
of at least 500". You get each record's category, and the concrete cutoff that each relative test
turned into for each group.

Add it to your project with `stet add PATH_TO_THIS_FOLDER local/peerrank`, and then:

```stet
import local/peerrank { Grouping, Record, Rule, Scheme, at_least, classify, percent, top }

fn store(region: Str, sales: Int) -> Record {
  Record {}.with_label("region", region).with_value("sales", sales)
}

fn main() {
  stores = [store("North", 900), store("North", 900), store("North", 400), store("Isles", 520)]

  // A region with fewer than three stores is compared with all the stores.
  region = Grouping { by: ["region"], min_size: 3 }
  top_tenth = top("sales", :percentile(percent(10), :round_up), region, ties: :include)
  star = Rule { category: "star", conditions: [top_tenth, at_least("sales", 500)] }

  found = classify(stores, Scheme { rules: [star], otherwise: "regular" })
  Console.print(found.assignments.map(assignment => assignment.category).join(" "))
  for key, cutoff in found.cutoffs.listed {
    Console.print("{key.group[0]}: {cutoff}")
  }
}
```
```text
star star regular regular
North: at least 900, for 1 place among 3 peers in ["North"]
Isles: at least 900, for 1 place among 4 peers in all
```

demo/main.stet is a fuller example, which `stet build demo/main.stet -o tmp/demo` builds.

## Records
A `Record` has text labels, which put it in groups, and named values, which the rules test. Values
are Ints, so ties and sums are exact. Pass money in cents, or a Decimal's `units`. A value of `none`
is unknown: it passes no condition on that measure, and doesn't count as a peer.

## Rules
A record gets the category of the first rule whose conditions it all passes, or else `otherwise`.
For "either of these", write two rules with one category. A condition is `at_least(measure, n)`,
`at_most(measure, n)`, `top(measure, quota, grouping, ties)` or the same with `bottom`.

| Quota | Takes | With `top` |
|-|-|-|
| `:rank(3)` | A number of records | The top three |
| `:percentile(percent(10), rounding)` | A fraction of the records | The top tenth, or the 90th percentile and up |
| `:share(percent(80), rounding)` | Records until they add up to a fraction of the total | The items that make up 80% of sales |

`rounding` says whether the record that straddles the boundary gets a place (`:round_up`) or not
(`:round_down`). For a third, write `Fraction { part: 1, whole: 3 }`.

A `bottom` share above 0% takes every peer whose value is zero, whatever the rounding and the ties.
So it takes all of a group that sold nothing.

**Ties** are settled once the places are counted. If only some of the records with one value have a
place, `:include` takes them all and `:exclude` takes none. So the top two of 10, 8, 8 and 5 are
either three records or one. A tie that fits is always in.

So rounding comes before ties. Of sales of 50 and 50:

| `top` share | Places | With `:include` | With `:exclude` |
|-|-|-|-|
| 40%, `:round_down` | 0 | Neither | Neither |
| 40%, `:round_up` | 1 | Both | Neither |
| 60%, `:round_down` | 1 | Both | Neither |
| 60%, `:round_up` | 2 | Both | Both |

## Peers
Every record with a known value is a peer, even one that an earlier rule took or that misses a floor
in the rule. `top` and `bottom` can narrow that in either or both of two ways, for that condition
alone.

**`eligibility`** is a list of `Limit.at_least(measure, n)` and `Limit.at_most(measure, n)`, on any
measures. A peer has to pass them all, and an unknown value passes none. Here the new starter doesn't
fill the one place:

```stet
import local/peerrank { Grouping, Limit, Record, Rule, Scheme, bottom, classify, percent }

fn rep(sales: Int, months: Int) -> Record {
  Record {}.with_label("region", "North").with_value("sales", sales).with_value("months", months)
}

fn main() {
  reps = [rep(900, 12), rep(700, 12), rep(500, 12), rep(300, 12), rep(40, 2)]
  bottom_tenth = bottom(
    "sales",
    :percentile(percent(10), :round_up),
    Grouping { by: ["region"] },
    ties: :include,
    eligibility: [Limit.at_least("months", 12)],
  )

  coach = Rule { category: "coach", conditions: [bottom_tenth] }
  found = classify(reps, Scheme { rules: [coach], otherwise: "keep" })
  Console.print(found.assignments.map(assignment => assignment.category).join(" "))
  for _, cutoff in found.cutoffs.listed { Console.print("{cutoff}") }
}
```
```text
keep keep keep coach keep
at most 300, for 1 place among 4 peers in ["North"]
```

To keep net returns out of a share, use its own measure, as in `Limit.at_least("sales", 0)`.

**`only_remaining: true`** leaves out the records that an earlier rule took, whatever their category.
Earlier conditions of the same rule leave nobody out. Here a tie makes the top three four, and the
next three start after it:

```stet
import local/peerrank { Grouping, Record, Rule, Scheme, classify, top }

fn main() {
  reps = [900, 850, 800, 800, 700, 600, 500, 100].map(n => Record {}.with_value("sales", n))
  everyone = Grouping { by: [] }
  top_three = top("sales", :rank(3), everyone, ties: :include)
  next_three = top("sales", :rank(3), everyone, ties: :include, only_remaining: true)
  gold = Rule { category: "gold", conditions: [top_three] }
  silver = Rule { category: "silver", conditions: [next_three] }

  found = classify(reps, Scheme { rules: [gold, silver], otherwise: "keep" })
  Console.print(found.assignments.map(assignment => assignment.category).join(" "))
}
```
```text
gold gold gold gold silver silver silver keep
```

A record that isn't a peer doesn't pass the condition, however good its value, and goes on to the
later rules. It takes no place, is part of no tie, and adds nothing to a share's total or to any
group's size. Its group's cutoff is still listed.

## Small groups
`Grouping { by: ["country", "region"], min_size: 5 }` compares a record with its region. If that has
fewer than five peers, it borrows the whole country, and then everyone. A borrower competes
with all the wider group's peers, so "top three" becomes the country's top three. Its larger neighbors
keep their own cutoffs. Without a `min_size`, no group borrows.

- `within: ["currency"]` names labels that are never dropped.
- `if_still_too_small` covers a group whose widest comparison is too small as well. It's `:refuse`
  (the default), `:admit_nobody` or `:compare_anyway`.

## Round numbers
`top` and `bottom` take a **`step`**, a whole number of 1 or more in the measure's units. Each of that
condition's cutoffs, borrowed ones included, is rounded to a multiple of it: a floor down and a ceiling
up, so a floor of -130 becomes -200 with a step of 100. The round number is what's listed, looked up
and saved, and later records are judged by it. No classified record's category changes.

```stet
import local/peerrank { Grouping, Record, Rule, Scheme, classify, top }

fn rep(region: Str, sales: Int) -> Record {
  Record {}.with_label("region", region).with_value("sales", sales)
}

fn main() {
  north = [52_940, 48_317, 41_200].map(sales => rep("North", sales))
  south = [52_940, 48_317, 48_100].map(sales => rep("South", sales))
  top_two = top("sales", :rank(2), Grouping { by: ["region"] }, ties: :include, step: 1000)
  scheme = Scheme { rules: [Rule { category: "gold", conditions: [top_two] }], otherwise: "keep" }

  found = classify(north + south, scheme)
  Console.print(found.assignments.map(assignment => assignment.category).join(" "))
  for key, cutoff in found.cutoffs.listed { Console.print("{key.group[0]}: {cutoff.threshold}") }
  Console.print(scheme.assign(rep("North", 48_000), found.cutoffs).category)
}
```
```text
gold gold keep gold gold keep
North: at least 48000
South: at least 48317
gold
```

**A cutoff stays exact if the round number would admit a peer that has no place,** as South's does.
"At least 48,000" would promise gold to the rep on 48,100. Any peer in the group that was ranked
counts, so the larger the step and the group, the fewer cutoffs are rounded.

**A number is never rounded to zero,** so with a step of 1,000, "at least 420" and "at most -130" stay
exact. Cutoffs that an earlier version saved keep their numbers, so classify again to be rid of such a
zero. A number also stays if its multiple isn't an Int. Ordinary floors, ceilings and eligibility tests
are never rounded.

### Before you publish
An exact cutoff is some peer's own value. **A cutoff stayed exact if its number isn't a multiple of its
step, or is zero.** With no step, they all did. Any other number is round, and is only a peer's value
if that value happens to be a multiple.

**Check a new group's cutoff when you look it up.** It isn't listed, and can be exact when every listed
one is round. Here East borrows from everyone, where 1,210 stops 1,270 from being rounded:

```stet
import local/peerrank { Cutoff, CutoffKey, Grouping, Record, Rule, Scheme, classify, top }

const step = 100

fn stayed_exact(cutoff: Cutoff) -> Bool {
  match cutoff.threshold {
    :at_least(number) | :at_most(number) => number % step != 0 or number == 0 or step == 1
    :nobody => false
  }
}

fn rep(region: Str, sales: Int) -> Record {
  Record {}.with_label("region", region).with_value("sales", sales)
}

fn main() {
  reps = [rep("North", 1210), rep("North", 420), rep("Isles", 1270), rep("Isles", 300)]
  best = top("sales", :rank(1), Grouping { by: ["region"], min_size: 2 }, :include, step: step)
  scheme = Scheme { rules: [Rule { category: "star", conditions: [best] }], otherwise: "keep" }

  cutoffs = classify(reps, scheme).cutoffs
  for region in ["North", "Isles", "East"] {
    cutoff = cutoffs.get(CutoffKey { rule: 0, condition: 0, group: [region] }) else continue
    warning = if stayed_exact(cutoff) { ", which stayed exact" } else { "" }
    Console.print("{region}: {cutoff.threshold}{warning}")
  }
}
```
```text
North: at least 1200
Isles: at least 1200
East: at least 1270, which stayed exact
```

**The saved text of a result or its cutoffs isn't fit to publish.** It holds every cutoff that a new
group could borrow, exact ones included, so here it holds 1270. Publish only the numbers that you've
checked.

## Results
`assignments` has each record's `category`, and the index of the `rule` that gave it.

`cutoffs.listed` is a Map whose keys are `CutoffKey { rule, condition, group }`. The first two are
indexes, and `grouping.group_of(record)` gives the third.

| A cutoff's field | Meaning |
|-|-|
| `threshold` | `:at_least(n)` or `:at_most(n)`, where n is the last value that got in, rounded if there's a step, or `:nobody` |
| `compared_with` | The labels of the group that was ranked. They're fewer if it was borrowed, and `[]` for everyone |
| `peer_count` | How many peers that group has |
| `places` | How many of them the quota took before ties were settled. It's 0 if `:admit_nobody` applied |
| `is_too_small` | Whether `if_still_too_small` applied |

`classify` fails with `BadRecord` if any record, peer or not, lacks a label or a measure that a rule
names, those for eligibility included, or if a peer has a negative value where a share is taken. It
fails with `TooFewPeers` where a grouping says to refuse.

## Later records
`scheme.assign(record, found.cutoffs)` applies the cutoffs to one record, even a new one. The record
passes a relative condition if it's eligible and the cutoff admits it. `assign` fails with a `Flaw` if
it needs a label or a measure that the record lacks.

A group that had no classified record borrows. It gets the cutoff that it would have got if the batch
had held one record of it, with an unknown value. `assign` fails with `:no_cutoff` if that group would
have been refused as too small, or if the grouping has no `min_size`. A borrowed cutoff isn't listed,
but `cutoffs.get(key)` returns any group's cutoff, or none if it has none.

The cutoffs remember the conditions that made them. Unless the scheme has just those conditions, in
the same rules and order, `assign` refuses every record with `:other_rules`, and you have to classify
again. Floors, ceilings, `eligibility`, `only_remaining` and `step` count too. Conditions are compared
as written, so 1 of 2 isn't `percent(50)`, and the order of the eligibility tests matters. A step of 1
is the same as none. The categories' names and `otherwise` may differ.

## Saving and loading
A `Scheme`, a `Classification` and its `Cutoffs` can each be written as JSON, and loaded with
`json.decode_strict`. What's read back gives the same assignments and refusals. One that was saved
before `eligibility`, `only_remaining` or `step` existed loads as not declaring them.

```stet
import json
import local/peerrank { Classification, Grouping, Record, Rule, Scheme, classify, top }

data Saved is json.Json { scheme: Scheme, found: Classification }

fn store(region: Str, sales: Int) -> Record {
  Record {}.with_label("region", region).with_value("sales", sales)
}

fn main() {
  best = top("sales", :rank(1), Grouping { by: ["region"], min_size: 3 }, ties: :include)
  scheme = Scheme { rules: [Rule { category: "star", conditions: [best] }], otherwise: "keep" }
  found = classify([store("North", 900), store("North", 400), store("North", 100)], scheme)
  text = json.encode(Saved { scheme, found })  // Keep this in a file or a database.

  // Later, a store opens in a new region.
  saved = json.decode_strict<Saved>(text)
  Console.print(saved.scheme.assign(store("Isles", 950), saved.found.cutoffs).category)
}
```
```text
star
```

`json.decode_strict` fails on any name that this version doesn't know, at any depth, and its
`json.Error` says where. It also fails on a fraction, a rank, a size or a step that's out of range. It
can't tell that a threshold was edited to another number, or that an eligibility test was deleted, so
keep the text where only you can change it.

**Don't load with `json.decode` or `json.try_decode`.** They skip a name that they don't know, whether
it's misspelled or a later version saved it. An eligibility test, a step or a minimum size then
vanishes with no complaint, and a category can go to a record that didn't earn it.

## Limits
- **Ranking only the remaining can leave a group too small,** so that it borrows or is refused. Give
  that condition a grouping with a smaller `min_size`, or use `:compare_anyway` if only the refusal is
  in your way.
- **With no `min_size`, a group that had records but no peers turns every later record away,** since
  its cutoff is `:nobody`. Declare `min_size: 1`, and it borrows instead.
- **A step that's large beside a group's values lets its rule take later records from the rules after
  it,** as when 1,000 turns "coach: at most 120" into "at most 1000", ahead of gold. Use a smaller step,
  or add an ordinary floor or ceiling to that rule, which is never rounded.
- **When one record dominates, a share can take everyone or nobody, as its rounding says:** the bottom
  5% of 10, 20 and 970 rounded up is all three, and the top 80% of 900, 60 and 40 rounded down is none.
  Round the other way, or use a rank or a percentile.

## What's proved
**Failures.** `classify` fails just in the cases under Results. The failure comes from the earliest
condition that can't be applied. It names the first flawed record and its flaw, or else the first
group that's too small and how many peers it had.

**Categories,** for the records that were classified:
- Records in the same groups get the same category if they're equal on every measure that the rules
  name.
- Each record gets the first rule whose floors, ceilings, eligibility tests and reported cutoffs it
  passes as plain thresholds, and `scheme.assign` gives it that same assignment.
- A record only gets a rule if it's a peer for each of that rule's relative conditions.
- Nobody is passed over. If a record gets a rule, then any eligible record in the same groups that does
  at least as well on each of its conditions gets that rule or an earlier one.
- The same records in another order are accepted too, and get the same categories and cutoffs.

**Cutoffs:**
- Every relative condition lists a cutoff for every record's group, and for no other. `cutoffs.get`
  also gives one for a new group, just when the grouping has a `min_size` and wouldn't refuse that
  group as too small.
- A cutoff comes from the peers alone, in the narrowest group that has enough of them, or in the
  widest allowed if none has. `only_remaining` leaves out just the records that an earlier rule got.
- Of those peers, a cutoff admits just the ones that its rank, percentile or share calls for, with a
  tie all in or all out as declared. A bottom share above 0% admits every zero among them. If the
  peers are too few, the cutoff admits nobody, unless the grouping says to compare anyway.
- A threshold is a floor for `top` and a ceiling for `bottom`, or `:nobody` if no peer got in. With no
  step, its number is the last peer's value that got in.
- Where every grouping has a `min_size`, a new group borrows just as a small one does. Adding a record
  whose values are all unknown changes no group's cutoff and no later record's category, as long as
  the batch is still accepted.

**Steps:**
- A floor is rounded down to a multiple of the step, and a ceiling up, unless that multiple is zero,
  isn't an Int or would admit another peer of the group that was ranked. So a step doesn't guarantee a
  round number, or that a peer's value is hidden.
- Adding, changing or dropping a step changes no classified record's category, and can't get the batch
  refused. A later record's category can change, since it's judged by the round number.
- Adding a step changes only a cutoff's number, never makes it stricter, and moves it by less than one
  step.
- A step never makes a cutoff's number zero, and never changes whether a cutoff admits a value of zero.

**Later records:**
- `scheme.assign` refuses every record with `:other_rules` just when other conditions made the cutoffs.
- Otherwise it gives a record the first rule that it passes. It fails just when a measure, a label or a
  cutoff is missing for a condition that the record reaches, and names the first of those.
- After an unknown value or a missed eligibility test, nothing more of that condition is needed. No
  value is refused for being negative.

**Saving.** A scheme or a classification that's written as JSON is read back as the same value, with
its cutoffs in the same order. So all of this holds of loaded ones too, if the text wasn't edited.

**No crashes.** `classify`, `assign` and `cutoffs.get` always end, and never panic, even on cutoffs that
were edited before they were loaded. The proofs don't cover running out of memory, or how long a call
takes.

**Building records and rules.** `with_label` and `with_value` set the entry that they name, and change
no other. `top`, `bottom`, `at_least`, `at_most`, `Limit.at_least`, `Limit.at_most` and `percent` build
just what their arguments ask for.

**Only tested:** the order in which cutoffs are listed, the wording of cutoffs and failures, that
`percent` accepts 0 and 100, the JSON's layout, that what earlier versions saved still loads, and that
loading an unknown name or a number that's out of range fails. Random schemes also compare categories,
cutoffs, refusals and later records with a slow model, in case a claim says the wrong thing.
test/importer.sh runs this page's examples in another project, and test/large.stet times twenty rules
that each rank the remaining of 300,000 records.

**Checked at run time:** a fraction outside 0 to 1, a rank or size outside 0 to 2^56, or a step below
1 panics where your code builds it.
