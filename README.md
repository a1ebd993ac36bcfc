# peerrank
This Stet package assigns categories by rules that depend on the rest of a group, such as "the top
tenth of the region, with sales of at least 500". You give it records and ordered rules. It returns
each record's category, and the concrete cutoff that each rank, percentile or share turned into for
each group. You can then apply those cutoffs to later records.

## Classifying records
Add the package to your project with `stet add PATH_TO_THIS_FOLDER local/peerrank`. Put this in
src/main.stet, and run it with `stet run src/main.stet`:

```stet
import local/peerrank { Grouping, Record, Rule, Scheme, at_least, classify, percent, top }

fn store(region: Str, sales: Int) -> Record {
  Record {}.with_label("region", region).with_value("sales", sales)
}

fn main() {
  stores = [store("North", 900), store("North", 900), store("North", 400), store("Isles", 520)]

  // A region with fewer than three stores is compared with all the stores.
  region = Grouping { by: ["region"], min_size: 3 }
  top_tenth = top("sales", :percentile(percent(10), :round_up), region, ties: :include)
  star = Rule { category: "star", conditions: [top_tenth, at_least("sales", 500)] }

  found = classify(stores, Scheme { rules: [star], otherwise: "regular" })
  Console.print(found.assignments.map(assignment => assignment.category).join(" "))
  for key, cutoff in found.cutoffs.listed {
    Console.print("{key.group[0]}: {cutoff}")
  }
}
```
```text
star star regular regular
North: at least 900, for 1 place among 3 peers in ["North"]
Isles: at least 900, for 1 place among 4 peers in all
```

A record gets the category of the first rule whose conditions it all passes, or else `otherwise`.
There's a fuller example in demo/main.stet.

## What's proved, and what's only tested
These promises are proved for every input. You can read their exact terms in proved.stet, and in the
claims of `classify` and `Scheme.assign`.

- Records in the same groups get the same category if they're equal on every measure that the rules
  name. The order of the records changes no category and no cutoff.
- Each record gets the first rule whose floors, ceilings, eligibility tests and reported cutoffs it
  passes as plain thresholds. So no rank gets it past a floor, and no eligible record in its groups
  that does as well is passed over.
- Each group's cutoff comes from the peers alone, in the narrowest group that has enough of them. It
  admits just the peers that its quota calls for, with a tie in or out as a whole. If even the widest
  group has too few, the grouping's last resort applies.
- A new group borrows just as a small one does, and `assign` refuses cutoffs that other conditions
  made.
- A step rounds a floor down and a ceiling up to the next multiple, except where a cutoff has to stay
  exact. It changes no classified record's category.
- `classify` and `assign` fail in just the cases given below, and name the first thing that's wrong.
  They and `cutoffs.get` always end and never panic, unless memory runs out.
- A scheme or a result that's saved as JSON loads as the same value.

The rest is only tested: the order of the listed cutoffs, the wording of messages, the JSON's layout,
that earlier versions' saves still load, that a save with an unknown name or a bad number doesn't,
and the speed on 300,000 records. The tests also run this page's examples, and compare random schemes
with a slow model.

## The finer points

### Records
A `Record` has text labels, which put it in groups, and named values, which the rules test. Values
are Ints, so pass money in cents. A value of `none` is unknown, and passes no test of that measure.

### Conditions
A condition is `at_least(measure, n)`, `at_most(measure, n)`, `top(measure, quota, grouping, ties)`
or the same with `bottom`. For "either of these", write two rules with one category.

| Quota | What it takes |
|-|-|
| `:rank(3)` | Three records |
| `:percentile(percent(10), rounding)` | A tenth of the records |
| `:share(percent(80), rounding)` | Records until they add up to 80% of the total |

`rounding` says whether the record that straddles the boundary gets a place (`:round_up`) or not
(`:round_down`). For a third, write `Fraction { part: 1, whole: 3 }`. A `bottom` share above 0%
takes every peer whose value is zero, whatever the rounding and the ties.

Ties are settled after the places are counted and rounded. If only some of the records with one value
have a place, `:include` takes them all and `:exclude` takes none. So the top two of 10, 8, 8 and 5
are either three records or one.

Your code panics if it builds a fraction outside 0 to 1, a rank or size outside 0 to 2^56, or a step
below 1.

### Peers
Of the records that you classify, only peers are ranked, count toward a group's size, or can pass a
`top` or `bottom` condition. Every record with a known value is a peer, even if an earlier rule took
it or it misses a floor in the rule. A condition can narrow its own peers in two ways.

**`eligibility`** is a list of `Limit.at_least(measure, n)` and `Limit.at_most(measure, n)`, and a
peer has to pass them all. For instance, `Limit.at_least("sales", 0)` keeps net returns out of a
share. Here the new starter doesn't fill the one place:

```stet
import local/peerrank { Grouping, Limit, Record, Rule, Scheme, bottom, classify, percent }

fn rep(sales: Int, months: Int) -> Record {
  Record {}.with_label("region", "North").with_value("sales", sales).with_value("months", months)
}

fn main() {
  reps = [rep(900, 12), rep(700, 12), rep(500, 12), rep(300, 12), rep(40, 2)]
  bottom_tenth = bottom(
    "sales",
    :percentile(percent(10), :round_up),
    Grouping { by: ["region"] },
    ties: :include,
    eligibility: [Limit.at_least("months", 12)],
  )

  coach = Rule { category: "coach", conditions: [bottom_tenth] }
  found = classify(reps, Scheme { rules: [coach], otherwise: "keep" })
  Console.print(found.assignments.map(assignment => assignment.category).join(" "))
  for _, cutoff in found.cutoffs.listed { Console.print("{cutoff}") }
}
```
```text
keep keep keep coach keep
at most 300, for 1 place among 4 peers in ["North"]
```

**`only_remaining: true`** leaves out the records that an earlier rule took. Here a tie makes the top
three four, and the next three start after it:

```stet
import local/peerrank { Grouping, Record, Rule, Scheme, classify, top }

fn main() {
  reps = [900, 850, 800, 800, 700, 600, 500, 100].map(n => Record {}.with_value("sales", n))
  everyone = Grouping { by: [] }
  top_three = top("sales", :rank(3), everyone, ties: :include)
  next_three = top("sales", :rank(3), everyone, ties: :include, only_remaining: true)
  gold = Rule { category: "gold", conditions: [top_three] }
  silver = Rule { category: "silver", conditions: [next_three] }

  found = classify(reps, Scheme { rules: [gold, silver], otherwise: "keep" })
  Console.print(found.assignments.map(assignment => assignment.category).join(" "))
}
```
```text
gold gold gold gold silver silver silver keep
```

### Small groups
`Grouping { by: ["country", "region"], min_size: 5 }` compares a record with its region. A region
with fewer than five peers borrows the whole country, and then everyone, so "top three" becomes the
country's top three. Its larger neighbors keep their own cutoffs. Without a `min_size`, no group
borrows.

`within: ["currency"]` names labels that are never dropped. If even the widest group is too small,
`if_still_too_small` gives the last resort: `:refuse` (the default), `:admit_nobody` or
`:compare_anyway`.

### Results and failures
`assignments` has each record's `category`, and the index of the `rule` that gave it. `cutoffs.listed`
has a cutoff for each `top` or `bottom` condition and each record's group. Its keys are
`CutoffKey { rule, condition, group }`, which holds two indexes and `grouping.group_of(record)`.

| A cutoff's field | Meaning |
|-|-|
| `threshold` | `:at_least(n)` or `:at_most(n)`, where n is the last value that got in unless a step rounds it, or `:nobody` |
| `compared_with` | The labels of the group that was ranked, which are `[]` for everyone |
| `peer_count` | How many peers that group has |
| `places` | How many of them the quota took before ties were settled, or 0 if `:admit_nobody` applied |
| `is_too_small` | Whether the last resort applied |

`classify` fails with `BadRecord` if any record, peer or not, lacks a label or a measure that a rule
names, or if a peer has a negative value where a share is taken. It fails with `TooFewPeers` where a
grouping says to refuse.

### Later records
`scheme.assign(record, found.cutoffs)` applies the eligibility tests and the cutoffs to one record,
and fails with a `Flaw` if it needs a label or a measure that the record lacks.

A group that had no classified record borrows as a small one does. Its cutoff isn't listed, but
`cutoffs.get(key)` returns it. If the grouping has no `min_size`, or would refuse that group, `get`
returns none and `assign` fails with `:no_cutoff`.

`assign` fails with `:other_rules` unless the scheme has just the conditions that made the cutoffs,
in the same rules and order, so classify again after you edit one. They're compared as written, so
1 of 2 isn't `percent(50)`. The categories' names and `otherwise` may differ.

### Round numbers
`top` and `bottom` take a **`step`** in the measure's units, which is 1 unless you declare it. Each
of that condition's cutoffs is rounded to a multiple of it, a floor down and a ceiling up. The round
number is what's listed and saved, and later records are judged by it.

```stet
import local/peerrank { Grouping, Record, Rule, Scheme, classify, top }

fn rep(region: Str, sales: Int) -> Record {
  Record {}.with_label("region", region).with_value("sales", sales)
}

fn main() {
  north = [52_940, 48_317, 41_200].map(sales => rep("North", sales))
  south = [52_940, 48_317, 48_100].map(sales => rep("South", sales))
  top_two = top("sales", :rank(2), Grouping { by: ["region"] }, ties: :include, step: 1000)
  scheme = Scheme { rules: [Rule { category: "gold", conditions: [top_two] }], otherwise: "keep" }

  found = classify(north + south, scheme)
  Console.print(found.assignments.map(assignment => assignment.category).join(" "))
  for key, cutoff in found.cutoffs.listed { Console.print("{key.group[0]}: {cutoff.threshold}") }
  Console.print(scheme.assign(rep("North", 48_000), found.cutoffs).category)
}
```
```text
gold gold keep gold gold keep
North: at least 48000
South: at least 48317
gold
```

A cutoff stays exact if the round number would admit a peer that has no place, as South's would admit
the rep on 48,100. It also stays exact if that number is zero or isn't an Int. A cutoff that an
earlier version rounded to zero and saved is still zero, so classify again to be rid of it.

### Before you publish
**An exact cutoff is some peer's own value.** A cutoff stayed exact if its number is zero or isn't a
multiple of its step, and with no step they all did. Any other number is round, and is only a peer's
value if that value happens to be a multiple.

**Check a new group's cutoff when you look it up,** since it can be exact when every listed one is
round. Here East borrows from everyone, where 1,210 stops 1,270 from being rounded:

```stet
import local/peerrank { Cutoff, CutoffKey, Grouping, Record, Rule, Scheme, classify, top }

const step = 100

fn stayed_exact(cutoff: Cutoff) -> Bool {
  match cutoff.threshold {
    :at_least(number) | :at_most(number) => number % step != 0 or number == 0 or step == 1
    :nobody => false
  }
}

fn rep(region: Str, sales: Int) -> Record {
  Record {}.with_label("region", region).with_value("sales", sales)
}

fn main() {
  reps = [rep("North", 1210), rep("North", 420), rep("Isles", 1270), rep("Isles", 300)]
  best = top("sales", :rank(1), Grouping { by: ["region"], min_size: 2 }, :include, step: step)
  scheme = Scheme { rules: [Rule { category: "star", conditions: [best] }], otherwise: "keep" }

  cutoffs = classify(reps, scheme).cutoffs
  for region in ["North", "Isles", "East"] {
    cutoff = cutoffs.get(CutoffKey { rule: 0, condition: 0, group: [region] }) else continue
    warning = if stayed_exact(cutoff) { ", which stayed exact" } else { "" }
    Console.print("{region}: {cutoff.threshold}{warning}")
  }
}
```
```text
North: at least 1200
Isles: at least 1200
East: at least 1270, which stayed exact
```

**The saved text of a result or its cutoffs isn't fit to publish.** It holds every cutoff that a new
group could borrow, so here it holds 1270. Publish only the numbers that you've checked.

### Saving and loading
You can write a `Scheme`, a `Classification` or its `Cutoffs` as JSON, and load it with
`json.decode_strict`. A save from before `eligibility`, `only_remaining` or `step` existed loads as
not declaring them.

```stet
import json
import local/peerrank { Classification, Grouping, Record, Rule, Scheme, classify, top }

data Saved is json.Json { scheme: Scheme, found: Classification }

fn store(region: Str, sales: Int) -> Record {
  Record {}.with_label("region", region).with_value("sales", sales)
}

fn main() {
  best = top("sales", :rank(1), Grouping { by: ["region"], min_size: 3 }, ties: :include)
  scheme = Scheme { rules: [Rule { category: "star", conditions: [best] }], otherwise: "keep" }
  found = classify([store("North", 900), store("North", 400), store("North", 100)], scheme)
  text = json.encode(Saved { scheme, found })  // Keep this in a file or a database.

  // Later, a store opens in a new region.
  saved = json.decode_strict<Saved>(text)
  Console.print(saved.scheme.assign(store("Isles", 950), saved.found.cutoffs).category)
}
```
```text
star
```

`json.decode_strict` fails on a name that this version doesn't know or a number that's out of range,
and says where. It can't tell that a threshold was changed or an eligibility test deleted, so keep the
text where only you can edit it.

**Don't load with `json.decode` or `json.try_decode`.** They skip a name that's misspelled or that a
later version saved. An eligibility test, a step or a minimum size then vanishes with no complaint,
and a category can go to a record that didn't earn it.

### Four caveats, and the ways around them
- **Ranking only the remaining can leave a group too small,** so that it borrows or is refused. Give
  that condition a grouping with a smaller `min_size`, or use `:compare_anyway` if only the refusal is
  in your way.
- **With no `min_size`, a group that had records but no peers turns every later record away,** since
  its cutoff is `:nobody`. Declare `min_size: 1`, and it borrows instead.
- **A step that's large beside a group's values lets its rule take later records from the rules after
  it,** as when 1,000 turns "coach: at most 120" into "at most 1000", ahead of gold. Use a smaller step,
  or add an ordinary floor or ceiling to that rule, which is never rounded.
- **When one record dominates, a share can take everyone or nobody, as its rounding says.** The bottom
  5% of 10, 20 and 970 rounded up is all three, and the top 80% of 900, 60 and 40 rounded down is none.
  Round the other way, or use a rank or a percentile.
