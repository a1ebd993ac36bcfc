# Reviews
The owner has decided all eleven cases below. The README now covers 3, and shows a way to load that
refuses 4 and 10. Case 9 is fixed. The rest keep their answers, which README.md and NOTES.md give.

## 2027-01-08, at 990b78f
**No bug found.**

### What was tried
All of it ran in another project that imports the package.
- 60,000 random schemes against a separate model in Python, comparing categories, cutoffs and their
  order, the kind of refusal, and later records after a save and a load. They had many ties, values,
  fractions and steps at the ends of Int, empty batches and rules, repeated grouping names, and labels
  such as "", NUL, quotes and emoji. All agreed.
- The ticket's cases 1 to 7. Saved cutoffs cut short at every byte, or written twice, don't load. Nor
  does a step of 0, 1.5, null or 2^63. Building a bad step, rank, size or fraction panics, as README says.
- A million records that were all tied, sorted, reversed or scattered, in 1 to 1,000,000 groups, with
  and without borrowing. `classify` took at most 2.4 s, and a 243 MB result loaded in 0.8 s. A thousand
  rules that each rank the remaining of 20,000 records took 4.3 s.

### For the owner to decide
Each of these follows README.md and NOTES.md, but could hurt a user. The worst is first.

1. **A step often leaves a cutoff exact, with no warning.** This is the open question in NOTES.md. The
   top two of 52,940, 48,317 and 48,100, with a step of 1,000, give "at least 48317", which is one
   rep's sales. With random sales from 20,000 to 60,000, the top 10% and that step, it happened in 21
   of 200 regions of 10 reps, 81 of 200 regions of 50, and 155 of 200 regions of 200.
2. **It also stays exact where the ticket's round number would change no category,** so that SPEC.md
   doesn't call for the exception. Both of these are top rank 1, with a step of 100:
   - 870, 820 and 300, with a floor of 850 in the rule, give "at least 870". The ticket asks for 800.
   - North has 1,210, 420 and 110, Isles has 1,270, and the minimum size is 3. Isles gets "at least
     1270", where the ticket asks for 1,200, and so a later 1,250 in East is "keep" and not "star".
3. **Checking the listed cutoffs for exact numbers can miss one.** North has 1,210 and 420, and Isles
   has 1,270 and 300. With top rank 1, a minimum size of 2 and a step of 100, both listed cutoffs are
   "at least 1200". But a new region borrows "at least 1270", and the saved JSON holds that number.
4. **A misspelled field in a scheme's JSON is dropped.** With `"eligibilty"` or `"stepp"`, the
   `json.decode` that README shows loads a scheme with no such test or step, and an ineligible record
   got gold. `json.decode_strict` refuses `"stepp"` by name. Should README show that instead?
5. **`only_remaining` can make a large enough group too small.** Of five reps, with a minimum size of
   3, "gold: top three" and "silver: the next three" have the whole batch refused, as two are left. And
   if North has 9, 8 and 7, and South has 90, 80, 70 and 60, "the top one" and then "the next one" give
   North no silver, since its last two have to compete with South.
6. **A group with no peers turns every later record away.** With no minimum size, if North's one
   record had unknown sales, a later 999,999 there gets "keep" under top rank 1. The same record in a
   new region is refused with `:no_cutoff`, which at least tells the caller.
7. **A negative value is refused in a batch, but gets a category later.** With the bottom 20% share of
   10, 20 and 70, a later -5 gets that rule, though `classify` refuses the batch if -5 is in it.

## 2027-01-08, a second review, at 777299f
**No bug found.**

### What was tried
This looked where the first review didn't. The callers were other projects that import the package.
- **Older versions' saves.** The package as it was before eligibility (e33b99b) and before steps
  (59a3480) wrote 4,731 random saves. Each loads today, gives 20 later records the same answers, and is
  byte for byte what today's version writes. With no step, classifying a million records is within
  5% of those versions' times.
- **Saves that other tools rewrote.** 2,294 random saves with steps, eligibility and odd labels gave the
  same answers after going through jq, Python and Node, the first two sorting keys and escaping text. A
  1.3 GB save of 6.65 million cutoffs loads. One with a repeated cutoff doesn't, nor does a scheme or a
  whole result that's read as cutoffs.
- **Other builds.** Development, JavaScript and Wasm builds wrote those 2,294 saves exactly as the native
  one did, and the last two also agreed on values, fractions and steps near 2^53 and the ends of Int.
  The demo runs, and `stet release` passes for the package and for an importer. Sixteen tasks that
  shared one scheme and its cutoffs agreed with a single caller.
- **Awkward shapes,** at 50,000 and 200,000 records: orders that trouble a sort, long labels that
  barely differ, a grouping 20 labels deep, and 99 percentile rules. None was quadratic. The slowest
  took 44 s, for 50 rules with 20 eligibility tests each. A million later records in new groups took
  1.5 s to borrow among 250,000 wider groups.

### For the owner to decide
These add to the seven above. None breaks README.md or NOTES.md, but each could hurt a user.

8. **A step can take a later record's gold away.** North has 120, and South has 900 and 300. The rules
   are "coach: bottom rank 1, by region" and then "gold: top rank 1 of everyone". A later 950 in North
   is "gold". With a step of 1,000 on coach, North's ceiling goes from 120 to 1,000, and that rep is
   "coach", though they outsold everyone. Only North's own peers can stop that rounding.
9. **A step can round a floor down to nothing.** With 870 and 420, a step of 1,000 and top rank 2, the
   cutoff is "at least 0", and a later rep who sold nothing gets gold. So does a later item that sold
   nothing under the top 80% share, though a top share never takes one in a batch. Like 8, this needs
   a step that's large beside a group's values, as when one step serves large and small regions.
10. **An older version loads a newer save, and drops what it doesn't know.** Today's version saved
    "gold: top rank 1 of those with 12 months", and gives a later 950 with 2 months "keep". The version
    at e33b99b loads that text by `json.decode`, and gives the same record "gold", with no
    `:other_rules`. This matters after a rollback, or if two programs share saves. As in 4,
    `json.decode_strict` refuses it.
11. **A share can take everyone or nobody when one record dominates.** Of 10, 20 and 970, the bottom 5%
    share rounded up takes all three, the best seller included. Of 900, 60 and 40, the top 80% rounded
    down takes nobody. Both are the declared rounding, but README only shows it on 50 and 50.
