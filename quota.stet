// Works out how many places a rank, a percentile or a cumulative share comes to in a group.

// An exact ratio, so that a third of nine records is three however it's rounded.
pub data Fraction { part: Int, whole: Int } where 0 <= part <= whole and whole >= 1

// Whether the one record that straddles a fraction's boundary gets a place.
pub type Rounding = round_up | round_down

// How much of a group a relative test takes, before ties are settled.
// - `rank` is a number of records, as in "the top three".
// - `percentile` is a fraction of the records, as in "the top tenth".
// - `share` is the records whose values add up to a fraction of the total, as in "80% of sales".
pub type Quota = rank(Size) | percentile(Fraction, Rounding) | share(Fraction, Rounding)

// Returns how many of the ranked values the quota takes.
pub fn count_places(ranked: [Int], quota: Quota) -> Size {
  require quota is not :share(_, _) or ranked.all(value => value >= 0)
  claim result <= ranked.size and fills(result, ranked, quota)

  match quota {
    :rank(places) => min(places, ranked.size)
    :percentile(fraction, rounding) => Size(portion(ranked.size, fraction, rounding))
    :share(fraction, rounding) => places_for_share(ranked, fraction, rounding)
  }
}

// The count stops as soon as the share is reached, even when rounding down. Otherwise every item
// of a group that sold nothing would be among those that make up its sales.
fn places_for_share(ranked: [Int], fraction: Fraction, rounding: Rounding) -> Size {
  require ranked.all(value => value >= 0)
  claim result <= ranked.size and fills_share(result, ranked, fraction, rounding)

  total = ranked.sum(value => i128(value))
  target = portion(total, fraction, :round_up)
  var places: Size = 0, reached: i128 = 0
  while reached < target {
    invariant places <= ranked.size and reached == ranked[..places].sum()
    invariant places == 0 or ranked[..places - 1].sum() < target
    decreases ranked.size - places

    reached += ranked[places]
    places += 1
  }

  if rounding is :round_down and reached > portion(total, fraction, :round_down) {
    places - 1
  } else {
    places
  }
}

fn portion(amount: i128, fraction: Fraction, rounding: Rounding) -> i128 {
  require amount >= 0

  direction: Round = if rounding is :round_up { :ceiling } else { :floor }
  amount.mul_div(fraction.part, fraction.whole, direction) else never
}

// What it means for a number of places to be the one that a quota asks for.
pub spec fn fills(places: Int, ranked: [Int], quota: Quota) -> Bool {
  match quota {
    :rank(wanted) => places == min(wanted, ranked.size)
    :percentile(fraction, :round_up) =>
      (places - 1) * fraction.whole < ranked.size * fraction.part <= places * fraction.whole
    :percentile(fraction, :round_down) =>
      places * fraction.whole <= ranked.size * fraction.part < (places + 1) * fraction.whole
    :share(fraction, rounding) => fills_share(places, ranked, fraction, rounding)
  }
}

// The share wasn't reached before the last place. Rounding up, that place reaches it. Rounding
// down, that place meets it exactly, or falls short when one more would overshoot.
spec fn fills_share(places: Int, ranked: [Int], fraction: Fraction, rounding: Rounding) -> Bool {
  if not 0 <= places <= ranked.size { return false }
  share = ranked.sum() * fraction.part
  reached = ranked[..places].sum() * fraction.whole
  if places > 0 and ranked[..places - 1].sum() * fraction.whole >= share { return false }
  if rounding is :round_up { return reached >= share }
  reached == share
    or (places < ranked.size and reached < share < ranked[..places + 1].sum() * fraction.whole)
}
