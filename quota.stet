// Works out how many places a rank, a percentile or a cumulative share comes to in a group.
import ./definitions/places { fills, fills_share }

// An exact ratio, so that a third of nine records is three however it's rounded.
pub data Fraction { part: Int, whole: Int } where 0 <= part <= whole and whole >= 1

// Whether the one record that straddles a fraction's boundary gets a place.
pub type Rounding = round_up | round_down

// How much of a group a relative test takes, before ties are settled.
// - `rank` is a number of records, as in "the top three".
// - `percentile` is a fraction of the records, as in "the top tenth".
// - `share` is the records whose values add up to a fraction of the total, as in "80% of sales".
pub type Quota = rank(Size) | percentile(Fraction, Rounding) | share(Fraction, Rounding)

// Returns how many of the ranked values the quota takes.
pub fn count_places(ranked: [Int], quota: Quota) -> Size {
  require quota is not :share(_, _) or ranked.all(value => value >= 0)
  claim result <= ranked.size and fills(result, ranked, quota)

  match quota {
    :rank(places) => min(places, ranked.size)
    :percentile(fraction, rounding) => Size(portion(ranked.size, fraction, rounding))
    :share(fraction, rounding) => places_for_share(ranked, fraction, rounding)
  }
}

// The count stops as soon as the share is reached, even when rounding down. Otherwise every item
// of a group that sold nothing would be among those that make up its sales.
fn places_for_share(ranked: [Int], fraction: Fraction, rounding: Rounding) -> Size {
  require ranked.all(value => value >= 0)
  claim result <= ranked.size and fills_share(result, ranked, fraction, rounding)

  total = ranked.sum(value => i128(value))
  target = portion(total, fraction, :round_up)
  var places: Size = 0, reached: i128 = 0
  while reached < target {
    invariant places <= ranked.size and reached == ranked[..places].sum()
    invariant places == 0 or ranked[..places - 1].sum() < target
    decreases ranked.size - places

    reached += ranked[places]
    places += 1
  }

  if rounding is :round_down and reached > portion(total, fraction, :round_down) {
    places - 1
  } else {
    places
  }
}

fn portion(amount: i128, fraction: Fraction, rounding: Rounding) -> i128 {
  require amount >= 0

  direction: Round = if rounding is :round_up { :ceiling } else { :floor }
  amount.mul_div(fraction.part, fraction.whole, direction) else never
}
