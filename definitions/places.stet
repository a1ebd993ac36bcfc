// How many places a quota gives, and which values have one.
import ../cutoff { Selection }
import ../quota { Fraction, Quota, Rounding }
import ../ranking { End, Ties }
import ../threshold { Threshold }

pub spec fn is_ranked(values: [Int], end: End) -> Bool {
  every j in 0..values.size {
    every i in 0..j { not beats(values[j], values[i], end) }
  }
}

pub spec fn beats(value: Int, other: Int, end: End) -> Bool {
  if end is :top { value > other } else { value < other }
}

// What it means for a number of places to be the one that a quota asks for.
pub spec fn fills(places: Int, ranked: [Int], quota: Quota) -> Bool {
  match quota {
    :rank(wanted) => places == min(wanted, ranked.size)
    :percentile(fraction, :round_up) =>
      (places - 1) * fraction.whole < ranked.size * fraction.part <= places * fraction.whole
    :percentile(fraction, :round_down) =>
      places * fraction.whole <= ranked.size * fraction.part < (places + 1) * fraction.whole
    :share(fraction, rounding) => fills_share(places, ranked, fraction, rounding)
  }
}

// The share wasn't reached before the last place. Rounding up, that place reaches it. Rounding
// down, that place meets it exactly, or falls short when one more would overshoot.
pub spec fn fills_share(
  places: Int,
  ranked: [Int],
  fraction: Fraction,
  rounding: Rounding,
) -> Bool {
  if not 0 <= places <= ranked.size { return false }
  share = ranked.sum() * fraction.part
  reached = ranked[..places].sum() * fraction.whole
  if places > 0 and ranked[..places - 1].sum() * fraction.whole >= share { return false }
  if rounding is :round_up { return reached >= share }
  reached == share
    or (places < ranked.size and reached < share < ranked[..places + 1].sum() * fraction.whole)
}

// There are the places that the quota asks for, and in a bottom share above 0%, one for each zero.
pub spec fn gives_places(places: Int, ranked: [Int], selection: Selection) -> Bool {
  zeros = match (selection.end, selection.quota) {
    (:bottom, :share(fraction, _)) if fraction.part > 0 => ranked.count(value => value == 0)
    else => 0
  }

  any asked: Size {
    fills(asked, ranked, selection.quota) and places == max(asked, zeros)
  }
}

// What it means to be among the first `places`, whatever order the peers are in. An included tie
// needs a place for one of its members, and an excluded tie needs places for them all.
pub spec fn has_place(value: Int, peers: [Int], end: End, places: Int, ties: Ties) -> Bool {
  match ties {
    :include => peers.count(peer => beats(peer, value, end)) < places
    :exclude => peers.count(peer => not beats(value, peer, end)) <= places
  }
}

// The threshold faces the right end, and its number is a peer's value. Since it admits its own
// number and nothing behind that, the number is the last value that got in.
pub spec fn ends_at_a_peer(threshold: Threshold, peers: [Int], end: End) -> Bool {
  match threshold {
    :at_least(floor) => end is :top and peers.has(floor)
    :at_most(ceiling) => end is :bottom and peers.has(ceiling)
    :nobody => true
  }
}
