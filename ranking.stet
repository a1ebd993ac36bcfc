// Ranks a group's values, and finds the threshold that fills a number of places.
import ./threshold { Threshold }
import ./definitions/places { beats, ends_at_a_peer, has_place, is_ranked }

// Where the places are counted from: the highest value or the lowest.
pub type End = top | bottom

// What happens to equal values when only some of them have a place.
pub type Ties = include | exclude

fn End.is_ahead(self, value: Int, other: Int) -> Bool {
  match self {
    :top => value > other
    :bottom => value < other
  }
}

// Returns the values with first place first.
pub fn rank(values: [Int], end: End) -> List<Int> {
  claim is_permutation(result, values) and is_ranked(result, end)

  var ranked = copy values
  ranked.sort_with((a, b) => end.is_ahead(a, b))
  ranked
}

// Returns the threshold that admits the first `places` values, with a tie at the boundary settled.
pub fn threshold_for(ranked: [Int], end: End, places: Size, ties: Ties) -> Threshold {
  require places <= ranked.size
  proved require is_ranked(ranked, end)
  claim every value in ranked {
    result.admits(value) == has_place(value, ranked, end, places, ties)
  }

  // Users apply the number to later records, so it can't lie in a gap between peers.
  claim ends_at_a_peer(result, ranked, end)

  // Excluding ties never gives out too many places, and including them never leaves one empty.
  spec admitted = ranked.count(value => result.admits(value))
  claim if ties is :exclude { admitted <= places } else { admitted >= places }

  // Doing better never costs a place, even with a value that no peer has.
  claim every value: Int {
    every better: Int {
      if result.admits(value) and beats(better, value, end) { result.admits(better) }
    }
  }

  if places == 0 { return :nobody }
  last = ranked[places - 1]
  splits_tie = ranked.get(places) == last
  if not splits_tie or ties is :include { return reaching(last, end) }

  tie_start = ranked.partition_point(value => end.is_ahead(value, last))
  if tie_start == 0 { :nobody } else { reaching(ranked[tie_start - 1], end) }
}

// Admits a value and everything that's ahead of it.
fn reaching(value: Int, end: End) -> Threshold {
  match end {
    :top => :at_least(value)
    :bottom => :at_most(value)
  }
}
