// Rounds a cutoff to a multiple of its condition's step.
import ./threshold { Threshold }

// In the measure's own units. A step of 1 rounds nothing.
pub type Step = Int where it >= 1

// Rounds the threshold, unless that would let in a peer that it keeps out. The reported number has
// to reproduce the assignments, and a step mustn't change those. Nor does it round to zero, which
// would let in a later record that sold nothing.
pub fn round_among(exact: Threshold, peers: [Int], step: Step) -> Threshold {
  claim result == rounded_or_exact(exact, peers, step)

  rounded = round_outward(exact, step)
  if rounded == exact or rounded is :at_least(0) | :at_most(0) { return exact }
  if peers.any(peer => rounded.admits(peer) and not exact.admits(peer)) { exact } else { rounded }
}

// Takes a floor down to a multiple and a ceiling up, if that multiple is an Int.
fn round_outward(threshold: Threshold, step: Step) -> Threshold {
  match threshold {
    :at_least(floor) => :at_least(floor.checked_sub(floor.floor_mod(step)) else floor)
    :at_most(ceiling) => :at_most(ceiling.checked_sub(ceiling.floor_mod(-step)) else ceiling)
    :nobody => :nobody
  }
}

// The number is the next multiple outward. It stays exact if that's zero or isn't an Int, or a peer
// lies in the way, so it may be a peer's own value and not fit to publish.
pub spec fn rounded_or_exact(exact: Threshold, peers: [Int], step: Step) -> Threshold {
  opaque

  claim every value: Int {
    if peers.has(value) { result.admits(value) == exact.admits(value) }
  }

  claim is_within_a_step(result, exact, step)
  claim agree_on_zero(result, exact)

  match exact {
    :at_least(floor) => {
      round = multiple_below(floor, step)
      stays = round == 0 or round < Int.min_value() or any peer in peers { round <= peer < floor }
      if stays { exact } else { :at_least(round) }
    }
    :at_most(ceiling) => {
      round = -multiple_below(-ceiling, step)
      stays = round == 0 or round > Int.max_value() or any peer in peers { ceiling < peer <= round }
      if stays { exact } else { :at_most(round) }
    }
    :nobody => :nobody
  }
}

spec fn multiple_below(number: Int, step: Step) -> Int {
  claim result % step == 0 and number - step < result <= number

  number - number.floor_mod(step)
}

// The rounded threshold is no stricter, and has moved by less than one step.
pub spec fn is_within_a_step(rounded: Threshold, exact: Threshold, step: Int) -> Bool {
  match exact {
    :at_least(floor) => rounded is :at_least(number) and floor - step < number <= floor
    :at_most(ceiling) => rounded is :at_most(number) and ceiling <= number < ceiling + step
    :nobody => rounded is :nobody
  }
}

// A record that sold nothing passes both or neither, and if one's number is zero, so is the
// other's.
pub spec fn agree_on_zero(a: Threshold, b: Threshold) -> Bool {
  a.admits(0) == b.admits(0)
    and (a is :at_least(0) | :at_most(0)) == (b is :at_least(0) | :at_most(0))
}
