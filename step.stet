// Rounds a cutoff to a multiple of its condition's step.
import ./threshold { Threshold }
import ./definitions/rounding { rounded_or_exact }

// In the measure's own units. A step of 1 rounds nothing.
pub type Step = Int where it >= 1

// Rounds the threshold, unless that would let in a peer that it keeps out. The reported number has
// to reproduce the assignments, and a step mustn't change those. Nor does it round to zero, which
// would let in a later record that sold nothing.
pub fn round_among(exact: Threshold, peers: [Int], step: Step) -> Threshold {
  claim result == rounded_or_exact(exact, peers, step)

  rounded = round_outward(exact, step)
  if rounded == exact or rounded is :at_least(0) | :at_most(0) { return exact }
  if peers.any(peer => rounded.admits(peer) and not exact.admits(peer)) { exact } else { rounded }
}

// Takes a floor down to a multiple and a ceiling up, if that multiple is an Int.
fn round_outward(threshold: Threshold, step: Step) -> Threshold {
  match threshold {
    :at_least(floor) => :at_least(floor.checked_sub(floor.floor_mod(step)) else floor)
    :at_most(ceiling) => :at_most(ceiling.checked_sub(ceiling.floor_mod(-step)) else ceiling)
    :nobody => :nobody
  }
}
