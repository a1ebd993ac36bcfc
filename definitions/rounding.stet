// What a step makes of a cutoff's number.
import ../cutoff { Cutoff }
import ../scheme { Condition }
import ../step { Step }
import ../threshold { Threshold }
import ./schemes { step_of }

// The number is the next multiple outward. It stays exact if that's zero or isn't an Int, or a peer
// lies in the way, so it may be a peer's own value and not fit to publish.
pub spec fn rounded_or_exact(exact: Threshold, peers: [Int], step: Step) -> Threshold {
  opaque

  claim every value: Int {
    if peers.has(value) { result.admits(value) == exact.admits(value) }
  }

  claim is_within_a_step(result, exact, step)
  claim agree_on_zero(result, exact)

  match exact {
    :at_least(floor) => {
      round = multiple_below(floor, step)
      stays = round == 0 or round < Int.min_value() or any peer in peers { round <= peer < floor }
      if stays { exact } else { :at_least(round) }
    }
    :at_most(ceiling) => {
      round = -multiple_below(-ceiling, step)
      stays = round == 0 or round > Int.max_value() or any peer in peers { ceiling < peer <= round }
      if stays { exact } else { :at_most(round) }
    }
    :nobody => :nobody
  }
}

spec fn multiple_below(number: Int, step: Step) -> Int {
  claim result % step == 0 and number - step < result <= number

  number - number.floor_mod(step)
}

// The rounded threshold is no stricter, and has moved by less than one step.
spec fn is_within_a_step(rounded: Threshold, exact: Threshold, step: Int) -> Bool {
  match exact {
    :at_least(floor) => rounded is :at_least(number) and floor - step < number <= floor
    :at_most(ceiling) => rounded is :at_most(number) and ceiling <= number < ceiling + step
    :nobody => rounded is :nobody
  }
}

// A record that sold nothing passes both or neither, and if one's number is zero, so is the
// other's.
spec fn agree_on_zero(a: Threshold, b: Threshold) -> Bool {
  a.admits(0) == b.admits(0)
    and (a is :at_least(0) | :at_most(0)) == (b is :at_least(0) | :at_most(0))
}

// Only the number differs, and not in what it does with zero. If `condition` has no step, the
// number is no stricter, and has moved by less than the step of `stepped`.
pub spec fn differs_only_by_rounding(
  rounded: Cutoff,
  cutoff: Cutoff,
  stepped: Condition,
  condition: Condition,
) -> Bool {
  rounded == Cutoff { ..cutoff, threshold: rounded.threshold }
    and agree_on_zero(rounded.threshold, cutoff.threshold)
    and if step_of(condition) == 1 {
      is_within_a_step(rounded.threshold, cutoff.threshold, step_of(stepped))
    }
}
