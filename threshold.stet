// A plain test of one value. An absolute condition is one, and a relative one turns into one.
import json { Json }

pub type Threshold is Json = at_least(Int) | at_most(Int) | nobody

pub fn Threshold.admits(self, value: Int) -> Bool {
  // Most other claims are worded with this function, so a slip here would change them too.
  claim if self is :at_least(floor) { result == (value >= floor) }
  claim if self is :at_most(ceiling) { result == (value <= ceiling) }
  claim if self is :nobody { not result }

  match self {
    :at_least(floor) => value >= floor
    :at_most(ceiling) => value <= ceiling
    :nobody => false
  }
}

Threshold is Shown {
  fn text(self) -> Text {
    match self {
      :at_least(floor) => "at least {floor}"
      :at_most(ceiling) => "at most {ceiling}"
      :nobody => "nobody"
    }
  }
}

expect Threshold.at_least(5).admits(5) and not Threshold.at_least(5).admits(4)
expect Threshold.at_most(5).admits(5) and not Threshold.at_most(5).admits(6)
expect not Threshold.nobody.admits(0)
