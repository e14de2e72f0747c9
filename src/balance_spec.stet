// What it means for forces to balance a frame's loads. Only claims and proofs use this module.
//
// A set of forces has a number for each bar, and then a scale. A bar's tension is its length times
// its number over the scale. As in a motion, an unknown is a joint and an axis: 2j for x, and 2j +
// 1 for y.
import ./balance_equations
import ./frame { Bar, Frame, Point, Support }
import ./mixing { unit }
import ./motion { is_allowed, keeps_lengths, load_work, respects_supports, stretch }
import ./solver { Equation }
import ./vector { Values }

part proofs/balance_spec

pub spec fn scale(frame: Frame, forces: Values) -> Int { forces.at(frame.bars.size) }

spec fn component(point: Point, unknown: Int) -> Int {
  if unknown % 2 == 0 { point.x.value() } else { point.y.value() }
}

pub spec fn load(frame: Frame, unknown: Int) -> Int {
  require 0 <= unknown < 2 * frame.joints.size

  if frame.joints[unknown / 2].load is some(total) { component(total, unknown) } else { 0 }
}

// A bar in tension pulls each of its ends toward the other.
spec fn pull(frame: Frame, bar: Bar, unknown: Int) -> Int {
  require frame.has_ends(bar)

  step = component(frame.joints[bar.to].at, unknown) - component(frame.joints[bar.from].at, unknown)
  if unknown / 2 == bar.from { step } else if unknown / 2 == bar.to { -step } else { 0 }
}

// The total pull of the first `count` bars.
pub spec fn pulls(frame: Frame, count: Int, forces: Values, unknown: Int) -> Int {
  require 0 <= count <= frame.bars.size

  if count == 0 { return 0 }
  pulls(frame, count - 1, forces, unknown)
    + forces.at(count - 1) * pull(frame, frame.bars[count - 1], unknown)
}

// The force that a support has to give to cancel the load and the bars' pulls, times the scale.
pub spec fn needed(frame: Frame, forces: Values, unknown: Int) -> Int {
  require 0 <= unknown < 2 * frame.joints.size

  -(scale(frame, forces) * load(frame, unknown) + pulls(frame, frame.bars.size, forces, unknown))
}

// A roller pushes or pulls only square to its track.
pub spec fn can_give(support: Support?, x: Int, y: Int) -> Bool {
  match support {
    some(:pin) => true
    some(:roller(track)) => x * track.x.value() + y * track.y.value() == 0
    none => x == 0 and y == 0
  }
}

pub spec fn is_held(frame: Frame, forces: Values, joint: Int) -> Bool {
  0 <= joint < frame.joints.size
    and can_give(
      frame.joints[joint].support,
      needed(frame, forces, 2 * joint),
      needed(frame, forces, 2 * joint + 1),
    )
}

pub spec fn is_balance(frame: Frame, forces: Values) -> Bool {
  forces.is_zero_from(frame.bars.size + 1)
    and scale(frame, forces) != 0
    and every joint in 0..frame.joints.size { is_held(frame, forces, joint) }
}

pub spec fn can_balance(frame: Frame) -> Bool {
  any forces: Values { is_balance(frame, forces) }
}

// Names one of the forces that the report gives: a bar's, or a support's along one axis.
pub spec type Amount = in_bar(Int) | in_support(unknown: Int)

// Returns that force times the scale. A bar's is also divided by the bar's length.
pub spec fn Amount.under(self, frame: Frame, forces: Values) -> Int {
  match self {
    :in_bar(index) => forces.at(index)
    :in_support(unknown) => if 0 <= unknown < 2 * frame.joints.size {
      needed(frame, forces, unknown)
    } else {
      0
    }
  }
}

// The force is top / bottom in every balance, or for a bar, that times its length.
pub spec fn Amount.is_always(self, frame: Frame, top: Int, bottom: Int) -> Bool {
  bottom != 0 and every forces: Values {
    if is_balance(frame, forces) { @under(frame, forces) * bottom == top * scale(frame, forces) }
  }
}

// There are two balances that disagree on it.
pub spec fn Amount.varies(self, frame: Frame) -> Bool {
  any one: Values {
    any other: Values {
      is_balance(frame, one)
        and is_balance(frame, other)
        and @under(frame, one) * scale(frame, other) != @under(frame, other) * scale(frame, one)
    }
  }
}
