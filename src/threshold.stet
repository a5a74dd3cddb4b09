// Whether one run exceeds a subscriber's height for their duration.
import ./forecast { Level, StepMinutes, max_level }

// A height is below the highest level, so that a run can always go above it.
pub type Height = Int where -max_level <= it < max_level
pub type Minutes = Int where 0 <= it <= 366 * 24 * 60

pub data Threshold { height: Height, minutes: Minutes }

// The readings from `first` through `last` are all above the height, and those two are at least the
// duration apart.
pub spec fn Threshold.is_stretch(self, levels: [Level], step: Int, first: Int, last: Int) -> Bool {
  0 <= first <= last < levels.size
    and (last - first) * step >= @minutes
    and every at in first..=last { levels[at] > @height }
}

pub spec fn Threshold.has_stretch(self, levels: [Level], step: Int) -> Bool {
  any last in 0..levels.size {
    any first in 0..=last { @is_stretch(levels, step, first, last) }
  }
}

pub fn Threshold.is_exceeded_by(self, levels: [Level], step: StepMinutes) -> Bool {
  // **Unbroken stretch.** Nothing else meets a duration, and no such stretch is missed.
  claim result == @has_stretch(levels, step)

  var start = 0  // where the current stretch began
  for at, level in levels {
    // The current stretch is unbroken, and couldn't have begun any earlier.
    invariant 0 <= start <= at and every i in start..at { levels[i] > @height }
    invariant start == 0 or levels[start - 1] <= @height

    if level <= @height {
      start = at + 1
    } else if (at - start) * step >= @minutes {
      prove @is_stretch(levels, step, start, at)
      return true
    }
  }

  false
}
