// Whether one run exceeds a subscriber's height for their duration.
import ./forecast { Level, StepMinutes, max_level }
import ./period { Period, Periods, Timeline, periods_leave_no_gap }

// A height is below the highest level, so that a run can always go above it.
pub type Height = Int where -max_level <= it < max_level
pub type Minutes = Int where 0 <= it <= 366 * 24 * 60

pub data Threshold { height: Height, minutes: Minutes }

// The readings from `first` through `last` are all above the height, and those two are at least the
// duration apart.
pub spec fn Threshold.is_stretch(self, levels: [Level], step: Int, first: Int, last: Int) -> Bool {
  0 <= first <= last < levels.size
    and (last - first) * step >= @minutes
    and every at in first..=last { levels[at] > @height }
}

pub spec fn Threshold.has_stretch(self, levels: [Level], step: Int) -> Bool {
  any last in 0..levels.size {
    any first in 0..=last { @is_stretch(levels, step, first, last) }
  }
}

// A stretch is measured in full, and only has to overlap the period. With no period, any will do.
pub spec fn Threshold.has_stretch_in(
  self,
  period: Period?,
  levels: [Level],
  timeline: Timeline,
) -> Bool {
  asked = period else return @has_stretch(levels, timeline.step)
  any last in 0..levels.size {
    any first in 0..=last {
      @is_stretch(levels, timeline.step, first, last)
        and timeline.time_of(first) < asked.end
        and timeline.time_of(last) >= asked.start
    }
  }
}

// **No hidden surge.** If the periods cover a forecast, no stretch is lost at their edges, and none
// is made up.
pub proof fn periods_hide_no_surge(
  threshold: Threshold,
  periods: Periods,
  levels: [Level],
  timeline: Timeline,
) {
  require levels.size == timeline.points
  require periods.start <= timeline.start
  require timeline.time_of(levels.size - 1) < periods.number(periods.count - 1).end

  claim threshold.has_stretch(levels, timeline.step) == any period: Period {
    periods.has(period)
      and timeline.reaches(period)
      and threshold.has_stretch_in(period, levels, timeline)
  }

  prove every at in 0..levels.size {
    any period: Period {
      periods.has(period)
        and timeline.reaches(period)
        and period.start <= timeline.time_of(at) < period.end
    }
  } by {
    periods_leave_no_gap(periods, timeline.time_of(at))
  }
}

// One pass over a run's readings. It keeps its place from one period to the next, so a hundred
// periods cost little more than one.
pub type Scan {
  pub readonly threshold: Threshold,
  pub readonly levels: [Level],
  pub readonly timeline: Timeline,
  steps: Size,      // the fewest that last for the duration
  from: Size = 0,   // the first reading that isn't before the latest period
  start: Size = 0,  // where the current stretch began
  at: Size = 0,     // the next reading to look at
} where levels.size <= timeline.points
  claim every steps: Int {
    (steps >= @steps) == (steps * @timeline.step >= @threshold.minutes)
  }

  // The current stretch is unbroken, and couldn't have begun any earlier.
  claim @start <= @at <= @levels.size and every i in @start..@at { @levels[i] > @threshold.height }
  claim @start == 0 or @levels[@start - 1] <= @threshold.height

  // It has passed no stretch that a later period could need.
  claim every last in @from..@at {
    every first in 0..=last {
      not @threshold.is_stretch(@levels, @timeline.step, first, last)
    }
  }

pub spec fn Scan.has_inputs_of(self, other: Scan) -> Bool {
  @threshold == other.threshold and @levels == other.levels and @timeline == other.timeline
}

pub fn Scan.new(threshold: Threshold, levels: [Level], timeline: Timeline) -> Scan {
  Scan { threshold, levels, timeline, steps: threshold.minutes.ceil_div(timeline.step) }
}

// Periods have to come earliest first.
pub fn Scan.exceeds_in(edit self, period: Period?) -> Bool {
  // **Unbroken stretch.** Nothing else meets a duration, and no such stretch is missed.
  claim result == @threshold.has_stretch_in(period, @levels, @timeline)
  claim @has_inputs_of(old self)

  asked = period else return @finds_stretch_from(0)
  @finds_stretch_from(@timeline.readings_before(asked.start))
    and @timeline.time_of(@start) < asked.end
}

// Stops at the first reading, from `from` on, by which a stretch has lasted for the duration.
fn Scan.finds_stretch_from(edit self, from: Size) -> Bool {
  // This is all that stops a caller from asking about an earlier period, whose readings it has
  // passed.
  require from >= @from

  claim @has_inputs_of(old self)
  claim @from == from
  claim if result {
    @at >= from and @threshold.is_stretch(@levels, @timeline.step, @start, @at)
  } else {
    @at == @levels.size
  }

  @from = from
  while @at < @levels.size {
    if @levels[@at] <= @threshold.height {
      @start = @at + 1
    } else if @at - @start >= @steps and @at >= from {
      return true
    }

    @at += 1
  }

  false
}
