// The periods that a subscriber asks about, and where they lie among a forecast's readings.
import ./forecast { Forecast, PointCount, StartTime, StepMinutes }

pub type PeriodMinutes = Int where 1 <= it <= 366 * 24 * 60
pub type PeriodCount = Int where 1 <= it <= 100

// It includes its start, and not its end.
pub data Period { start: Moment, end: Moment }

// Consecutive periods of one length.
pub data Periods { start: StartTime, length: PeriodMinutes, count: PeriodCount }

pub spec fn Periods.number(self, at: Int) -> Period {
  start = @start + 1m * @length * at
  Period { start, end: start + 1m * @length }
}

pub spec fn Periods.has(self, period: Period) -> Bool {
  any at in 0..@count { period == @number(at) }
}

pub spec fn Periods.are_outside(self, timeline: Timeline) -> Bool {
  every at in 0..@count { not timeline.reaches(@number(at)) }
}

// Returns them earliest first.
pub fn Periods.list(self) -> List<Period> {
  claim result.size == @count and every at, period in result { period == @number(at) }
  claim every period: Period { result.count(it => it == period) == Int(@has(period)) }

  List.filled_by(@count, at => Period { start: @edge(at), end: @edge(at + 1) })
}

fn Periods.edge(self, at: Int) -> Moment { @start + 1m * @length * at }

// Periods leave no gap, so each moment from their start to their end is in one.
pub proof fn periods_leave_no_gap(periods: Periods, moment: Moment) {
  require periods.start <= moment < periods.number(periods.count - 1).end

  claim any period: Period { periods.has(period) and period.start <= moment < period.end }

  spec at = (moment - periods.start) / (1m * periods.length)
  spec period = periods.list()[at]
  prove periods.has(period) and period.start <= moment < period.end
}

// When a forecast's readings are.
pub data Timeline { start: StartTime, step: StepMinutes, points: PointCount }

pub fn Timeline.of_forecast(announced: Forecast) -> Timeline {
  Timeline { start: announced.start, step: announced.step, points: announced.points }
}

pub fn Timeline.time_of(self, at: Int) -> Moment { @start + 1m * @step * at }

pub fn Timeline.reaches(self, period: Period) -> Bool {
  @start < period.end and @time_of(@points - 1) >= period.start
}

pub fn Timeline.spans(self, period: Period) -> Bool {
  @start <= period.start and @time_of(@points - 1) >= period.end
}

pub fn Timeline.readings_before(self, moment: Moment) -> Size {
  claim result <= @points
  claim every at in 0..@points { (at < result) == (@time_of(at) < moment) }

  if moment <= @start { return 0 }
  min((moment - @start).micros().ceil_div((1m * @step).micros()), @points)
}
