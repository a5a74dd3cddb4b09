// Counts one forecast's runs for one subscriber's question, or for one of its periods, and decides
// it as early as it can.
//
// In the claims, `complete` is the complete forecast: each run's RunOutput at the question's
// station. They're proved for every one, so they hold whatever the unfinished runs turn out to be,
// and whichever of them fail.
import ./forecast { RunOutput, Forecast, ForecastId, Level, SeriesId, Station, max_level, max_runs }
import ./period { Period, Periods, Timeline }
import ./threshold { Scan, Threshold }

const max_denominator = 1_000_000

// The fraction of a forecast's runs that have to exceed the threshold.
pub data Odds { numerator: Int, denominator: Int }
  where 1 <= numerator <= denominator <= max_denominator

spec fn Odds.are_met_by(self, exceeding: Int, runs: Int) -> Bool {
  exceeding * @denominator >= @numerator * runs
}

pub fn Odds.ratio(numerator: Int, denominator: Int) -> Odds? {
  if 1 <= numerator <= denominator <= max_denominator {
    Odds { numerator, denominator }
  } else {
    none
  }
}

// With no periods, it's about each forecast as a whole.
pub data Question { station: Station, threshold: Threshold, odds: Odds, periods: Periods? = none }

// Returns the period of each tally that a forecast needs, earliest first.
pub fn Question.periods_in(self, announced: Forecast) -> List<Period?> {
  claim result.is_empty()
    == (@periods is some(asked) and asked.are_outside(Timeline.of_forecast(announced)))
  claim every period: Period? {
    result.count(it => it == period) == Int(match period {
      some(it) =>
        @periods is some(asked) and asked.has(it) and Timeline.of_forecast(announced).reaches(it)
      none => @periods is none
    })
  }

  periods = @periods else return [none]
  timeline = Timeline.of_forecast(announced)
  periods.list().filter(it => timeline.reaches(it)).map(it => some(it))
}

pub type Verdict = yes | no
pub type Outcome = pending | exceeding | not_exceeding | left_out

pub type Tally {
  // It's shared, since a connection may have 1,600 tallies.
  pub readonly question: Frozen<Question>,
  pub readonly forecast: ForecastId,
  pub readonly timeline: Timeline,
  pub readonly period: Period?,  // or none, for the whole forecast
  outcomes: List<Outcome>,       // one for each run

  // These are kept, since each period asks for them after each run.
  exceeding: Size = 0,
  not_exceeding: Size = 0,
  left_out: Size = 0,
} where 1 <= outcomes.size <= max_runs
  claim @exceeding == @outcomes.count(it => it == :exceeding)
  claim @not_exceeding == @outcomes.count(it => it == :not_exceeding)
  claim @left_out == @outcomes.count(it => it == :left_out)
  claim @outcomes.size - @exceeding - @not_exceeding - @left_out
    == @outcomes.count(it => it == :pending)
  claim if @period is some(it) { @timeline.reaches(it) }

pub spec fn Tally.has_shape_of(self, announced: Forecast) -> Bool {
  @timeline == Timeline.of_forecast(announced) and @outcomes.size == announced.runs
}

pub fn Tally.is_about(self, id: SeriesId) -> Bool {
  id.forecast == @forecast and id.station == @question.station
}

// How a run has been counted.
pub spec fn Tally.outcome_of(self, run: Int) -> Outcome { @outcomes.get(run - 1) else :pending }

pub spec fn Tally.is_exceeded_by(self, levels: [Level]) -> Bool {
  @question.threshold.has_stretch_in(@period, levels, @timeline)
}

// How a run should be counted.
pub spec fn Tally.outcome_for(self, output: RunOutput) -> Outcome {
  :levels(levels) = output else return :left_out
  if @is_exceeded_by(levels) { :exceeding } else { :not_exceeding }
}

// The verdict of a complete forecast.
pub spec fn Tally.final_verdict(self, complete: [RunOutput]) -> Verdict {
  exceeding = complete.count(run => @outcome_for(run) is :exceeding)
  remaining = complete.count(run => run is not :failed)
  if @question.odds.are_met_by(exceeding, remaining) { :yes } else { :no }
}

// Whether the runs that have been counted so far could be part of this complete forecast.
pub spec fn Tally.fits(self, complete: [RunOutput]) -> Bool {
  complete.size == @outcomes.size
    and complete.any(run => run is not :failed)
    and every at, run in complete {
      run.has_size_or_failed(@timeline.points)
        and (@outcomes[at] is :pending or @outcomes[at] == @outcome_for(run))
    }
}

pub spec fn Tally.unfinished_stay_at(self, level: Int, complete: [RunOutput]) -> Bool {
  every at, outcome in @outcomes {
    if outcome is :pending and at < complete.size {
      complete[at] is :levels(levels) and every it in levels { it == level }
    }
  }
}

pub fn Tally.new(
  question: Frozen<Question>,
  id: ForecastId,
  of: Forecast,
  period: Period?,
) -> Tally {
  proved require if period is some(it) { Timeline.of_forecast(of).reaches(it) }

  claim result.question == question and result.forecast == id and result.period == period
  claim result.timeline == Timeline.of_forecast(of)
  claim result.outcomes.size == of.runs and result.runs_that_are(:pending) == of.runs
  claim result.settled() == 0 and every run: Int { result.outcome_of(run) is :pending }

  outcomes = List.filled(of.runs, Outcome.pending)
  Tally { question, forecast: id, timeline: Timeline.of_forecast(of), period, outcomes }
}

// The tallies of one question's periods share the scan of a run, and take it earliest first.
pub fn Tally.count(edit self, id: SeriesId, edit scan: Scan) {
  // **Never mixed.** Only this forecast's runs, at this station, can be counted.
  require id.forecast == @forecast and id.station == @question.station
  require id.run <= @outcomes.size and scan.levels.size == @timeline.points
  require scan.threshold == @question.threshold and scan.timeline == @timeline
  proved require @is_about(id)

  // **Counted once.** A run's first series settles its outcome, and nothing else changes.
  spec at = id.run - 1
  claim identical(self, Tally {
    ..old self,
    outcomes: @outcomes,
    exceeding: @exceeding,
    not_exceeding: @not_exceeding,
  })

  claim @outcomes == (old @outcomes).with_item_at(at, @outcomes[at])
  claim if (old @outcomes)[at] is :pending {
    @outcomes[at] == if @is_exceeded_by(scan.levels) { :exceeding } else { :not_exceeding }
  } else {
    @outcomes[at] == (old @outcomes)[at]
  }

  claim @settled() == (old self).settled() + Int((old @outcomes)[at] is :pending)
  claim scan.has_inputs_of(old scan)

  // So a tally that's given a forecast's own runs, in any order, goes on fitting that forecast.
  claim every complete: [RunOutput] {
    if (old self).fits(complete) and complete[at] is :levels(levels) and levels == scan.levels {
      @fits(complete)
    }
  }

  if @outcomes[id.run - 1] is not :pending { return }
  if scan.exceeds_in(@period) {
    @outcomes[id.run - 1] = :exceeding
    @exceeding += 1
  } else {
    @outcomes[id.run - 1] = :not_exceeding
    @not_exceeding += 1
  }
}

// Takes out a failed run. One that's already counted stays, since a verdict may rest on it.
pub fn Tally.leave_out(edit self, id: SeriesId) {
  require id.run <= @outcomes.size
  proved require @is_about(id)

  spec at = id.run - 1
  claim identical(self, Tally { ..old self, outcomes: @outcomes, left_out: @left_out })
  claim if (old @outcomes)[at] is :pending {
    @outcomes == (old @outcomes).with_item_at(at, :left_out) and @left_out == old @left_out + 1
  } else {
    identical(self, old self)
  }

  if @outcomes[id.run - 1] is not :pending { return }
  @outcomes[id.run - 1] = :left_out
  @left_out += 1
}

pub fn Tally.runs_that_are(self, outcome: Outcome) -> Size {
  claim result == @outcomes.count(it => it == outcome)

  match outcome {
    :pending => @outcomes.size - @settled()
    :exceeding => @exceeding
    :not_exceeding => @not_exceeding
    :left_out => @left_out
  }
}

pub fn Tally.settled(self) -> Size { @exceeding + @not_exceeding + @left_out }

fn Tally.remaining(self) -> Size { @outcomes.size - @left_out }

// The fewest exceeding runs that make the verdict a yes.
pub fn Tally.needed(self) -> Int {
  claim every runs: Int {
    (runs >= result) == @question.odds.are_met_by(runs, @remaining())
  }

  (@question.odds.numerator * @remaining()).ceil_div(@question.odds.denominator)
}

// Returns none while the unfinished runs could still decide it either way.
pub fn Tally.verdict(self) -> Verdict? {
  // **Never wrong.** A verdict is the one that the complete forecast gives.
  claim every complete: [RunOutput] {
    if @fits(complete) and result is some(verdict) { verdict == @final_verdict(complete) }
  } by {
    if @fits(complete) { counts_bound_the_verdict(self, complete) }
  }

  // **Never late.** With no verdict, the unfinished runs could still give a yes by all being as
  // high as can be, and a no by all being as low.
  claim every complete: [RunOutput] {
    if result is none and @fits(complete) and @unfinished_stay_at(max_level, complete) {
      @final_verdict(complete) is :yes
    }
  } by {
    if @fits(complete) { counts_bound_the_verdict(self, complete) }
  }

  claim every complete: [RunOutput] {
    if result is none and @fits(complete) and @unfinished_stay_at(-max_level, complete) {
      @final_verdict(complete) is :no
    }
  }

  claim if @runs_that_are(:pending) == 0 { result is not none }

  exceeding = @runs_that_are(:exceeding)
  if exceeding >= @needed() { return :yes }

  is_long_enough = (@timeline.points - 1) * @timeline.step >= @question.threshold.minutes
  may_yet_exceed = if is_long_enough { @runs_that_are(:pending) } else { 0 }
  if exceeding + may_yet_exceed < @needed() { :no } else { none }
}

// Whether the forecast lacks some of the period's hours, and so can't give an all-clear for it.
pub fn Tally.is_partial(self) -> Bool { @period is some(it) and not @timeline.spans(it) }

// What the counts so far say about the verdict in the end.
proof fn counts_bound_the_verdict(tally: Tally, complete: [RunOutput]) {
  require tally.fits(complete)

  spec odds = tally.question.odds
  spec is_yes = tally.final_verdict(complete) is :yes
  spec runs = tally.remaining()
  spec most = runs - tally.not_exceeding
  spec is_long_enough =
    (tally.timeline.points - 1) * tally.timeline.step >= tally.question.threshold.minutes
  claim if odds.are_met_by(tally.exceeding, runs) { is_yes }
  claim if is_yes { is_long_enough and odds.are_met_by(most, runs) }
  claim if is_long_enough and tally.unfinished_stay_at(max_level, complete) {
    is_yes == odds.are_met_by(most, runs)
  }

  claim if tally.unfinished_stay_at(-max_level, complete) {
    is_yes == odds.are_met_by(tally.exceeding, runs)
  }

  spec total = complete.count(run => tally.outcome_for(run) is :exceeding)
  spec remaining = complete.count(run => run is not :failed)
  counts_bound_the_total(tally, complete, complete.size)

  // A pending run that fails can't raise what's needed, and lowers it by no more than the one run
  // that it could have added. So it overturns neither a yes nor a no.
  prove 0 < remaining <= runs and tally.exceeding <= total <= most - (runs - remaining)
}

// Relates the counts to the runs that exceed in the end, among the first `size` runs.
proof fn counts_bound_the_total(tally: Tally, complete: [RunOutput], size: Int) {
  require tally.fits(complete), 0 <= size <= complete.size

  spec threshold = tally.question.threshold
  spec total = complete[..size].count(run => tally.outcome_for(run) is :exceeding)
  spec remaining = complete[..size].count(run => run is not :failed)
  spec yet_to_fail = size - tally.outcomes[..size].count(it => it == :left_out) - remaining
  spec exceeding = tally.outcomes[..size].count(it => it == :exceeding)
  spec pending = tally.outcomes[..size].count(it => it == :pending)
  spec is_long_enough = (tally.timeline.points - 1) * tally.timeline.step >= threshold.minutes
  claim yet_to_fail >= 0 and exceeding <= total <= exceeding + pending - yet_to_fail
  claim if not is_long_enough { total == 0 }
  claim if is_long_enough and tally.unfinished_stay_at(max_level, complete) {
    total == exceeding + pending and yet_to_fail == 0
  }

  claim if tally.unfinished_stay_at(-max_level, complete) {
    total == exceeding and yet_to_fail == 0
  }

  if size > 0 {
    counts_bound_the_total(tally, complete, size - 1)
    if complete[size - 1] is :levels(levels) { extremes(tally, levels) }
  }
}

// What can be told about a run from its length alone, or from its staying at the highest or lowest
// level.
proof fn extremes(tally: Tally, levels: [Level]) {
  require levels.size == tally.timeline.points

  spec threshold = tally.question.threshold
  spec step = tally.timeline.step
  spec is_long_enough = (levels.size - 1) * step >= threshold.minutes
  claim if tally.is_exceeded_by(levels) { is_long_enough }
  claim if every it in levels { it == -max_level } { not tally.is_exceeded_by(levels) }
  claim if is_long_enough and every it in levels { it == max_level } {
    tally.is_exceeded_by(levels)
  }
}
