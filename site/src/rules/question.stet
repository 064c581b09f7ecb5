// One case in the drill: a timeline, a requested period and a decision.
import json { Json }
import random
import ./calendar { Stamp, market_close }
import ./habits { Habit, diagnose }
import ./metrics { Metric }
import ./rank { Rank }
import ./timeline { Period, Stage, Timeline, Version }

// How many hours the vendor's clock is ahead of the exchange's.
pub type ClockOffset = Int where -5 <= it <= 5

// The decision always catches the habit whose gap the question is counted toward.
pub data Question {
  publisher: Text,
  metric: Metric,
  timeline: Timeline,
  asked: Size,
  decision: Stamp,
  gap: Habit,
  rank: Rank,
  vendor_offset: ClockOffset = 0,
} where asked < timeline.periods.size and gap.is_caught_at(timeline.periods[asked], decision)

pub Question is Json

pub type Verdict = right | slip(Habit) | wrong_period
pub Verdict is Json

pub fn Question.period(self) -> Period { @timeline.periods[@asked] }

pub spec fn Question.is_in_gap(self) -> Bool { @gap.has_in_gap(@period(), @decision) }

pub fn Question.known_at(self, moment: Stamp) -> Version? {
  claim result == @period().known_at(moment).map(stage => Version { period: @asked, stage })

  Version { period: @asked, stage: try @period().known_at(moment) }
}

// The value that was available at the decision, or none if nothing was.
pub fn Question.answer(self) -> Int? {
  claim result == @period()
    .known_at(@decision)
    .map(stage => @timeline.value(Version { period: @asked, stage }))

  @timeline.value(try @known_at(@decision))
}

// A pick is a value, or none for "nothing had been published".
pub fn Question.offers(self, pick: Int?) -> Bool {
  claim if pick is none or pick == @answer() { result }
  claim every period in 0..@timeline.periods.size {
    every stage: Stage {
      if pick == @timeline.value(Version { period, stage }) { result }
    }
  }

  // No other value is offered.
  claim if result and pick is some(value) {
    @timeline.source_of(value) is some(source) and @timeline.value(source) == value
  }

  @timeline.source_of(pick else return true) is not none
}

pub fn Question.judge(self, pick: Int?) -> Verdict {
  claim never panics
  claim (result == :right) == (pick == @answer())

  // A value from the future, or from another period, is never marked right.
  claim every period in 0..@timeline.periods.size {
    every stage: Stage {
      version = Version { period, stage }
      if result == :right and pick == @timeline.value(version) {
        period == @asked and @timeline.released(version).is_before(@decision)
      }
    }
  }

  // A value is called another period's exactly when the requested period has no such version.
  claim (result == :wrong_period)
    == (pick is not none and every stage: Stage { pick != @value_of(stage) })

  // Nobody is accused of a peek unless they used the future, and no peek is excused.
  claim (result is :slip(habit) and habit != :overcaution) == any stage: Stage {
    pick == @value_of(stage) and not @period().released(stage).is_before(@decision)
  }

  // A peek is named by its release's day, and then by its version.
  claim every stage: Stage {
    released = @period().released(stage)
    if pick == @value_of(stage) and not released.is_before(@decision) {
      (result == :slip(:after_close)) == (released.day == @decision.day)
        and (result == :slip(:period_end)) == (released.day > @decision.day and stage == :first)
    }
  }

  // Nobody is told that they used a release from after the close when it came out earlier.
  claim every stage: Stage {
    if result == :slip(:after_close) and pick == @value_of(stage) {
      @period().released(stage).minute >= market_close
    }
  }

  var stage: Stage? = none
  if pick is some(value) {
    source = @timeline.source_of(value) else return :wrong_period
    if source.period != @asked { return :wrong_period }
    stage = source.stage
  }

  :slip(diagnose(@period(), @decision, stage) else return :right)
}

// Where each wrong value among these picks came from.
pub fn Question.wrong_versions(self, picks: [Int?]) -> List<Version> {
  wrong = picks.filter(pick => pick != @answer())
  wrong.filter_map(pick => @timeline.source_of(try pick))
}

// The requested period's value at this stage.
pub spec fn Question.value_of(self, stage: Stage) -> Int {
  @timeline.value(Version { period: @asked, stage })
}

// An analyst with the habit that a question was made for picks wrongly, and that habit is named.
pub proof fn each_question_catches_its_habit(question: Question, pick: Int?) {
  require match question.gap.reads(question.period(), question.decision) {
    some(stage) => pick == question.value_of(stage)
    none => pick is none
  }

  claim question.judge(pick) == :slip(question.gap)
}

// The vendor's file gets less tidy as the rank goes up.
pub fn Question.records(self) -> List<Version> {
  claim is_permutation(result, @timeline.versions())
  claim if @rank == :trainee { result == @timeline.versions() }
  claim every row in 1..result.size {
    if @rank == :analyst {
      not @timeline.released(result[row]).is_before(@timeline.released(result[row - 1]))
    }
  }

  var versions = @timeline.versions()
  match @rank {
    :trainee => {}
    :analyst => versions.sort_by(version => @timeline.released(version).in_minutes())
    :senior => {
      var rng = random.new(@decision.in_minutes())
      rng.shuffle(edit versions)
    }
  }

  versions
}

// Every pick, in the order that they're shown: each record's value, and then nothing.
pub fn Question.picks(self) -> List<Int?> {
  spec rows = @records()
  claim result.size == rows.size + 1 and result[rows.size] is none
  claim every row in 0..rows.size { result[row] == @timeline.value(rows[row]) }

  @records().map(record => some(@timeline.value(record))) + [none]
}

pub fn Question.on_vendor_clock(self, stamp: Stamp) -> Stamp {
  claim result.in_minutes() == stamp.in_minutes() + 60 * @vendor_offset

  stamp.plus_minutes(@vendor_offset * 60)
}
