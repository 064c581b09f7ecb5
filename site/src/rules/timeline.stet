// A timeline has a few periods of one figure, each of which is published and then revised twice.
import json { Json }
import ./calendar { Day, Minute, Stamp }

pub table Stage | label: Str {
  first         | "First release"
  revised       | "Revision"
  final         | "Final revision"
}

pub Stage is Json

// Every wait is at least this many days, which leaves room for a decision inside it.
pub const shortest_wait = 12

// The days that a figure covers, and when each of its versions came out.
pub data Period { first_day: Day, last_day: Day, first: Stamp, revised: Stamp, final: Stamp }
  where first_day <= last_day
    and last_day + shortest_wait <= first.day
    and first.day + shortest_wait <= revised.day
    and revised.day + shortest_wait <= final.day

pub Period is Json

pub fn Period.released(self, stage: Stage) -> Stamp {
  match stage {
    :first => @first
    :revised => @revised
    :final => @final
  }
}

pub fn Period.set_time(edit self, stage: Stage, minute: Minute) {
  match stage {
    :first => @first.minute = minute
    :revised => @revised.minute = minute
    :final => @final.minute = minute
  }
}

// This is the drill's one rule: the latest version released before the moment, or else nothing.
pub fn Period.known_at(self, moment: Stamp) -> Stage? {
  claim (result is none) == every stage: Stage { not @released(stage).is_before(moment) }
  claim if result is some(known) { @released(known).is_before(moment) }
  claim every stage: Stage {
    if result is some(known) and stage != known and @released(stage).is_before(moment) {
      @released(stage).is_before(@released(known))
    }
  }

  @latest(released => released.is_before(moment))
}

// The latest version whose release time passes the test.
pub fn Period.latest(self, counts: fn(Stamp) -> Bool) -> Stage? {
  if counts(@final) { return :final }
  if counts(@revised) { return :revised }
  if counts(@first) { return :first }
  none
}

// The future can't leak in: two histories that agree up to a moment have the same answer then.
pub proof fn the_future_changes_nothing(one: Period, other: Period, moment: Stamp) {
  require every stage: Stage {
    if one.released(stage).is_before(moment) or other.released(stage).is_before(moment) {
      one.released(stage) == other.released(stage)
    }
  }

  claim one.known_at(moment) == other.known_at(moment)
}

// One published number. `period` is a position in the timeline's list.
pub data Version { period: Size, stage: Stage }

// `values` has three for each period, in the order of the stages.
pub type Timeline { pub readonly periods: List<Period>, values: List<Int> }
  claim @values.size == 3 * @periods.size
  // No two versions have the same value.
  // allow(slow-guard): A timeline has at most nine values.
  claim every later in 0..@values.size {
    every earlier in 0..later { @values[earlier] != @values[later] }
  }

pub Timeline is Json

// A value that's already taken is raised until it's free.
pub fn Timeline.new(periods: [Period], wanted: [Int]) -> Timeline {
  require wanted.size == 3 * periods.size
  claim result.periods == periods

  var values = List<Int>()
  for wish in wanted {
    var value = wish
    while values.has(value) { value += 1 }
    values.push(value)
  }

  Timeline { periods, values }
}

pub fn Timeline.scaled(self, factor: Int) -> Timeline {
  require factor > 0
  claim result.periods == @periods and result.is_in_steps_of(factor)

  Timeline { periods: @periods, values: @values.map(value => value * factor) }
}

pub spec fn Timeline.is_in_steps_of(self, step: Int) -> Bool {
  every value in @values { value % step == 0 }
}

pub fn Timeline.versions(self) -> List<Version> {
  claim result.size == 3 * @periods.size
  claim every period in 0..@periods.size {
    every stage: Stage { result[3 * period + Int(stage)] == Version { period, stage } }
  }

  List.filled_by(@values.size, index => version_at(index))
}

pub fn Timeline.released(self, version: Version) -> Stamp {
  @periods[version.period].released(version.stage)
}

pub fn Timeline.value(self, version: Version) -> Int {
  @values[3 * version.period + Int(version.stage)]
}

pub fn Timeline.all_values(self) -> [Int] { @values }

// A value names its version, since no other version on the timeline has it.
pub fn Timeline.source_of(self, value: Int) -> Version? {
  claim if result is some(source) { source.period < @periods.size and @value(source) == value }
  claim every period in 0..@periods.size {
    every stage: Stage {
      if @value(Version { period, stage }) == value { result == Version { period, stage } }
    }
  }

  version_at(try @values.find(value))
}

fn version_at(index: Size) -> Version { Version { period: index / 3, stage: Stage.all[index % 3] } }
