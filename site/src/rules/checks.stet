// The checks that a sign-off needs. Each is for a shortcut that gives the right answer in most
// cases, so that an analyst could clear every gap without giving it up.
import json { Json }
import ./calendar { market_close }
import ./question { Question }
import ./timeline { Stage, Version }

pub table Check   | title: Str {
  vendor_clock    | "Vendor's clock"
  same_minute     | "Same minute"
  evening_release | "Evening release"
  right_period    | "Right period"
}

pub Check is Json

pub type Mark = untested | passed | missed
pub Mark is Json

// Whether a right answer in this case would show that the analyst doesn't take the shortcut.
pub fn Check.is_tested_by(self, question: Question) -> Bool {
  // Other claims rest on this function, so these hold it to README.md's table, in plain numbers.
  spec period = question.period()
  spec decision = question.decision
  claim if self == :vendor_clock {
    result == any stage: Stage {
      printed = period.released(stage).in_minutes() + 60 * question.vendor_offset
      printed < decision.in_minutes() and not period.released(stage).is_before(decision)
    }
  }

  claim if self == :same_minute {
    result == any stage: Stage { period.released(stage) == decision }
  }

  claim if self == :evening_release {
    result == any stage: Stage {
      period.released(stage).day == decision.day
        and 16 * 60 <= period.released(stage).minute < decision.minute
    }
  }

  claim if self == :right_period {
    result == any other in question.timeline.periods {
      other.known_at(decision) is some(newest) and match period.known_at(decision) {
        some(known) => period.released(known).is_before(other.released(newest))
        none => true
      }
    }
  }

  match self {
    // A clock that's ahead only hides a fair release, so it can't show that an analyst won't peek.
    :vendor_clock => question.vendor_offset < 0 and @shortcut_goes_wrong(question)
    else => @shortcut_goes_wrong(question)
  }
}

// A pick can miss a check in a case that doesn't test it.
pub fn Check.is_missed_by(self, question: Question, pick: Int?) -> Bool {
  match self {
    // Any other period's value is this mistake, and not just the newest.
    :right_period => question.judge(pick) == :wrong_period
    else => pick == @shortcut_pick(question) and @shortcut_goes_wrong(question)
  }
}

fn Check.shortcut_goes_wrong(self, question: Question) -> Bool {
  @shortcut_pick(question) != question.answer()
}

// The mark that a pick earns, or none if it leaves the check as it was.
pub fn Check.mark_for(self, question: Question, pick: Int?) -> Mark? {
  spec is_right = pick == question.answer()
  spec is_its_mistake = if self == :right_period {
    pick is not none and every stage: Stage { pick != question.value_of(stage) }
  } else {
    not is_right and pick == @shortcut_pick(question)
  }

  claim (result == :passed) == (is_right and @is_tested_by(question))
  claim (result == :missed) == is_its_mistake
  claim result != :untested

  if pick == question.answer() {
    if @is_tested_by(question) { :passed } else { none }
  } else {
    if @is_missed_by(question, pick) { :missed } else { none }
  }
}

// What an analyst who takes this check's shortcut picks: the newest record that it lets through.
// If two came out in the same minute, that's the requested period's.
pub fn Check.shortcut_pick(self, question: Question) -> Int? {
  // The shortcuts that keep to the requested period pick the last version that they let through.
  claim every stage: Stage {
    if self != :right_period {
      (result == question.value_of(stage)) == every later: Stage {
        Int(later) < Int(stage)
          or @lets_through(question, Version { period: question.asked, stage: later })
            == (later == stage)
      }
    }
  }

  timeline = question.timeline
  usable = timeline.versions().filter(record => @lets_through(question, record))
  prove every stage: Stage {
    record = Version { period: question.asked, stage }
    timeline.versions()[3 * question.asked + Int(stage)] == record
      and usable.has(record) == @lets_through(question, record)
  }

  newest = try usable.max_by(
    record => (timeline.released(record).in_minutes(), record.period == question.asked)
  )
  timeline.value(newest)
}

fn Check.lets_through(self, question: Question, record: Version) -> Bool {
  (released, decision) = (question.timeline.released(record), question.decision)
  is_asked = record.period == question.asked
  is_that_evening = released.day == decision.day and released.minute >= market_close
  match self {
    :vendor_clock => is_asked and question.on_vendor_clock(released).is_before(decision)
    :same_minute => is_asked and not decision.is_before(released)
    :evening_release => is_asked and released.is_before(decision) and not is_that_evening
    :right_period => released.is_before(decision)
  }
}
