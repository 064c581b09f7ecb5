// The nine ways in which a colleague may have filled a backtest's table.
import json { Json }
import ./checks { Check }
import ./habits { Habit }
import ./question { Question }
import ./timeline { Version }

pub type Method =
  | sound
  | period_end
  | final_revision
  | after_close
  | overcaution
  | vendor_clock
  | same_minute
  | evening_release
  | right_period

pub Method is Json

pub type Flaw = habit(Habit) | shortcut(Check)

pub table Method.flaw(self) -> Flaw? {
  :sound           => none
  :period_end      => :habit(:period_end)
  :final_revision  => :habit(:final_revision)
  :after_close     => :habit(:after_close)
  :overcaution     => :habit(:overcaution)
  :vendor_clock    => :shortcut(:vendor_clock)
  :same_minute     => :shortcut(:same_minute)
  :evening_release => :shortcut(:evening_release)
  :right_period    => :shortcut(:right_period)
}

pub fn Method.title(self) -> Str {
  match @flaw() else return "Sound" {
    :habit(habit) => habit.title
    :shortcut(check) => check.title
  }
}

// The value that someone who follows this method uses, or none if they use nothing.
pub fn Method.pick(self, question: Question) -> Int? {
  claim if self == :sound { result == question.answer() }

  match @flaw() else return question.answer() {
    :habit(habit) => {
      stage = try habit.reads(question.period(), question.decision)
      question.timeline.value(Version { period: question.asked, stage })
    }
    :shortcut(check) => check.shortcut_pick(question)
  }
}
