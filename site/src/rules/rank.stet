// Cases get harder as an analyst gets more of them right.
import json { Json }

pub table Rank | title: Str       | right_needed: Int | periods: Int {
  trainee      | "Trainee"        | 0                 | 2
  analyst      | "Analyst"        | 4                 | 3
  senior       | "Senior analyst" | 8                 | 3
}

pub Rank is Json

pub fn rank_for(right_answers: Int) -> Rank {
  claim (result == :trainee) == (right_answers < 4) and (result == :senior) == (right_answers >= 8)

  Rank.all.last_where(rank => rank.right_needed <= right_answers) else :trainee
}

pub fn Rank.next(self) -> Rank? { Rank.all.get(Int(self) + 1) }

expect [0, 3, 4, 7, 8, 500].map(rank_for)
  == [:trainee, :trainee, :analyst, :analyst, :senior, :senior]

expect Rank.all.map(rank => rank.next()) == [some(:analyst), some(:senior), none]
