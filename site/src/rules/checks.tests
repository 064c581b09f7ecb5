import ./habits { Habit }
import ./invent { invent_question }
import ./rank { Rank }
import ./shortcuts { Shortcut }

test "each shortcut picks what it would from the vendor's records" {
  (gap, rank) = (each(Habit.all), each(Rank.all))
  for seed in 0..200 {
    question = invent_question(gap, rank, seed)
    expect Check.all.map(check => check.shortcut_pick(question))
      == Shortcut.all.map(shortcut => shortcut.pick(question))
  }
}
