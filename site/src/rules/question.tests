import ./invent { invent_question }
import ./samples { at, close_call, still_waiting }

test "each value on the timeline gets its own verdict, whatever the vendor's clock" {
  question = Question { ..close_call(), vendor_offset: each(0, -5, 5) }
  expect question.answer() == 142
  expect question.judge(142) == :right
  expect question.judge(131) == :slip(:after_close)
  expect question.judge(118) == :slip(:final_revision)
  expect question.judge(150) == :wrong_period
  expect question.judge(none) == :slip(:overcaution)
}

test "another period's release isn't an answer, even when it's the only one out" {
  expect still_waiting().answer() is none
  expect still_waiting().judge(none) == :right
  expect still_waiting().judge(131) == :wrong_period
  expect still_waiting().judge(150) == :slip(:period_end)
}

expect close_call().offers(none) and close_call().offers(161) and not close_call().offers(7)

test "an analyst's records are in the order of their release" {
  question = Question { ..close_call(), rank: :analyst }
  values = question.records().map(version => question.timeline.value(version))
  expect values == [142, 131, 150, 118, 156, 161]
}

test "a senior's records are shuffled, so that any version may come in any row" {
  orders = List.filled_by(200, seed => invent_question(:after_close, :senior, seed).records())
  for row in 0..9 { expect Set.of(orders.map(order => order[row])).size == 9 }
}

test "the vendor's clock changes a stamp, and not the answer" {
  question = Question { ..close_call(), vendor_offset: -3 }
  expect question.on_vendor_clock(question.period().revised) == at("2019-05-30", 13, 5)
  expect question.answer() == 142
}

test "a stamp that the vendor's clock carries past midnight changes its date" {
  ahead = Question { ..close_call(), vendor_offset: 5 }
  behind = Question { ..close_call(), vendor_offset: -5 }
  expect ahead.on_vendor_clock(at("2019-05-31", 19, 0)) == at("2019-06-01", 0, 0)
  expect behind.on_vendor_clock(at("2019-06-01", 4, 59)) == at("2019-05-31", 23, 59)
}
