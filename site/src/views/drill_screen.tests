import test_tabs { open_tab }
import ../pages { resume, text_of }
import ../rules/sample_drills { after_right_answers }

with test_tabs

test "the briefing ends with the desk that the analyst's right answers have earned" {
  (right_answers, desk) = each(
    (0, "Trainee desk. The records are tidy, and cover two periods."),
    (4, "Analyst desk. The records cover three periods, mixed in the order they came out."),
    (8, "Senior analyst desk. The records are in no order, and the vendor may keep another clock."),
  )
  tab = if right_answers == 0 { open_tab("/") } else { resume(after_right_answers(right_answers)) }
  expect text_of(tab, ".briefing > :last-child") == desk
}
