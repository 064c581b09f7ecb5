// Checks that range over every screen.
import test_tabs { css, open_tab }
import ./pages { open_on, pick_final_revision, text_of }
import ./rules/invent { invent_question }
import ./rules/question { Question }
import ./rules/samples { revision_day }

with test_tabs

// Revenue has the longest values, and a senior has the most records.
fn crowded_question() -> Question {
  questions = List.filled_by(60, seed => invent_question(:after_close, :senior, seed))
  questions.first_where(question => question.metric == :revenue) else panic("no revenue")
}

test "every screen fits a small phone, and so does every button in the records" {
  set_time_limit(120s)
  tab = open_on(crowded_question())
  tab.resize(360, 740)
  expect not tab.overflows_horizontally(css("html"))

  pick_final_revision(tab)
  test_tabs.wait(1s)
  (panel, button) = (tab.bounding_box(css(".records")), tab.bounding_box(css(".choice.mistake")))
  expect button.x + button.width < panel.x + panel.width
  for screen in ["Drill", "Your habits", "Why it matters"] {
    tab.click(screen)
    test_tabs.wait(2s)
    expect not tab.overflows_horizontally(css("html"))
  }
}

test "a small phone shows every check, in the drill and in the report" {
  set_time_limit(120s)
  tab = open_on(revision_day((16, 0), (16, 0), vendor_offset: -3))
  tab.resize(360, 740)
  tab.click("$1.31")
  for screen in ["Drill", "Your habits"] {
    tab.click(screen)
    test_tabs.wait(1s)
    expect text_of(tab, ".check-mark") == "Missed | Missed | Untested | Untested"
    expect tab.screen().contains("What's left for a sign-off")
    expect not tab.overflows_horizontally(css("html"))
  }
}

test "clicking about at random breaks nothing" {
  set_time_limit(120s)
  open_tab("/").run_random_steps(150)
}
