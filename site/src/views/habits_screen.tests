import test_tabs { css, open_tab }
import ../pages {
  answer_rightly, open_on, pick_final_revision, resume, save_drill, saved_drill, text_of,
}
import ../rules/sample_drills { after_right_answers, with_mark, with_run }
import ../rules/samples { close_call, only_the_last_quarter, revision_day }
import ../rules/timeline { Stage }

with test_tabs

test "before any answer, Your habits says so" {
  tab = open_tab("/")
  tab.click("Your habits")
  expect text_of(tab, "h2") == "Nothing is known about you yet."
  expect not tab.is_visible("Start over")
  tab.click("Go to the drill")
  expect tab.is_visible("Vendor's records")
}

test "Your habits names the blind spot, and counts slips and answers by gap" {
  tab = open_on(close_call())
  pick_final_revision(tab)
  tab.click("Your habits")
  expect text_of(tab, "h2") == "One slip to watch: final revision."

  tab.click("Drill")
  tab.click("Next case")
  pick_final_revision(tab)
  tab.click("Next case")
  answer_rightly(tab)
  tab.click("Your habits")
  expect tab.texts(css("hgroup > *")) == [
    "Trainee · 1 of 3 right",
    "Your blind spot: final revision.",
    "New timelines will keep putting the decision between a release and its revision.",
  ]
  expect text_of(tab, ".habit dd") == "0 | 0 of 0 | 2 | 1 of 2 | 0 | 0 of 1 | 0 | 0 of 0"
}

test "a habit that's been cleared keeps its count of slips" {
  tab = open_on(close_call())
  pick_final_revision(tab)
  for _ in 0..5 {
    tab.click("Next case")
    answer_rightly(tab)
  }

  tab.click("Your habits")
  expect text_of(tab, "h2") == "No habit stands against you."
  expect text_of(tab, ".habit:nth-child(2) dd") == "1 | 3 of 3"
}

test "a slip that's made again after clearing isn't said to have been made just once" {
  tab = open_on(close_call())
  pick_final_revision(tab)
  for _ in 0..5 {
    tab.click("Next case")
    answer_rightly(tab)
  }

  // The survey comes to a case in which the final revision is a peek from a later day.
  tab.click("Next case")
  while saved_drill(tab).case.question.gap != :period_end {
    answer_rightly(tab)
    tab.click("Next case")
  }

  pick_final_revision(tab)
  tab.click("Next case")
  answer_rightly(tab)
  expect text_of(tab, ".verdict small")
    .ends_with("since you had 1 slip of that kind to clear when it was dealt.")
  tab.click("Your habits")
  expect tab.texts(css(".habit:nth-child(2) dd"))[0] == "2"
}

test "another period's value ends a run and adds no slip, and Your habits leads with its check" {
  tab = open_on(only_the_last_quarter())
  save_drill(tab, with_run(saved_drill(tab), :period_end, 2))
  expect tab.count(css(".filled")) == 2
  tab.click("$1.36")
  tab.click("Your habits")
  expect tab.count(css(".filled")) == 0
  expect text_of(tab, ".habit dd") == "0 | 2 of 3 | 0 | 0 of 0 | 0 | 0 of 0 | 0 | 0 of 0"
  expect tab.texts(css("hgroup > *"))[1..] == [
    "You missed the Right period check.",
    "Keep to the requested period's records, even when another period has a newer one.",
  ]
  expect tab.texts(css(".check header")) == [
    "Vendor's clock check Untested",
    "Same minute check Untested",
    "Evening release check Untested",
    "Right period check Missed",
  ]
}

test "an open slip leads Your habits, and the checks that it missed lead once it's cleared" {
  tab = open_on(revision_day((16, 0), (16, 0), vendor_offset: -3))
  tab.click("$1.31")
  tab.click("Your habits")
  expect text_of(tab, "h2") == "One slip to watch: after the close."
  expect text_of(tab, ".left").ends_with("in all four gaps, and pass all four checks.")

  tab.click("Drill")
  for _ in 0..5 {
    tab.click("Next case")
    answer_rightly(tab)
  }

  tab.click("Your habits")
  expect text_of(tab, "h2") == "You missed the Vendor's clock and Same minute checks."
}

test "with every gap cleared, Your habits says which check is left" {
  tab = resume(after_right_answers(12))
  tab.click("Your habits")
  expect tab.texts(css("hgroup > *"))[1..] == [
    "No habit stands against you.",
    "You've cleared all four gaps, but a sign-off needs all four checks too.",
  ]
  expect text_of(tab, ".left") == "What's left for a sign-off: pass the Same minute check."
  expect text_of(tab, ".check-mark") == "Passed | Untested | Passed | Passed"
}

test "a missed Vendor's clock is always made good on a clock that's behind" {
  var drill = after_right_answers(16)
  drill.answer(copy drill.case, drill.case.question.answer())
  missed = with_mark(drill, :vendor_clock, :missed)
  for seed in 0..200 {
    drill = copy missed
    drill.advance(seed)
    question = drill.case.question
    expect question.vendor_offset < 0 and Stage.all.any(stage => {
      released = question.period().released(stage)
      not released.is_before(question.decision)
        and question.on_vendor_clock(released).is_before(question.decision)
    })
  }

  tab = resume(drill)
  expect text_of(tab, ".check-mark") == "Missed | Passed | Passed | Passed"
  answer_rightly(tab)
  tab.click("Your habits")
  expect tab.texts(css("hgroup > *"))[1..]
    == ["You're signed off.", "You've cleared all four gaps and passed all four checks."]
  expect not tab.screen().contains("can be believed")
}

test "starting over erases the checks" {
  tab = resume(after_right_answers(16))
  expect text_of(tab, ".check-mark") == "Passed | Passed | Passed | Passed"
  for label in ["Your habits", "Start over", "Erase"] { tab.click(label) }
  expect text_of(tab, ".check-mark") == "Untested | Untested | Untested | Untested"
}

test "starting over asks first, and then erases everything" {
  tab = open_on(close_call())
  tab.click("$1.42")
  tab.click("Your habits")
  tab.click("Start over")
  tab.press("escape")
  expect text_of(tab, "hgroup .eyebrow") == "Trainee · 1 of 1 right"

  tab.click("Start over")
  tab.click("Erase")
  expect text_of(tab, ".run") == "Untested | Untested | Untested | Untested"
  expect not tab.is_disabled("Nothing had been published yet")
}

test "starting over says what will be erased, and Cancel keeps it" {
  tab = open_tab("/")
  for label in ["$1.87", "Your habits", "Start over"] { tab.click(label) }
  expect tab.is_visible("Start over?")
  expect tab.is_visible(
    "Your answers, your audits, your rank and what the drill has learned about you will be erased."
  )

  tab.click("Cancel")
  expect tab.count(css("dialog")) == 0
  expect tab.texts(css("hgroup > *"))[..2]
    == ["Trainee · 0 of 1 right", "One slip to watch: final revision."]
}
