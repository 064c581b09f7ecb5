import test_tabs { BrowserTab, css }
import ../pages {
  answer_rightly, hand_in_with, open_audit, pick_another_period, resume, saved_drill, text_of,
}
import ../rules/sample_drills { after_right_answers, do_audit }
import ../wording/picks { show_pick }

with test_tabs

fn after_audits(cases: Size, outcomes: [Bool]) -> BrowserTab {
  var drill = after_right_answers(cases)
  for passes in outcomes { do_audit(edit drill, passes) }
  resume(drill)
}

// Both screens have to say the same.
fn standing_of(tab: BrowserTab) -> Text {
  tab.click("Audit")
  said = text_of(tab, ".auditor")
  tab.click("Your habits")
  expect text_of(tab, ".auditor") == said
  said
}

const earned = "You're an auditor: you're signed off, and your last three audits all passed."

test "Audit and Your habits say what's left to be an auditor" {
  (cases, handed_in, left) = each(
    (16, 0, "pass your next 3 audits"),
    (16, 1, "pass your next 2 audits"),
    (16, 2, "pass your next 3 audits"),
    (16, 4, "pass your next audit"),
    (11, 3, "get signed off in the drill, and pass your next 2 audits"),
    (11, 5, "get signed off in the drill"),
  )
  tab = after_audits(cases, [true, false, true, true, true][..handed_in])
  expect standing_of(tab) == "What's left to be an auditor: {left}."
}

test "an auditor is one no longer after a wrong answer, and is again with the sign-off" {
  tab = after_audits(16, [true, false, true, true, true])
  expect standing_of(tab) == earned and text_of(tab, ".audits h3") == "Your audits: 4 of 5 passed"
  expect text_of(tab, ".audits .badge") == "Passed | Passed | Passed | Failed | Passed"

  tab.click("Drill")
  pick_another_period(tab)
  expect standing_of(tab) == "What's left to be an auditor: get signed off in the drill."
  tab.click("Drill")
  while not tab.is_visible("Signed off.") {
    tab.click("Next case")
    answer_rightly(tab)
  }

  expect standing_of(tab) == earned
}

test "with no audits handed in, the list says when they open, and then what will be there" {
  (right_answers, said) = each(
    (7, "Audits open at the senior's rank. You need 1 more right answer in the drill."),
    (8, "The audits that you hand in will be listed here."),
  )
  tab = after_audits(right_answers, [])
  tab.click("Your habits")
  expect text_of(tab, ".audits h3") == "Your audits: 0 of 0 passed"
  expect text_of(tab, ".audits").ends_with(said)
  expect text_of(tab, ".audits").contains("Audits open") == (right_answers == 7)
  expect text_of(tab, ".audits").contains("will be listed") == (right_answers == 8)
}

test "Escape closes a reopened audit, and the focus goes back to its own button" {
  tab = after_audits(8, [true, false, true])
  tab.click("Your habits")
  tab.click("Review audit 2")
  expect text_of(tab, "dialog h2") == "The audit fails."
  tab.press("escape")
  expect tab.count(css("dialog")) == 0 and tab.is_focused("Review audit 2")
}

test "an old audit opens as it was handed in, with its records" {
  tab = open_audit(:after_close)
  hand_in_with(tab, [(6, "$1.61")], "Same minute")
  parts = ["h2", ".method", ".marked", ".clock-note", ".records td"]
  shown = parts.map(part => text_of(tab, part))
  tab.click("Next audit")

  tab.click("Your habits")
  expect text_of(tab, ".audits td")
    == "1 | Orrin & Vale, earnings per share | After the close | Same minute | Failed | Review"
  tab.click("Review audit 1")
  expect parts.map(part => text_of(tab, "dialog {part}")) == shown and not shown.has("")
  tab.click("Close")
  expect tab.count(css("dialog")) == 0
}

test "after 21 audits the last 20 can be reopened, and starting over erases them all" {
  set_time_limit(120s)
  tab = after_audits(16, [true; 21])
  tab.click("Your habits")
  expect text_of(tab, ".audits h3") == "Your audits: 21 of 21 passed"
  expect tab.texts(css(".audits td:first-child")) == List.filled_by(20, row => "{21 - row}")
  for report in saved_drill(tab).audits.reports {
    tab.click("Review audit {report.audit.number}")
    question = report.audit.sheet.question(0)
    expect tab.texts(css("dialog .amount"))
      == question.records().map(record => show_pick(question, question.timeline.value(record)))
    tab.click("Close")
  }

  for label in ["Start over", "Erase", "Your habits"] { tab.click(label) }
  expect text_of(tab, ".audits h3") == "Your audits: 0 of 0 passed"
  tab.click("Audit")
  expect tab.screen().contains("You need 8 more right answers")
  expect saved_drill(tab).audits.draft is none and saved_drill(tab).audits.reports.is_empty()
}
