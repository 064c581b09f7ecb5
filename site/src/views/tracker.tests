import test_tabs { BrowserTab, css }
import ../pages {
  answer_rightly, open_on, pick_another_period, pick_final_revision, resume, save_drill,
  saved_drill, text_of,
}
import ../rules/sample_drills { after_right_answers, with_mark }
import ../rules/samples { close_call, only_the_last_quarter, revision_day }
import ../rules/shortcuts { Shortcut }

with test_tabs

test "a habit that's repeated becomes a blind spot, and a run of three clears it" {
  tab = open_on(close_call())
  expect text_of(tab, ".run") == "Untested | Untested | Untested | Untested"
  pick_final_revision(tab)
  expect text_of(tab, ".run") == "Untested | One slip | Under way | Untested"
  tab.click("Next case")
  pick_final_revision(tab)
  expect tab.texts(css(".tracker li"))[1] == "Final revision Blind spot"

  for filled in [1, 1, 2, 2, 3] {
    tab.click("Next case")
    answer_rightly(tab)
    expect tab.count(css(".tracker li:nth-child(2) .filled")) == filled
  }

  expect tab.texts(css(".run"))[1] == "Cleared"
}

test "right answers bring two promotions, and a sign-off once the last check is passed" {
  tab = open_on(close_call())
  var milestones = List<Text>()
  for number in 1..=13 {
    expect tab.count(css(".records tbody tr")) == if number <= 4 { 6 } else { 9 }
    answer_rightly(tab)
    for title in tab.texts(css(".milestone b")) { milestones.push("{number}: {title}") }
    if number == 7 {
      expect text_of(tab, ".tracker > p").ends_with("Senior analyst is 1 right answer away.")
    }

    tab.click("Next case")
  }

  expect milestones == ["4: Promoted: Analyst.", "8: Promoted: Senior analyst.", "13: Signed off."]
  expect text_of(tab, ".run") == "Cleared | Cleared | Cleared | Cleared"
}

test "the tracker marks the checks that a pick passes or misses, and no others" {
  behind = revision_day((16, 5), (16, 0), vendor_offset: -3)
  tied_behind = revision_day((16, 0), (16, 0), vendor_offset: -3)
  (question, pick, marks) = each(
    (behind, "$1.42", "Passed | Untested | Untested | Untested"),
    (behind, "$1.31", "Missed | Untested | Untested | Untested"),
    (behind, "$1.36", "Untested | Untested | Untested | Untested"),
    (revision_day((16, 0), (16, 0)), "$1.42", "Untested | Passed | Untested | Untested"),
    (tied_behind, "$1.31", "Missed | Missed | Untested | Untested"),
    (revision_day((16, 30), (18, 0)), "$1.31", "Untested | Untested | Passed | Untested"),
    (only_the_last_quarter(), "$1.36", "Untested | Untested | Untested | Missed"),
  )
  tab = open_on(question)
  expect text_of(tab, ".checks li")
    == "Vendor's clock Untested | Same minute Untested | Evening release Untested | Right period Untested"
  tab.click(pick)
  expect text_of(tab, ".check-mark") == marks
}

test "a right answer on a clock that's ahead leaves its check as it was, and the shortcut misses it" {
  (mark, was) = each((Mark.untested, "Untested"), (Mark.passed, "Passed"), (Mark.missed, "Missed"))
  pick = each("$1.31", "$1.42")
  tab = open_on(revision_day((15, 50), (16, 0), vendor_offset: 5))
  save_drill(tab, with_mark(saved_drill(tab), :vendor_clock, mark))
  expect tab.texts(css(".check-mark"))[0] == was

  tab.click(pick)
  expect (tab.texts(css(".check-mark"))[0], tab.texts(css(".run"))[3])
    == if pick == "$1.31" { (was, "Under way") } else { ("Missed", "One slip") }
}

test "the last check is said to be left, gets the next case, and brings a sign-off that lasts" {
  tab = resume(after_right_answers(11))
  answer_rightly(tab)
  expect text_of(tab, ".run") == "Cleared | Cleared | Cleared | Cleared"
  expect text_of(tab, ".check-mark") == "Passed | Untested | Passed | Passed"
  expect text_of(tab, ".tracker > p") == "What's left for a sign-off: pass the Same minute check."
  expect signs_of_sign_off(tab) == [false, false, false]

  tab.click("Next case")
  question = saved_drill(tab).case.question
  period = question.period()
  expect [period.first, period.revised, period.final].has(question.decision)

  // Why it was dealt would give the answer away.
  why = "for the Same minute check, which you had yet to pass."
  expect not tab.screen().contains(why)
  answer_rightly(tab)
  expect tab.screen().contains(why)
  expect tab.texts(css(".verdict small"))
    == ["This decision was placed near the close, too early for that day's release, {why}"]
  expect saved_drill(tab).profile.tally(:after_close).run == 4
  expect signs_of_sign_off(tab) == [true, true, true]

  tab.reload()
  expect signs_of_sign_off(tab) == [true, true, true]
  expect text_of(tab, ".check-mark") == "Passed | Passed | Passed | Passed"
}

// The verdict, the tracker and Your habits each say so in their own words.
fn signs_of_sign_off(tab: BrowserTab) -> List<Bool> {
  milestone = text_of(tab, ".milestone b") == "Signed off."
  goal =
    text_of(tab, ".tracker > p").starts_with("Every gap is cleared, and every check is passed.")
  tab.click("Your habits")
  heading = text_of(tab, "h2") == "You're signed off."
  tab.click("Drill")
  [milestone, goal, heading]
}

test "a wrong period ends a run and the sign-off, until that gap and its check are made good" {
  tab = resume(after_right_answers(15))
  answer_rightly(tab)
  expect signs_of_sign_off(tab) == [true, true, true]

  tab.click("Next case")
  pick_another_period(tab)
  expect tab.texts(css(".run")).sorted() == ["Cleared", "Cleared", "Cleared", "Under way"]

  var was_tested = false
  for _ in 0..3 {
    expect signs_of_sign_off(tab) == [false, false, false]
    tab.click("Next case")
    question = saved_drill(tab).case.question
    if Shortcut.any_period.pick(question) != question.answer() { was_tested = true }
    answer_rightly(tab)
  }

  // If none of those three happened to test the right period, it takes just one more case.
  if not was_tested {
    expect text_of(tab, ".tracker > p")
      == "What's left for a sign-off: pass the Right period check."
    expect signs_of_sign_off(tab) == [false, false, false]
    tab.click("Next case")
    answer_rightly(tab)
  }

  expect signs_of_sign_off(tab) == [true, true, true]
}
