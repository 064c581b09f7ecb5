// Checks that range over every screen.
import test_tabs { BrowserTab, css, open_tab }
import ./pages {
  choices_of, hand_in_with, open_audit, open_on, pick_final_revision, resume, text_of,
}
import ./rules/drill { Drill }
import ./rules/question { Question }
import ./rules/sample_drills { after_right_answers, do_audit, with_sample_audit }
import ./rules/samples { crowded_revenue, revision_day }

with test_tabs

// Revenue that keeps its tenths has the longest values, and a senior has the most records.
fn crowded_question() -> Question { crowded_revenue().question(5) }

test "every screen fits a small phone, and so does every button in the records" {
  set_time_limit(120s)
  tab = open_on(crowded_question())
  tab.resize(360, 740)
  expect not tab.overflows_horizontally(css("html"))

  pick_final_revision(tab)
  test_tabs.wait(1s)
  (panel, button) = (tab.bounding_box(css(".records")), tab.bounding_box(css(".pick.mistake")))
  expect button.x + button.width < panel.x + panel.width
  for screen in ["Drill", "Your habits", "Why it matters", "Audit"] {
    tab.click(screen)
    test_tabs.wait(2s)
    expect not tab.overflows_horizontally(css("html"))
  }
}

test "a small phone shows every check, in the drill and in Your habits" {
  set_time_limit(120s)
  tab = open_on(revision_day((16, 0), (16, 0), vendor_offset: -3))
  tab.resize(360, 740)
  tab.click("$1.31")
  for screen in ["Drill", "Your habits"] {
    tab.click(screen)
    test_tabs.wait(1s)
    expect text_of(tab, ".check-mark") == "Missed | Missed | Untested | Untested"
    expect tab.screen().contains("What's left for a sign-off")
    expect not tab.overflows_horizontally(css("html"))
  }
}

// Nothing in these records is cut off, or has to be scrolled to sideways.
fn expect_whole_records(tab: BrowserTab, within: Str) {
  test_tabs.wait(1s)
  panel = tab.bounding_box(css("{within} .records"))
  values = tab.bounding_boxes(css("{within} .records td:last-child > *"))
  expect values.size == 9 and values.all(box => box.x + box.width < panel.x + panel.width - 8.0)
  expect not tab.overflows_horizontally(css(within))
}

test "a reopened case's records fit a small phone" {
  set_time_limit(120s)
  tab = open_on(crowded_question())
  tab.resize(each(320, 360, 390), 640)
  pick_final_revision(tab)
  tab.click("Your habits")
  tab.click("Review case 1")
  expect_whole_records(tab, "dialog")
}

fn with_crowded_audit() -> Drill {
  with_sample_audit(after_right_answers(8), :after_close, sheet: crowded_revenue())
}

test "an audit fits a small phone, and each row brings up the records under its decision" {
  set_time_limit(120s)
  tab = resume(with_crowded_audit())
  width = each(320, 360)
  tab.resize(width, 640)
  tab.click("Audit")
  last_tab = tab.bounding_box("Audit")
  expect last_tab.x + last_tab.width <= F64(width)
  expect_whole_records(tab, "html")

  records = text_of(tab, "aside .clock-note, aside td")
  for row in 1..=6 {
    [_, decision, period, used, _] =
      tab.texts(css(".colleague tr:nth-child({row}) td")) else panic("no such row")
    tab.click("Records for row {row}")
    expect text_of(tab, ".at-hand > header b").replace(" at ", " ") == decision
    expect text_of(tab, ".at-hand > header small")
      == "Row {row} used {used.lower_ascii()} for {period}."
    expect text_of(tab, ".at-hand .clock-note, .at-hand td") == records
    expect_whole_records(tab, ".at-hand")
    tab.click("Close the records")
    expect tab.is_focused("Records for row {row}")
  }

  hand_in_with(tab, [], "Sound")
  tab.click("Timeline for row 6")
  expect_whole_records(tab, "html")

  tab.click("Your habits")
  expect not tab.overflows_horizontally(css("html"))
  tab.click("Review audit 1")
  tab.click("Timeline for row 6")
  expect_whole_records(tab, "dialog")
  tab.click("Records for row 6")
  expect text_of(tab, ".at-hand .clock-note, .at-hand td") == records
}

test "the warning is beside Hand in, on a small phone as on a laptop" {
  set_time_limit(120s)
  tab = open_audit(:sound)
  width = each(320, 1280)
  tab.resize(width, 640)
  (warning, button) = (tab.bounding_box(css("#stakes")), tab.bounding_box("Hand in"))
  expect 0.0 <= warning.x and warning.x + warning.width <= button.x
  expect button.x + button.width <= F64(width)
  expect warning.y < button.y + button.height and button.y < warning.y + warning.height
}

test "on a small laptop, the colleague's table fits beside the records" {
  set_time_limit(120s)
  tab = resume(with_crowded_audit())
  tab.resize(1000, 640)
  tab.click("Audit")
  expect_whole_records(tab, "html")
  (panel, choice) = (tab.bounding_box(css(".colleague")), tab.bounding_box("Row 6"))
  expect choice.x + choice.width < panel.x + panel.width - 16.0
  expect not tab.is_visible("Records for row 6")
}

test "an audit can be done by keyboard alone" {
  set_time_limit(120s)
  tab = open_audit(:after_close)
  for _ in 0..6 {
    if not tab.is_focused("Row 1") { tab.press("tab") }
  }

  // The first option keeps the value, and the records follow in their order.
  values = tab.texts(css(".amount"))
  for wanted in ["", "$1.42", "", "", "", "$1.61"] {
    presses = values.find(wanted).map(position => position + 2) else 1
    for _ in 0..presses { tab.press("down") }
    tab.press("tab")
  }

  for key in ["space", "down", "down", "down", "tab"] { tab.press(key) }
  expect choices_of(tab)
    == "Keep it | $1.42 | Keep it | Keep it | Keep it | $1.61 | After the close."
  tab.press("enter")
  expect text_of(tab, "h2") == "The audit passes."

  tab.press("tab")
  expect tab.is_focused("Next audit")
  for _ in 0..3 {
    if not tab.is_focused("Timeline for row 1") { tab.press("tab") }
  }

  tab.press("enter")
  expect text_of(tab, "output") == "Tue 30 Apr 2019 at 09:30: Q1 2019 stands at $1.42."
}

test "clicking about at random breaks nothing for an analyst with audits" {
  set_time_limit(120s)
  var drill = after_right_answers(16)
  do_audit(edit drill, true)
  tab = resume(drill)
  tab.click("Audit")
  tab.run_random_steps(150)
}

test "clicking about at random breaks nothing" {
  set_time_limit(120s)
  open_tab("/").run_random_steps(150)
}
