import test_tabs { BrowserTab, css, open_tab }
import ../pages { answer_rightly, open_on, pick_final_revision, resume, text_of }
import ../rules/invent { invent_question }
import ../rules/sample_drills { after_right_answers }
import ../rules/samples { close_call, still_waiting }

with test_tabs

test "an empty history says what will be there" {
  tab = open_tab("/")
  tab.click("Your habits")
  expect tab.is_visible("The cases that you answer will be listed here.")
}

test "cases are listed newest first, with the pick and the answer" {
  tab = open_on(still_waiting())
  tab.click("$1.50")
  tab.click("Next case")
  answer_rightly(tab)
  tab.click("Your habits")
  expect text_of(tab, ".history .badge") == "Clean | Period's end"
  expect text_of(tab, ".history .badge.success") == "Clean"
  expect text_of(tab, ".history tbody tr:last-child td")
    == "1 | Orrin & Vale, Q2 2019 earnings per share | $1.50 | Nothing | Period's end | Review"
}

// Your habits, after a peek in everyone's first case, and this many right answers.
fn after_a_first_peek(right_answers: Size) -> BrowserTab {
  tab = open_tab("/")
  tab.click("$1.87")
  for _ in 0..right_answers {
    tab.click("Next case")
    answer_rightly(tab)
  }

  tab.click("Your habits")
  tab
}

test "cases can be sorted by number or by finding, and a row still opens its own case" {
  tab = after_a_first_peek(2)
  expect text_of(tab, ".history td:first-child") == "3 | 2 | 1"
  tab.click("Case")
  expect text_of(tab, ".history td:first-child") == "1 | 2 | 3"
  tab.click("Finding")
  expect text_of(tab, ".history .badge") == "Clean | Clean | Final revision"

  tab.click(css(".history tbody tr:last-child button"))
  expect text_of(tab, "dialog .prompt hgroup p").starts_with("Case 1 ")
  expect text_of(tab, "dialog .verdict h3") == "You used the final revision."
}

test "Escape closes a reopened case, and the focus goes back to its own button" {
  tab = after_a_first_peek(2)
  tab.click("Review case 2")
  expect text_of(tab, "dialog .prompt hgroup p").starts_with("Case 2 ")
  tab.press("escape")
  expect tab.count(css("dialog")) == 0 and tab.is_focused("Review case 2")
}

test "a case that's reopened again is back at its decision" {
  tab = after_a_first_peek(0)
  tab.click("Review case 1")
  tab.type("Time of day", "{18 * 60}")
  expect text_of(tab, "dialog output") == "Thu 11 Jun 2020 at 18:00: Q1 2020 stands at $1.84."
  tab.click("Close")
  tab.click("Review case 1")
  expect text_of(tab, "dialog output") == "Thu 11 Jun 2020 at 16:00: Q1 2020 stands at $1.85."
}

test "an old case opens as it was answered" {
  tab = open_on(close_call())
  tab.click("$1.31")
  tab.click("Next case")
  answer_rightly(tab)
  tab.click("Your habits")
  tab.click("Review case 1")
  expect text_of(tab, "dialog .verdict h3") == "You used a release from after the close."
  expect text_of(tab, "dialog output") == "Thu 30 May 2019 at 16:00: Q1 2019 stands at $1.42."
  tab.click("Close")
  expect tab.count(css("dialog")) == 0
}

test "an old case shows the records that were misread, in their order and on their clock" {
  tab = open_on(invent_question(:after_close, :senior, 1))
  pick_final_revision(tab)
  parts = [".clock-note.shifted", ".records td", ".pick.answer", ".pick.mistake"]
  shown = parts.map(part => text_of(tab, part))
  expect not shown.has("")

  tab.click("Next case")
  tab.click("Your habits")
  tab.click("Review case 1")
  expect parts.map(part => text_of(tab, "dialog {part}")) == shown
  expect tab.count(css("dialog .pick:disabled")) == 10
}

test "the last 100 cases can all be reached, and each opens as itself" {
  tab = resume(after_right_answers(103))
  tab.click("Your habits")
  tab.click("Review case 100")
  expect text_of(tab, "dialog .prompt hgroup p").starts_with("Case 100 ")
  tab.click("Close")

  var listed = tab.texts(css(".history td:first-child"))
  while not tab.is_disabled("Next page") {
    tab.click("Next page")
    listed += tab.texts(css(".history td:first-child"))
  }

  expect listed == List.filled_by(100, row => "{103 - row}")
  tab.click("Review case 4")
  expect text_of(tab, "dialog .prompt hgroup p").starts_with("Case 4 ")
}
