import test_tabs { css, open_tab }
import ../pages {
  answer_rightly, choices_of, choose_all, hand_in_with, name_method, open_audit, resume,
  saved_drill, text_of,
}
import ../rules/methods { Method }
import ../rules/sample_drills { after_right_answers }

with test_tabs

test "until the senior's rank, Audit says how many right answers are needed" {
  fresh = open_tab("/", browser: "other")
  fresh.click("Audit")
  expect fresh.is_visible(
    "Audits open at the senior's rank. You need 8 more right answers in the drill."
  )

  tab = resume(after_right_answers(7))
  tab.click("Audit")
  expect tab.is_visible(
    "Audits open at the senior's rank. You need 1 more right answer in the drill."
  )
  expect tab.count(css("table")) == 0

  tab.click("Go to the drill")
  answer_rightly(tab)
  tab.click("Audit")
  expect tab.count(css(".colleague tbody tr")) == 6
}

test "an audit shows the vendor's records, the colleague's table and nine methods" {
  tab = open_audit(:vendor_clock)
  expect text_of(tab, "h2") == "Check a colleague's backtest of earnings per share."
  expect tab.texts(css(".colleague td:not(:last-child)")).chunks(4).map(row => row.join(", ")) == [
    "1, Tue 30 Apr 2019 09:30, Q1 2019, $1.42",
    "2, Thu 30 May 2019 16:00, Q1 2019, $1.42",
    "3, Mon 22 Jul 2019 09:30, Q2 2019, Nothing",
    "4, Tue 10 Sep 2019 18:00, Q2 2019, $1.55",
    "5, Tue 5 Nov 2019 09:30, Q3 2019, Nothing",
    "6, Thu 12 Dec 2019 15:55, Q3 2019, $1.61",
  ]
  records = tab.texts(css(".records td")).chunks(4).map(row => row.join(", "))
  expect records.size == 9
    and records.has("Q2 2019 ends 30 Jun, Revision, 10 Sep 2019 21:30, $1.49")
  expect tab.is_visible("This vendor's clock is 5 hours ahead of the exchange's.")
  for row in 1..=6 {
    expect tab.texts(css(".colleague tr:nth-child({row}) optgroup option"))
      == tab.texts(css(".records .amount")) + ["Nothing"]
  }

  expect tab.count(css(".methods label")) == 9
  expect tab.texts(css(".methods label"))[6]
    == "Same minute. Used a release from the decision's own minute."
}

test "nothing begins chosen, and the page says what's missing until all seven are" {
  tab = open_audit(:after_close)
  expect choices_of(tab) == List.filled(6, "Choose…").join(" | ") and tab.is_disabled("Hand in")
  expect text_of(tab, "#missing")
    == "Still to choose: row 1, row 2, row 3, row 4, row 5, row 6 and the method."

  for row in [1, 2, 3, 5, 6] { tab.type("Row {row}", "Keep it") }
  tab.type("Row 2", "$1.42")
  tab.type("Row 3", "Nothing")
  name_method(tab, "Sound")
  name_method(tab, "After the close")
  table = text_of(tab, ".colleague td")
  for _ in 0..2 {
    expect text_of(tab, "#missing") == "Still to choose: row 4." and tab.is_disabled("Hand in")
    expect choices_of(tab)
      == "Keep it | $1.42 | Nothing | Choose… | Keep it | Keep it | After the close."
    tab.reload()
    tab.click("Audit")
    expect text_of(tab, ".colleague td") == table
  }

  tab.type("Row 4", "Keep it")
  expect text_of(tab, "#missing") == "All seven choices are made." and tab.is_enabled("Hand in")
}

test "the warning beside Hand in reads the same whether the choices are right, wrong or unmade" {
  warning = "A wrong value counts against you, and can cost you a sign-off."
  tab = open_audit(:after_close)
  expect tab.is_visible(warning)
    and tab.attribute("Hand in", "aria-describedby") == "missing stakes"

  choose_all(tab, [], "Sound")
  expect text_of(tab, ".work footer p") == "All seven choices are made. | {warning}"

  tab.type("Row 2", "$1.42")
  tab.type("Row 6", "$1.61")
  name_method(tab, "After the close")
  expect text_of(tab, ".work footer p") == "All seven choices are made. | {warning}"
  tab.click("Hand in")
  expect text_of(tab, "h2") == "The audit passes."
}

test "before it's handed in, only the values that were used tell one colleague from another" {
  screens = Method.all.map(method => {
    tab = open_audit(method)
    choose_all(tab, [], "Sound")
    used = tab.texts(css(".colleague td:nth-child(4)"))
    words = tab.screen().words().list().map(word => Text(word))
    tab.close()
    (
      words.size - used.size,
      words.filter(word => not word.contains("$1.") and not word.contains("Nothing")),
    )
  })

  expect Set.of(screens).size == 1
}

test "neither a reload nor the drill deals another audit" {
  tab = resume(after_right_answers(8))
  tab.click("Audit")
  table = text_of(tab, ".colleague td")
  tab.reload()
  answer_rightly(tab)
  tab.click("Next case")
  tab.click("Audit")
  expect table != "" and text_of(tab, ".colleague td") == table
}

test "a result stays until the next audit is asked for, and that begins with nothing chosen" {
  tab = open_audit(:after_close)
  hand_in_with(tab, [(2, "$1.42"), (6, "$1.61")], "After the close")
  expect tab.is_focused(css("#audit-result"))
  tab.reload()
  tab.click("Audit")
  expect text_of(tab, "h2") == "The audit passes."

  tab.click("Next audit")
  expect text_of(tab, "hgroup .eyebrow").starts_with("Audit 2 ") and tab.is_focused(css("h2"))
  expect choices_of(tab) == List.filled(6, "Choose…").join(" | ")
}

test "no key in an audit answers the drill's case, or moves it on" {
  tab = open_audit(:sound)
  if each(false, true) {
    tab.click("Drill")
    answer_rightly(tab)
    tab.click("Audit")
  }

  before = saved_drill(tab)
  for key in ["0", "1", "9", "n"] {
    tab.press_in("Audit", key)
    tab.press_in("Row 1", key)
  }

  expect saved_drill(tab).case == before.case and saved_drill(tab).profile == before.profile
}
