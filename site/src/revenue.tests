// Revenue that was saved in tenths of a million, as the page now writes it.
import test_tabs { BrowserTab, css, open_tab }
import ./pages { choices_of, name_method, open_on, open_save, saved_drill, text_of }
import ./rules/samples { crowded_revenue }
import ./saving/old_saves { save_in_tenths }

with test_tabs

// The values on the old save's shared timeline, in the order of its periods and versions.
const figures: List<Text> = [
  "$362m", "$356m", "$358m", "$365m", "$370m", "$367m", "$373m", "$378m", "$375m",
]

// The records' values in that order too, without their keys.
fn recorded_values(tab: BrowserTab) -> List<Text> {
  stages: List<Text> = ["First release", "Revision", "Final revision"]
  rows = tab.texts(css(".records td")).chunks(4).map(cells => {
    (cells[0], stages.find(cells[1]) else panic("no such version"), cells[3])
  })

  rows.sorted().map(row => Text(row.2.cut(' ').1 else row.2))
}

test "an unanswered case is in whole millions, and is answered by a click or by its row's key" {
  tab = open_save(save_in_tenths)
  expect recorded_values(tab) == figures and tab.texts(css(".flag")) == figures
  if each(false, true) {
    tab.click("$362m")
  } else {
    tab.press(tab.attribute("$362m", "aria-keyshortcuts") else panic("no key"))
  }

  expect text_of(tab, ".verdict .stamp") == "Clean" and text_of(tab, ".pick.answer") == "$362m"
  expect saved_drill(tab).attempt()?.pick == 3615
}

test "a slip's verdict, timeline and close-up are in whole millions" {
  tab = open_save(save_in_tenths)
  tab.click("$356m")
  said = tab.texts(css(".verdict p"))
  expect said[0].starts_with("$356m is the revision for Q1 2019.")
  expect said[1].starts_with("The answer is $362m, the first release.")
  expect text_of(tab, ".missed-check b") == "That pick misses the Same minute check."
  expect text_of(tab, "output") == "Thu 30 May 2019 at 16:00: Q1 2019 stands at $362m."
  expect text_of(tab, ".day .release") == "$356m 16:00"

  tab.click("Your habits")
  expect tab.texts(css(".history td"))[2..5] == ["$356m", "$362m", "After the close"]
}

test "a past case is listed and reopened in whole millions" {
  tab = open_save(save_in_tenths)
  tab.click("Your habits")
  expect text_of(tab, ".history tr:last-child td")
    == "1 | Orrin & Vale, Q2 2019 revenue | $367m | $365m | Final revision | Review"

  tab.click("Review case 1")
  expect recorded_values(tab) == figures and tab.texts(css(".flag")) == figures
  expect text_of(tab, ".pick.mistake") == "$367m" and text_of(tab, ".pick.answer") == "$365m"
  expect text_of(tab, "output") == "Tue 3 Sep 2019 at 09:30: Q2 2019 stands at $365m."
}

test "an open audit keeps its choice, and is worked on and marked in whole millions" {
  tab = open_save(save_in_tenths)
  tab.click("Audit")
  expect recorded_values(tab) == figures
  expect text_of(tab, ".colleague td:nth-child(4)")
    == "$362m | $356m | Nothing | $370m | $373m | $378m"
  expect choices_of(tab).starts_with("Choose… | $362m | Choose…")
  expect tab.texts(css(".colleague tr:nth-child(2) optgroup option")).sorted()
    == figures.sorted() + ["Nothing"]

  for row in [1, 3, 4, 5] { tab.type("Row {row}", "Keep it") }
  tab.type("Row 6", "$373m")
  name_method(tab, "After the close")
  tab.click("Hand in")
  expect text_of(tab, "h2") == "The audit passes."
  expect text_of(tab, `[aria-label="Row 2"] li`)
    == "Wrong Your colleague used $356m. | Right You put in $362m."
}

test "two revenues that round to one million keep their tenths, wherever their audit shows them" {
  tab = open_save(save_in_tenths)
  tab.click("Your habits")
  tab.click("Review audit 1")
  tab.click("Timeline for row 2")
  mixed: List<Text> = [
    "$395.8m", "$395.7m", "$400m", "$394m", "$398m", "$391m", "$385m", "$390m", "$383m",
  ]
  expect recorded_values(tab) == mixed and tab.texts(css(".flag")) == mixed
  expect text_of(tab, `[aria-label="Row 2"] li`)
    == "Wrong Your colleague used $395.7m. | Right You put in $395.8m."
  expect text_of(tab, `[aria-label="Row 6"] li`)
    == "Wrong Your colleague used $390m. | Right You put in $385m."
  expect text_of(tab, ".day .release") == "$395.7m 16:00"
  expect text_of(tab, "output").ends_with("Q1 2019 stands at $395.8m.")
}

test "a wrong pick that rounds to the answer's million can still be told from it" {
  tab = open_on(crowded_revenue().question(1))
  tab.click("$888.4m")
  said = tab.texts(css(".verdict p"))
  expect said[0].starts_with("$888.4m is the revision for Q1 2019.")
  expect said[1].starts_with("The answer is $888.3m, the first release.")

  tab.click("Your habits")
  expect tab.texts(css(".history td"))[2..5] == ["$888.4m", "$888.3m", "After the close"]
}
