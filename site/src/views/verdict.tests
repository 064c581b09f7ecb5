import test_tabs { BrowserTab, css, open_tab }
import ../pages { answer_rightly, pick_final_revision, text_of }

with test_tabs

fn reopened(tab: BrowserTab, number: Int, selector: Str) -> Text {
  tab.click("Review case {number}")
  text = text_of(tab, "dialog {selector}")
  tab.click("Close")
  text
}

test "a slip that has been cleared is spoken of in the past, in a reopened case too" {
  tab = open_tab("/")
  tab.click("$1.87")
  for _ in 2..=6 {
    tab.click("Next case")
    answer_rightly(tab)
  }

  aimed = "This decision was placed between a release and its revision, since you had 1 slip of "
    + "that kind to clear when it was dealt."
  expect text_of(tab, ".verdict small") == aimed and tab.texts(css(".run"))[1] == "Cleared"

  tab.click("Your habits")
  expect reopened(tab, 2, ".verdict small") == aimed
  expect reopened(tab, 3, ".verdict small")
    .ends_with("as a change from the gap you were working on.")
}

test "a verdict doesn't count its own slip among those that it was dealt for" {
  tab = open_tab("/")
  tab.click("$1.87")
  for had in ["you had 1 slip ", "you had 2 slips "] {
    tab.click("Next case")
    pick_final_revision(tab)
    expect text_of(tab, ".verdict small").contains(had)
    expect tab.texts(css(".run"))[1] == "Blind spot"
  }
}
