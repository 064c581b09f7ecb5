import test_tabs { BrowserTab, css }
import ../pages { hand_in_with, open_audit, text_of }

with test_tabs

fn in_marked_row(tab: BrowserTab, row: Int, selector: Str) -> Text {
  text_of(tab, ".marked:nth-child({row}) {selector}")
}

fn progress_of(tab: BrowserTab) -> Text {
  tab.click("Drill")
  text_of(tab, ".run, .check-mark")
}

test "a result says who was right in each row, names the method and says how to fix it" {
  tab = open_audit(:after_close)
  hand_in_with(tab, [(2, "$1.42"), (6, "$1.61")], "After the close")
  expect text_of(tab, ".result h2, .result h2 + p")
    == "The audit passes. | You had 6 of 6 values right, and you named the right method. "
      + "Your values changed no habit or check."
  expect tab.texts(css(".marked li")).chunks(2).map(row => row.join(" ")) == [
    "Right Your colleague used $1.42. Right You kept $1.42.",
    "Wrong Your colleague used $1.31. Right You put in $1.42.",
    "Right Your colleague used nothing. Right You kept nothing.",
    "Right Your colleague used $1.49. Right You kept $1.49.",
    "Right Your colleague used $1.61. Right You kept $1.61.",
    "Wrong Your colleague used $1.66. Right You put in $1.61.",
  ]
  expect in_marked_row(tab, 6, "header > *") == "Row 6 · Q3 2019 | Thu 12 Dec 2019 at 15:55"
  expect text_of(tab, ".method > *")
    == "Your colleague's method: After the close | "
      + "Used any release from the decision's day, even one from later on. | "
      + "How to fix it. The same date isn't enough. Compare the times, and on the same clock."
  expect tab.count(css(".records tbody tr")) == 9
}

test "the wrong method fails an audit, and costs nothing" {
  tab = open_audit(:after_close)
  before = progress_of(tab)
  tab.click("Audit")
  hand_in_with(tab, [(2, "$1.42"), (6, "$1.61")], "Same minute")
  expect text_of(tab, ".result h2, .result h2 + p")
    == "The audit fails. | You had 6 of 6 values right, and the method you named, Same minute, "
      + "was wrong. Your values changed no habit or check."
  expect progress_of(tab) == before
}

test "a peek that's kept is traced once, and the result says what it cost" {
  tab = open_audit(:after_close)
  hand_in_with(tab, [(6, "$1.61")], "After the close")
  expect text_of(tab, ".result h2 + p")
    == "You had 5 of 6 values right, and you named the right method. Your values counted as one "
      + "“After the close” slip and a miss of the Same minute check."
  expect in_marked_row(tab, 2, "li") == "Wrong Your colleague used $1.31. | Wrong You kept $1.31."
  expect in_marked_row(tab, 2, "> p")
    == "$1.31 is the revision for Q1 2019. It came out on Thu 30 May 2019 at 16:00 (21:00 on the "
      + "vendor's clock), in the very minute of the decision, which isn't before it. | "
      + "The answer is $1.42, the first release. It came out 35 days before the decision."
  expect progress_of(tab)
    == "Cleared | Cleared | One slip | Cleared | Passed | Missed | Passed | Passed"
}

test "six final revisions that are kept are all traced, and are one slip" {
  tab = open_audit(:final_revision)
  hand_in_with(tab, [], "Sound")
  for index, line in tab.texts(css(".marked > ul + p")) {
    value = ["$1.36", "$1.52", "$1.58"][index / 2]
    expect line.starts_with("{value} is the final revision for Q{index / 2 + 1} 2019. It came out")
  }

  expect tab.count(css(".marked .danger")) == 12
  expect progress_of(tab)
    == "Cleared | One slip | Cleared | Cleared | Passed | Passed | Passed | Passed"
}

test "a sound colleague has nothing to fix, and the analyst's own mistake is traced" {
  (row, value, source, progress) = each(
    (
      3,
      "$1.36",
      "$1.36 is the final revision for Q1 2019.",
      "Cleared | Passed | Passed | Passed | Missed",
    ),
    (
      4,
      "$1.55",
      "$1.55 is the first release for Q2 2019.",
      "One slip | Missed | Passed | Missed | Passed",
    ),
    (
      5,
      "Nothing",
      "Using nothing passes over a release. $1.61 is the first release for Q3 2019.",
      "One slip | Missed | Passed | Passed | Passed",
    ),
  )
  tab = open_audit(:sound)
  hand_in_with(tab, [(row, value)], "Sound")
  expect text_of(tab, "h2") == "The audit fails." and tab.count(css(".method p")) == 1
  expect in_marked_row(tab, row, ".badge") == "Right | Wrong"
  expect in_marked_row(tab, row, "> p").starts_with(source)
  expect progress_of(tab) == "Cleared | Cleared | Cleared | {progress}"
}

test "a row's timeline opens at its own decision, with both wrong values marked and traced" {
  tab = open_audit(:after_close)
  hand_in_with(tab, [(6, "$1.58")], "Sound")
  expect tab.texts(css(".marked:nth-child(6) > p")).map(line => Text(line[..13]))
    == ["$1.66 is the ", "$1.58 is the ", "The answer is"]
  expect tab.count(css(".lanes")) == 0

  tab.click("Timeline for row 6")
  expect text_of(tab, "output") == "Thu 12 Dec 2019 at 15:55: Q3 2019 stands at $1.61."
  expect text_of(tab, ".lanes .known") == "$1.61"
    and text_of(tab, ".lanes .picked") == "$1.66 | $1.58"

  tab.click("Timeline for row 6")
  tab.click("Timeline for row 3")
  expect text_of(tab, "output") == "Mon 22 Jul 2019 at 09:30: nothing is out for Q2 2019."
  expect tab.count(css(".picked")) == 0
}
