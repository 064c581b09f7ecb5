import test_tabs { BrowserTab, css, open_blank_tab, open_tab, wait }
import ../pages { answer_rightly, pick_final_revision, start_on, text_of }
import ../rules/habits { Habit }
import ../rules/invent { invent_question }
import ../rules/question { Question }

with test_tabs

fn reopened(tab: BrowserTab, number: Int, selector: Str) -> Text {
  tab.click("Review case {number}")
  text = text_of(tab, "dialog {selector}")
  tab.click("Close")
  text
}

test "a slip that has been cleared is spoken of in the past, in a reopened case too" {
  tab = open_tab("/")
  tab.click("$1.87")
  for _ in 2..=6 {
    tab.click("Next case")
    answer_rightly(tab)
  }

  aimed = "This decision was placed between a release and its revision, since you had 1 slip of "
    + "that kind to clear when it was dealt."
  expect text_of(tab, ".verdict small") == aimed and tab.texts(css(".run"))[1] == "Cleared"

  tab.click("Your habits")
  expect reopened(tab, 2, ".verdict small") == aimed
  expect reopened(tab, 3, ".verdict small")
    .ends_with("as a change from the gap you were working on.")
}

test "a verdict doesn't count its own slip among those that it was dealt for" {
  tab = open_tab("/")
  tab.click("$1.87")
  for had in ["you had 1 slip ", "you had 2 slips "] {
    tab.click("Next case")
    pick_final_revision(tab)
    expect text_of(tab, ".verdict small").contains(had)
    expect tab.texts(css(".run"))[1] == "Blind spot"
  }
}

// A touch phone with nothing saved, and with animations on.
fn open_phone(size: (Int, Int)) -> BrowserTab {
  tab = open_blank_tab()
  tab.add_touch_screen()
  tab.resize(size.0, size.1)
  tab.visit("/")
  tab
}

fn is_in_sight(tab: BrowserTab, target: Str, size: (Int, Int)) -> Bool {
  box = tab.bounding_box(target)
  0.0 <= box.x
    and box.x + box.width <= F64(size.0)
    and 0.0 <= box.y
    and box.y + box.height <= F64(size.1)
}

test "a short phone shows the headline and the stamp of each verdict in case 1" {
  set_time_limit(120s)
  size = each((320, 568), (360, 640), (740, 360), (390, 844))
  tab = open_phone(size)
  tab.tap(each("$1.84", "$1.87", "$1.96", "$1.85"))
  wait(1s)
  expect is_in_sight(tab, css(".verdict h3"), size) and is_in_sight(tab, css(".stamp"), size)
  if size == (390, 844) { expect is_in_sight(tab, "Next case", size) }
}

test "on a short phone, Enter or N moves on from an answer that's given by key" {
  set_time_limit(120s)
  size = each((320, 568), (740, 360))
  tab = open_phone(size)
  tab.press("2")
  wait(1s)
  expect is_in_sight(tab, css(".verdict h3"), size) and is_in_sight(tab, css(".stamp"), size)
  tab.press(each("enter", "n"))
  expect text_of(tab, ".prompt hgroup p").starts_with("Case 2 ")
}

// Gives the verdict's height.
fn expect_verdict_in_sight(tab: BrowserTab, question: Question, row: Int, size: (Int, Int)) -> Int {
  tab.resize(size.0, size.1)
  start_on(tab, question)

  // A key is pressed wherever the page was left. A tap comes down to its record from the top, or
  // it would land on the decision, which stays over the records.
  if row % 2 == 1 {
    tab.scroll_by(css("body"), 0.0, -5000.0)
    tab.tap(css(".records tr:nth-child({row}) .pick"))
  } else {
    tab.press("{row}")
  }

  wait(1s)
  height = tab.bounding_box(css(".verdict")).height.ceil().to_int() else panic("no height")
  expect is_in_sight(tab, css(".verdict h3"), size) and is_in_sight(tab, css(".stamp"), size)
  expect height > size.1 or is_in_sight(tab, "Next case", size)
  expect tab.is_focused("Next case")
  height
}

test "any answer on any screen shows the headline and the stamp, and Next case if the verdict fits" {
  set_time_limit(120s)
  size = each((320, 568), (360, 640), (390, 844), (568, 320), (740, 360), (1024, 500))
  tab = open_phone(size)
  for row in 0..=9 {
    question = invent_question(Habit.all[row % 4], :senior, size.0 + row)
    height = expect_verdict_in_sight(tab, question, row, size)

    // This screen has room for the verdict, and nothing more.
    _ = expect_verdict_in_sight(tab, question, row, (size.0, height))
  }
}
