import test_tabs { css }
import ../pages { answer_rightly, open_on, pick_final_revision, text_of }
import ../rules/samples { close_call }

with test_tabs

test "a habit that's repeated becomes a blind spot, and a run of three clears it" {
  tab = open_on(close_call())
  expect text_of(tab, ".run") == "Untested | Untested | Untested | Untested"
  pick_final_revision(tab)
  expect text_of(tab, ".run") == "Untested | One slip | Under way | Untested"
  tab.click("Next case")
  pick_final_revision(tab)
  expect tab.texts(css(".tracker li"))[1] == "Final revision Blind spot"

  for filled in [1, 1, 2, 2, 3] {
    tab.click("Next case")
    answer_rightly(tab)
    expect tab.count(css(".tracker li:nth-child(2) .filled")) == filled
  }

  expect tab.texts(css(".run"))[1] == "Cleared"
}

test "twelve right answers bring two promotions and a sign-off" {
  tab = open_on(close_call())
  var milestones = List<Text>()
  for number in 1..=12 {
    expect tab.count(css(".records tbody tr")) == if number <= 4 { 6 } else { 9 }
    answer_rightly(tab)
    for title in tab.texts(css(".milestone b")) { milestones.push("{number}: {title}") }
    if number == 7 {
      expect text_of(tab, ".tracker > p").ends_with("Senior analyst is 1 right answer away.")
    }

    tab.click("Next case")
  }

  expect milestones == ["4: Promoted: Analyst.", "8: Promoted: Senior analyst.", "12: Signed off."]
  expect text_of(tab, ".run") == "Cleared | Cleared | Cleared | Cleared"
}
