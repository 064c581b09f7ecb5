import test_tabs { BrowserTab, css }
import ../pages {
  answer_rightly, faultless_drill, open_on, pick_another_period, pick_final_revision, resume,
  text_of,
}
import ../rules/samples { close_call }

with test_tabs

test "a habit that's repeated becomes a blind spot, and a run of three clears it" {
  tab = open_on(close_call())
  expect text_of(tab, ".run") == "Untested | Untested | Untested | Untested"
  pick_final_revision(tab)
  expect text_of(tab, ".run") == "Untested | One slip | Under way | Untested"
  tab.click("Next case")
  pick_final_revision(tab)
  expect tab.texts(css(".tracker li"))[1] == "Final revision Blind spot"

  for filled in [1, 1, 2, 2, 3] {
    tab.click("Next case")
    answer_rightly(tab)
    expect tab.count(css(".tracker li:nth-child(2) .filled")) == filled
  }

  expect tab.texts(css(".run"))[1] == "Cleared"
}

test "right answers bring two promotions, and a sign-off once the last check is passed" {
  tab = open_on(close_call())
  var milestones = List<Text>()
  for number in 1..=13 {
    expect tab.count(css(".records tbody tr")) == if number <= 4 { 6 } else { 9 }
    answer_rightly(tab)
    for title in tab.texts(css(".milestone b")) { milestones.push("{number}: {title}") }
    if number == 7 {
      expect text_of(tab, ".tracker > p").ends_with("Senior analyst is 1 right answer away.")
    }

    tab.click("Next case")
  }

  expect milestones == ["4: Promoted: Analyst.", "8: Promoted: Senior analyst.", "13: Signed off."]
  expect text_of(tab, ".run") == "Cleared | Cleared | Cleared | Cleared"
}

// The verdict, the tracker and the report each say so in their own words.
fn signs_of_sign_off(tab: BrowserTab) -> List<Bool> {
  milestone = text_of(tab, ".milestone b") == "Signed off."
  goal = text_of(tab, ".tracker > p").starts_with("Every gap is cleared.")
  tab.click("Your habits")
  report = text_of(tab, "h2") == "You're signed off."
  tab.click("Drill")
  [milestone, goal, report]
}

test "a wrong period ends a run and the sign-off, until that gap and its check are made good" {
  tab = resume(faultless_drill(15))
  answer_rightly(tab)
  expect signs_of_sign_off(tab) == [true, true, true]

  tab.click("Next case")
  pick_another_period(tab)
  expect tab.texts(css(".run")).sorted() == ["Cleared", "Cleared", "Cleared", "Under way"]

  // One of these three cases also tests the right period.
  for _ in 0..3 {
    expect signs_of_sign_off(tab) == [false, false, false]
    tab.click("Next case")
    answer_rightly(tab)
  }

  expect signs_of_sign_off(tab) == [true, true, true]
}
