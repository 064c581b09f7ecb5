import test_tabs { BrowserTab, css, open_tab }
import ../pages {
  answer_rightly, faultless_drill, pick_another_period, pick_final_revision, resume, saved_drill,
  text_of,
}
import ../rules/habits { Habit }
import ../rules/profile { Profile }

with test_tabs

fn reopened(tab: BrowserTab, number: Int, selector: Str) -> Text {
  tab.click("Review case {number}")
  text = text_of(tab, "dialog {selector}")
  tab.click("Close")
  text
}

test "a slip that has been cleared is spoken of in the past, in a reopened case too" {
  tab = open_tab("/")
  tab.click("$1.87")
  for _ in 2..=6 {
    tab.click("Next case")
    answer_rightly(tab)
  }

  aimed = "This decision was placed between a release and its revision, since you had 1 slip of "
    + "that kind to clear when it was dealt."
  expect text_of(tab, ".verdict small") == aimed and tab.texts(css(".run"))[1] == "Cleared"

  tab.click("Your habits")
  expect reopened(tab, 2, ".verdict small") == aimed
  expect reopened(tab, 3, ".verdict small")
    .ends_with("as a change from the gap you were working on.")
}

test "a verdict doesn't count its own slip among those that it was dealt for" {
  tab = open_tab("/")
  tab.click("$1.87")
  for had in ["you had 1 slip ", "you had 2 slips "] {
    tab.click("Next case")
    pick_final_revision(tab)
    expect text_of(tab, ".verdict small").contains(had)
    expect tab.texts(css(".run"))[1] == "Blind spot"
  }
}

// Whether a clause is true of an analyst, who had the profile `then` when a case in this gap was
// dealt. One that isn't listed here counts as false, so that new wording has to be judged too.
fn is_true(clause: Str, gap: Habit, then: Profile, now: Profile) -> Bool {
  match clause.split(' ').list() {
    ["since", "you", "have", count, ..] => count == "{now.tally(gap).open_slips}"
    ["since", "you", "had", count, .., "when", "it", "was", "dealt."] =>
      count == "{then.tally(gap).open_slips}"
    [.., "the", "gap", "you're", "working", "on."] => now.worst_habit() is some(it) and it != gap
    [.., "the", "gap", "you", "were", "working", "on."] =>
      then.worst_habit() is some(it) and it != gap
    else => then.checks_left()
      .any(check => clause == "for the {check.title} check which you had yet to pass.")
  }
}

fn expect_true_reason(reason: Str, gap: Habit, then: Profile, now: Profile) {
  rest = reason.strip_prefix("This decision was placed {gap.gap_name}") else panic("wrong gap")
  expect rest == "." or is_true(rest.replace(",", "").trim(), gap, then, now)
}

type Play = rightly | final_revision | another_period | nothing

test "what a verdict says of my progress is true as it's given, and when it's reopened" (
  plays: [Play; 8],
  has_cleared_gaps: Bool,
) {
  set_time_limit(120s)
  tab = resume(faultless_drill(if has_cleared_gaps { 12 } else { 0 }))
  var dealt = List<(Int, Habit, Profile)>()
  for play in plays {
    before = saved_drill(tab)
    dealt.push((before.case.number, before.case.question.gap, before.profile))
    match play {
      :rightly => answer_rightly(tab)
      :final_revision => pick_final_revision(tab)
      :another_period => pick_another_period(tab)
      :nothing => tab.press("0")
    }

    (reason, now) = (text_of(tab, ".verdict small"), saved_drill(tab).profile)
    expect_true_reason(reason, before.case.question.gap, before.profile, now)
    tab.click("Next case")
  }

  tab.click("Your habits")
  for (number, gap, then) in dealt {
    expect_true_reason(reopened(tab, number, ".verdict small"), gap, then, saved_drill(tab).profile)
  }
}
