// Saves that earlier versions of the page wrote, which have to go on opening as they were.
import test_tabs { css }
import ../pages { answer_rightly, open_save, resume, saved_drill, text_of }
import ../rules/checks { Check }
import ../rules/question { Question }
import ../rules/sample_drills { after_right_answers, with_case, with_mark }
import ../rules/samples { revision_day }

with test_tabs

// Before there were checks: 12 right answers, a sign-off, and case 12 on the screen.
const save_without_checks: Str = embed "old_saves/without_checks.json"

test "a sign-off from before the checks opens intact, and is four right answers away at most" {
  tab = open_save(save_without_checks)
  expect tab.count(css(".alert, .milestone")) == 0
  expect text_of(tab, ".prompt hgroup p").starts_with("Case 12 ") and tab.is_visible("Clean")
  expect text_of(tab, ".run") == "Cleared | Cleared | Cleared | Cleared"
  expect text_of(tab, ".check-mark") == "Untested | Untested | Untested | Untested"
  expect text_of(tab, ".tracker > p") == "What's left for a sign-off: pass all four checks."

  tab.click("Your habits")
  expect tab.texts(css("hgroup > *"))[..2]
    == ["Senior analyst · 12 of 12 right", "No habit stands against you."]
  expect tab.texts(css(".history td:first-child")) == List.filled_by(12, row => "{12 - row}")

  tab.click("Drill")
  for _ in 0..4 {
    tab.click("Next case")
    answer_rightly(tab)
  }

  expect text_of(tab, ".milestone b") == "Signed off."
}

// Before there were audits: one slip, 14 right answers and a sign-off.
const save_without_audits: Str = embed "old_saves/without_audits.json"

test "a sign-off from before the audits opens intact, with an audit ready" {
  tab = open_save(save_without_audits)
  expect tab.count(css(".alert")) == 0 and text_of(tab, ".prompt hgroup p").starts_with("Case 16 ")

  tab.click("Audit")
  expect text_of(tab, "hgroup .eyebrow").starts_with("Audit 1 ") and tab.count(css("select")) == 6

  tab.click("Your habits")
  expect tab.texts(css("hgroup > *"))[..2]
    == ["Senior analyst · 14 of 15 right", "You're signed off."]
  expect tab.texts(css(".history td:first-child")) == List.filled_by(15, row => "{15 - row}")
  tab.click("Review case 1")
  expect tab.is_visible("Stale") and tab.count(css("dialog .records tbody tr")) == 6
}

// While revenue had its tenths. Case 1, the unanswered case 15 and the open audit are on one
// timeline, which begins at $361.5m. Audit 1 has both $395.8m and $395.7m. revenue.tests has how
// each screen writes them.
pub const save_in_tenths: Str = embed "old_saves/in_tenths.json"

test "a save in tenths opens with the same verdicts, counts and sign-off, and isn't rewritten" {
  tab = open_save(save_in_tenths)
  expect tab.count(css(".alert")) == 0
  tab.click("Your habits")
  expect tab.texts(css("hgroup > *"))[..2]
    == ["Senior analyst · 13 of 14 right", "You're signed off."]
  expect text_of(tab, ".cards dd") == "0 | 3 of 3 | 1 | 3 of 4 | 0 | 4 of 4 | 0 | 3 of 3"
  expect tab.texts(css(".history .badge")) == List.filled(13, Text("Clean")) + ["Final revision"]
  expect text_of(tab, ".audits h3, .audits .badge") == "Your audits: 1 of 1 passed | Passed"
  expect tab.stored(:local, "drill") == save_in_tenths
}

// While a clock that's ahead could pass Vendor's clock, as one did here.
const save_passed_ahead: Str = embed "old_saves/passed_ahead.json"

test "a sign-off that was earned on a clock that's ahead still stands" {
  tab = open_save(save_passed_ahead)
  expect not saved_drill(tab).attempts.any(it => Check.vendor_clock.is_tested_by(it.case.question))
  expect text_of(tab, ".check-mark") == "Passed | Passed | Passed | Passed"
  expect text_of(tab, ".milestone b") == "Signed off."

  tab.click("Next case")
  answer_rightly(tab)
  expect text_of(tab, ".milestone b") == "Signed off."
}

test "a case that was dealt for Vendor's clock on a clock that's ahead stays, and another follows" {
  ahead = Question { ..revision_day((15, 50), (16, 0), vendor_offset: 5), rank: :senior }
  drill = with_mark(after_right_answers(16), :vendor_clock, :untested)
  tab = resume(with_case(drill, ahead, :check(:vendor_clock)))
  expect text_of(tab, ".run") == "Cleared | Cleared | Cleared | Cleared"

  tab.click("$1.31")
  expect text_of(tab, ".verdict .stamp") == "Clean"
  expect text_of(tab, ".verdict small")
    .ends_with("for the Vendor's clock check, which you had yet to pass.")
  expect text_of(tab, ".check-mark") == "Untested | Passed | Passed | Passed"
  expect tab.count(css(".milestone")) == 0

  tab.click("Next case")
  expect text_of(tab, ".clock-note").ends_with("behind the exchange's.")
  answer_rightly(tab)
  expect text_of(tab, ".milestone b") == "Signed off."
}
