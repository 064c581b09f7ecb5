// Saving, mostly by two tabs that act on one case, each before it has heard from the other.
import json
import test_tabs { BrowserTab, css, open_tab }
import ./pages {
  answer_rightly, choices_of, choose_all, name_method, open_audit, open_on, pick_final_revision,
  resume, saved_drill, text_of,
}
import ./rules/checks { Check }
import ./rules/report { Choice }
import ./rules/sample_drills { draft_of, hand_in }
import ./rules/samples { close_call, day }

with test_tabs

// A drill that's on its second case.
fn second_case(seed: Size, is_answered: Bool) -> Drill {
  var made = Drill(seed)
  made.answer(copy made.case, none)
  made.advance(seed + 1)
  if is_answered { made.answer(copy made.case, none) }
  made
}

fn save_unheard(tab: BrowserTab, drill: Drill) {
  tab.store(:local, "drill", json.encode(drill), is_heard: false)
}

test "a late pick neither replaces another tab's answer nor answers its next case" {
  (has_moved_on, is_by_key) = (each(false, true), each(false, true))
  tab = open_on(close_call())
  var other = saved_drill(tab)
  other.answer(copy other.case, 131)
  if has_moved_on { other.advance(1) }
  save_unheard(tab, other)

  // Every case offers this pick, so only the case's identity can stop it.
  expect text_of(tab, ".prompt hgroup p").starts_with("Case 1 ")
  if is_by_key { tab.press("0") } else { tab.click("Nothing had been published yet") }
  expect saved_drill(tab) == other
  expect text_of(tab, ".choice.mistake") == if has_moved_on { "" } else { "$1.31" }
}

test "a late pick doesn't answer the first case of a drill that another tab has started over" {
  tab = open_on(close_call())
  save_unheard(tab, Drill(7))
  tab.click("Nothing had been published yet")
  expect saved_drill(tab) == Drill(7)
}

test "the timeline follows another tab's new drill, though its case has the same number" {
  tab = open_on(close_call())
  tab.click("$1.31")
  var other = Drill(7)
  other.answer(copy other.case, none)
  tab.store(:local, "drill", json.encode(other))
  expect text_of(tab, "output").starts_with(other.case.question.decision.label())
}

test "a tab that hears of another drill shows just what a reload would" {
  (was_answered, is_answered) = (each(false, true), each(false, true))
  (seed, screen) = (each(10, 20, 30), each("Drill", "Your habits"))
  tab = resume(second_case(seed, was_answered))
  if was_answered { tab.type("Time of day", "600") }
  tab.click(screen)
  tab.store(:local, "drill", json.encode(second_case(seed + 2, is_answered)))
  heard = tab.screen()

  tab.reload()
  tab.click(screen)
  expect heard == tab.screen()
}

test "two tabs that both move on don't skip a case" {
  tab = open_on(close_call())
  tab.click("$1.42")
  var other = saved_drill(tab)
  other.advance(1)
  save_unheard(tab, other)

  tab.click("Next case")
  expect saved_drill(tab) == other
  expect text_of(tab, ".prompt hgroup p").starts_with("Case 2 ")
}

test "reloading doesn't deal another first case" {
  tab = open_tab("/")
  records = text_of(tab, ".records td")
  tab.reload()
  expect records != "" and text_of(tab, ".records td") == records
}

test "when the browser won't save, the analyst is told, and the drill goes on" {
  tab = open_on(close_call())
  tab.set_storage_full(true)
  tab.click("$1.31")
  expect tab.is_visible("Your changes couldn't be saved on this device.")
  tab.click("Next case")
  expect text_of(tab, ".prompt hgroup p").starts_with("Case 2 ")
  expect tab.texts(css(".run"))[2] == "One slip"
}

test "the same slip brings a new timeline each time, so that no answer can be learned by heart" {
  tab = open_on(close_call())
  var timelines = Set<Text>()
  for _ in 0..4 {
    pick_final_revision(tab)
    tab.click("Next case")
    timelines.add(text_of(tab, ".records td"))
  }

  expect timelines.size == 4
}

test "each fresh start has a first case of its own" {
  tab = open_tab("/")
  var timelines = Set.of([text_of(tab, ".records td")])
  for _ in 0..2 {
    tab.press("0")
    for label in ["Your habits", "Start over", "Erase"] { tab.click(label) }
    timelines.add(text_of(tab, ".records td"))
  }

  expect timelines.size == 3
}

// The page wrote this before it had checks: 12 right answers, a sign-off, and case 12 on the
// screen.
const save_without_checks: Str = embed "save_without_checks.json"

test "a sign-off from before the checks opens intact, and is four right answers away at most" {
  tab = open_tab("/")
  tab.store(:local, "drill", save_without_checks)
  tab.reload()
  expect tab.count(css(".alert, .milestone")) == 0
  expect text_of(tab, ".prompt hgroup p").starts_with("Case 12 ") and tab.is_visible("Clean")
  expect text_of(tab, ".run") == "Cleared | Cleared | Cleared | Cleared"
  expect text_of(tab, ".check-mark") == "Untested | Untested | Untested | Untested"
  expect text_of(tab, ".tracker > p") == "What's left for a sign-off: pass all four checks."

  tab.click("Your habits")
  expect tab.texts(css("hgroup > *"))[..2]
    == ["Senior analyst · 12 of 12 right", "No habit stands against you."]
  expect tab.texts(css(".history td:first-child")) == List.filled_by(12, row => "{12 - row}")

  tab.click("Drill")
  for _ in 0..4 {
    tab.click("Next case")
    answer_rightly(tab)
  }

  expect text_of(tab, ".milestone b") == "Signed off."
}

test "a saved case that breaks a rule is never shown" {
  (sound, damaged) = each(
    ("[142,131,", "[142,142,"),
    (":{day("2019-08-06")},", ":{day("2019-05-01")},"),
    (`"gap":"after_close"`, `"gap":"period_end"`),
    (`"pick":131`, `"pick":7`),
  )
  tab = open_on(close_call())
  tab.click("$1.31")
  text = json.encode(saved_drill(tab))
  expect text.contains(sound) and text_of(tab, ".prompt hgroup p") == "Case 1 · Orrin & Vale"

  tab.store(:local, "drill", text.replace(sound, damaged))
  tab.reload()
  expect text_of(tab, ".prompt hgroup p") == "Case 1 · Harrowgate Outfitters"
}

test "an analyst whose progress can't be read is told so, until the new drill is saved" {
  notice = "Your saved progress couldn't be read, so this is a new drill."
  tab = resume(second_case(1, true))
  expect not tab.is_visible(notice)

  damaged = json.encode(saved_drill(tab)).replace(`"number":1,`, `"number":-1,`)
  tab.store(:local, "drill", damaged)
  tab.reload()
  for screen in ["Your habits", "Drill"] {
    tab.click(screen)
    expect tab.is_visible(notice)
  }

  tab.click("Nothing had been published yet")
  expect not tab.is_visible(notice) and tab.stored(:local, "drill.unread") == damaged
}

test "a save that counts an answer which it doesn't hold leaves a drill that can be answered" {
  tab = open_on(close_call())
  text = json.encode(saved_drill(tab))
  expect text.contains(`"answered":0`)
  tab.store(:local, "drill", text.replace(`"answered":0`, `"answered":1`))
  tab.reload()
  tab.click("Nothing had been published yet")
  expect tab.is_visible("Next case")
}

test "a late hand-in changes nothing once another tab has handed the audit in" {
  tab = open_audit(:final_revision)
  choose_all(tab, [], "Sound")
  var other = saved_drill(tab)
  other.hand_in_audit(draft_of(other))
  if each(false, true) { other.deal_audit(1) }
  save_unheard(tab, other)

  tab.click("Hand in")
  expect saved_drill(tab) == other and other.audits.handed_in == 1
}

test "a choice that another tab has changed isn't handed in unseen" {
  tab = open_audit(:sound)
  choose_all(tab, [], "Sound")
  var other = saved_drill(tab)
  other.choose_in_audit(draft_of(other).audit, :row(0, :replace(136)))
  save_unheard(tab, other)

  tab.click("Hand in")
  expect saved_drill(tab) == other and choices_of(tab).starts_with("$1.36 | Keep it")
}

test "a late choice joins another tab's, but doesn't reach its next audit" {
  tab = open_audit(:sound)
  var other = saved_drill(tab)
  other.choose_in_audit(draft_of(other).audit, :row(0, :replace(none)))
  save_unheard(tab, other)
  tab.type("Row 2", "Keep it")
  expect choices_of(tab).starts_with("Nothing | Keep it | Choose…")

  hand_in(edit other, [Choice.keep; 6], :sound)
  other.deal_audit(1)
  save_unheard(tab, other)
  tab.type("Row 3", "Keep it")
  expect saved_drill(tab) == other and choices_of(tab) == List.filled(6, "Choose…").join(" | ")
}

// The page wrote this before it had audits: one slip, 14 right answers and a sign-off.
const save_without_audits: Str = embed "save_without_audits.json"

test "a sign-off from before the audits opens intact, with an audit ready" {
  tab = open_tab("/")
  tab.store(:local, "drill", save_without_audits)
  tab.reload()
  expect tab.count(css(".alert")) == 0 and text_of(tab, ".prompt hgroup p").starts_with("Case 16 ")

  tab.click("Audit")
  expect text_of(tab, "hgroup .eyebrow").starts_with("Audit 1 ") and tab.count(css("select")) == 6

  tab.click("Your habits")
  expect tab.texts(css("hgroup > *"))[..2]
    == ["Senior analyst · 14 of 15 right", "You're signed off."]
  expect tab.texts(css(".history td:first-child")) == List.filled_by(15, row => "{15 - row}")
  tab.click("Review case 1")
  expect tab.is_visible("Stale") and tab.count(css("dialog .records tbody tr")) == 6
}

// The page wrote this while a clock that's ahead could pass Vendor's clock, as one did here.
const save_passed_ahead: Str = embed "save_passed_ahead.json"

test "a sign-off that was earned on a clock that's ahead still stands" {
  tab = open_tab("/")
  tab.store(:local, "drill", save_passed_ahead)
  tab.reload()
  expect not saved_drill(tab).attempts.any(it => Check.vendor_clock.is_tested_by(it.case.question))
  expect text_of(tab, ".check-mark") == "Passed | Passed | Passed | Passed"
  expect text_of(tab, ".milestone b") == "Signed off."

  tab.click("Next case")
  answer_rightly(tab)
  expect text_of(tab, ".milestone b") == "Signed off."
}
