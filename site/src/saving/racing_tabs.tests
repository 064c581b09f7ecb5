// Two tabs on one drill. In most of these tests, one acts before it has heard from the other.
import json
import test_tabs { BrowserTab, css, open_tab }
import ../pages {
  choices_of, choose_all, open_audit, open_on, resume, save_drill, saved_drill, text_of,
}
import ../rules/drill { Drill }
import ../rules/report { RowChoice }
import ../rules/sample_drills { draft_of, hand_in, second_case }
import ../rules/samples { close_call }

with test_tabs

fn save_unheard(tab: BrowserTab, drill: Drill) {
  tab.store(:local, "drill", json.encode(drill), is_heard: false)
}

test "two tabs share one drill" {
  first = open_tab("/")
  second = open_tab("/")
  first.click("Nothing had been published yet")
  second.click("Next case")
  expect text_of(first, ".prompt hgroup p").starts_with("Case 2 ")
  expect text_of(first, ".records td") == text_of(second, ".records td")
}

test "a late pick neither replaces another tab's answer nor answers its next case" {
  (has_moved_on, is_by_key) = (each(false, true), each(false, true))
  tab = open_on(close_call())
  var other = saved_drill(tab)
  other.answer(copy other.case, 131)
  if has_moved_on { other.advance(1) }
  save_unheard(tab, other)

  // Every case offers this pick, so only the case's identity can stop it.
  expect text_of(tab, ".prompt hgroup p").starts_with("Case 1 ")
  if is_by_key { tab.press("0") } else { tab.click("Nothing had been published yet") }
  expect saved_drill(tab) == other
  expect text_of(tab, ".pick.mistake") == if has_moved_on { "" } else { "$1.31" }
}

test "a late pick doesn't answer the first case of a drill that another tab has started over" {
  tab = open_on(close_call())
  save_unheard(tab, Drill(7))
  tab.click("Nothing had been published yet")
  expect saved_drill(tab) == Drill(7)
}

test "the timeline follows another tab's new drill, though its case has the same number" {
  tab = open_on(close_call())
  tab.click("$1.31")
  var other = Drill(7)
  other.answer(copy other.case, none)
  save_drill(tab, other)
  expect text_of(tab, "output").starts_with(other.case.question.decision.label())
}

test "a tab that hears of another drill shows just what a reload would" {
  (was_answered, is_answered) = (each(false, true), each(false, true))
  (seed, screen) = (each(10, 20, 30), each("Drill", "Your habits"))
  tab = resume(second_case(seed, was_answered))
  if was_answered { tab.type("Time of day", "600") }
  tab.click(screen)
  save_drill(tab, second_case(seed + 2, is_answered))
  heard = tab.screen()

  tab.reload()
  tab.click(screen)
  expect heard == tab.screen()
}

test "two tabs that both move on don't skip a case" {
  tab = open_on(close_call())
  tab.click("$1.42")
  var other = saved_drill(tab)
  other.advance(1)
  save_unheard(tab, other)

  tab.click("Next case")
  expect saved_drill(tab) == other
  expect text_of(tab, ".prompt hgroup p").starts_with("Case 2 ")
}

test "a late hand-in changes nothing once another tab has handed the audit in" {
  tab = open_audit(:final_revision)
  choose_all(tab, [], "Sound")
  var other = saved_drill(tab)
  other.hand_in_audit(draft_of(other))
  if each(false, true) { other.deal_audit(1) }
  save_unheard(tab, other)

  tab.click("Hand in")
  expect saved_drill(tab) == other and other.audits.handed_in == 1
}

test "a choice that another tab has changed isn't handed in unseen" {
  tab = open_audit(:sound)
  choose_all(tab, [], "Sound")
  var other = saved_drill(tab)
  other.choose_in_audit(draft_of(other).audit, :row(0, :replace(136)))
  save_unheard(tab, other)

  tab.click("Hand in")
  expect saved_drill(tab) == other and choices_of(tab).starts_with("$1.36 | Keep it")
}

test "a late choice joins another tab's, but doesn't reach its next audit" {
  tab = open_audit(:sound)
  var other = saved_drill(tab)
  other.choose_in_audit(draft_of(other).audit, :row(0, :replace(none)))
  save_unheard(tab, other)
  tab.type("Row 2", "Keep it")
  expect choices_of(tab).starts_with("Nothing | Keep it | Choose…")

  hand_in(edit other, [RowChoice.keep; 6], :sound)
  other.deal_audit(1)
  save_unheard(tab, other)
  tab.type("Row 3", "Keep it")
  expect saved_drill(tab) == other and choices_of(tab) == List.filled(6, "Choose…").join(" | ")
}
