// Saves that can't be read, or that break a rule.
import json
import test_tabs
import ../pages { open_on, resume, saved_drill, text_of }
import ../rules/sample_drills { second_case }
import ../rules/samples { close_call, day }

with test_tabs

test "damaged progress gives way to a new drill" {
  tab = open_on(close_call())
  tab.store(:local, "drill", `{"profile":{"answered":-1}}`)
  tab.reload()
  tab.click("Nothing had been published yet")
  expect tab.is_visible("Next case")
}

test "a saved case that breaks a rule is never shown" {
  (sound, damaged) = each(
    ("[142,131,", "[142,142,"),
    (":{day("2019-08-06")},", ":{day("2019-05-01")},"),
    (`"gap":"after_close"`, `"gap":"period_end"`),
    (`"pick":131`, `"pick":7`),
  )
  tab = open_on(close_call())
  tab.click("$1.31")
  text = json.encode(saved_drill(tab))
  expect text.contains(sound) and text_of(tab, ".prompt hgroup p") == "Case 1 · Orrin & Vale"

  tab.store(:local, "drill", text.replace(sound, damaged))
  tab.reload()
  expect text_of(tab, ".prompt hgroup p") == "Case 1 · Harrowgate Outfitters"
}

test "an analyst whose progress can't be read is told so, until the new drill is saved" {
  notice = "Your saved progress couldn't be read, so this is a new drill."
  tab = resume(second_case(1, true))
  expect not tab.is_visible(notice)

  damaged = json.encode(saved_drill(tab)).replace(`"number":1,`, `"number":-1,`)
  tab.store(:local, "drill", damaged)
  tab.reload()
  for screen in ["Your habits", "Drill"] {
    tab.click(screen)
    expect tab.is_visible(notice)
  }

  tab.click("Nothing had been published yet")
  expect not tab.is_visible(notice) and tab.stored(:local, "drill.unread") == damaged
}

test "a save that counts an answer which it doesn't hold leaves a drill that can be answered" {
  tab = open_on(close_call())
  text = json.encode(saved_drill(tab))
  expect text.contains(`"answered":0`)
  tab.store(:local, "drill", text.replace(`"answered":0`, `"answered":1`))
  tab.reload()
  tab.click("Nothing had been published yet")
  expect tab.is_visible("Next case")
}
