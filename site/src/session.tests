// What one tab deals and saves. saving/ has the tests of racing tabs, and of damaged and old saves.
import test_tabs { css, open_tab }
import ./pages { open_on, pick_final_revision, text_of }
import ./rules/samples { close_call }

with test_tabs

test "reloading doesn't deal another first case" {
  tab = open_tab("/")
  records = text_of(tab, ".records td")
  tab.reload()
  expect records != "" and text_of(tab, ".records td") == records
}

test "when the browser won't save, the analyst is told, and the drill goes on" {
  tab = open_on(close_call())
  tab.set_storage_full(true)
  tab.click("$1.31")
  expect tab.is_visible("Your changes couldn't be saved on this device.")
  tab.click("Next case")
  expect text_of(tab, ".prompt hgroup p").starts_with("Case 2 ")
  expect tab.texts(css(".run"))[2] == "One slip"
}

test "the same slip brings a new timeline each time, so that no answer can be learned by heart" {
  tab = open_on(close_call())
  var timelines = Set<Text>()
  for _ in 0..4 {
    pick_final_revision(tab)
    tab.click("Next case")
    timelines.add(text_of(tab, ".records td"))
  }

  expect timelines.size == 4
}

test "each fresh start has a first case of its own" {
  tab = open_tab("/")
  var timelines = Set.of([text_of(tab, ".records td")])
  for _ in 0..2 {
    tab.press("0")
    for label in ["Your habits", "Start over", "Erase"] { tab.click(label) }
    timelines.add(text_of(tab, ".records td"))
  }

  expect timelines.size == 3
}
