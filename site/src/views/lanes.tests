import test_tabs { BrowserTab, css }
import ../pages { open_on, pick_final_revision, text_of }
import ../rules/question { Question }
import ../rules/samples { at, close_call, crowded_revenue, day, still_waiting }

with test_tabs

test "the drawing gives nothing away until there's an answer" {
  tab = open_on(close_call())
  expect text_of(tab, ".lane.asked .period, .lane.asked .flag") == "Q1 | $1.42 | $1.31 | $1.18"
  expect tab.count(css(".future, .known, .unreleased")) == 0

  tab.click("$1.18")
  expect text_of(tab, ".lanes .known") == "$1.42" and text_of(tab, ".lanes .picked") == "$1.18"
  expect text_of(tab, ".lanes .unreleased") == "$1.31 | $1.18 | $1.50 | $1.56 | $1.61"
}

test "when nothing was out, no version is drawn as known" {
  tab = open_on(still_waiting())
  tab.click("Nothing had been published yet")
  expect tab.count(css(".lanes .future")) == 1 and tab.count(css(".known, .picked")) == 0
}

// The sample's axis is 363 days long, and starts on 1 January.
fn drawn_days(tab: BrowserTab, selector: Str) -> (F64, F64) {
  (lanes, box) = (tab.bounding_box(css(".lanes")), tab.bounding_box(css(selector)))
  (((box.x - lanes.x) / lanes.width * 363.0).round(), (box.width / lanes.width * 363.0).round())
}

test "periods, releases and the decision are drawn on their own days" {
  tab = open_on(still_waiting())
  tab.click("$1.50")
  test_tabs.wait(1s)
  expect drawn_days(tab, ".asked .period") == (90.0, 91.0)
  expect drawn_days(tab, ".asked .wait") == (181.0, 22.0)
  expect drawn_days(tab, ".asked .step.first") == (203.0, 37.0)
  expect drawn_days(tab, ".asked .step.revised") == (240.0, 63.0)
  expect drawn_days(tab, ".lanes .future") == (190.0, 173.0)
  expect tab.texts(css(".month"))[3] == "Apr" and drawn_days(tab, ".month:nth-child(4)").0 == 90.0

  // The decision stays marked while the moment is somewhere else.
  tab.type("Day", "{day("2019-02-01")}")
  expect drawn_days(tab, ".lanes .future").0 == 31.0 and drawn_days(tab, ".decided").0 == 190.0
}

fn is_label_whole(tab: BrowserTab) -> Bool {
  test_tabs.wait(1s)
  (area, label) =
    (tab.bounding_box(css(".lanes .future")), tab.bounding_box(css(".lanes .future span")))
  area.x <= label.x and label.x + label.width <= area.x + area.width + 0.5
}

test "on a phone, the future's label is whole even at the latest decision that there can be" {
  set_time_limit(120s)
  late = Question { ..close_call(), asked: 1, decision: at("2019-11-07", 9, 30), gap: :overcaution }
  tab = open_on(late)
  tab.resize(each(320, 390), 640)
  tab.click("$1.61")
  expect text_of(tab, ".lanes .future span") == "The future" and is_label_whole(tab)

  // It stays whole as the moment is dragged, until there's no room for it at all.
  for date in ["2019-08-20", "2019-09-10", "2019-10-01", "2019-11-25"] {
    tab.type("Day", "{day(date)}")
    expect is_label_whole(tab)
  }

  tab.type("Day", "{day("2019-12-20")}")
  expect not tab.is_visible("The future")

  tab.click("Your habits")
  tab.click("Review case 1")
  expect is_label_whole(tab)
}

test "a wrong pick has a cross in both drawings, which stays when it comes to be known" {
  tab = open_on(close_call())
  tab.click("$1.31")
  for minute in [16 * 60, 17 * 60] {
    tab.type("Time of day", "{minute}")
    expect text_of(tab, ":is(.flag, .release):has(.cross)") == "$1.31 | $1.31 16:05"
  }
}

test "on the smallest phone, the widest and latest wrong pick stays on the screen" {
  set_time_limit(120s)
  tab = open_on(crowded_revenue().question(5))
  tab.resize(320, 568)
  pick_final_revision(tab)
  test_tabs.wait(1s)
  expect tab.count(css(".lane:last-child .final .cross")) == 1
  expect not tab.overflows_horizontally(css("html"))
}
