import test_tabs { BrowserTab, css }
import ../pages { open_on, text_of }
import ../rules/question { Question }
import ../rules/samples { close_call, day }

with test_tabs

fn after_a_peek() -> BrowserTab {
  tab = open_on(close_call())
  tab.click("$1.31")
  tab
}

test "there's no traveling before an answer" {
  tab = open_on(close_call())
  expect tab.count(css("input")) == 0
  tab.click("$1.31")
  expect tab.count(css("input")) == 2
}

test "a release becomes known just after its minute" {
  tab = after_a_peek()
  expect text_of(tab, "output") == "Thu 30 May 2019 at 16:00: Q1 2019 stands at $1.42."
  tab.type("Time of day", "{16 * 60 + 5}")
  expect text_of(tab, "output") == "Thu 30 May 2019 at 16:05: Q1 2019 stands at $1.42."
  expect text_of(tab, ".known") == "$1.42" and text_of(tab, ".picked.unreleased") == "$1.31"
  tab.type("Time of day", "{16 * 60 + 10}")
  expect text_of(tab, "output") == "Thu 30 May 2019 at 16:10: Q1 2019 stands at $1.31."
  expect text_of(tab, ".known") == "$1.31 | $1.31 16:05"
}

test "traveling changes the drawing but not the verdict, and can be undone" {
  tab = after_a_peek()
  tab.type("Day", "{day("2019-04-24")}")
  expect text_of(tab, "output") == "Wed 24 Apr 2019 at 16:00: nothing is out for Q1 2019."
  expect tab.count(css(".day .release")) == 0 and text_of(tab, ".pick.answer") == "$1.42"

  tab.click("Back to the decision")
  expect text_of(tab, "output") == "Thu 30 May 2019 at 16:00: Q1 2019 stands at $1.42."
}

test "the next case starts at its own decision" {
  tab = after_a_peek()
  tab.type("Day", "{day("2019-04-24")}")
  expect tab.is_visible("Back to the decision")
  tab.click("Next case")
  tab.click("Nothing had been published yet")
  expect not tab.is_visible("Back to the decision")
}

test "the close-up is on the exchange's clock, whatever the vendor's says" {
  tab = open_on(Question { ..close_call(), vendor_offset: -3 })
  tab.click("$1.31")
  test_tabs.wait(1s)
  expect text_of(tab, ".day .release") == "$1.31 16:05"

  // The strip is 840 minutes wide, and starts at 06:00.
  strip = tab.bounding_box(css(".day"))
  boxes = [".day .session", ".day .future", ".day .release"].map(it => tab.bounding_box(css(it)))
  minutes = boxes.map(box => (360.0 + (box.x - strip.x) / strip.width * 840.0).round())
  expect minutes == [570.0, 960.0, 965.0]
}
