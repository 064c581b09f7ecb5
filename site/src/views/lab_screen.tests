import test_tabs { BrowserTab, css, open_tab, role }
import ../pages { text_of }

with test_tabs

fn open_lab() -> BrowserTab {
  tab = open_tab("/")
  tab.click("Why it matters")
  tab
}

test "the table gives each backtest's profit and its days of peeking" {
  tab = open_lab()
  expect text_of(tab, ".reading b") == "After the close | Final revision | Period's end | Honest"
  expect tab.texts(css(".reading small")) == [
    "Trades at 16:00 on a release from 16:05.",
    "Has the final number once the quarter ends.",
    "Has the first release once the quarter ends.",
    "Uses only what was out.",
  ]
  expect text_of(tab, "td:nth-child(3)") == "+$13,473 | +$9,028 | +$7,572 | −$54"

  // Forty quarters have three evening releases each.
  peeks = tab.texts(css("td:nth-child(2)"))
  expect peeks[0] == "120" and peeks[3] == "0"
}

test "each line ends at its own backtest's profit" {
  tab = open_lab()
  expect text_of(tab, ".gridline") == "−$5,000 | $0 | +$5,000 | +$10,000 | +$15,000"
  expect text_of(tab, ".year") == "2015 | 2017 | 2019 | 2021 | 2023"
  for (line, end) in [("after_close", " 100.00,7.6"), ("honest", " 100.00,75.27")] {
    expect (tab.attribute(css(".line.{line}"), "points") else "").contains(end)
  }
}

test "another history gives other profits" {
  tab = open_lab()
  before = text_of(tab, "td:nth-child(3)")
  tab.click("Invent another history")
  expect text_of(tab, "td:nth-child(3)") != before
}

test "another history outlasts a visit to Drill, but isn't saved" {
  first = "+$13,473 | +$9,028 | +$7,572 | −$54"
  tab = open_lab()
  tab.click("Invent another history")
  invented = text_of(tab, "td:nth-child(3)")
  for screen in ["Drill", "Why it matters"] { tab.click(screen) }
  expect invented != first and text_of(tab, "td:nth-child(3)") == invented
  expect tab.stored_keys(:local) == [] and tab.stored_keys(:session) == []

  tab.reload()
  expect text_of(tab, `[role="tab"][aria-selected="true"]`) == "Drill"
  tab.click("Why it matters")
  expect text_of(tab, "td:nth-child(3)") == first
}

test "the keyboard can pick out each line, as the pointer can" {
  tab = open_lab()
  tab.focus(role(:region, "Results"))
  lines = ["after_close", "final_revision", "period_end", "honest"]
  for line in lines {
    tab.press("tab")
    expect tab.is_focused(css(".reading.{line}"))
    expect tab.count(css(".line.faded")) == 3 and tab.count(css(".line.{line}.faded")) == 0
  }

  tab.focus("Invent another history")
  expect tab.count(css(".line.faded")) == 0
  for line in lines {
    tab.hover(css(".reading.{line}"))
    expect tab.count(css(".line.faded")) == 3 and tab.count(css(".line.{line}.faded")) == 0
  }

  tab.hover("Invent another history")
  expect tab.count(css(".line.faded")) == 0
}
