import test_tabs { BrowserTab, css, open_tab }
import ../pages { text_of }

with test_tabs

fn open_lab() -> BrowserTab {
  tab = open_tab("/")
  tab.click("Why it matters")
  tab
}

test "the table gives each backtest's profit and its days of peeking" {
  tab = open_lab()
  expect text_of(tab, ".reading b") == "After the close | Final revision | Period's end | Honest"
  expect tab.texts(css(".reading small")) == [
    "Trades at 16:00 on a release from 16:05.",
    "Has the final number once the quarter ends.",
    "Has the first release once the quarter ends.",
    "Uses only what was out.",
  ]
  expect text_of(tab, "td:nth-child(3)") == "+$13,473 | +$9,028 | +$7,572 | −$54"

  // Forty quarters have three evening releases each.
  peeks = tab.texts(css("td:nth-child(2)"))
  expect peeks[0] == "120" and peeks[3] == "0"
}

test "each line ends at its own backtest's profit" {
  tab = open_lab()
  expect text_of(tab, ".gridline") == "−$5,000 | $0 | +$5,000 | +$10,000 | +$15,000"
  expect text_of(tab, ".year") == "2015 | 2017 | 2019 | 2021 | 2023"
  for (line, end) in [("after_close", " 100.00,7.6"), ("honest", " 100.00,75.27")] {
    expect (tab.attribute(css(".line.{line}"), "points") else "").contains(end)
  }
}

test "another history gives other profits" {
  tab = open_lab()
  before = text_of(tab, "td:nth-child(3)")
  tab.click("Invent another history")
  expect text_of(tab, "td:nth-child(3)") != before
}
