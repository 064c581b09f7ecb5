import test_tabs { css, open_tab }
import ./pages { open_on, pick_final_revision, text_of }
import ./rules/invent { invent_question }
import ./rules/question { Question }
import ./rules/samples {
  at, close_call, first_quarter, only_the_last_quarter, revised_at_the_close, revision_day,
  still_waiting,
}
import ./rules/timeline { Period, Timeline }

with test_tabs

test "README.md's example runs as shown" {
  tab = open_tab("/")
  expect text_of(tab, ".prompt hgroup > *, .decision strong")
    == "Case 1 · Harrowgate Outfitters | What was known of Q1 2020 earnings per share? | "
      + "Thu 11 Jun 2020, 16:00"
  expect tab.count(css(".records tbody tr")) == 6
  expect tab.texts(css(".records td"))[..12].chunks(4).map(row => row.join(", ")) == [
    "Q1 2020 ends 31 Mar, First release, 4 May 2020 16:05, 1 $1.85",
    "Q1 2020 ends 31 Mar, Revision, 11 Jun 2020 16:30, 2 $1.84",
    "Q1 2020 ends 31 Mar, Final revision, 22 Jul 2020 16:05, 3 $1.87",
  ]

  tab.click("$1.84")
  expect tab.texts(css(".verdict header > *, .verdict p"))[..4] == [
    "You used a release from after the close.",
    "Look-ahead",
    "$1.84 is the revision for Q1 2020. It came out on Thu 11 Jun 2020 at 16:30, 30 minutes after your decision.",
    "The answer is $1.85, the first release. It came out 38 days before your decision.",
  ]
  tab.type("Time of day", "{18 * 60}")
  expect text_of(tab, "output") == "Thu 11 Jun 2020 at 18:00: Q1 2020 stands at $1.84."

  tab.click("Next case")
  tab.press("0")
  expect text_of(tab, ".verdict small").contains("too early for that day's release")
}

test "a case shows its question, its decision and every record" {
  tab = open_on(close_call())
  expect text_of(tab, "h2") == "What was known of Q1 2019 earnings per share?"
  expect text_of(tab, ".decision > *")
    == "Your backtest decides at the close | Thu 30 May 2019, 16:00"
  expect tab.texts(css(".records td")).chunks(4).map(row => row.join(", ")) == [
    "Q1 2019 ends 31 Mar, First release, 25 Apr 2019 08:30, 1 $1.42",
    "Q1 2019 ends 31 Mar, Revision, 30 May 2019 16:05, 2 $1.31",
    "Q1 2019 ends 31 Mar, Final revision, 6 Aug 2019 10:00, 3 $1.18",
    "Q2 2019 ends 30 Jun, First release, 23 Jul 2019 16:30, 4 $1.50",
    "Q2 2019 ends 30 Jun, Revision, 29 Aug 2019 07:00, 5 $1.56",
    "Q2 2019 ends 30 Jun, Final revision, 31 Oct 2019 14:00, 6 $1.61",
  ]
  expect tab.count(css(".answer, .mistake, .verdict")) == 0
}

test "a vendor with its own clock says so, and its stamps are on that clock" {
  tab = open_on(Question { ..close_call(), vendor_offset: -3 })
  expect tab.is_visible("This vendor's clock is 3 hours behind the exchange's.")
  expect tab.texts(css(".when"))[1] == "30 May 2019 13:05"
}

test "a release that's past midnight on the vendor's clock has the vendor's date" {
  late = Period { ..first_quarter(), revised: at("2019-05-30", 19, 30) }
  timeline = Timeline([late], [142, 131, 118])
  tab = open_on(Question { ..close_call(), timeline, vendor_offset: 5 })
  expect tab.texts(css(".when"))[1] == "31 May 2019 00:30"
}

test "each pick gets its own verdict" {
  (pick, verdict) = each(
    ("$1.42", "That's what was known. | Clean"),
    ("$1.31", "You used a release from after the close. | Look-ahead"),
    ("$1.18", "You used the final revision. | Look-ahead"),
    ("$1.50", "That's another period's figure. | Misread"),
    ("Nothing had been published yet", "You passed over a release that was out. | Stale"),
  )
  tab = open_on(close_call())
  tab.click(pick)
  expect text_of(tab, ".verdict header > *") == verdict
  expect text_of(tab, ".pick.answer") == "$1.42"
  expect text_of(tab, ".pick.mistake") == if pick == "$1.42" { "" } else { pick }
}

test "a release in the decision's own minute is too late, and the verdict says why" {
  tab = open_on(Question { ..close_call(), timeline: revised_at_the_close() })
  tab.click("$1.31")
  expect text_of(tab, ".pick.answer") == "$1.42" and tab.is_visible("Look-ahead")
  expect tab.texts(css(".verdict p"))[0]
    .ends_with("at 16:00, in the very minute of your decision, which isn't before it.")
}

test "a verdict names each check that the pick misses, and says what to do instead" {
  clock = "That pick misses the Vendor's clock check. Move the printed times to the exchange's "
    + "clock before you compare them with the decision."
  minute = "That pick misses the Same minute check. Leave out a release from the decision's own "
    + "minute, and use only what came before it."
  evening = "That pick misses the Evening release check. Use a release from 16:00 or later "
    + "whenever the decision comes after it, even that evening."
  period = "That pick misses the Right period check. Keep to the requested period's records, even "
    + "when another period has a newer one."
  (question, pick, said) = each(
    (revision_day((16, 5), (16, 0), vendor_offset: -3), "$1.31", "{clock}"),
    (revision_day((16, 5), (16, 0), vendor_offset: -3), "$1.36", Text()),
    (revision_day((15, 50), (16, 0), vendor_offset: 5), "$1.42", "{clock}"),
    (revision_day((15, 50), (16, 0), vendor_offset: 5), "$1.31", Text()),
    (revision_day((16, 0), (16, 0)), "$1.31", "{minute}"),
    (revision_day((16, 0), (16, 0)), "$1.42", Text()),
    (revision_day((16, 0), (16, 0), vendor_offset: -3), "$1.31", "{clock} | {minute}"),
    (revision_day((16, 30), (18, 0)), "$1.42", "{evening}"),
    (only_the_last_quarter(), "$1.36", "{period}"),
  )
  tab = open_on(question)
  tab.click(pick)
  expect text_of(tab, ".missed-check") == said
}

test "a slip is traced to its source, and the next case is put in the same gap" {
  tab = open_on(still_waiting())
  tab.click("$1.50")
  expect tab.texts(css(".verdict p"))[0]
    == "$1.50 is the first release for Q2 2019. It came out on Tue 23 Jul 2019 at 16:30, 13 days after your decision."
  expect tab.is_focused("Next case")

  tab.click("Next case")
  expect tab.is_focused(css("#question"))
  tab.click("Nothing had been published yet")
  expect text_of(tab, ".verdict h3") == "That's what was known."
  expect text_of(tab, ".verdict small")
    == "This decision was placed between a period's end and its first release, since you had 1 slip of that kind to clear when it was dealt."
}

test "the advice and the next gap follow the slip, and not the gap it was made in" {
  tab = open_on(close_call())
  pick_final_revision(tab)
  expect text_of(tab, ".advice").starts_with("A database shows today's corrected number.")
  for _ in 0..2 {
    tab.click("Next case")
    pick_final_revision(tab)
  }

  expect text_of(tab, ".verdict small").ends_with(
    "between a release and its revision, since you had 2 slips of that kind to clear when it was dealt."
  )
}

test "an answer can't be changed, even by reloading" {
  tab = open_on(close_call())
  tab.click("$1.31")
  tab.reload()
  expect tab.is_disabled("$1.42") and text_of(tab, ".pick.mistake") == "$1.31"
}

test "a digit picks the row that shows it, and N moves on" {
  tab = open_on(Question { ..close_call(), rank: :analyst })
  expect tab.texts(css(".pick"))[2] == "3 $1.50"
  tab.press("n")
  tab.press("9")
  expect tab.count(css(".verdict")) == 0

  tab.press("3")
  tab.press("1")
  expect text_of(tab, ".pick.mistake") == "$1.50"
  tab.press("n")
  tab.press("0")
  expect text_of(tab, ".prompt hgroup p").starts_with("Case 2 ") and tab.is_focused("Next case")
}

test "in a senior's shuffled records, each digit picks the value that it's shown beside" {
  digit = each(0..=9)
  tab = open_on(invent_question(:after_close, :senior, 1))
  (shown_digit, value) = tab.texts(css(".pick"))[(digit + 9) % 10].cut(' ')
  expect shown_digit == "{digit}"

  tab.press("{digit}")
  marked = if tab.is_visible("Clean") { ".pick.answer" } else { ".pick.mistake" }
  expect text_of(tab, marked) == value
}

test "keys do nothing while the drill is out of sight" {
  tab = open_on(close_call())
  tab.click("Your habits")
  tab.press("1")
  expect text_of(tab, "h2") == "Nothing is known about you yet."
}
