// An analyst who has only the screen to go by works out each case, and the page has to agree.
// Nothing here calls the rules, except to invent the cases and the audits.
import test_tabs { BrowserTab, css, open_tab }
import time
import ./pages { name_method, resume, start_on, text_of }
import ./rules/habits { Habit }
import ./rules/invent { invent_question }
import ./rules/invent_audit { invent_audit }
import ./rules/methods { Method }
import ./rules/rank { Rank }
import ./rules/sample_drills { after_right_answers }

with test_tabs

const minutes_per_day = 24 * 60

// Times are in minutes since 1970, on the exchange's clock.
data Row { digit: Text, period: Text, stage: Text, released: Int, value: Text }
data Sheet { asked: Text, decision: Int, rows: List<Row> }

fn number(digits: Str) -> Int { digits.to_int() else panic("not a number") }

// Reads the end of a text such as "Thu 30 May 2019, 16:00".
fn read_time(text: Str) -> Int {
  [.., day, month_name, year, clock] =
    text.replace(",", "").split(' ').list() else panic("not a time")
  month = time.month_names.find_where(name => name.starts_with(month_name)) else panic("no month")
  date = time.Date.of(number(year), month + 1, number(day)) else panic("not a date")
  date.day_number() * minutes_per_day + number(clock[..2]) * 60 + number(clock[3..])
}

fn hours_ahead(note: Str) -> Int {
  match note.split(' ').list() {
    ["This", "vendor's", "clock", "is", hours, _, "ahead", ..] => number(hours)
    ["This", "vendor's", "clock", "is", hours, _, "behind", ..] => -number(hours)
    else => 0
  }
}

fn read_sheet(tab: BrowserTab) -> Sheet {
  shift = 60 * hours_ahead(text_of(tab, ".clock-note"))
  var rows = List<Row>()
  for cells in tab.texts(css(".records td")).chunks(4) {
    (digit, some(value)) = cells[3].cut(' ') else panic("no digit")
    period = cells[0].cut_text(" ends").0
    rows.push(Row { digit, period, stage: cells[1], released: read_time(cells[2]) - shift, value })
  }

  Sheet {
    asked: text_of(tab, "h2 mark"),
    decision: read_time(text_of(tab, ".decision strong")),
    rows,
  }
}

fn Sheet.answer(self) -> Row? {
  @rows.filter(row => row.period == @asked and row.released < @decision).max_by(row => row.released)
}

fn Sheet.is_on_the_day(self, row: Row) -> Bool {
  row.released / minutes_per_day == @decision / minutes_per_day
}

// Each has a stamp, a few words of its headline and of its advice, and its name in the history.
table Finding  | stamp: Str   | headline: Str     | advice: Str       | title: Str {
  right        | "Clean"      | "what was known"  | ""                | "Clean"
  wrong_period | "Misread"    | "another period"  | ""                | "Wrong period"
  stale        | "Stale"      | "passed over"     | "as soon as"      | "Too much caution"
  same_day     | "Look-ahead" | "after the close" | "same date"       | "After the close"
  at_the_close | "Look-ahead" | "at the close"    | "same date"       | "After the close"
  unpublished  | "Look-ahead" | "period's end"    | "the day it ends" | "Period's end"
  revision     | "Look-ahead" | "revision"        | "corrected"       | "Final revision"
}

fn Sheet.finding(self, pick: Row?) -> Finding {
  if pick == @answer() { return :right }
  row = pick else return :stale
  if row.period != @asked { return :wrong_period }
  if row.released < @decision { return :stale }
  if @is_on_the_day(row) {
    return if row.released % minutes_per_day == 16 * 60 { :at_the_close } else { :same_day }
  }

  if row.stage == "First release" { :unpublished } else { :revision }
}

fn check_verdict(tab: BrowserTab, sheet: Sheet, pick: Row?) {
  finding = sheet.finding(pick)
  expect text_of(tab, ".verdict .stamp") == finding.stamp
  expect text_of(tab, ".verdict h3").contains(finding.headline)
  expect text_of(tab, ".advice").contains(finding.advice)
  expect tab.count(css(".verdict.right")) == if finding == :right { 1 } else { 0 }
  expect text_of(tab, ".pick.answer")
    == (sheet.answer()?.value else "Nothing had been published yet")

  said = text_of(tab, ".verdict p")
  if pick is some(row) and finding != :right {
    expect said.starts_with("{row.value} is the {row.stage.lower_ascii()} for {row.period}.")
  }

  if sheet.answer() is some(known) {
    days = sheet.decision / minutes_per_day - known.released / minutes_per_day
    wait = if days == 0 { "" } else { "{days} day" }
    expect said.contains("is {known.value}, the {known.stage.lower_ascii()}. It came out {wait}")
  } else {
    expect said.contains("Nothing had been published for {sheet.asked}.")
  }
}

fn values_of(rows: [Row]) -> List<Text> { rows.map(row => row.value).sorted() }

fn check_drawings(tab: BrowserTab, sheet: Sheet) {
  expect text_of(tab, ".lanes .known") == (sheet.answer()?.value else "")
  expect tab.texts(css(".lanes .unreleased")).sorted()
    == values_of(sheet.rows.filter(row => row.released >= sheet.decision))

  today = sheet.rows.filter(row => row.period == sheet.asked and sheet.is_on_the_day(row))
  expect tab.texts(css(".day .release")).map(label => Text(label.cut(' ').0)) == values_of(today)
  expect tab.count(css(".day .known")) == today.count(row => row.released < sheet.decision)
  expect text_of(tab, "output").ends_with(match sheet.answer() {
    some(known) => "{sheet.asked} stands at {known.value}."
    none => "nothing is out for {sheet.asked}."
  })
}

fn check_history(tab: BrowserTab, sheet: Sheet, pick: Row?) {
  tab.click("Your habits")
  expect tab.texts(css(".history td"))[2..5]
    == [pick?.value else "Nothing", sheet.answer()?.value else "Nothing", sheet.finding(pick).title]
  tab.click("Drill")
}

test "every pick gets the verdict that can be worked out from the screen" {
  set_time_limit(120s)
  (gap, rank) = (each(Habit.all), each(Rank.all))
  tab = open_tab("/")

  // Seniors have more cases, since there are several clocks to meet.
  for turn in 0..if rank == :senior { 6 } else { 2 } {
    question = invent_question(gap, rank, 100 * Int(gap) + 10 * Int(rank) + turn)
    start_on(tab, question)
    sheet = read_sheet(tab)
    picks: List<Row?> = [none] + sheet.rows.map(row => some(row))
    for pick in picks {
      start_on(tab, question)
      tab.press(pick?.digit else "0")
      check_verdict(tab, sheet, pick)
      check_drawings(tab, sheet)
      check_history(tab, sheet, pick)
    }
  }
}

// One sheet for each row of the colleague's table.
fn read_audit(tab: BrowserTab) -> List<Sheet> {
  shift = 60 * hours_ahead(text_of(tab, ".clock-note"))
  rows = tab.texts(css(".records td")).chunks(4).map(cells => Row {
    digit: "",
    period: cells[0].cut_text(" ends").0,
    stage: cells[1],
    released: read_time(cells[2]) - shift,
    value: cells[3],
  })

  tab.texts(css(".colleague td"))
    .chunks(5)
    .map(cells => Sheet { asked: cells[2], decision: read_time(cells[1]), rows })
}

// The value that a method leads to, going by its line in the list. No audit asks about a period
// that hasn't ended.
fn Sheet.value_by(self, method: Str, shift: Int) -> Text {
  day = @decision / minutes_per_day
  usable = @rows.filter(row => {
    (is_asked, is_out) = (row.period == @asked, row.released < @decision)
    match method {
      "Sound" => is_asked and is_out
      "Period's end" => is_asked and (is_out or row.stage == "First release")
      "Final revision" => is_asked
      "After the close" => is_asked and row.released / minutes_per_day <= day
      "Too much caution" => is_asked and row.released / minutes_per_day < day - 7
      "Vendor's clock" => is_asked and row.released + shift < @decision
      "Same minute" => is_asked and row.released <= @decision
      "Evening release" => is_asked and is_out and row.released < day * minutes_per_day + 16 * 60
      "Right period" => is_out
      else => panic("no such method")
    }
  })

  usable.max_by(row => (row.released, row.period == @asked))?.value else "Nothing"
}

test "an audit of each method can be passed from the screen, which only one method explains" {
  set_time_limit(120s)
  (method, first_seed) = (each(Method.all), each(0, 1000))
  var seed = first_seed, drill = after_right_answers(8)
  while invent_audit(1, seed).method != method { seed += 1 }
  drill.deal_audit(seed)
  tab = resume(drill)
  tab.click("Audit")

  (sheets, used) = (read_audit(tab), tab.texts(css(".colleague td:nth-child(4)")))
  shift = 60 * hours_ahead(text_of(tab, ".clock-note"))
  titles = tab.texts(css(".methods b")).map(title => title.replace(".", ""))
  fitting = titles.filter(title => sheets.map(sheet => sheet.value_by(title, shift)) == used)
  expect fitting == [method.title()]

  var badges = List<Text>()
  for index, sheet in sheets {
    known = sheet.answer()?.value else "Nothing"
    tab.type("Row {index + 1}", if used[index] == known { "Keep it" } else { known })
    badges += [if used[index] == known { "Right" } else { "Wrong" }, "Right"]
  }

  name_method(tab, fitting[0])
  tab.click("Hand in")
  expect text_of(tab, "h2") == "The audit passes." and tab.texts(css(".marked .badge")) == badges
}
