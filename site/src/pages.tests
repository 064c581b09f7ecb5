// Steps that the page tests share.
import json
import test_tabs { BrowserTab, css, open_blank_tab, open_tab }
import ./rules/drill { Case, Drill }
import ./rules/methods { Method }
import ./rules/question { Question }
import ./rules/sample_drills { after_right_answers, with_sample_audit }
import ./rules/timeline { Version }
import ./wording/picks { show_pick }

// Opens a new drill whose first case is this question.
pub fn open_on(question: Question) -> BrowserTab {
  tab = open_blank_tab()
  tab.visit("/")
  start_on(tab, question)
  tab
}

// Opens a drill that's already under way.
pub fn resume(drill: Drill) -> BrowserTab {
  tab = open_blank_tab()
  tab.visit("/")
  save_drill(tab, drill)
  tab
}

// The page hears of this as it would of another tab's save.
pub fn save_drill(tab: BrowserTab, drill: Drill) { tab.store(:local, "drill", json.encode(drill)) }

// Loads the page with this text as its save.
pub fn open_save(text: Str) -> BrowserTab {
  tab = open_tab("/")
  tab.store(:local, "drill", text)
  tab.reload()
  tab
}

pub fn start_on(tab: BrowserTab, question: Question) {
  case = json.encode(Case { number: 1, question, reason: :survey })
  tab.store(:local, "drill", `{"profile":{},"attempts":[],"case":` + case + "}")
}

pub fn text_of(tab: BrowserTab, selector: Str) -> Text { tab.texts(css(selector)).join(" | ") }

pub fn saved_drill(tab: BrowserTab) -> Drill {
  json.decode<Drill>(tab.stored(:local, "drill") else panic("nothing is saved"))
}

pub fn answer_rightly(tab: BrowserTab) {
  question = saved_drill(tab).case.question
  match question.answer() {
    some(value) => tab.click(show_pick(question, value))
    none => tab.click("Nothing had been published yet")
  }
}

pub fn pick_another_period(tab: BrowserTab) {
  question = saved_drill(tab).case.question
  other = Version { period: if question.asked == 0 { 1 } else { 0 }, stage: :first }
  tab.click(show_pick(question, question.timeline.value(other)))
}

pub fn pick_final_revision(tab: BrowserTab) {
  question = saved_drill(tab).case.question
  value = question.timeline.value(Version { period: question.asked, stage: :final })
  tab.click(show_pick(question, value))
}

// Opens Audit for an analyst who's signed off, on the sample worksheet.
pub fn open_audit(method: Method) -> BrowserTab {
  tab = resume(with_sample_audit(after_right_answers(16), method))
  tab.click("Audit")
  tab
}

pub fn name_method(tab: BrowserTab, title: Str) { tab.click(css(".methods b", text: "{title}.")) }

// Makes all seven choices: keeps every value but those in the given rows, and names the method.
pub fn choose_all(tab: BrowserTab, replaced: [(Int, Str)], title: Str) {
  for row in 1..=6 { tab.type("Row {row}", "Keep it") }
  for (row, value) in replaced { tab.type("Row {row}", value) }
  name_method(tab, title)
}

pub fn hand_in_with(tab: BrowserTab, replaced: [(Int, Str)], title: Str) {
  choose_all(tab, replaced, title)
  tab.click("Hand in")
}

// What's chosen in each row, and then the method.
pub fn choices_of(tab: BrowserTab) -> Text {
  text_of(tab, ".colleague option:checked, .methods label:has(:checked) b")
}
