// Steps that the page tests share.
import json
import test_tabs { BrowserTab, css, open_blank_tab }
import ./rules/drill { Case, Drill }
import ./rules/question { Question }

// Opens a new drill whose first case is this question.
pub fn open_on(question: Question) -> BrowserTab {
  case = json.encode(Case { number: 1, question, reason: :survey })
  tab = open_blank_tab()
  tab.visit("/")
  tab.store(:local, "drill", `{"profile":{},"attempts":[],"case":` + case + "}")
  tab
}

pub fn text_of(tab: BrowserTab, selector: Str) -> Text { tab.texts(css(selector)).join(" | ") }
