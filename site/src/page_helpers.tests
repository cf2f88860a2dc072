import test_tabs { BrowserTab, css, open_tab }

// Opens the page, and pastes these answers.
pub fn start_with(answers: [Text]) -> BrowserTab {
  tab = open_tab("/")
  tab.type("Answers", answers.join("\n"))
  tab.click("Start coding")
  tab
}

pub fn coverage_key(tab: BrowserTab) -> Text { tab.texts(css(".coverage li")).join(", ") }
