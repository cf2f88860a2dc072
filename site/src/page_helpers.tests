import test_tabs { BrowserTab, css, open_tab }

// Opens the page, and pastes these answers.
pub fn start_with(answers: [Text]) -> BrowserTab {
  tab = open_tab("/")
  tab.type("Answers", answers.join("\n"))
  tab.click("Start coding")
  tab
}

pub fn coverage_key(tab: BrowserTab) -> Text { tab.texts(css(".coverage li")).join(", ") }

// The clusters that are left, each as its title and its count.
pub fn queue(tab: BrowserTab) -> List<Text> { tab.texts(css("#queue button")) }

// Enters a category, for the cluster or in the dialog that's showing.
pub fn name_it(tab: BrowserTab, category: Str) {
  tab.type("Category", category)
  tab.press("enter")
}

pub fn table_rows(tab: BrowserTab) -> List<Text> {
  tab.texts(css("tbody tr")).filter(row => not row.is_empty())
}

// Opens Counts, and reads its rows.
pub fn counts(tab: BrowserTab) -> List<Text> {
  tab.click("Counts")
  table_rows(tab)
}

// The lines of the latest download.
pub fn downloaded(tab: BrowserTab) -> List<Text> {
  files = tab.downloads()
  text = files[files.size - 1].text().replace("\u{feff}", "")
  text.lines().map(line => Text(line))
}

pub fn add_wave(tab: BrowserTab, answers: [Text]) {
  tab.click("Next wave")
  tab.type("Answers", answers.join("\n"))
  tab.click("Start coding")
}
