import test_tabs { BrowserTab, css, open_tab, role }
import ./codebook { Codebook }
import ./codebook_file

// Opens the page, and pastes these answers.
pub fn start_with(answers: [Text]) -> BrowserTab {
  tab = open_tab("/")
  tab.type("Answers", answers.join("\n"))
  tab.click("Start coding")
  tab
}

pub const sections: List<Text> = [
  "Name clusters", "Keyword rules", "Check matches", "Counts", "Coded table", "Codebook",
]

// A section's tab may have a badge beside its label, so this looks for the label alone.
pub fn open_section(tab: BrowserTab, label: Str) { tab.click(css("[role=tab] span", text: label)) }

pub fn coverage_key(tab: BrowserTab) -> Text { tab.texts(css(".coverage li")).join(", ") }

// The clusters that are left, each as its title and its count.
pub fn queue(tab: BrowserTab) -> List<Text> { tab.texts(css("#queue button")) }

// Enters a category, for the cluster or in the dialog that's showing.
pub fn name_it(tab: BrowserTab, category: Str) {
  tab.type("Category", category)
  tab.press("enter")
}

// Opens the page on a first wave of these answers, and gives each its category.
pub fn start_coded(decisions: List<(Text, Text)>) -> BrowserTab {
  tab = start_with(decisions.map(decision => decision.0))
  for (_, category) in decisions { name_it(tab, category) }
  tab
}

pub fn table_rows(tab: BrowserTab) -> List<Text> {
  tab.texts(css("tbody tr")).filter(row => not row.is_empty())
}

// Opens Counts, and reads its rows.
pub fn counts(tab: BrowserTab) -> List<Text> {
  open_section(tab, "Counts")
  table_rows(tab)
}

// The lines of the latest download.
pub fn downloaded(tab: BrowserTab) -> List<Text> {
  files = tab.downloads()
  text = files[files.size - 1].text().replace("\u{feff}", "")
  text.lines().map(line => Text(line))
}

// The codebook that's in the latest download.
pub fn downloaded_codebook(tab: BrowserTab) -> Codebook {
  codebook_file.decode(downloaded(tab).join("\n")) else panic("the page wrote it")
}

// Opens Codebook, saves its file, and reads that back.
pub fn saved_codebook(tab: BrowserTab) -> Codebook {
  open_section(tab, "Codebook")
  tab.click("Save codebook")
  downloaded_codebook(tab)
}

pub fn add_wave(tab: BrowserTab, answers: [Text]) {
  tab.click("Next wave")
  tab.type("Answers", answers.join("\n"))
  tab.click("Start coding")
}

pub fn open_wave_menu(tab: BrowserTab) { tab.click(css(".wave-menu")) }

pub fn wave_names(tab: BrowserTab) -> List<Text> {
  open_wave_menu(tab)
  names = tab.texts(role(:menuitemradio))
  tab.press("escape")
  names
}

pub fn choose_wave(tab: BrowserTab, name: Str) {
  open_wave_menu(tab)
  tab.click(role(:menuitemradio, name))
}

pub fn start_over(tab: BrowserTab) {
  open_wave_menu(tab)
  tab.click("Start over…")
  tab.click("Erase everything")
}

pub fn open_file(tab: BrowserTab, text: Str) {
  tab.add_file("codebook.json", "application/json", text.bytes)
  tab.drop_files("Open a codebook", ["codebook.json"])
}

// Opens Keyword rules, and fills in its form.
pub fn write_rule(tab: BrowserTab, words: Str, category: Str, exceptions: Str = "") {
  open_section(tab, "Keyword rules")
  tab.type(css("#rule-category"), category)
  tab.type(css("#rule-exceptions"), exceptions)
  tab.type(css("#rule-words"), words)
}

pub fn add_rule(tab: BrowserTab, words: Str, category: Str, exceptions: Str = "") {
  write_rule(tab, words, category, exceptions: exceptions)
  tab.click("Save rule")
}

// Opens Keyword rules, and reads each as typed and as tidied, with its category and its mentions.
pub fn rule_list(tab: BrowserTab) -> List<Text> {
  open_section(tab, "Keyword rules")
  tab.texts(css(".rules tbody tr")).filter(row => not row.is_empty())
}

// The preview's total, and then its rows.
pub fn preview(tab: BrowserTab) -> List<Text> {
  tab.texts(css("form [role=status].muted, .changes tbody tr")).filter(row => not row.is_empty())
}
