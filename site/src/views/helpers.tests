import test_tabs { BrowserTab, open_tab }

// Opens the page and enters these lines, in place of the example.
pub fn open_with(notes: [Str], harvests: [Str]) -> BrowserTab {
  tab = open_tab("/")
  tab.type("Field notes", notes.join("\n"))
  tab.type("Harvests", harvests.join("\n"))
  tab
}
