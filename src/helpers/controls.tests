// Working the page's controls, and reading them back.
import test_tabs { BrowserTab, css, role }

// Picks a context or a team from a field's list, after typing its name or else `typed`.
pub fn choose(tab: BrowserTab, label: Str, option: Str, typed: Str? = none) {
  tab.type(label, typed else option)
  tab.click(role(:option, option))
}

// Presses Tab, or Shift+Tab, until a control has the focus, and then presses `key`.
pub fn tab_to(tab: BrowserTab, target: Str, key: Str, by: Str = "tab") {
  for _ in 0..60 {
    if tab.is_focused(target) { return tab.press(key) }
    tab.press(by)
  }

  panic("the keyboard can't reach {target}")
}

// The cells of one of a table's columns, counting from 1. A row that says "no rows" isn't one.
pub fn column(tab: BrowserTab, number: Int) -> List<Text> {
  tab.texts(css("tbody tr > :nth-child({number}):not([colspan])"))
}

// The lines of a group's refusal, in the list of proposals.
pub fn group_faults(tab: BrowserTab) -> List<Text> { tab.texts(css("#group [role=alert] li")) }
