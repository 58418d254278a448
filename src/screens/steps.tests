// The steps that the screens' tests share, in a tab that a Teammate has opened.
import test_tabs { BrowserTab, css }

pub fn alerts(tab: BrowserTab) -> List<Text> { tab.texts(css(".alert")) }

pub fn fill_in(tab: BrowserTab, title: Str, holder: Str) {
  tab.type("Title", title)
  pick_holder(tab, holder)
}

// Types the start of their name under "Give it to", and clicks them in the list.
pub fn pick_holder(tab: BrowserTab, name: Str) {
  tab.type("Give it to", name.first_bytes(2))
  tab.click(css(listed_name, text: name))
}

const listed_name = "[role=option] .colleague > span"

pub fn listed_names(tab: BrowserTab) -> List<Text> { tab.texts(css(listed_name)) }

// The listed names, each followed by its line if it has one.
pub fn names_and_lines(tab: BrowserTab) -> List<Text> {
  tab.texts(css("[role=option] .colleague > *"))
}

// The sum, the deadline and any warning.
pub fn preview(tab: BrowserTab) -> List<Text> { tab.texts(css(".preview > *")) }

pub fn field_errors(tab: BrowserTab) -> List<Text> { tab.texts(css(".field-error")) }
