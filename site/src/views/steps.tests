// Steps that several of the page's tests take.
import test_tabs { BrowserTab, css }

// The areas that are useful, stranded and not reached.
pub fn areas(tab: BrowserTab) -> List<Text> { tab.texts(css(".areas .area")) }

pub fn enter(tab: BrowserTab, field: Str, text: Str) {
  tab.type(field, text)
  tab.press("enter")
}
