// Steps that several of the page's tests take.
import json
import test_tabs { BrowserTab, becomes_true, css, open_blank_tab, open_tab }
import ../rules/plan { Plan }

pub fn open_plan(plan: Plan) -> BrowserTab { open_file(json.encode(plan)) }

pub fn open_file(bytes: [u8], browser: Str = "tab") -> BrowserTab {
  tab = open_tab("/", browser: browser)
  tab.add_file("plan.json", "application/json", bytes)
  tab.type(css("input[type=file]"), "plan.json")
  tab
}

pub fn find_choice(tab: BrowserTab) {
  tab.click("Find the best choice")
  expect becomes_true(10s, () => tab.count(css(".best-choice")) == 1)
}

pub fn choose_for(plan: Plan) -> BrowserTab {
  tab = open_plan(plan)
  find_choice(tab)
  tab
}

// The areas that are useful, stranded and not reached.
pub fn areas(tab: BrowserTab) -> List<Text> { tab.texts(css(".areas .area")) }

pub fn enter(tab: BrowserTab, field: Str, text: Str) {
  tab.type(field, text)
  tab.press("enter")
}

pub fn has_style(tab: BrowserTab, selector: Str, part: Str) -> Bool {
  tab.attribute(css(selector), "style") is some(style) and style.contains(part)
}

pub fn has_band(tab: BrowserTab, wetland: Int, kind: Str, weeks: Str) -> Bool {
  tab.count(css("[data-wetland='{wetland}'] [data-kind={kind}][data-weeks='{weeks}']")) == 1
}

pub fn open_touch_screen(browser: Str = "tab") -> BrowserTab {
  tab = open_blank_tab(browser: browser)
  tab.add_touch_screen()
  tab.visit("/")
  tab.resize(1500, 1100)
  tab
}

// Makes or takes back the promise of the proposal that has this title.
pub fn toggle_promise(tab: BrowserTab, title: Str) {
  for target in ["Change: {title}", "Promised", "Done"] { tab.click(target) }
}

// The titles of the proposals that the list marks as promised.
pub fn promised(tab: BrowserTab) -> List<Text> {
  tab.texts(css(".proposal:has(.promised) .heading label"))
}

// A desk is a 1400 by 900 window with a mouse, and a phone is a 390 by 844 touch screen.
pub type Device = desk | phone

pub fn open_on(device: Device, browser: Str = "tab") -> BrowserTab {
  tab = open_blank_tab(browser: browser)
  if device == :phone { tab.add_touch_screen() }
  tab.visit("/")
  if device == :phone { tab.resize(390, 844) } else { tab.resize(1400, 900) }

  // Asking for a size moves the test to Chromium, since the simulated browser has no layout.
  _ = tab.bounding_box(css(".map"))
  tab
}

pub fn click_or_tap(tab: BrowserTab, device: Device, target: Str) {
  if device == :phone { tab.tap(target) } else { tab.click(target) }
}
