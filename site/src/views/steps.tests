// Steps that several of the page's tests take.
import json
import test_tabs { BrowserTab, becomes_true, css, open_blank_tab, open_tab }
import ../rules/plan { Plan }
import ./labels { pencil }

pub table Device | width: Int | height: Int | has_touch: Bool {
  desk           | 1400       | 900         | false
  large_desk     | 1500       | 1100        | false
  phone          | 390        | 844         | true
  tablet         | 1500       | 1100        | true
}

pub fn open_on(device: Device, browser: Str = "tab") -> BrowserTab {
  tab = open_blank_tab(browser: browser)
  if device.has_touch { tab.add_touch_screen() }
  tab.visit("/")
  tab.resize(device.width, device.height)

  // Asking for a size moves the test to Chromium, since the simulated browser has no layout.
  _ = tab.bounding_box(css(".map"))
  tab
}

pub fn click_or_tap(tab: BrowserTab, device: Device, target: Str) {
  if device.has_touch { tab.tap(target) } else { tab.click(target) }
}

pub fn open_plan(plan: Plan) -> BrowserTab { open_file(json.encode(plan)) }

pub fn open_file(bytes: [u8], browser: Str = "tab") -> BrowserTab {
  tab = open_tab("/", browser: browser)
  choose_file(tab, bytes)
  tab
}

pub fn choose_file(tab: BrowserTab, bytes: [u8]) {
  tab.add_file("plan.json", "application/json", bytes)
  tab.type(css("input[type=file]"), "plan.json")
}

// Returns what's in the file.
pub fn save_to_file(tab: BrowserTab) -> List<u8> {
  for target in ["Plan", "Save to a file"] { tab.click(target) }
  tab.downloads().last()?.body else panic("no file was saved")
}

// Opens the example at the form of a water body or a channel.
pub fn inspect(name: Str) -> BrowserTab {
  tab = open_tab("/")
  tab.click("Map")
  tab.click("Edit {name}")
  tab
}

pub fn find_choice(tab: BrowserTab) {
  tab.click("Find the best choice")
  expect becomes_true(10s, () => tab.count(css(".best-choice")) == 1)
}

pub fn choose_for(plan: Plan) -> BrowserTab {
  tab = open_plan(plan)
  find_choice(tab)
  tab
}

// The areas that are useful, stranded and not reached.
pub fn areas(tab: BrowserTab) -> List<Text> { tab.texts(css(".areas .area")) }

pub fn enter(tab: BrowserTab, field: Str, text: Str) {
  tab.type(field, text)
  tab.press("enter")
}

pub fn has_style(tab: BrowserTab, selector: Str, part: Str) -> Bool {
  tab.attribute(css(selector), "style") is some(style) and style.contains(part)
}

pub fn has_band(tab: BrowserTab, wetland: Int, kind: Str, weeks: Str) -> Bool {
  tab.count(css("[data-wetland='{wetland}'] [data-kind={kind}][data-weeks='{weeks}']")) == 1
}

// Makes or takes back the promise of the proposal that has this title.
pub fn toggle_promise(tab: BrowserTab, title: Str) {
  for target in [pencil(title), "Promised", "Done"] { tab.click(target) }
}

// The titles of the proposals that the list marks as promised.
pub fn promised(tab: BrowserTab) -> List<Text> {
  tab.texts(css(".proposal:has(.promised) .heading label"))
}
