import test_tabs { BrowserTab, css, wait }
import ./views/labels {
  channel_level, dig_bhanga, dig_mora, dug_level, open_bazar, open_dakkhin, pencil,
}
import ./views/steps { Device, click_or_tap, enter, open_on, promised }

with test_tabs

data Entry { opener: Text, field: Text, text: Text }

const entries: List<Entry> = [
  Entry { opener: "Wetland Kalmi Beel", field: "Area in hectares", text: "77" },
  Entry { opener: pencil(dig_mora), field: dug_level, text: "6" },
  Entry { opener: "Fish", field: "Weeks before the young can travel", text: "3" },
  Entry { opener: "Levels", field: "Level (m)", text: "1.5" },
]

type Gesture = choose_week | choose_fish | draw_channel

fn make(tab: BrowserTab, gesture: Gesture) {
  match gesture {
    :choose_week => slide(tab, "Week", (100.0, 30.0), (200.0, 30.0))
    :choose_fish => tab.tap("Tengra")
    :draw_channel => slide(tab, css(".map"), (345.0, 115.0), (350.0, 320.0))
  }
}

fn slide(tab: BrowserTab, target: Str, from: (F64, F64), to: (F64, F64)) {
  tab.finger_down(target, from.0, from.1)
  tab.finger_move(target, to.0, to.1)
  tab.finger_up()
}

fn saved_after(entry: Entry, gesture: Gesture, presses_enter: Bool) -> Text? {
  tab = open_on(:tablet, browser: "Enter: {presses_enter}")
  tab.tap(entry.opener)
  if gesture == :draw_channel { tab.tap("Channel") }
  tab.type(entry.field, entry.text)
  if presses_enter { tab.press("enter") }
  make(tab, gesture)
  tab.tap("Select")
  tab.stored(:local, "plan")
}

test "whatever a finger does next, an entry is saved just as if Enter had been pressed" {
  set_time_limit(120s)
  (entry, gesture) = (each(entries), each(Gesture.all))
  expected = saved_after(entry, gesture, true)
  expect expected is not none and saved_after(entry, gesture, false) == expected
}

test "one click after typing saves the level, and then makes the promise" {
  device = each(Device.desk, :phone)
  tab = open_on(device)
  for target in [open_bazar, pencil(dig_bhanga)] { click_or_tap(tab, device, target) }
  tab.type(dug_level, "7")
  click_or_tap(tab, device, "Promised")
  expect promised(tab) == ["Dig Bhanga Khal to 7.0 m"]

  click_or_tap(tab, device, "Undo")
  expect promised(tab) == [] and tab.is_visible("Dig Bhanga Khal to 7.0 m")
  click_or_tap(tab, device, "Undo")
  expect tab.is_visible(dig_bhanga) and tab.is_checked(open_bazar)
}

test "one click on Done saves the cost that the page asked for, and closes the form" {
  tab = open_on(:desk)
  enter(tab, "Budget (Tk)", "420000")
  for target in [pencil(dig_mora), "Promised", "Find the best choice"] { tab.click(target) }

  tab.type("Cost (Tk)", "400000")
  expect tab.count(css(".proposal .form")) == 1
  tab.click("Done")
  expect tab.count(css(".proposal .form")) == 0
  expect tab.texts(css(".proposal .cost"))[0] == "Cost: Tk 400,000 Promised"
}

test "one click after typing a channel's level proposes opening its gate" {
  tab = open_on(:desk)
  for target in ["Map", "Edit Bazar Khal"] { tab.click(target) }
  tab.type(channel_level, "5")
  tab.click("Propose opening")
  expect tab.count(css(".proposal")) == 5 and tab.is_checked("Open Bazar Khal in week 28")
  tab.click("Map")
  expect tab.value(channel_level) == "5.00"
}

test "one click after typing a fish's name adds a fish" {
  tab = open_on(:desk)
  tab.click("Fish")
  tab.type("Name", "Boal (Wallago attu)")
  tab.click("Add a fish")
  expect tab.texts(css(".fish-choice button"))
    == ["Boal (Wallago attu)", "Tengra", "Puti", "New fish"]
}

test "a press that's let go well away from its button only saves the entry" {
  tab = open_on(:desk)
  tab.click("Fish")
  tab.type("Name", "Boal (Wallago attu)")
  tab.point_at("Add a fish", 20.0, 10.0)
  tab.pointer_down()
  tab.point_at("Add a fish", 20.0, -150.0)
  tab.pointer_up()
  expect tab.texts(css(".fish-choice button")) == ["Boal (Wallago attu)", "Tengra", "Puti"]
}

test "Undo takes back a first entry, though it's disabled until that is saved" {
  device = each(Device.desk, :phone)
  tab = open_on(device)
  tab.type("Budget (Tk)", "5000")

  // A step can't name a button that's disabled, and Undo comes first in the toolbar.
  if device == :phone {
    tab.finger_down(css(".toolbar"), 15.0, 15.0)
    tab.finger_up()
  } else {
    tab.point_at(css(".toolbar"), 15.0, 15.0)
    tab.pointer_down()
    tab.pointer_up()
  }

  expect tab.value("Budget (Tk)") == "" and tab.is_enabled("Redo")
}

// Each of these entries moves something on the page, makes it afresh or is turned down.
data Scene { openers: List<Text>, field: Text, text: Text, controls: List<Text> }

const long_name = "Small indigenous species (mola, dhela, chela, darkina, puti and many others)"

const scenes: List<Scene> = [
  Scene {
    openers: [open_bazar, pencil(dig_bhanga)],
    field: dug_level,
    text: "7",
    controls: [
      css(".form [type=checkbox]"),
      css(".form label", text: "Promised"),
      "Remove",
      pencil(open_dakkhin),
      "Propose digging",
    ],
  },
  Scene {
    openers: [dig_mora, "Find ideas for Boal", pencil(dig_mora)],
    field: dug_level,
    text: "7",
    controls: ["Propose: Open Dakkhin Khal in week 40"],
  },
  Scene {
    openers: ["Fish"],
    field: "Name",
    text: long_name,
    controls: ["Tengra", "Levels", "Week after", "Week", "Junction Tin Mohona"],
  },
  Scene {
    openers: ["Map", css(".tools button", text: "Wetland")],
    field: "Name of this plan",
    text: long_name + long_name,
    controls: [css(".map")],
  },
  Scene {
    openers: [open_bazar, dig_mora, open_dakkhin, "Levels"],
    field: "Level (m)",
    text: "9.5",
    controls: [css(".sketchpad")],
  },
  Scene {
    openers: ["Map", "Edit Bazar Khal"],
    field: channel_level,
    text: "deep",
    controls: ["Add open weeks"],
  },
]

// What the page shows, and the plan before and after one Undo.
fn result_of(
  scene: Scene,
  control: Str,
  device: Device,
  presses_enter: Bool,
) -> (Text, Text?, Text?) {
  tab = open_on(device, browser: "Enter: {presses_enter}")
  tab.type("Week", "41")
  for opener in scene.openers { click_or_tap(tab, device, opener) }
  wait(1s)
  tab.type(scene.field, scene.text)
  if presses_enter {
    tab.press("enter")
    wait(1s)
  }

  click_or_tap(tab, device, control)
  wait(1s)
  (screen, saved) = (tab.screen(), tab.stored(:local, "plan"))
  if tab.is_enabled("Undo") { tab.click("Undo") }
  (screen, saved, tab.stored(:local, "plan"))
}

test "a click or a tap on any kind of control does just what it would have done after Enter" {
  set_time_limit(120s)
  scene = each(scenes)
  (control, device) = (each(scene.controls), each(Device.desk, :phone))
  expect result_of(scene, control, device, false) == result_of(scene, control, device, true)
}
