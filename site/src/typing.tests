import test_tabs { BrowserTab, css }
import ./views/steps { open_touch_screen }

with test_tabs

data Entry { opener: Text, field: Text, text: Text }

const entries: List<Entry> = [
  Entry { opener: "Wetland Kalmi Beel", field: "Area in hectares", text: "77" },
  Entry {
    opener: "Change: Dig Mora Khal to 5.8 m",
    field: "After digging, passable at (m)",
    text: "6",
  },
  Entry { opener: "Fish", field: "Weeks before the young can travel", text: "3" },
  Entry { opener: "Levels", field: "Level (m)", text: "1.5" },
]

type Gesture = choose_week | choose_fish | draw_channel

fn make(tab: BrowserTab, gesture: Gesture) {
  match gesture {
    :choose_week => slide(tab, "Week", (100.0, 30.0), (200.0, 30.0))
    :choose_fish => tab.tap("Tengra")
    :draw_channel => slide(tab, css(".map"), (345.0, 115.0), (350.0, 320.0))
  }
}

fn slide(tab: BrowserTab, target: Str, from: (F64, F64), to: (F64, F64)) {
  tab.finger_down(target, from.0, from.1)
  tab.finger_move(target, to.0, to.1)
  tab.finger_up()
}

fn saved_after(entry: Entry, gesture: Gesture, presses_enter: Bool) -> Text? {
  tab = open_touch_screen(browser: "Enter: {presses_enter}")
  tab.tap(entry.opener)
  if gesture == :draw_channel { tab.tap("Channel") }
  tab.type(entry.field, entry.text)
  if presses_enter { tab.press("enter") }
  make(tab, gesture)
  tab.tap("Select")
  tab.stored(:local, "plan")
}

test "whatever a finger does next, an entry is saved just as if Enter had been pressed" {
  set_time_limit(120s)
  (entry, gesture) = (entries[each(0..4)], each(Gesture.choose_week, :choose_fish, :draw_channel))
  expected = saved_after(entry, gesture, true)
  expect expected is not none and saved_after(entry, gesture, false) == expected
}
