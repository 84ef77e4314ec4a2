import test_tabs { BrowserTab, css, open_tab }
import ./labels { channel_level, dig_mora, gate_switch, open_bazar }
import ./steps { areas, enter, inspect, open_file, save_to_file }

with test_tabs

test "a wetland's name and area show on the map and in the totals" {
  tab = inspect("Shapla Beel")
  enter(tab, "Name", "Padma Beel")
  enter(tab, "Area in hectares", "1000.5")
  expect areas(tab) == ["1,085.5 ha", "305 ha", "300 ha"]
  expect tab.texts(css(".pool.selected text")) == ["Padma Beel", "1,000.5 ha · Useful"]
}

test "a blank name and an impossible area are turned down" {
  tab = inspect("Shapla Beel")
  enter(tab, "Name", "  ")
  for area in ["0", "-5", "lots", ""] { enter(tab, "Area in hectares", area) }
  expect tab.texts(css(".pool.selected text")) == ["Shapla Beel", "120 ha · Useful"]
  expect tab.is_disabled("Undo")
}

test "a channel's level decides to the centimetre" {
  tab = inspect("Mora Khal")
  enter(tab, channel_level, "6.81")
  expect areas(tab)[0] == "205 ha"
  enter(tab, channel_level, "6.8")
  expect areas(tab)[0] == "415 ha"
  expect tab.texts(css(".finding"))
    == ["As it is today, in a typical year, fish can cross in weeks 26–40."]
}

test "a gate is added, given its weeks, and taken away" {
  tab = inspect("Kalmi Khal")
  tab.click(gate_switch)
  expect areas(tab) == ["205 ha", "305 ha", "300 ha"]
  tab.type("Gate opening 1, to", "39")
  expect areas(tab) == ["120 ha", "390 ha", "300 ha"]
  tab.click("Remove Gate opening 1")
  expect areas(tab) == ["120 ha", "95 ha", "595 ha"]
  tab.click("Add open weeks")
  expect tab.texts(css(".finding"))
    == ["As it is today, in a typical year, fish can cross in week 28."]
  tab.click(gate_switch)
  expect areas(tab) == ["205 ha", "305 ha", "300 ha"]
}

test "a channel's form shows today's level, even while a proposal to dig it is ticked" {
  tab = open_tab("/")
  tab.click(dig_mora)
  tab.press_in("Channel Mora Khal", "enter")
  enter(tab, "Name", "Notun Khal")
  expect tab.value(channel_level) == "7.40"
}

test "what's half typed stays with the thing that it was typed for" {
  tab = inspect("Shapla Beel")
  tab.type("Name", "Padma Beel")
  tab.click("Wetland Kalmi Beel")
  expect tab.value("Name") == "Kalmi Beel"
  expect tab.texts(css(".pool[data-outcome=useful] .name")) == ["Padma Beel", "Kalmi Beel"]
}

test "removing a wetland takes its channels and proposals, and Undo brings them back" {
  tab = inspect("Kalmi Beel")
  tab.click("Remove")
  expect areas(tab) == ["120 ha", "95 ha", "510 ha"] and tab.count(css(".channel")) == 7
  tab.click("Proposals")
  expect tab.count(css(".proposal")) == 3
  tab.click("Undo")
  expect areas(tab) == ["205 ha", "305 ha", "300 ha"] and tab.count(css(".proposal")) == 4
}

test "a channel's weeks follow the kind of year, as the map does" {
  tab = inspect("Mora Khal")
  tab.type("Kind of year", "River 1 m lower")
  expect tab.attribute("Channel Mora Khal", "data-passage") == "too_shallow"
  expect tab.texts(css(".finding"))[0].ends_with("fish can cross in weeks 34–35.")
}

fn gate_weeks(tab: BrowserTab) -> List<Text> {
  List.filled_by(tab.count(css(".period")), i => {
    "{tab.value("Gate opening {i + 1}, from")}–{tab.value("Gate opening {i + 1}, to")}"
  })
}

type Interlude = nothing | reload | file

test "a gate that's shut all year comes back shut, even after a reload or from a file" {
  var tab = inspect("Dakkhin Khal")
  tab.click("Remove Gate opening 1")
  expect areas(tab) == ["205 ha", "210 ha", "395 ha"]
  tab.click(gate_switch)
  expect areas(tab) == ["300 ha", "210 ha", "300 ha"]

  match each(Interlude.nothing, :reload, :file) {
    :nothing => {}
    :reload => tab.reload()
    :file => tab = open_file(save_to_file(tab), browser: "phone")
  }

  tab.press_in("Channel Dakkhin Khal", "enter")
  tab.click(gate_switch)
  expect tab.is_checked(gate_switch) and gate_weeks(tab) == []
  expect areas(tab) == ["205 ha", "210 ha", "395 ha"]
}

// The example, as the page saved it with Dakkhin Khal's gate shut all year and switched off.
const switched_off_file: [u8] = embed "../golden/gate_switched_off.json"

test "a file's gate that's switched off is saved again as it was, and comes back with no weeks" {
  tab = open_file(switched_off_file)
  expect areas(tab) == ["300 ha", "210 ha", "300 ha"] and save_to_file(tab) == switched_off_file
  tab.press_in("Channel Dakkhin Khal", "enter")
  tab.click(gate_switch)
  expect gate_weeks(tab) == [] and areas(tab) == ["205 ha", "210 ha", "395 ha"]
}

test "a proposal to open a gate that's switched off gains nothing, and leaves its weeks alone" {
  tab = open_tab("/")
  tab.click(open_bazar)
  tab.press_in("Channel Bazar Khal", "enter")
  for target in [gate_switch, "Proposals"] { tab.click(target) }
  expect tab.texts(css(".ticked :is(.detail, .gain)"))
    == ["This channel has no gate", "Alone: no gain."]
  expect areas(tab) == ["365 ha", "445 ha", "0 ha"]
  expect tab.texts(css(".channel.changed .name")) == ["Bazar Khal"]

  for target in ["Map", gate_switch] { tab.click(target) }
  expect tab.texts(css(".finding"))[0].ends_with("fish can cross in weeks 18–21 and 44–49.")
  tab.click("Proposals")
  expect tab.texts(css(".ticked .gain b")) == ["+160 ha"]
  expect areas(tab) == ["365 ha", "445 ha", "0 ha"]
}

// The example, as the page saved it when it couldn't tell a shut gate that's off from no gate.
const older_file: [u8] = embed "../golden/before_promises.json"

test "a gate comes back with its weeks, and a first gate is open all year" {
  tab = if each(true, false) { open_file(older_file) } else { open_tab("/") }
  tab.press_in("Channel Dakkhin Khal", "enter")
  for _ in 0..2 { tab.click(gate_switch) }
  expect gate_weeks(tab) == ["18–30"]
  tab.press_in("Channel Kalmi Khal", "enter")
  tab.click(gate_switch)
  expect gate_weeks(tab) == ["1–52"] and areas(tab) == ["205 ha", "305 ha", "300 ha"]
}

test "an older plan's gate comes back as it was, whether it was shut all year or switched off" {
  saved = `"has_gate":true,"gate_open":[{"first":18,"last":30}]`
  (gate, switches, weeks): (Text, Int, List<Text>) =
    each((`"has_gate":true,"gate_open":[]`, 2, []), (saved.replace("true", "false"), 1, ["18–30"]))
  tab = open_file(older_file.replace(saved, gate))
  tab.press_in("Channel Dakkhin Khal", "enter")
  for _ in 0..switches { tab.click(gate_switch) }
  expect tab.is_checked(gate_switch) and gate_weeks(tab) == weeks
}

test "an older plan's gate that's switched off is saved again as it was read" {
  gate = `"has_gate":false,"gate_open":[{"first":18,"last":30}]`
  tab = open_file(older_file.replace(gate.replace("false", "true"), gate))
  expect save_to_file(tab).contains(gate + `,"has_gate_set_aside":false`)
}
