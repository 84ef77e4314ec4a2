// What the page says about the best choice, for the example with a cost for each proposal. The
// figures were worked out by hand.
import test_tabs { BrowserTab, css, open_tab }
import ../rules/fish { Fish }
import ../rules/proposals { Proposal }
import ../rules/sketches { costed_example, promising, weeks }
import ./labels { dig_bhanga, dig_mora, open_bazar, open_dakkhin, pencil }
import ./steps { areas, choose_for, enter, find_choice, open_plan, promised, toggle_promise }

with test_tabs

fn chosen(tab: BrowserTab) -> List<Text> { tab.texts(css(".chosen strong")) }
fn sentences(tab: BrowserTab) -> List<Text> { tab.texts(css(".best-choice > p")) }
fn ticked(tab: BrowserTab) -> List<Text> { tab.texts(css(".ticked label")) }

test "the answer has the proposals, the money, the gain, and every fish in every kind of year" {
  tab = choose_for(costed_example())
  expect tab.texts(css(".best-choice header > *"))
    == ["The best choice for Tk 300,000", "For Boal, in a typical year."]
  expect tab.texts(css(".chosen li"))
    == ["{open_bazar}, Tk 20,000", "{dig_bhanga}, Tk 250,000", "{open_dakkhin}, Tk 15,000"]
  expect sentences(tab) == [
    "Total: Tk 285,000, with Tk 15,000 left.",
    "Gain: +395 ha in Boalia Beel, Dhalia Beel, Nali Beel and Chhoto Beel.",
    "The smallest budget that gains more is Tk 435,000, which would gain 465 ha.",
  ]
  expect tab.texts(css(".best-choice th")) == [
    "Fish", "River 1 m lower", "River 0.5 m lower", "Typical year", "River 0.5 m higher",
    "River 1 m higher",
  ]
  expect tab.texts(css(".best-choice td")) == [
    "Boal", "+360 ha", "+395 ha", "+395 ha", "+395 ha", "+395 ha",
    "Tengra", "+235 ha", "+235 ha", "+235 ha", "+95 ha", "+95 ha",
    "Puti", "+60 ha", "+60 ha", "+200 ha", "+235 ha", "+235 ha",
  ]
}

test "a choice that strands young comes with its warning, unless the box rules it out" {
  tab = choose_for(costed_example(269_999))
  expect chosen(tab) == [open_bazar, open_dakkhin]
  expect sentences(tab)[1]
    == "Gain: +255 ha in Boalia Beel, Nali Beel and Chhoto Beel. It would strand young in Dhalia Beel (140 ha)."

  tab.click("Strand no more young")
  find_choice(tab)
  expect chosen(tab) == [open_dakkhin] and tab.has_text(css(".best-choice header"), "no more young")
  expect sentences(tab)[2]
    == "The smallest budget that gains more is Tk 270,000, which would gain 300 ha."
}

test "another fish's warning is in the table, and may leave more money nothing to gain" {
  var plan = costed_example()
  plan.put_fish(3, Fish { ..plan.fish[3], returning: weeks(49, 52) })
  tab = choose_for(plan)
  expect tab.texts(css(".best-choice tr:nth-child(3) td:nth-child(4) small"))
    == ["Strands young in Dhalia Beel (140 ha)"]

  tab.click("Strand no more young")
  find_choice(tab)
  expect chosen(tab) == [open_dakkhin] and sentences(tab)[2] == "More money gains nothing."
}

test "if no set gains anything, nothing is chosen" {
  tab = choose_for(costed_example(14_999))
  expect chosen(tab) == [] and not tab.is_visible("Tick these")
  expect sentences(tab) == [
    "No set of costed proposals within the budget gains anything, so nothing is chosen.",
    "The smallest budget that gains more is Tk 15,000, which would gain 95 ha.",
  ]
}

test "a budget of 0 is a budget, and the choice is for the fish and kind of year on show" {
  tab = open_plan(costed_example(0, [0, 0, 0, 0]))
  tab.click("Tengra")
  find_choice(tab)
  expect chosen(tab) == [dig_bhanga, open_dakkhin]
    and tab.texts(css(".best-choice .gain b")) == ["+235 ha"]
  tab.type("Kind of year", "River 1 m higher")
  find_choice(tab)
  expect tab.has_text(
    css(".best-choice header"),
    "For Tengra, in a year when the river is 1 m higher.",
  )
  expect chosen(tab) == [open_dakkhin] and tab.texts(css(".best-choice .gain b")) == ["+95 ha"]
}

test "a proposal with no cost is named" {
  tab = choose_for(costed_example(costs: [400_000, 20_000, none, 15_000]))
  expect chosen(tab) == [open_bazar, open_dakkhin]
  expect sentences(tab)[3] == "Left out for having no cost: {dig_bhanga}."
}

test "finding the choice changes nothing, and ticking it is one step of Undo" {
  tab = open_plan(costed_example())
  tab.click(dig_mora)
  saved = tab.stored(:local, "plan")
  find_choice(tab)
  expect chosen(tab) == [open_bazar, dig_bhanga, open_dakkhin]
    and tab.stored(:local, "plan") == saved

  tab.click("Tick these")
  expect ticked(tab) == [open_bazar, dig_bhanga, open_dakkhin] and areas(tab)[0] == "600 ha"
  expect tab.is_visible("Just these are ticked.")
  tab.click("Undo")
  expect ticked(tab) == [dig_mora] and not tab.is_visible("Just these are ticked.")
}

test "the page asks for a budget, and uses one that has only just been typed" {
  tab = open_tab("/")
  tab.click("Find the best choice")
  expect tab.is_visible("Enter a budget first.") and sentences(tab) == []
  tab.type("Budget (Tk)", "500")
  find_choice(tab)
  expect tab.is_visible("The best choice for Tk 500")
    and not tab.is_visible("Enter a budget first.")
  expect sentences(tab)[2]
    == "Left out for having no cost: {dig_mora}; {open_bazar}; {dig_bhanga}; {open_dakkhin}."
}

test "twelve costed proposals and a blank one get a choice, and thirteen get the limit" {
  set_time_limit(120s)
  var plan = costed_example()
  for id in 5..=12 {
    plan.put_proposal(id, Proposal { channel: 1, work: :dig(3), cost: 1 })
  }

  plan.put_proposal(13, Proposal { channel: 2, work: :dig(3) })
  tab = choose_for(plan)
  expect chosen(tab) == [open_bazar, dig_bhanga, open_dakkhin]

  tab.click(pencil("Dig Jele Khal to 3.0 m"))
  enter(tab, "Cost (Tk)", "0")
  tab.click("Find the best choice")
  expect tab.has_text(
    css(".choice-status"),
    "13 proposals have a cost, and the search can weigh at most 12.",
  )
  expect sentences(tab) == []
}

test "a promise takes the answer away, and the next one keeps it and marks it" {
  tab = choose_for(costed_example(420_000))
  expect chosen(tab) == [open_bazar, dig_bhanga, open_dakkhin]
  toggle_promise(tab, dig_mora)
  expect sentences(tab) == [] and ticked(tab) == [] and areas(tab)[0] == "205 ha"
  find_choice(tab)
  expect tab.texts(css(".chosen li"))
    == ["{dig_mora}, Tk 400,000 Promised", "{open_bazar}, Tk 20,000"]
  expect sentences(tab) == [
    "Total: Tk 420,000, with Tk 0 left.",
    "Gain: +370 ha in Hijal Beel and Boalia Beel. It would strand young in Dhalia Beel (140 ha).",
    "The smallest budget that gains more is Tk 435,000, which would gain 465 ha.",
  ]
}

test "a choice with a promise keeps to the box, and is ticked whole" {
  tab = open_plan(promising([1], costed_example(450_000)))
  tab.click("Strand no more young")
  find_choice(tab)
  expect sentences(tab) == [
    "Total: Tk 415,000, with Tk 35,000 left.",
    "Gain: +305 ha in Hijal Beel, Nali Beel and Chhoto Beel.",
    "The smallest budget that gains more is Tk 670,000, which would gain 510 ha.",
  ]
  tab.click("Tick these")
  expect ticked(tab) == [dig_mora, open_dakkhin]
    and areas(tab)[0] == "510 ha"
    and promised(tab) == [dig_mora]
}

test "a promise that's taken back frees its money, and one Undo makes it again" {
  tab = choose_for(promising([1, 4], costed_example(670_000)))
  expect chosen(tab) == [dig_mora, open_bazar, open_dakkhin]
  toggle_promise(tab, open_dakkhin)
  expect sentences(tab) == []
  find_choice(tab)
  expect chosen(tab) == [dig_mora, open_bazar, dig_bhanga]
    and tab.texts(css(".best-choice .gain b")) == ["+510 ha"]
  tab.click("Undo")
  expect promised(tab) == [dig_mora, open_dakkhin] and sentences(tab) == []
}

test "the page asks for the cost of each promised proposal that has none" {
  tab = open_plan(promising([1, 3], costed_example(costs: [none, none, none, 15_000])))
  tab.click("Find the best choice")
  expect tab.is_visible("Enter a cost for the promised work: {dig_mora}; {dig_bhanga}.")
  toggle_promise(tab, dig_mora)
  tab.click(pencil(open_bazar))
  enter(tab, "Cost (Tk)", "20000")
  tab.click("Find the best choice")
  expect tab.is_visible("Enter a cost for the promised work: {dig_bhanga}.")
    and sentences(tab) == []

  tab.click(pencil(dig_bhanga))
  enter(tab, "Cost (Tk)", "0")
  find_choice(tab)
  expect chosen(tab) == [open_bazar, dig_bhanga, open_dakkhin]
  expect sentences(tab)[0] == "Total: Tk 35,000, with Tk 265,000 left."
}

test "promised work that gains nothing still has its total, its table and its button" {
  tab = choose_for(promising([3], costed_example(250_000)))
  expect sentences(tab) == [
    "Total: Tk 250,000, with Tk 0 left.",
    "Gain: no gain.",
    "This choice gains nothing for Boal. It's just the promised work.",
    "The smallest budget that gains more is Tk 265,000, which would gain 95 ha.",
  ]
  expect tab.texts(css(".best-choice td:nth-child(4)")) == ["No gain", "+140 ha", "+140 ha"]
  tab.click("Tick these")
  expect ticked(tab) == [dig_bhanga]
}

test "promises that cost more than the budget get no choice, and the page says by how much" {
  tab = choose_for(promising([1, 2], costed_example()))
  expect tab.is_visible("No choice for Tk 300,000") and not tab.is_visible("Tick these")
  expect tab.texts(css(".chosen li"))
    == ["{dig_mora}, Tk 400,000 Promised", "{open_bazar}, Tk 20,000 Promised"]
  too_dear = "The promised work costs Tk 420,000, which is Tk 120,000 more than the budget, so nothing is chosen."
  expect sentences(tab) == [
    too_dear,
    "The smallest budget that allows a choice is Tk 420,000, which would gain 370 ha.",
  ]

  tab.click("Strand no more young")
  find_choice(tab)
  expect sentences(tab) == [
    too_dear,
    "By itself, the promised work would strand young Boal in Dhalia Beel (140 ha).",
    "The smallest budget that allows a choice is Tk 670,000, which would gain 510 ha.",
  ]
}

test "with the box on, a promise that has to strand any fish's young gets no choice" {
  tab = open_plan(promising([2], costed_example(20_000, [400_000, 20_000, none, 15_000])))
  tab.click("Tengra")
  tab.click("Strand no more young")
  find_choice(tab)
  expect sentences(tab) == [
    "No set within the budget keeps every promise without stranding more young, so nothing is chosen.",
    "By itself, the promised work would strand young Boal in Dhalia Beel (140 ha).",
    "More money wouldn't allow a choice.",
    "Left out for having no cost: {dig_bhanga}.",
  ]
  expect not tab.is_visible("Tick these") and tab.count(css(".best-choice table")) == 0
}

test "with the box on, work that frees a promise's young is chosen though nothing is gained" {
  var plan = promising([2], costed_example())
  plan.put_fish(2, Fish { ..plan.fish[2], spawning: weeks(1, 2) })
  tab = open_plan(plan)
  tab.click("Tengra")
  tab.click("Strand no more young")
  find_choice(tab)
  expect chosen(tab) == [open_bazar, dig_bhanga]
  expect sentences(tab)[2]
    == "This choice gains nothing for Tengra. What isn't promised is there to keep the promised work from stranding young."
}
