import test_tabs { BrowserTab, css, open_tab, wait }
import ../rules/proposals { Proposal }
import ../rules/sketches { costed_example, promising }
import ./labels { dig_mora, pencil }
import ./steps { choose_for, enter, open_plan }

with test_tabs

fn costs(tab: BrowserTab) -> List<Text> { tab.texts(css(".proposal .cost")) }

test "a cost may be blank, 0 or the most that's allowed, and each change can be undone" {
  tab = open_tab("/")
  tab.click(pencil(dig_mora))
  for (typed, shown) in [("1000000000", "Tk 1,000,000,000"), ("0", "Tk 0"), ("", "not given")] {
    enter(tab, "Cost (Tk)", typed)
    expect costs(tab)[0] == "Cost: {shown}"
  }

  tab.click("Undo")
  tab.reload()
  expect costs(tab)[0] == "Cost: Tk 0"
}

test "the budget and the box are saved, and can be undone" {
  tab = open_tab("/")
  enter(tab, "Budget (Tk)", "3,00,000")
  tab.click("Strand no more young")
  tab.click("Undo")
  expect tab.value("Budget (Tk)") == "3,00,000" and not tab.is_checked("Strand no more young")
  tab.click("Undo")
  expect tab.value("Budget (Tk)") == ""
  for _ in 0..2 { tab.click("Redo") }
  tab.reload()
  expect tab.value("Budget (Tk)") == "300000" and tab.is_checked("Strand no more young")
}

test "the ticked proposals' costs are added up, and those with none are counted" {
  tab = open_plan(costed_example(costs: [400_000, 20_000, none, 15_000]))
  expect costs(tab) == ["Cost: Tk 400,000", "Cost: Tk 20,000", "Cost: not given", "Cost: Tk 15,000"]
  tab.click(dig_mora)
  expect tab.texts(css(".ticked-cost")) == ["Ticked: Tk 400,000 in all."]
  for id in 2..=4 { tab.click(css("#proposal-{id} input")) }
  expect tab.texts(css(".ticked-cost")) == ["Ticked: Tk 435,000 in all, and 1 with no cost."]
}

test "a cost that has just been typed isn't lost by ticking its proposal" {
  tab = open_tab("/")
  tab.click(pencil(dig_mora))
  tab.type("Cost (Tk)", "500")
  tab.click(dig_mora)
  expect tab.texts(css(".ticked-cost")) == ["Ticked: Tk 500 in all."]
}

test "new proposals and ideas begin blank, and proposing one again keeps its cost" {
  tab = open_plan(costed_example())
  tab.click("Find ideas for Boal")
  wait(1s)
  tab.click("Propose: Dig Mora Khal to 6.8 m")
  tab.click("Propose digging")
  expect costs(tab)[4..] == ["Cost: not given", "Cost: not given"]
  enter(tab, "Cost (Tk)", "700")
  tab.click("Propose digging")
  expect costs(tab)[4..] == ["Cost: not given", "Cost: Tk 700"]
}

test "both searches' buttons are in view at 1280 by 800, however many proposals there are" {
  var plan = costed_example()
  for id in 5..=each(4, 13) {
    plan.put_proposal(id, Proposal { channel: 1, work: :dig(3) })
  }

  tab = open_plan(plan)
  tab.resize(1280, 800)
  panel = tab.bounding_box(css(".side-body"))
  for label in ["Find the best choice", "Find ideas for Boal"] {
    button = tab.bounding_box(label)
    expect panel.y <= button.y and button.y + button.height <= min(panel.y + panel.height, 800.0)
  }
}

test "the proposals don't move when a new cost ends the answer" {
  tab = choose_for(costed_example())
  height = tab.bounding_box(css(".choice-status")).height
  tab.click(pencil(dig_mora))
  enter(tab, "Cost (Tk)", "5")
  expect tab.bounding_box(css(".choice-status")).height == height
}

test "a long request for costs gets the room that it needs, though the panel scrolls" {
  tab = open_plan(promising([1, 2, 3, 4], costed_example(costs: [])))
  tab.resize(1280, 800)
  one_line = tab.bounding_box(css(".choice-status")).height
  tab.click("Find the best choice")
  expect tab.bounding_box(css(".choice-status")).height > 2.0 * one_line
}
