import test_tabs { css, open_tab }
import ./labels { dig_bhanga, dig_mora, open_bazar }

with test_tabs

test "each proposal says what it gains alone, and warns of a new trap" {
  tab = open_tab("/")
  expect tab.texts(css(".proposal .gain")) == [
    "Alone: +210 ha in Hijal Beel.",
    "Alone: +160 ha in Boalia Beel. It would strand young in Dhalia Beel (140 ha).",
    "Alone: no gain.",
    "Alone: +95 ha in Nali Beel and Chhoto Beel.",
  ]
  expect tab.texts(css(".detail"))[..2]
    == ["1.6 m deeper, so it's passable with the river at 5.8 m", "4 Jun – 24 Jun"]
}

test "ticked proposals are tried together" {
  tab = open_tab("/")
  tab.click(open_bazar)
  expect tab.texts(css(".areas .area")) == ["365 ha", "445 ha", "0 ha"]
  expect tab.texts(css(".proposal:nth-child(3) .gain"))
    == ["Alone: no gain.", "With the others ticked: +140 ha in Dhalia Beel."]

  tab.click(dig_bhanga)
  expect tab.texts(css(".proposal:nth-child(3) .gain"))[1]
    == "With the others ticked: +140 ha in Dhalia Beel."
  expect tab.texts(css(".areas .area")) == ["505 ha", "305 ha", "0 ha"]
  expect tab.texts(css(".together"))
    == ["2 proposals ticked: +300 ha in Boalia Beel and Dhalia Beel."]
  expect tab.texts(css(".channel.changed .level")) == ["3.5 m", "5.5 m"]

  tab.click(open_bazar)
  expect tab.texts(css(".together")) == ["1 proposal ticked: no gain."]
}

test "a tick can be undone and redone, and outlasts a reload" {
  tab = open_tab("/")
  expect tab.is_disabled("Undo")
  tab.click(dig_mora)
  tab.click("Undo")
  expect not tab.is_checked(dig_mora) and tab.is_disabled("Undo")
  tab.click("Redo")
  tab.reload()
  expect tab.is_checked(dig_mora) and tab.texts(css(".areas .area"))[0] == "415 ha"
}

test "two tabs share the plan, and Undo in one can't erase the other's work" {
  (first, second) = (open_tab("/"), open_tab("/"))
  first.click(dig_mora)
  second.click(open_bazar)
  expect first.is_checked(open_bazar) and second.is_checked(dig_mora)
  expect first.is_disabled("Undo")
}
