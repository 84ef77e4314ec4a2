import test_tabs { css, open_tab }
import ./labels { dig_mora }
import ./steps { has_band, has_style }

with test_tabs

test "the table gives each wetland's weeks, and the reason" {
  tab = open_tab("/")
  expect tab.texts(css(".wetlands td strong")) == [
    "Shapla Beel", "Kalmi Beel", "Hijal Beel", "Boalia Beel", "Dhalia Beel", "Nali Beel",
    "Chhoto Beel",
  ]
  expect tab.texts(css(".wetlands .hectares"))
    == ["120 ha", "85 ha", "210 ha", "160 ha", "140 ha", "60 ha", "35 ha"]
  expect tab.texts(css(".wetlands .outcome b"))
    == ["Useful", "Useful", "Stranded", "Not reached", "Not reached", "Stranded", "Stranded"]
  expect tab.texts(css(".wetlands [data-outcome=useful] small"))
    == ["In week 23, home week 40", "In week 23, home week 40"]
  expect tab.texts(css(".wetlands [data-outcome=stranded] small"))
    == ["In week 28", "In week 23", "In week 25"]
  expect tab.texts(css(".reason"))[1..4] == [
    "In by Boro Khal and Kalmi Khal. Home by Kalmi Khal and Boro Khal.",
    "Mora Khal needs 7.4 m, but the river is 6.8 m at most when the young would leave.",
    "The gate on Bazar Khal is shut when the adults would come.",
  ]
}

test "a wetland's year shows when it's open, and what its young are doing" {
  tab = open_tab("/")
  expect has_band(tab, 3, "open", "23-43") and has_band(tab, 3, "spawning", "23-23")
  expect has_band(tab, 3, "growing", "24-34") and has_band(tab, 3, "returning", "35-39")
  expect has_band(tab, 3, "home", "40-40")
  expect has_band(tab, 4, "open", "28-38") and has_band(tab, 4, "stranded", "49-52")
  expect has_band(tab, 6, "open", "21-21") and has_band(tab, 6, "open", "44-45")
  expect tab.count(css("[data-wetland='6'] .brood-track .band")) == 0
}

test "marks that come after New Year are said to be in the following year" {
  tab = open_tab("/")
  expect has_band(tab, 4, "stranded", "1-22") and tab.count(css(".next-year")) == 3
  expect tab.texts(css("[data-wetland='4'] .next-year")) == ["Before 4 Jun: the following year"]

  // Boro Khal is next passable in week 19, so Shapla Beel's young get home in May.
  tab.click("Fish")
  tab.type("Return, from", "1")
  tab.type("Return, to", "20")
  expect has_band(tab, 2, "home", "19-19") and tab.count(css("[data-wetland='2'] .next-year")) == 1
}

test "week 40 begins three quarters of the way along the year" {
  tab = open_tab("/")
  expect has_style(tab, "[data-wetland='3'] [data-kind=home]", "left: 75%")
  expect has_style(tab, "[data-wetland='3'] [data-kind=home]", "width: 1.92")
}

test "the table can be sorted" {
  tab = open_tab("/")
  tab.click("Area")
  expect tab.texts(css(".wetlands .hectares"))
    == ["35 ha", "60 ha", "85 ha", "120 ha", "140 ha", "160 ha", "210 ha"]
}

test "the table stays sorted through a tick and a change of fish" {
  tab = open_tab("/")
  for target in ["Area", dig_mora, "Tengra"] { tab.click(target) }
  expect tab.texts(css(".wetlands td strong")) == [
    "Chhoto Beel", "Nali Beel", "Kalmi Beel", "Shapla Beel", "Dhalia Beel", "Boalia Beel",
    "Hijal Beel",
  ]
  expect tab.texts(css(".wetlands .outcome b"))
    == ["Stranded", "Stranded", "Useful", "Useful", "Not reached", "Useful", "Useful"]
}
