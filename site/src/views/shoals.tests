import test_tabs { BrowserTab, css, open_tab, wait }

with test_tabs

fn news_in(tab: BrowserTab, week: Int) -> Text {
  tab.type("Week", "{week}")
  tab.texts(css(".news")).join("")
}

test "the page tells the boal's year week by week" {
  tab = open_tab("/")
  var told = List<(Int, Text)>()
  for week in 1..=52 {
    news = news_in(tab, week)
    if not news.is_empty() { told.push((week, news)) }
  }

  expect told == [
    (23, "Boal reach Shapla Beel, Kalmi Beel and Nali Beel."),
    (25, "Boal reach Chhoto Beel."),
    (28, "Boal reach Hijal Beel."),
    (40, "Young are back in the river from Shapla Beel and Kalmi Beel."),
    (49, "Young are left stranded in Hijal Beel, Nali Beel and Chhoto Beel."),
  ]
}

test "young puti wait at the junction until the gate opens" {
  tab = open_tab("/")
  tab.click("Puti")
  expect news_in(tab, 36).starts_with("Young from Boalia Beel move on to Tin Mohona.")
  expect news_in(tab, 43) == "" and tab.count(css("[data-in='Tin Mohona'] .waiting")) == 1
  expect news_in(tab, 44) == "Young are back in the river from Boalia Beel."
  expect tab.count(css(".swimmers")) == 1 and tab.count(css(".young[data-to='Kajla River']")) == 1
}

test "adults are drawn only in the channels that they can cross, and only in their season" {
  tab = open_tab("/")
  for (week, channels) in [(22, 0), (23, 3), (25, 4), (28, 5), (31, 0)] {
    tab.type("Week", "{week}")
    expect tab.count(css(".swimmers")) == channels
  }
}

test "the broods end the year at home or stranded" {
  tab = open_tab("/")
  tab.type("Week", "52")
  expect (tab.count(css(".brood.home")), tab.count(css(".brood.stranded"))) == (2, 3)
  expect tab.count(css("[data-in='Hijal Beel'] .stranded")) == 1
}

test "playing lingers on a week that has news" {
  tab = open_tab("/")
  tab.type("Week", "22")
  tab.click("Play")
  wait(2s)
  expect tab.value("Week") == "23"
}

test "the young swim toward the river, and the adults away from it" {
  tab = open_tab("/")
  tab.type("Week", "23")
  adults = tab.attribute(css(".swimmers[data-to='Kalmi Beel']"), "style") else ""
  expect adults.contains("--start-x: 345px") and adults.contains("--end-x: 600px")
  tab.type("Week", "40")
  young = tab.attribute(css(".swimmers[data-to='Shapla Beel']"), "style") else ""
  expect young.contains("--start-x: 600px") and young.contains("--end-x: 345px")
}
