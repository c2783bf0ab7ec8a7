import test_tabs { BrowserTab, css, role, wait }
import ./driver { ask_in, enter, open_at }

with test_tabs

fn bar(title: Str, number: Int) -> Text {
  css("[aria-label='{title}, over time'] .bar:nth-child({number})")
}

fn bars(tab: BrowserTab, title: Str) -> List<Text> {
  count = tab.count(css("[aria-label='{title}, over time'] .bar"))
  List.filled_by(count, i => tab.name_of(bar(title, i + 1)))
}

test "the chart shows each sign through the night" {
  tab = open_at("2027-03-12 18:00")
  tab.click("14 hr")
  expect tab.texts(css(".axis span")) == ["6 PM", "9 PM", "Sat", "3 AM", "6 AM"]
  expect bars(tab, "Your car") == [
    "Allowed: 6:00 PM today to 5:59 AM tomorrow",
    "Not allowed: 6:00 AM tomorrow to 8:00 AM tomorrow",
  ]
  expect bars(tab, "Commuter permits") == [
    "Lifted: 6:00 PM today to 6:59 AM tomorrow",
    "Not allowed: 7:00 AM tomorrow to 8:00 AM tomorrow",
  ]
  expect bars(tab, "Game days")[0] == "Not in force: 6:00 PM today to 5:59 AM tomorrow"
}

test "a no is drawn as not allowed throughout, even once the signs would let her in" {
  tab = open_at("2027-03-09 16:00")
  expect bars(tab, "Your car") == ["Not allowed: 4:00 PM today to 6:00 PM today"]
}

test "bars and labels are drawn where their times fall" {
  tab = ask_in("Library", "07:00", "10:59")
  expect bars(tab, "Your car") == [
    "Allowed: 7:00 AM today to 7:59 AM today",
    "Pay: 8:00 AM today to 10:00 AM today",
    "Not allowed: 10:01 AM today to 10:59 AM today",
  ]

  // The stay has 240 minutes, and the meter runs for the last 180.
  track = tab.bounding_box(css("[aria-label='Meter, over time']"))
  paid = tab.bounding_box(bar("Meter", 2))
  label = tab.bounding_box(css(".axis span", text: "8 AM"))
  expect (paid.x - track.x - track.width * 0.25).abs() < 1.0
  expect (paid.width - track.width * 0.75).abs() < 1.0
  expect (label.x + label.width / 2.0 - paid.x).abs() < 1.0
}

test "a week is labeled by its days, and a few minutes by the clock" {
  tab = open_at("2027-03-09 07:52")
  tab.click("30 min")
  expect tab.texts(css(".axis span")) == ["7:55", "8 AM", "8:05", "8:10", "8:15", "8:20"]
  enter(tab, "Return", "2027-03-16 07:52")
  expect tab.texts(css(".axis span")) == ["Wed", "Thu", "Fri", "Sat", "Sun", "Mon", "Tue"]
}

test "the keyboard shows each bar's times, as the pointer does" {
  tab = open_at("2027-03-12 18:00")
  tab.click("14 hr")
  tab.resize(1280, 1400)  // A scroll hides a tooltip until the focus comes again.
  tab.press_in(bar("Your car", 1), "tab")
  wait(1s)
  expect tab.texts(role(:tooltip)) == ["Not allowed: 6:00 AM tomorrow to 8:00 AM tomorrow"]
}
