import test_tabs { css, role, wait }
import ./driver { enter, highlighted, open_at, verdict_on }
import ./rules/clock { at, day_length, written }

with test_tabs

test "the page opens with an answer for the next two hours" {
  tab = open_at("2027-03-12 18:00")
  expect verdict_on(tab) == "Yes, you can park"
  expect tab.texts(css("#answer p")) == [
    "Every minute is allowed, and free, until you're back at 8:00 PM today.",
    "Running late? You could stay until 5:59 AM tomorrow.",
    "Stadium lot · No permit · 2 hr from 6:00 PM today",
  ]
}

test "the return, the permit and the arrival each change the answer" {
  tab = open_at("2027-03-12 18:00")
  tab.click("14 hr")
  expect verdict_on(tab) == "Move by 5:59 AM tomorrow"
  expect (tab.value("Return date"), tab.value("Return time")) == ("2027-03-13", "08:00")
  tab.click("Game pass")
  expect verdict_on(tab) == "Yes, you can park"
  enter(tab, "Arrival", "2027-03-12 16:59")
  expect verdict_on(tab) == "No, not here"
  tab.click("Now")
  expect verdict_on(tab) == "Yes, you can park"
}

test "the answer follows the clock while the page is open" {
  tab = open_at("2027-03-12 16:59")
  expect verdict_on(tab) == "No, not here" and tab.count(css("#answer.tone-no")) == 1
  wait(1m)
  expect verdict_on(tab) == "Yes, you can park" and tab.count(css("#answer.tone-yes")) == 1
}

test "the clock is right when the page comes back from a pocket" {
  tab = open_at("2027-03-12 16:40")
  tab.hide()
  wait(25m + 30s)
  tab.show()
  expect tab.value("Arrival time") == "17:05"
}

test "now is the time on the driver's own clock" {
  tab = open_at("2027-03-13 02:30", zone: "America/Chicago")
  expect (tab.value("Arrival date"), tab.value("Arrival time")) == ("2027-03-12", "20:30")
}

test "a clock that's half an hour off the hour is read as it is" {
  tab = open_at("2027-03-09 12:00", zone: "America/St_Johns")
  expect tab.value("Arrival time") == "08:30"
}

test "each kind of answer has its own symbol and color, in the phone's bar too" {
  tab = open_at("2027-03-09 10:00")
  tab.click("Commuter")
  var symbols = Set<Text?>()
  for (lot, tone) in [
    ("Stadium", "yes"), ("Garage", "pay"), ("Bookstore", "move"), ("Science", "no"),
  ] {
    tab.click(lot)
    expect tab.count(css("#answer.tone-{tone}")) == 1
    expect tab.count(css(".answer-bar.tone-{tone}")) == 1
    symbols.add(tab.attribute(css("#answer .symbol path:last-of-type"), "d"))
  }

  expect symbols.size == 4
}

test "an empty field takes the answer away until it's filled" {
  field = each("Arrival date", "Arrival time", "Return date", "Return time")
  tab = open_at("2027-03-12 18:00")
  before = tab.value(field)
  tab.type(field, "")
  expect verdict_on(tab) == "Check your times"
  expect tab.has_text(role(:alert), "Finish the date and time")
  tab.type(field, before)
  expect verdict_on(tab) == "Yes, you can park"
}

test "a return after midnight that's typed on today's date is one press from right" {
  tab = open_at("2027-03-12 18:00")
  tab.type("Return time", "01:00")
  expect tab.is_visible("Your return has to be after you arrive.")
  tab.click("I meant the next day")
  expect tab.has_text(css("#answer"), "until you're back at 1:00 AM tomorrow.")
}

test "the next day is offered only if it would put her return after her arrival" {
  tab = open_at("2027-03-12 18:00")
  enter(tab, "Return", "2027-03-11 18:01")
  tab.click("I meant the next day")
  expect verdict_on(tab) == "Yes, you can park"
  expect tab.is_visible("Stadium lot · No permit · 1 min from 6:00 PM today")

  enter(tab, "Return", "2027-03-11 18:00")
  expect tab.is_visible("Your return has to be after you arrive.")
  expect not tab.is_visible("I meant the next day")
}

test "a stay of more than a week is refused" {
  tab = open_at("2027-03-12 18:00")
  enter(tab, "Return", "2027-03-19 18:01")
  expect verdict_on(tab) == "Check your times"
  expect tab.is_visible("This guide reads stays of up to 7 days.")
}

test "a time with its hour rubbed out takes the answer away, and keeps its minutes" {
  tab = open_at("2027-03-12 18:10")

  // Asking for a box moves the test to Chromium, whose time field has parts.
  expect tab.bounding_box("Return time").width > 0.0
  tab.press_in("Return time", "backspace")
  expect verdict_on(tab) == "Check your times"
  tab.press("9")
  expect tab.has_text(css("#answer"), "until you're back at 9:10 PM today.")
}

// Tomorrow is a class day, a game day, the day that the clocks go forward, the morning after the
// Garage is washed, and a holiday.
test "README.md's stay runs as it's shown" {
  today = each("2027-03-09", "2027-03-12", "2027-03-13", "2027-03-26", "2027-12-31")
  tab = open_at("{today} 20:00", zone: "America/Chicago")
  for label in ["Bookstore", "No permit"] { tab.click(label) }
  enter(tab, "Arrival", written(at("{today} 10:00") + day_length))
  tab.click("2 hr")
  expect verdict_on(tab) == "Move by 10:30 AM tomorrow" and highlighted(tab) == ["30-minute limit"]
  expect tab.is_visible("At 10:31 AM tomorrow, you'd be over the limit of 30 min.")
  tab.click("Garage")
  expect verdict_on(tab) == "Pay until 12:00 PM tomorrow"
  expect tab.is_visible("That's $3.00 for 2 hr on the meter.")
}
