import test_tabs { BrowserTab, wait }
import ./driver { ask_before_the_game, ask_in, enter, open_at }

with test_tabs

fn download(
  tab: BrowserTab,
  button: Str = "Add to my calendar",
  name: Str = "move-your-car.ics",
) -> List<Text> {
  tab.click(button)
  [file] = tab.downloads() else panic("there should be one download")
  expect file.name == name
  file.body.utf8_lossy().split_text("\r\n").list().map(line => Text(line))
}

test "a move-by time can be put in a calendar" {
  tab = open_at("2027-03-12 18:00")
  expect not tab.is_visible("Add to my calendar")
  tab.click("14 hr")
  expect download(tab) == [
    "BEGIN:VCALENDAR",
    "VERSION:2.0",
    "PRODID:-//Can I Park Here Now//EN",
    "BEGIN:VEVENT",
    "UID:can-i-park-here-now-stadium-30081959",
    "DTSTAMP:20270312T180000Z",
    "DTSTART:20270313T055900",
    "SUMMARY:Move your car from the Stadium lot by 5:59 AM",
    "DESCRIPTION:The Garage lot will take it from then.",
    "BEGIN:VALARM",
    "ACTION:DISPLAY",
    "DESCRIPTION:Move your car",
    "TRIGGER:-PT15M",
    "END:VALARM",
    "END:VEVENT",
    "END:VCALENDAR",
    "",
  ]
}

test "the reminder names the nearest lot for the rest of the stay, and not for all of it" {
  tab = ask_in("Library", "10:00", "12:20")
  expect download(tab)[8] == "DESCRIPTION:The Bookstore lot will take it from then."
}

test "a reminder for a time that the clocks skip is set for the minute before they do" {
  // It's asked for on the night, or weeks ahead.
  tab = open_at(each("2027-03-14 05:00", "2027-03-01 18:00"), zone: "America/Chicago")
  tab.click("Library")
  enter(tab, "Arrival", "2027-03-13 23:00")
  tab.click("14 hr")
  expect download(tab)[6..8]
    == ["DTSTART:20270314T015900", "SUMMARY:Move your car from the Library lot by 1:59 AM"]
}

test "no reminder is offered once the move-by time has come" {
  tab = open_at("2027-03-09 10:00")
  tab.click("Bookstore")
  tab.click("I've parked here")
  wait(29m)
  expect tab.is_visible("Add to my calendar")
  wait(1m)
  expect not tab.is_visible("Add to my calendar")
}

test "a plan's moves go in one file, with an event for each" {
  tab = ask_in("Garage", "2027-03-26 09:00", "2027-03-29 17:00")
  expect download(tab, button: "Add the moves to my calendar", name: "parking-plan.ics") == [
    "BEGIN:VCALENDAR",
    "VERSION:2.0",
    "PRODID:-//Can I Park Here Now//EN",
    "BEGIN:VEVENT",
    "UID:can-i-park-here-now-garage-riverside-30101340",
    "DTSTAMP:20270326T090000Z",
    "DTSTART:20270326T170000",
    "SUMMARY:Move your car from the Garage lot to the Riverside lot",
    "BEGIN:VALARM",
    "ACTION:DISPLAY",
    "DESCRIPTION:Move your car",
    "TRIGGER:-PT15M",
    "END:VALARM",
    "END:VEVENT",
    "BEGIN:VEVENT",
    "UID:can-i-park-here-now-riverside-garage-30104520",
    "DTSTAMP:20270326T090000Z",
    "DTSTART:20270328T220000",
    "SUMMARY:Move your car from the Riverside lot to the Garage lot",
    "BEGIN:VALARM",
    "ACTION:DISPLAY",
    "DESCRIPTION:Move your car",
    "TRIGGER:-PT15M",
    "END:VALARM",
    "END:VEVENT",
    "END:VCALENDAR",
    "",
  ]
}

test "a plan with no move has nothing to put in a calendar" {
  tab = ask_before_the_game()
  expect tab.is_visible("Your plan") and not tab.is_visible("Add the moves to my calendar")
  tab.click("I've parked here")
  expect tab.is_visible("Add the moves to my calendar")
}
