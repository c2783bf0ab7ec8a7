import test_tabs { css }
import ./driver { highlighted, open_at, pole, verdict_on }

with test_tabs

test "each sign is drawn with a note, and the highlight follows the answer" {
  tab = open_at("2027-03-12 18:00")
  expect pole(tab) == ["Commuter permits", "Evenings", "Game days"]
  expect tab.texts(css(".mount .heading"))
    == ["Permit required", "No permit needed", "Game pass only"]
  expect tab.texts(css(".mount .when"))
    == ["At all times", "5 PM – 7 AM", "Every day", "6 AM – 11 PM", "On game days"]
  expect tab.texts(css(".mount b")) == ["C", "S", "A", "G"]
  expect highlighted(tab) == ["Evenings"]

  tab.click("Commuter")
  expect highlighted(tab) == ["Commuter permits"]

  tab.click("14 hr")
  expect highlighted(tab) == ["Game days"]
  expect tab.texts(css(".note p")) == [
    "Your Commuter permit is listed.",
    "Waives permits from when you arrive until 7:00 AM tomorrow.",
    "Rules you out from 6:00 AM tomorrow.",
  ]
}

test "nothing is highlighted while there's no answer" {
  tab = open_at("2027-03-12 18:00")
  tab.type("Return time", "")
  expect pole(tab).size == 3 and highlighted(tab).is_empty()
}

test "a ticked sign is hung and obeyed" {
  tab = open_at("2027-03-09 08:00")
  tab.click("Commuter")
  tab.click("Change signs")
  expect tab.is_checked("Evenings") and not tab.is_checked("Sweeping")
  tab.click("Sweeping")
  expect tab.is_visible("4 signs ticked")
  tab.click("Done")
  expect verdict_on(tab) == "Move by 8:59 AM today"
  expect highlighted(tab) == ["Sweeping"]
}

test "leaving out a usual sign gets a warning, and it can be put back" {
  tab = open_at("2027-03-13 12:00")
  tab.click("Change signs")
  for title in ["Commuter permits", "Evenings", "Game days"] { tab.click(title) }
  tab.press("escape")
  expect pole(tab).is_empty() and verdict_on(tab) == "Yes, you can park"
  expect tab.is_visible(
    "Look again. This lot usually also has: Commuter permits, Evenings, Game days."
  )
  tab.click("Put back")
  expect pole(tab).size == 3 and verdict_on(tab) == "No, not here"
  expect tab.count(css(".missing")) == 0
}
