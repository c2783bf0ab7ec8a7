import test_tabs { BrowserTab, css }
import ./driver { open_at }

with test_tabs

fn titles(tab: BrowserTab) -> List<Text> { tab.texts(css(".note h3")) }

fn highlighted(tab: BrowserTab) -> List<Text> { tab.texts(css(".decides h3")) }

test "each sign is drawn with a note, and the highlight follows the answer" {
  tab = open_at("2027-03-12 18:00")
  expect titles(tab) == ["Commuter permits", "Evenings", "Game days"]
  expect tab.texts(css(".mount .heading"))
    == ["Permit required", "No permit needed", "Game pass only"]
  expect tab.texts(css(".mount .when"))
    == ["At all times", "5 PM – 7 AM", "Every day", "6 AM – 11 PM", "On game days"]
  expect tab.texts(css(".mount b")) == ["C", "S", "A", "G"]
  expect highlighted(tab) == ["Evenings"]

  tab.click("Commuter")
  expect highlighted(tab) == ["Commuter permits"]

  tab.click("14 hr")
  expect highlighted(tab) == ["Game days"]
  expect tab.texts(css(".note p")) == [
    "Your Commuter permit is listed.",
    "Waives permits from when you arrive until 7:00 AM tomorrow.",
    "Rules you out from 6:00 AM tomorrow.",
  ]
}

test "nothing is highlighted while there's no answer" {
  tab = open_at("2027-03-12 18:00")
  tab.type("Return time", "")
  expect titles(tab).size == 3 and highlighted(tab).is_empty()
}
