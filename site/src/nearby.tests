import test_tabs { BrowserTab, css }
import ./driver { enter, open_at, verdict_on }

with test_tabs

fn headings(tab: BrowserTab) -> List<Text> { tab.texts(css("[aria-label='Nearby lots'] h2")) }

fn offers(tab: BrowserTab) -> List<Text> { tab.texts(css(".offer b, .offer small, .offer .price")) }

test "a move-by time comes with lots for the rest of the stay, and one for all of it" {
  tab = open_at("2027-03-12 18:00")
  tab.click("14 hr")
  expect headings(tab) == ["At 5:59 AM tomorrow, move to", "Or skip the move, and start in"]
  expect offers(tab) == [
    "Garage lot",
    "5 min walk · pay until 8:00 AM tomorrow",
    "$3.03",
    "Riverside lot",
    "5 min walk · good until you're back",
    "Free",
    "Garage lot",
    "5 min walk · pay until 8:00 AM tomorrow",
    "$21.00",
  ]
}

test "an offer's meter is paid only until it stops" {
  tab = open_at("2027-03-09 19:00")
  tab.click("Bookstore")
  expect offers(tab)[..3] == ["Library lot", "3 min walk · pay until 8:00 PM today", "$1.00"]
}

test "following an alternative asks about that lot from the move-by time" {
  tab = open_at("2027-03-12 18:00")
  tab.click("14 hr")
  tab.click(css(".offer b", text: "Riverside lot"))
  expect verdict_on(tab) == "Yes, you can park"
  expect tab.is_visible("Riverside lot · No permit · 2 hr 1 min from 5:59 AM tomorrow")
  expect tab.is_focused(css("#answer"))
}

test "a no comes with other lots, and a payment with free ones" {
  tab = open_at("2027-03-13 12:00")
  expect headings(tab) == ["Park here instead"]
  expect tab.texts(css(".offer b")) == ["Garage lot", "Riverside lot", "Maple Hall lot"]
  tab.click(css(".offer b", text: "Garage lot"))
  expect verdict_on(tab) == "Pay until 2:00 PM today"
  expect tab.attribute("Now", "aria-pressed") == "true"
  expect headings(tab) == ["Or park for free"]
  expect tab.texts(css(".offer b")) == ["Science lot", "Riverside lot"]
}

test "the page says so when there's nowhere to go" {
  tab = open_at("2027-03-26 09:00")
  enter(tab, "Return", "2027-03-29 12:00")
  expect offers(tab).is_empty()
  expect tab.is_visible("No other lot allows all of that time. A shorter stay may find one.")
}
