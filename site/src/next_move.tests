// The plan of a tracked stay. The car is at the Stadium from 6 PM, on the night before a game.
import test_tabs { BrowserTab, css, open_tab, wait }
import ./driver {
  away, enter, hang_notice, next_move, no_plan, one_move, open_at, open_example,
  park_before_the_game, park_in, plan_on, press_part, set_hours, take_notice_down, ticket,
  toggle_sign, verdict_on,
}

with test_tabs

fn expect_move(tab: BrowserTab, lot: Str, when: Str) {
  expect plan_on(tab) == one_move(lot, when)
  expect next_move(tab) == "Next move: to the {lot} lot at {when}."
}

test "the ticket names the next move, and its countdown stays as it is" {
  tab = park_before_the_game()
  expect_move(tab, "Riverside", "10:00 PM today")
  expect ticket(tab)
    == ["11 hr 59 min left", "Your car is in the Stadium lot. Move it by 5:59 AM tomorrow."]
}

test "the move follows her hours, through a reload and in every tab" {
  (tab, second) = (park_before_the_game(), open_tab("/"))
  set_hours(tab, "9 AM", "1 AM")
  for it in [tab, second] { expect_move(it, "Riverside", "1:00 AM tomorrow") }
  set_hours(tab, "7 AM", "7 AM")
  expect_move(tab, "Riverside", "5:45 AM tomorrow")

  tab.click(away)
  tab.reload()
  for it in [tab, second, open_tab("/")] {
    expect plan_on(it) == [no_plan] and next_move(it) == no_plan
    expect ticket(it)[0] == "11 hr 59 min left"
  }
}

test "the ticket keeps to her own stay, whatever else she looks at" {
  tab = park_before_the_game()
  set_hours(tab, "9 AM", "1 AM")
  for label in ["Garage", "Game pass", "30 min"] { tab.click(label) }
  expect next_move(tab) == "Next move: to the Riverside lot at 1:00 AM tomorrow."
  open_example(tab)
  tab.click(away)
  hang_notice(tab, "2027-03-13 02:00", "2027-03-13 03:00", lot: "Riverside")
  expect next_move(tab) == "Next move: to the Riverside lot at 1:00 AM tomorrow."
  tab.click("Show this stay")
  expect_move(tab, "Riverside", "1:00 AM tomorrow")
}

test "the move follows her notices and signs, in either lot" {
  tab = park_before_the_game()
  hang_notice(tab, "2027-03-13 02:00", "2027-03-13 03:00", lot: "Riverside")
  expect next_move(tab) == "Next move: to the Science lot at 10:00 PM today."
  tab.click("Stadium")
  expect_move(tab, "Science", "10:00 PM today")

  tab.click("Riverside")
  take_notice_down(tab)
  hang_notice(tab, "2027-03-12 21:00", "2027-03-12 21:30", lot: "Stadium")
  expect_move(tab, "Riverside", "8:45 PM today")

  tab.click("Riverside")
  toggle_sign(tab, "No overnight")
  expect next_move(tab) == "Next move: to the Science lot at 8:45 PM today."
}

test "she can make the move at its very minute, and track the next part" {
  tab = park_before_the_game()
  wait(4h)
  expect_move(tab, "Riverside", "10:00 PM today")
  press_part(tab, 2)
  expect verdict_on(tab) == "Yes, you can park"
  tab.click("Track this stay instead")
  expect ticket(tab)[0] == "10 hr left" and plan_on(tab).is_empty() and next_move(tab) == ""
}

test "once she has missed her last chance to move, no plan fits" {
  tab = park_before_the_game()
  wait(4h + 1m)
  expect plan_on(tab) == [no_plan] and next_move(tab) == no_plan
  expect ticket(tab)[0] == "7 hr 58 min left"
}

test "the ticket names each of a long plan's moves in turn" {
  tab = park_in("Garage", "2027-03-26 16:00", "2027-03-29 17:00")
  expect next_move(tab) == "Next move: to the Riverside lot at 5:00 PM today."
  wait(61m)
  expect next_move(tab) == "Next move: to the Riverside lot at 5:15 PM today."
  wait(14m)
  press_part(tab, 2)
  tab.click("Track this stay instead")
  expect next_move(tab) == "Next move: to the Garage lot at 10:00 PM on Sun, Mar 28."
}

test "if she makes each move and tracks it, her time is never up and the plan holds" {
  set_time_limit(120s)
  tab = open_at("2027-03-09 08:00")
  hang_notice(tab, "08:00", "18:00", lot: "Garage")
  tab.click("Library")
  enter(tab, "Return", "2027-03-09 13:00")
  tab.click("I've parked here")
  whole = tab.texts(css(".part b, .part .during"))
  for i, (minutes, lot) in [(120, "Bookstore"), (30, "Library"), (120, "Bookstore")] {
    wait(1m * minutes)
    expect ticket(tab)[0] == "0 min left" and next_move(tab).contains(lot)
    expect tab.texts(css(".part b, .part .during")) == whole[2 * i..]
    press_part(tab, 2)
    tab.click("Track this stay instead")
  }

  expect ticket(tab)[0] == "30 min left" and next_move(tab) == ""
}
