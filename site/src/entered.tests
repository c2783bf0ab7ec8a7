import test_tabs { css, open_tab, wait }
import ./driver {
  enter, hang_notice, highlighted, open_apart, open_at, open_example, park_in, pass_on, pole,
  take_notice_down, ticket, toggle_sign, verdict_on,
}

with test_tabs

const cut_short: List<Text> = [
  "59 min left",
  "Your car is in the Stadium lot. Move it by 6:59 PM today.",
]

const whole_stay: List<Text> = [
  "2 hr left",
  "Your car is in the Stadium lot. You're due back at 8:00 PM today.",
]

test "a notice that's found after parking counts until it's taken down" {
  tab = park_in("Stadium", "18:00", "20:00")
  hang_notice(tab, "19:00", "23:00")
  expect ticket(tab) == cut_short

  tab.click("Garage")
  tab.click("Show this stay")
  for _ in 0..2 {
    expect verdict_on(tab) == "Move by 6:59 PM today" and ticket(tab) == cut_short
    expect highlighted(tab) == ["Paper notice"]
    tab.reload()
  }

  take_notice_down(tab)
  expect verdict_on(tab) == "Yes, you can park" and ticket(tab) == whole_stay
}

test "a notice that's found after it began says that time's up" {
  tab = park_in("Stadium", "18:00", "20:00")
  wait(70m)
  hang_notice(tab, "19:00", "23:00")
  expect ticket(tab)
    == ["Time's up", "Your car is in the Stadium lot. Move it now. It had to go by 6:59 PM today."]
}

test "a notice that covers the arrival leaves no time, even in the first minute" {
  tab = park_in("Stadium", "18:00", "20:00")
  hang_notice(tab, "17:00", "23:00")
  expect verdict_on(tab) == "No, not here"
  expect ticket(tab)
    == ["Time's up", "Your car is in the Stadium lot. Move it now. It had to go by 6:00 PM today."]
}

test "a sign that's ticked after parking shortens the countdown" {
  tab = open_at("2027-03-09 08:00")
  tab.click("Commuter")
  tab.click("I've parked here")
  toggle_sign(tab, "Sweeping")
  expect ticket(tab) == ["59 min left", "Your car is in the Stadium lot. Move it by 8:59 AM today."]
}

test "a lot that's marked closed after parking isn't offered" {
  tab = open_at("2027-03-09 10:00")
  tab.click("Bookstore")
  tab.click("I've parked here")
  tab.click("Garage")
  hang_notice(tab, "11:00", "15:00")
  tab.click("Show this stay")
  for _ in 0..2 {
    expect ticket(tab)[0] == "30 min left"
    expect tab.texts(css("[aria-label='Nearby lots'] :is(h2, .offer b, .price)")) == [
      "At 10:30 AM today, move to",
      "Library lot",
      "$3.00",
      "Or skip the move, and start in",
      "Library lot",
      "$4.00",
    ]

    tab.reload()
  }
}

test "the signs in an example aren't the driver's" {
  tab = park_in("Stadium", "18:00", "20:00")
  open_example(tab)
  toggle_sign(tab, "Evenings")
  expect not pole(tab).has("Evenings") and ticket(tab) == whole_stay
  tab.click("Show this stay")
  expect pole(tab).has("Evenings") and verdict_on(tab) == "Yes, you can park"
}

test "with no car parked, signs outlast a reload" {
  tab = park_in("Stadium", "18:00", "20:00")
  hang_notice(tab, "19:00", "23:00")
  tab.click("I've left")
  toggle_sign(tab, "Sweeping")
  for _ in 0..2 {
    expect pole(tab) == ["Paper notice", "Commuter permits", "Evenings", "Game days", "Sweeping"]
    tab.reload()
  }
}

test "a notice outlasts a reload when the car has overstayed" {
  tab = open_at("2027-03-09 18:00")
  hang_notice(tab, "19:00", "23:00")
  tab.click("I've parked here")
  wait(3h)
  tab.reload()
  expect ticket(tab)[0] == "Time's up" and verdict_on(tab) == "No, not here"
}

test "her notices don't bind an example, and its banner says so" {
  tab = open_at("2027-03-09 18:00")
  hang_notice(tab, "19:00", "23:00")
  tab.click("I've parked here")
  open_example(tab)
  tab.click("Now")
  tab.click("4 hr")
  expect verdict_on(tab) == "Yes, you can park" and ticket(tab) == cut_short
  expect tab.has_text(css("main"), "It doesn't use your permit, signs or notices.")
  tab.click("Show this stay")
  expect verdict_on(tab) == "Move by 6:59 PM today"
}

test "signs still count when the browser can't save them" {
  tab = open_at("2027-03-09 18:00")
  is_full_from_the_start = each(true, false)
  tab.set_storage_full(is_full_from_the_start)
  tab.click("I've parked here")
  tab.set_storage_full(true)
  hang_notice(tab, "19:00", "23:00")
  toggle_sign(tab, "Sweeping")
  expect verdict_on(tab) == "Move by 6:59 PM today" and ticket(tab) == cut_short
  tab.hide()
  tab.show()
  expect verdict_on(tab) == "Move by 6:59 PM today" and ticket(tab) == cut_short
}

test "what two tabs had before the car was parked is all kept" {
  (first, second) = (open_at("2027-03-09 18:00"), open_tab("/"))
  toggle_sign(first, "Sweeping")
  toggle_sign(second, "Game days")
  hang_notice(second, "19:00", "23:00")
  first.click("I've parked here")
  for tab in [first, second] {
    expect ticket(tab) == cut_short
    expect pole(tab) == ["Paper notice", "Commuter permits", "Evenings", "Sweeping"]
  }
}

test "a notice from the last stay counts in the next, unless it's been taken down" {
  first = park_in("Stadium", "18:00", "20:00")
  hang_notice(first, "19:00", "23:00")
  first.click("I've left")
  second = open_tab("/")
  second.click("I've parked here")
  expect ticket(second) == cut_short

  second.click("I've left")
  take_notice_down(second)
  second.click("I've parked here")
  expect ticket(first) == whole_stay and ticket(second) == whole_stay
}

test "a notice from the last stay isn't taken down by a tab that never had it" {
  first = park_in("Stadium", "18:00", "20:00")
  hang_notice(first, "19:00", "23:00")
  first.click("I've left")
  second = open_tab("/")
  toggle_sign(second, "Sweeping")
  second.click("I've parked here")
  for tab in [first, second] {
    expect verdict_on(tab) == "Move by 6:59 PM today" and ticket(tab) == cut_short
    expect pole(tab) == ["Paper notice", "Commuter permits", "Evenings", "Game days", "Sweeping"]
  }
}

test "a notice from the last stay that has ended isn't joined to a new one" {
  first = park_in("Stadium", "18:00", "20:00")
  hang_notice(first, "09:00", "18:00")
  first.click("I've left")
  second = open_tab("/")
  hang_notice(second, "19:00", "23:00")
  second.click("I've parked here")
  expect ticket(first) == cut_short and ticket(second) == cut_short
}

test "a tab that hasn't yet heard of a notice doesn't save over it" {
  tab = park_in("Stadium", "18:00", "20:00")
  other = open_apart(tab)
  hang_notice(tab, "19:00", "23:00")
  pass_on(tab, other, is_heard: false)
  expect ticket(other) == whole_stay

  if each(true, false) {
    toggle_sign(other, "Sweeping")
  } else {
    other.click("4 hr")
    other.click("Track this stay instead")
  }

  other.reload()
  expect ticket(other) == cut_short
}

test "signs are put back in one press, on the longest stay" {
  tab = open_at("2027-03-09 18:00")
  for title in ["Commuter permits", "Game days"] { toggle_sign(tab, title) }
  enter(tab, "Return", "2027-03-16 18:00")
  tab.click("I've parked here")
  expect ticket(tab)[0] == "7 days left"
  tab.click("Put back")
  expect pole(tab) == ["Commuter permits", "Evenings", "Game days"]
  expect ticket(tab)
    == ["12 hr 59 min left", "Your car is in the Stadium lot. Move it by 6:59 AM tomorrow."]
}
