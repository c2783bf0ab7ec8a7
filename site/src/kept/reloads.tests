// Signs and notices outlast a reload, with a car or without, until a notice has ended.
import test_tabs { open_tab, wait }
import ../driver { hang_notice, notices, open_at, park_in, pole, ticket, toggle_sign, verdict_on }

with test_tabs

test "with no car parked, signs outlast a reload" {
  tab = park_in("Stadium", "18:00", "20:00")
  hang_notice(tab, "19:00", "23:00")
  tab.click("I've left")
  toggle_sign(tab, "Sweeping")
  for _ in 0..2 {
    expect pole(tab) == ["Paper notice", "Commuter permits", "Evenings", "Game days", "Sweeping"]
    tab.reload()
  }
}

test "a notice outlasts every reload until it has ended" {
  set_time_limit(120s)
  tab = open_at("2027-03-09 18:00")
  has_parked = each(true, false)
  if has_parked { tab.click("I've parked here") }
  hang_notice(tab, "19:00", "2027-03-12 17:00", lot: "Stadium")
  if has_parked { tab.click("I've left") }
  tab.reload()
  expect verdict_on(tab) == "Move by 6:59 PM today"
  tab.close()

  wait(48h)
  thursday = open_tab("/")
  expect verdict_on(thursday) == "No, not here"
  wait(24h)
  thursday.reload()
  expect verdict_on(thursday) == "Yes, you can park" and notices(thursday).is_empty()
  expect pole(thursday) == ["Commuter permits", "Evenings", "Game days"]
}

test "a notice outlasts a reload when the car has overstayed" {
  tab = open_at("2027-03-09 18:00")
  hang_notice(tab, "19:00", "23:00")
  tab.click("I've parked here")
  wait(3h)
  tab.reload()
  expect ticket(tab)[0] == "Time's up" and verdict_on(tab) == "No, not here"
}

test "a parked stay comes back after a reload, with the signs that were seen" {
  tab = open_at("2027-03-09 18:00")
  tab.click("Closure")
  tab.click("Hang it on the pole")
  tab.click("I've parked here")
  wait(10m)
  tab.reload()
  expect verdict_on(tab) == "Move by 6:59 PM today"
  expect tab.value("Arrival time") == "18:00" and ticket(tab)[0] == "49 min left"
}

test "loading clears a notice from the minute that it ends, and nothing else does" {
  tab = open_at("2027-03-09 18:00")
  hang_notice(tab, "17:00", "18:10")
  hang_notice(tab, "17:00", "18:11")
  wait(10m)
  for label in ["Garage", "I've parked here", "I've left", "Stadium"] { tab.click(label) }
  tab.hide()
  tab.show()
  expect notices(tab).size == 2
  for it in [open_tab("/"), tab] { expect notices(it) == ["5:00 PM today to 6:11 PM today"] }
}
