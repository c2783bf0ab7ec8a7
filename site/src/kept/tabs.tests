// Every tab has the same signs, notices and ticket, whichever of them she changes or parks in.
import test_tabs { BrowserTab, open_tab }
import ../driver {
  correct_notice, cut_short, enter, expect_open_between, hang_notice, notices, open_at,
  open_example, park_in, pole, seven_to_eight, take_notice_down, ten_to_eleven, ticket, toggle_sign,
  verdict_on, whole_stay,
}

with test_tabs

test "two tabs share one ticket" {
  first = open_at("2027-03-09 18:00")
  second = open_tab("/")
  first.click("I've parked here")
  second.click("Staff")
  expect ticket(second)[0] == "2 hr left" and ticket(first) == ticket(second)
  second.click("I've left")
  expect ticket(first).is_empty()
}

test "signs and notices that she enters in two tabs count in both once she has parked" {
  (first, second) = (open_at("2027-03-09 18:00"), open_tab("/"))
  toggle_sign(first, "Sweeping")
  toggle_sign(second, "Game days")
  hang_notice(second, "19:00", "23:00")
  first.click("I've parked here")
  for tab in [first, second] {
    expect ticket(tab) == cut_short
    expect pole(tab) == ["Paper notice", "Commuter permits", "Evenings", "Sweeping"]
  }
}

test "signs that are ticked in two other tabs count in a third, before parking and after" {
  set_time_limit(120s)
  tabs = [open_at("2027-03-09 18:00"), open_tab("/"), open_tab("/")]
  toggle_sign(tabs[1], "No overnight")
  toggle_sign(tabs[2], "Sweeping")
  enter(tabs[0], "Return", "2027-03-10 06:30")
  expect verdict_on(tabs[0]) == "Move by 2:59 AM tomorrow"
  tabs[0].click("I've parked here")
  expect verdict_on(tabs[0]) == "Move by 2:59 AM tomorrow"

  open_example(tabs[0])
  toggle_sign(tabs[0], "Evenings")
  tabs[0].click("Back to my own stay")
  for _ in 0..2 {
    for tab in tabs {
      expect pole(tab) == ["Commuter permits", "Evenings", "Game days", "No overnight", "Sweeping"]
      tab.reload()
    }
  }
}

test "notices that are hung in two tabs are listed in both, and either can take one down" {
  tabs = [open_at("2027-03-09 18:00"), open_tab("/")]
  hang_notice(tabs[0], "19:00", "20:00")
  hang_notice(tabs[1], "22:00", "23:00")
  tabs[each(0, 1)].click("I've parked here")
  for tab in tabs {
    expect notices(tab) == [seven_to_eight, ten_to_eleven]
    tab.reload()
    expect notices(tab) == [seven_to_eight, ten_to_eleven]
    expect ticket(tab)[1] == "Your car is in the Stadium lot. Move it by 6:59 PM today."
    expect_open_between(tab)
  }

  take_notice_down(tabs[each(0, 1)])
  for tab in tabs {
    expect ticket(tab)[0] == "2 hr left" and notices(tab) == [ten_to_eleven]
  }
}

test "a notice from the last stay counts in the next, unless it's been taken down" {
  first = park_in("Stadium", "18:00", "20:00")
  hang_notice(first, "19:00", "23:00")
  first.click("I've left")
  second = open_tab("/")
  second.click("I've parked here")
  expect ticket(second) == cut_short

  second.click("I've left")
  take_notice_down(second)
  second.click("I've parked here")
  expect ticket(first) == whole_stay and ticket(second) == whole_stay
}

test "a notice from the last stay still counts after she ticks a sign and parks in a new tab" {
  first = park_in("Stadium", "18:00", "20:00")
  hang_notice(first, "19:00", "23:00")
  first.click("I've left")
  second = open_tab("/")
  toggle_sign(second, "Sweeping")
  second.click("I've parked here")
  for tab in [first, second] {
    expect verdict_on(tab) == "Move by 6:59 PM today" and ticket(tab) == cut_short
    expect pole(tab) == ["Paper notice", "Commuter permits", "Evenings", "Game days", "Sweeping"]
  }
}

test "a notice that has ended doesn't shorten the next stay, and a new one does" {
  first = park_in("Stadium", "18:00", "20:00")
  hang_notice(first, "09:00", "18:00")
  first.click("I've left")
  second = open_tab("/")
  hang_notice(second, "19:00", "23:00")
  second.click("I've parked here")
  expect ticket(first) == cut_short and ticket(second) == cut_short
}

// Two tabs are open, and a notice is left from a stay that's over.
fn after_a_stay() -> (BrowserTab, BrowserTab) {
  (first, second) = (open_at("2027-03-09 18:00"), open_tab("/"))
  first.click("I've parked here")
  hang_notice(first, "19:00", "20:00")
  first.click("I've left")
  (first, second)
}

test "a notice that she takes down stays down in every tab, through a reload and parking" {
  (first, second) = after_a_stay()
  take_notice_down(first)
  first.reload()
  first.click("I've parked here")
  for tab in [first, second] {
    expect notices(tab).is_empty() and ticket(tab)[0] == "2 hr left"
  }
}

test "a notice that's taken down in one tab can be hung again in another" {
  (first, second) = after_a_stay()
  take_notice_down(first)
  hang_notice(second, "19:00", "20:00")
  first.click("I've parked here")
  for tab in [first, second] {
    expect notices(tab) == [seven_to_eight] and ticket(tab)[0] == "59 min left"
  }
}

test "a notice that's hung in two tabs is one, so one correction changes it in both" {
  tabs = [open_at("2027-03-09 18:00"), open_tab("/")]
  for tab in tabs { hang_notice(tab, "19:00", "20:00") }
  correct_notice(tabs[0], 1, "22:00", "23:00")
  tabs[each(0, 1)].click("I've parked here")
  for tab in tabs { expect notices(tab) == [ten_to_eleven] }
}

// What she may change on the Stadium's pole, and the title that then comes or goes.
table Change | title: Str {
  notice     | "Paper notice"
  tick       | "Sweeping"
  untick     | "Game days"
}

// Makes the change, or undoes it if this tab shows it already.
fn Change.flip(self, tab: BrowserTab) {
  match self {
    :notice if @shows_in(tab) => take_notice_down(tab)
    :notice => hang_notice(tab, "19:00", "23:00")
    :tick | :untick => toggle_sign(tab, @title)
  }
}

fn Change.shows_in(self, tab: BrowserTab) -> Bool { pole(tab).has(@title) != (self == :untick) }

// When the second tab is reloaded, which should make no difference.
type Reload = not_at_all | during_the_stay | after_the_stay

// The first tab makes the earlier change during one stay, and the second makes the later after it.
fn check(earlier: Change, reload: Reload, later: Change, parks_in: Int) {
  (first, second) = (open_at("2027-03-09 18:00"), open_tab("/"))
  first.click("I've parked here")
  earlier.flip(first)
  if reload == :during_the_stay { second.reload() }
  first.click("I've left")
  if reload == :after_the_stay { second.reload() }

  later.flip(second)
  is_later_made = later.shows_in(second)
  [first, second][parks_in].click("I've parked here")
  for tab in [first, second] {
    for change in Change.all {
      expect change.shows_in(tab) == if change == later { is_later_made } else { change == earlier }
    }

    expect ticket(tab)[0] == if Change.notice.shows_in(tab) { "59 min left" } else { "2 hr left" }
  }
}

test "each sign is as she last set it, in whichever tab she parks next" {
  set_time_limit(120s)
  check(
    each(Change.notice, Change.tick),
    each(Reload.all),
    each(Change.notice, Change.tick),
    each(0, 1),
  )
}

// These are fewer, since the warning about a missing sign needs Chromium.
test "a usual sign that she unticked stays off until she ticks it again" {
  set_time_limit(120s)
  check(
    :untick,
    each(Reload.not_at_all, Reload.after_the_stay),
    each(Change.tick, Change.untick),
    1,
  )
}
