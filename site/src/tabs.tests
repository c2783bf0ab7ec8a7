// A sign or a notice stays as she last set it from one stay to the next, in whichever tab.
import test_tabs { BrowserTab, open_tab }
import ./driver { hang_notice, open_at, pole, take_notice_down, ticket, toggle_sign }

with test_tabs

// What she may change on the Stadium's pole, and the title that then comes or goes.
table Change | title: Str {
  notice     | "Paper notice"
  tick       | "Sweeping"
  untick     | "Game days"
}

// Makes the change, or undoes it if this tab shows it already.
fn Change.flip(self, tab: BrowserTab) {
  match self {
    :notice if @shows_in(tab) => take_notice_down(tab)
    :notice => hang_notice(tab, "19:00", "23:00")
    :tick | :untick => toggle_sign(tab, @title)
  }
}

fn Change.shows_in(self, tab: BrowserTab) -> Bool { pole(tab).has(@title) != (self == :untick) }

// What the second tab knows of the stay that has just ended in the first.
type Past = saw_it | reloaded_during | reloaded_after

// The first tab makes the earlier change during one stay, and the second makes the later after it.
fn check(earlier: Change, past: Past, later: Change, parks_in: Int) {
  (first, second) = (open_at("2027-03-09 18:00"), open_tab("/"))
  first.click("I've parked here")
  earlier.flip(first)
  if past == :reloaded_during { second.reload() }
  first.click("I've left")
  if past == :reloaded_after { second.reload() }

  later.flip(second)
  is_later_made = later.shows_in(second)
  [first, second][parks_in].click("I've parked here")
  for tab in [first, second] {
    for change in Change.all {
      expect change.shows_in(tab) == if change == later { is_later_made } else { change == earlier }
    }

    expect ticket(tab)[0] == if Change.notice.shows_in(tab) { "59 min left" } else { "2 hr left" }
  }
}

test "each sign is as she last set it, in whichever tab she parks next" {
  set_time_limit(120s)
  check(
    each(Change.notice, Change.tick),
    each(Past.all),
    each(Change.notice, Change.tick),
    each(0, 1),
  )
}

// These are fewer, since the warning about a missing sign needs Chromium.
test "a usual sign that she unticked stays off until she ticks it again" {
  set_time_limit(120s)
  check(:untick, each(Past.saw_it, Past.reloaded_after), each(Change.tick, Change.untick), 1)
}
