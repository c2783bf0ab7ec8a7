import test_tabs { BrowserTab, wait }
import ./driver { open_at, park_in, ticket, verdict_on }

// A phone whose clock has run for `slept` longer than its timers have.
shared type Phone { slept: Duration = 0s }

Phone is DeviceClock {
  fn now(self) -> Moment { Clock.now() + @slept }
}

fn Phone.sleep_for(edit self, time: Duration) { @slept += time }

with test_tabs, DeviceClock = Phone {}

fn pocket(tab: BrowserTab, time: Duration) {
  tab.hide()
  DeviceClock.sleep_for(time)
  tab.show()
}

// The Phone reads the test's Clock, which moves only at the end of each wait.
fn stay_awake(seconds: Int) {
  for _ in 0..seconds { wait(1s) }
}

test "the answer is for the present as soon as a phone wakes" {
  tab = open_at("2027-03-09 06:00")
  tab.click("30 min")
  expect verdict_on(tab) == "Yes, you can park"
  pocket(tab, 65m)
  expect tab.value("Arrival time") == "07:05" and verdict_on(tab) == "No, not here"
}

test "the countdown catches up each time that a phone wakes" {
  tab = park_in("Bookstore", "10:00", "12:00")
  pocket(tab, 20m)
  expect ticket(tab)[0] == "10 min left"
  pocket(tab, 11m)
  expect ticket(tab)[0] == "Time's up"
}

test "a phone that wakes late in a minute still starts the next one on time" {
  tab = park_in("Bookstore", "10:00", "12:00")
  pocket(tab, 30m + 49s)  // It wakes at 10:30:50.
  stay_awake(9)
  expect ticket(tab)[0] == "0 min left"
  stay_awake(2)
  expect ticket(tab)[0] == "Time's up"
}
