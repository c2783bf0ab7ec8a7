// Asking again in the lot where the car is tracked. The times are on Tuesday, March 9.
import random
import test_tabs { BrowserTab, css, open_tab, wait }
import ./driver {
  enter, hang_notice, highlighted, open_apart, open_at, open_example, park_in, pass_on, ticket,
  verdict_on,
}
import ./rules/clock { at, written }
import ./rules/lot { Lot }
import ./rules/model { patrol }
import ./rules/sign { usual_plates }
import ./words/times { clock_text, length_text }

with test_tabs

fn ask_from_now(tab: BrowserTab, length: Str) {
  tab.click("Now")
  tab.click(length)
}

test "asking again doesn't restart a time limit, until she has left" {
  tab = park_in("Bookstore", "10:00", "10:30")
  wait(10m)
  tab.click("Now")
  enter(tab, "Return", "2027-03-09 10:20")
  expect verdict_on(tab) == "Yes, you can park"
  expect tab.is_visible("Running late? You could stay until 10:30 AM today.")

  wait(25m)
  ask_from_now(tab, "30 min")
  expect verdict_on(tab) == "No, not here" and highlighted(tab) == ["30-minute limit"]
  expect tab.texts(css(".why, .outlook")) == [
    "At 10:35 AM today, you'd be over the limit of 30 min.",
    "The time limit counts from 10:00 AM today, when you first parked here. "
      + "If you've been away since, press “I've left”.",
  ]
  expect not tab.is_visible("Track this stay instead")

  tab.click("I've left")
  expect verdict_on(tab) == "Yes, you can park"
}

test "the lot where her time is up isn't offered from another" {
  tab = park_in("Bookstore", "10:00", "10:30")
  wait(35m)
  tab.click("Library")
  ask_from_now(tab, "30 min")
  expect verdict_on(tab) == "Pay until 11:05 AM today"
  expect tab.is_visible("That's $1.00 for 30 min on the meter.")
  expect tab.texts(css(".offer b, .offer .price")) == ["Garage lot", "$0.75"]
  expect tab.texts(css(".tone-no .name")).has("Bookstore")
}

test "tracking the same visit keeps its first arrival, and the price is from the new one" {
  tab = park_in("Library", "09:00", "11:00")
  wait(90m)
  ask_from_now(tab, "2 hr")
  expect verdict_on(tab) == "Move by 11:00 AM today" and highlighted(tab) == ["Two-hour limit"]
  expect tab.is_visible("First, pay until 11:00 AM today. That's $1.00 for 30 min on the meter.")
  expect tab.texts(css(".decides p")) == ["Rules you out from 11:01 AM today."]
  expect tab.name_of(css("[aria-label='Two-hour limit, over time'] .bar.counts"))
    == "Timed: 10:30 AM today to 11:00 AM today"

  tab.click("Track this stay instead")
  expect ticket(tab)[0] == "30 min left"

  wait(20m)
  tab.reload()
  expect not tab.is_visible("Track this stay instead") and not tab.is_visible("Show this stay")
  ask_from_now(tab, "2 hr")
  expect verdict_on(tab) == "Move by 11:00 AM today"
  expect tab.is_visible("First, pay until 11:00 AM today. That's $0.34 for 10 min on the meter.")
}

test "an arrival is the same visit until the countdown ends, and a new one after it" {
  tab = park_in("Library", "09:00", "11:00")
  wait(90m)
  tab.click("30 min")
  enter(tab, "Arrival", "2027-03-09 11:00")
  expect verdict_on(tab) == "Move by 11:00 AM today"
  enter(tab, "Arrival", "2027-03-09 11:01")
  expect verdict_on(tab) == "Pay until 11:31 AM today"

  tab.click("2 hr")
  enter(tab, "Arrival", "2027-03-09 14:00")
  expect verdict_on(tab) == "Pay until 4:00 PM today"
  expect tab.is_visible("That's $4.00 for 2 hr on the meter.")
}

test "a car that was never marked as gone changes nothing in a lot with no limit" {
  tab = park_in("Garage", "08:00", "10:00")
  wait(24h)
  ask_from_now(tab, "2 hr")
  expect verdict_on(tab) == "Pay until 10:00 AM today"
  expect tab.is_visible("That's $3.00 for 2 hr on the meter.")
  expect not tab.has_text(css("#answer"), "limit")
}

test "the first arrival is named only if a limit binds her, and it's not the one that she asks about" {
  tab = park_in("Library", "09:00", "11:00")
  wait(10m)
  expect not tab.has_text(css("#answer"), "counts from")
  ask_from_now(tab, "30 min")
  expect tab.has_text(css("#answer"), "counts from 9:00 AM today")
  tab.click("Accessible")
  expect not tab.has_text(css("#answer"), "counts from")
}

test "a no that another sign decides still says when she's next let in" {
  tab = park_in("Bookstore", "10:00", "10:30")
  hang_notice(tab, "10:32", "10:40")
  wait(35m)
  ask_from_now(tab, "30 min")
  expect highlighted(tab) == ["Paper notice"]
  expect tab.is_visible("The signs next let you in at 10:40 AM today.")

  // By now an arrival at 10:40 is the same visit, and would be refused.
  wait(10m)
  enter(tab, "Arrival", "2027-03-09 10:35")
  expect tab.is_visible("The signs next let you in at 10:46 AM today.")
}

test "tracking a new visit forgets the first arrival" {
  tab = park_in("Bookstore", "10:00", "10:30")
  wait(35m)
  ask_from_now(tab, "30 min")
  for lot in ["Garage", "Bookstore"] {
    tab.click(lot)
    tab.click("Track this stay instead")
  }

  expect ticket(tab)
    == ["30 min left", "Your car is in the Bookstore lot. You're due back at 11:05 AM today."]
}

test "an example ignores the tracked car" {
  tab = park_in("Bookstore", "10:00", "10:30")
  wait(35m)
  open_example(tab)
  tab.click("Bookstore")
  ask_from_now(tab, "30 min")
  expect verdict_on(tab) == "Yes, you can park" and ticket(tab)[0] == "Time's up"
}

test "a tab that hasn't yet heard of the car doesn't restart its limit" {
  tab = open_at("2027-03-09 10:00")
  other = open_apart(tab)
  for label in ["Bookstore", "30 min", "I've parked here"] { tab.click(label) }
  wait(20m)
  pass_on(tab, other, is_heard: false)
  other.click("Bookstore")
  other.click("I've parked here")
  expect ticket(other)[0] == "10 min left" and verdict_on(other) == "Move by 10:30 AM today"
}

type Step = wait_for(minutes: Int) | track | change_permit | reload | switch_tabs

const every_step: List<Step> = [
  :wait_for(1), :wait_for(14), :wait_for(15), :wait_for(45), :track, :track, :change_permit,
  :reload, :switch_tabs,
]

// `last` is the last minute at which the warden leaves the car alone.
fn check(tab: BrowserTab, lot: Lot, now: Int, last: Int) {
  tab.click("Garage")
  ask_from_now(tab, "30 min")
  expect tab.texts(css(".tone-yes .name, .tone-pay .name")).has(lot.title) == (now + 30 <= last)
  if last < now + 30 { expect not tab.texts(css(".offer b")).has("{lot.title} lot") }

  tab.click(lot.title)
  if now + 30 <= last {
    expect tab.has_text(css(".outlook"), "stay until {clock_text(last)}")
  }

  tab.click("4 hr")
  expect verdict_on(tab)
    == if last < now { "No, not here" } else { "Move by {clock_text(last)} today" }
  expect ticket(tab)[0] == if last < now { "Time's up" } else { "{length_text(last - now)} left" }
}

// The warden chalks the car once. She never moves it, and does everything else in any order.
test "a car that hasn't moved has just the time that the warden gives it" {
  set_time_limit(120s)
  (lot, time) = (each(Lot.bookstore, Lot.library), each("06:20", "07:45", "10:00"))
  var now = at("2027-03-09 {time}")
  last = patrol(usual_plates(lot), :visitor, now, now + 4 * 60).0 else panic("she can't park")
  var tabs: List<BrowserTab> = [park_in(lot.title, time, written(now + 4 * 60)), open_tab("/")]

  var rng = random.new(now + Int(lot))
  var steps = every_step + every_step
  rng.shuffle(edit steps)
  for step in steps {
    tab = tabs[0]
    match step {
      :wait_for(minutes) => {
        wait(1m * minutes)
        now += minutes
      }
      :track => if tab.is_visible("Track this stay instead") {
        tab.click("Track this stay instead")
      }
      :change_permit => tab.click(if tab.is_checked("Staff") { "No permit" } else { "Staff" })
      :reload => tab.reload()
      :switch_tabs => tabs.reverse()
    }

    check(tabs[0], lot, now, last)
  }
}
