// The campus calendar as a list to read.
import fields
import ../rules/calendar { Closure }
import ../rules/clock { day_length, day_of }
import ../rules/lot { Lot }
import ./times { clock_text, date_text }

pub type Kind = game | holiday | recess | closure

pub data Event { day: Int, kind: Kind, date: Text, title: Text, effect: Text }
pub Event is fields.Fields

const game_effect = "Game-day signs apply, and so do those for the night before."
const holiday_effect = "Class-day signs are off, and so are those that except holidays."

// What happens in `count` days from `first`. A break or a closure that's under way is listed too.
pub fn agenda(first: Int, count: Int) -> List<Event> {
  var events = List<Event>()
  for lot in Lot.all {
    found = calendar.closures(lot, first * day_length, (first + count) * day_length - 1)
    events.append(found.map(closure_event))
  }

  for day in first..first + count {
    if calendar.game_on(day) is some(title) { events.push(event(day, :game, title, game_effect)) }
    if calendar.holiday_on(day) is some(title) {
      events.push(event(day, :holiday, title, holiday_effect))
    }

    if calendar.break_on(day) is some(title)
        and (day == first or calendar.break_on(day - 1) is none) {
      events.push(event(day, :recess, title, break_effect(day)))
    }
  }

  events.sorted_by(it => it.day)
}

fn event(day: Int, kind: Kind, title: Str, effect: Str) -> Event {
  Event { day, kind, date: date_text(day * day_length), title, effect }
}

fn break_effect(first: Int) -> Text {
  var last = first
  while calendar.break_on(last + 1) is not none { last += 1 }
  "Class-day signs are off through {date_text(last * day_length)}."
}

fn closure_event(closure: Closure) -> Event {
  (from, until) = (closure.span.from, closure.span.until)
  end_day = if day_of(until) == day_of(from) { "" } else { " on {date_text(until)}" }
  effect =
    "{closure.lot.title} lot is closed from {clock_text(from)} to {clock_text(until)}{end_day}."
  event(day_of(from), :closure, closure.reason, effect)
}
