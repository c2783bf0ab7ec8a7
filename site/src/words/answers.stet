// The answer, in sentences. Each function takes the minute `now`, to know which day is today.
import ../rules/calendar
import ../rules/clock { day_of, longest_stay }
import ../rules/outlook { Leeway, leeway, next_opening }
import ../rules/pole { Car }
import ../rules/question { Question }
import ../rules/sign { Permit, Sign }
import ../rules/verdict { Bill, Verdict }
import ./times { clock_text, day_text, length_text, moment_text, money_text }

// `day` goes with the time in `title`, and is empty if there's none.
pub data Headline { title: Text, day: Text = "" }

pub fn headline(verdict: Verdict, now: Int) -> Headline {
  match verdict {
    :yes => Headline { title: "Yes, you can park" }
    :pay(bill) => Headline {
      title: "Pay until {clock_text(bill.until)}",
      day: day_text(bill.until, now),
    }
    :move(last, _, _) => Headline { title: "Move by {clock_text(last)}", day: day_text(last, now) }
    :no(_) => Headline { title: "No, not here" }
  }
}

pub fn explanation(car: Car, back: Int, verdict: Verdict, now: Int) -> List<Text> {
  until_back = "until you're back at {moment_text(back, now)}"
  match verdict {
    :yes => ["Every minute is allowed, and free, {until_back}."]
    :pay(bill) => [bill_text(bill, car, now), "Every minute is allowed {until_back}."]
    :move(last, sign, owed) => {
      next = car.gap.later(last, 1)
      why = "At {moment_text(next, now)}, {reason(sign, car.permit, next)}."
      bill = owed else return [why, "It's free until you move."]
      [why, "First, pay until {moment_text(bill.until, now)}. {bill_text(bill, car, now)}"]
    }
    :no(sign) => ["At {moment_text(car.since, now)}, {reason(sign, car.permit, car.since)}."]
  }
}

// Says when the time limit counts from, if that isn't the arrival that she asked about.
pub fn limit_text(car: Car, now: Int) -> Text? {
  is_bound =
    car.signs.any(sign => sign.rule is :time_limit(_, exempt) and not exempt.has(car.permit))
  if not is_bound or car.timed_from == car.since { return none }
  "The time limit counts from {moment_text(car.timed_from, now)}, when you first parked here. "
    + "If you've been away since, press “I've left”."
}

fn bill_text(bill: Bill, car: Car, now: Int) -> Text {
  start = if bill.from > car.since { ", which starts at {moment_text(bill.from, now)}" } else { "" }
  "That's {money_text(bill.cents)} for {length_text(bill.minutes)} on the meter{start}."
}

// Why the sign forbids this minute, as the end of a sentence.
pub fn reason(sign: Sign, permit: Permit, minute: Int) -> Text {
  match sign.rule {
    :closed => "the lot is closed to every permit ({sign.title})"
    :game_pass_only => "the lot is kept for game passes{game_text(minute)}"
    :permits_only(_) if permit == :visitor => "the lot needs a permit, and you have none"
    :permits_only(_) => "the lot needs a permit, and yours isn't listed"
    :time_limit(minutes, _) => "you'd be over the limit of {length_text(minutes)}"
    :no_parking => "nobody may park here ({sign.title})"
    :no_permit_needed | :meter(_, _) => panic("this sign forbids nothing")
  }
}

fn game_text(minute: Int) -> Text {
  game = calendar.game_on(day_of(minute)) else return ""
  " ({game})"
}

// What comes after the answer: how long an allowed stay could go on, or when a refused one could
// start.
pub fn outlook(question: Question, verdict: Verdict, now: Int) -> Text? {
  match verdict {
    :yes | :pay(_) if question.stay.back < now => "That stay is already over."
    :yes | :pay(_) => if_late(try leeway(question), now)
    :move(last, _, _) if last < now => "That time has already passed."
    :move(_, _, _) => none
    :no(sign) if sign.rule is :time_limit(_, _) => none
    :no(_) => {
      opening = try next_opening(question)
      "The signs next let you in at {moment_text(opening, now)}."
    }
  }
}

fn if_late(spare: Leeway, now: Int) -> Text {
  until = match spare.last {
    some(last) => "until {moment_text(last, now)}"
    none => "a full {length_text(longest_stay)}"
  }

  paying = match spare.extra {
    :nothing => ""
    :starts(from) => ", but the meter starts at {moment_text(from, now)}"
    :more => ", if you pay for the extra time"
  }

  "Running late? You could stay {until}{paying}."
}
