import ../rules/clock { at }
import ../rules/question { asking, seeing }

const now = at("2027-01-08 09:00")

fn said(question: Question) -> List<Text> {
  (car, verdict) = (question.car(), question.answer())
  top = headline(verdict, now)
  var lines: List<Text> = ["{top.title} {top.day}".trim()]
  lines.append(explanation(car, question.stay.back, verdict, now))
  if outlook(question, verdict, now) is some(line) { lines.push(line) }
  lines
}

test "a yes says how long the stay could go on" {
  expect said(asking(:stadium, :commuter, "2027-01-08 09:00", "2027-01-09 01:00")) == [
    "Yes, you can park",
    "Every minute is allowed, and free, until you're back at 1:00 AM tomorrow.",
    "Running late? You could stay until 5:59 AM tomorrow.",
  ]
  expect said(asking(:maple, :resident, "2027-01-08 09:00", "2027-01-08 10:00")).last()
    == "Running late? You could stay a full 7 days."
}

test "a yes warns of a meter that starts later" {
  expect said(asking(:library, :visitor, "2027-01-09 06:00", "2027-01-09 07:00")).last()
    == "Running late? You could stay until 2:59 AM on Sun, Jan 10, but the meter starts at 8:00 AM tomorrow."
}

test "running late costs no more once the meter has stopped for the night" {
  expect said(asking(:library, :visitor, "2027-01-08 19:00", "2027-01-08 20:00")).last()
    == "Running late? You could stay until 2:59 AM tomorrow."
  expect said(asking(:library, :visitor, "2027-01-08 19:00", "2027-01-08 19:59")).last()
    == "Running late? You could stay until 2:59 AM tomorrow, if you pay for the extra time."
}

test "running late stops short of a closure that's days away" {
  expect said(asking(:science, :staff, "2027-01-19 11:00", "2027-01-19 12:00")).last()
    == "Running late? You could stay until 12:59 PM on Wed, Jan 20."
  expect said(asking(:garage, :staff, "2027-01-15 22:00", "2027-01-15 23:00")).last()
    == "Running late? You could stay until 9:59 PM on Fri, Jan 22."
  expect said(asking(:garage, :staff, "2027-01-15 21:59", "2027-01-15 23:00")).last()
    == "Running late? You could stay a full 7 days."
}

test "a pay-until time gives the price, and when the meter starts" {
  expect said(asking(:library, :visitor, "2027-01-09 07:00", "2027-01-09 09:30")) == [
    "Pay until 9:30 AM tomorrow",
    "That's $3.00 for 1 hr 30 min on the meter, which starts at 8:00 AM tomorrow.",
    "Every minute is allowed until you're back at 9:30 AM tomorrow.",
    "Running late? You could stay until 2:59 AM on Sun, Jan 10, if you pay for the extra time.",
  ]
}

test "a payment over two days names the last, and counts only the meter's hours" {
  question = asking(:library, :visitor, "2027-01-08 19:00", "2027-01-09 08:30")
  expect said(seeing(question, [:meter]))[..2]
    == ["Pay until 8:30 AM tomorrow", "That's $3.00 for 1 hr 30 min on the meter."]
}

test "paying stops with the meter, though the move comes later" {
  expect said(asking(:library, :visitor, "2027-01-08 19:00", "2027-01-09 07:00")) == [
    "Move by 2:59 AM tomorrow",
    "At 3:00 AM tomorrow, nobody may park here (No overnight).",
    "First, pay until 8:00 PM today. That's $2.00 for 1 hr on the meter.",
  ]
}

test "a move-by time gives its reason, and what to pay first" {
  expect said(asking(:library, :visitor, "2027-01-08 09:00", "2027-01-08 13:00")) == [
    "Move by 11:00 AM today",
    "At 11:01 AM today, you'd be over the limit of 2 hr.",
    "First, pay until 11:00 AM today. That's $4.00 for 2 hr on the meter.",
  ]
}

test "a move-by time before midnight names its own day" {
  expect said(asking(:maple, :visitor, "2027-01-09 12:00", "2027-01-11 08:00")) == [
    "Move by 11:59 PM on Sun, Jan 10",
    "At 12:00 AM on Mon, Jan 11, the lot needs a permit, and you have none.",
    "It's free until you move.",
  ]
}

test "a move-by time that has passed says so" {
  expect said(asking(:bookstore, :staff, "2027-01-08 08:00", "2027-01-08 10:00")).last()
    == "That time has already passed."
}

test "a yes for a stay that's over says so" {
  expect said(asking(:garage, :staff, "2027-01-08 08:00", "2027-01-08 08:59")).last()
    == "That stay is already over."
}

test "a time that's this very minute hasn't passed" {
  expect said(asking(:bookstore, :staff, "2027-01-08 08:30", "2027-01-08 10:00")).last()
    == "It's free until you move."
  expect said(asking(:garage, :staff, "2027-01-08 08:00", "2027-01-08 09:00")).last()
    == "Running late? You could stay a full 7 days."
}

test "a no says when the lot opens" {
  expect said(asking(:stadium, :resident, "2027-01-09 12:00", "2027-01-09 13:00")) == [
    "No, not here",
    "At 12:00 PM tomorrow, the lot is kept for game passes (Herons basketball).",
    "The signs next let you in at 11:00 PM tomorrow.",
  ]
}

test "a lot doesn't open when its permit sign ends, if a closure has begun by then" {
  expect said(asking(:science, :visitor, "2027-01-20 12:00", "2027-01-20 12:30")).last()
    == "The signs next let you in at 6:00 PM on Thu, Jan 21."
}

test "a lot that stays shut to her all week promises nothing" {
  question = asking(:maple, :visitor, "2027-01-08 09:00", "2027-01-08 10:00")
  expect said(seeing(question, [:residents]))
    == ["No, not here", "At 9:00 AM today, the lot needs a permit, and you have none."]
}
