import ./clock { Span, at }
import ./question { asking, seeing }

const now = at("2027-01-08 23:00")

fn returning(when: Str) -> Reading {
  Form { lot: :garage, permit: :staff, back: :at(Entry.of(at(when))) }.read(Survey {}, now, Gap {})
}

test "a new form asks about the next two hours" {
  expect Form { lot: :garage, permit: :staff }.read(Survey {}, now, Gap {})
    == :asks(asking(:garage, :staff, "2027-01-08 23:00", "2027-01-09 01:00"))
}

test "a stay lasts from a minute to seven days" {
  expect returning("2027-01-07 23:00") == :mistake(:return_first)
  expect returning("2027-01-08 23:00") == :mistake(:a_day_behind)
  expect returning("2027-01-08 23:01") is :asks(_)
  expect returning("2027-01-15 23:00") is :asks(_)
  expect returning("2027-01-15 23:01") == :mistake(:too_long)
}

test "a year that's half typed is unfinished" {
  expect returning("0202-01-09 09:00") == :mistake(:no_return)
}

test "any entries give an answer or a mistake" (arrive: Entry, back: Entry, lot: Lot) {
  form = Form { lot, permit: :visitor, arrival: :at(arrive), back: :at(back) }
  if form.read(Survey {}, now, Gap {}) is :asks(question) { _ = question.answer() }
}

test "a question survives being put back in the form" {
  days = asking(:maple, :resident, "2027-02-01 09:10", "2027-02-03 07:45")
  question = seeing(days, [:sweeping], notices: [Span { from: now, until: now + 5 }])
  expect Form.asking(question).read(question.survey, now, Gap {}) == :asks(question)
}
