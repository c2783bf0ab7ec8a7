import ./clock { Span, at }
import ./sign { Plate }
import ./survey { Sighting }

// A question about a lot that has its usual signs.
pub fn asking(lot: Lot, permit: Permit, arrive: Str, back: Str) -> Question {
  stay = Stay { arrive: at(arrive), back: at(back) }
  Question { lot, survey: Survey {}, permit, stay }
}

pub fn seeing(take question: Question, plates: List<Plate>, notices: List<Span> = []) -> Question {
  question.survey.seen[question.lot] = Sighting { plates, notices }
  question
}

const crane =
  closure_sign("Crane lift", Span { from: at("2027-01-20 13:00"), until: at("2027-01-21 17:00") })

test "a closure in the calendar cuts short a stay that a permit allows" {
  expect asking(:science, :staff, "2027-01-13 09:00", "2027-01-13 17:00").answer() == :yes
  expect asking(:science, :staff, "2027-01-20 09:00", "2027-01-20 17:00").answer()
    == :move(at("2027-01-20 12:59"), crane, none)
}

test "a closure applies to every permit, though no sign was seen" (permit: Permit) {
  question = asking(:science, permit, "2027-01-21 16:59", "2027-01-21 19:00")
  expect seeing(question, []).answer() == :no(crane)
}

test "a paper notice closes the lot that it hangs in, and no other" {
  span = Span { from: at("2027-01-13 12:00"), until: at("2027-01-13 13:00") }
  day = asking(:science, :staff, "2027-01-13 09:00", "2027-01-13 17:00")
  question = seeing(day, [:staff], notices: [span])
  expect question.answer() == :move(span.from - 1, closure_sign("Paper notice", span), none)
  expect question.in_lot(:garage, question.stay).answer() == :yes
}
