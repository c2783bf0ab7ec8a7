import ./clock { Span, at }
import ./question { asking }

fn places(question: Question) -> List<(Lot, Int)> {
  places_to_move(question, question.answer()).map(it => (it.lot, it.bill?.cents else 0))
}

test "the nearest lot comes first, and is priced from the move-by time" {
  question = asking(:stadium, :visitor, "2027-01-08 18:00", "2027-01-09 10:00")

  // The Field House and the lots that forbid overnight parking are shut at 5:59 AM.
  expect places(question) == [(:garage, 603), (:riverside, 0), (:maple, 0), (:science, 0)]
}

test "a lot that's open now isn't offered if it closes before the driver is back" {
  expect places(asking(:maple, :visitor, "2027-01-22 18:00", "2027-01-22 21:59"))
    .has((:garage, 598))
  expect places(asking(:maple, :visitor, "2027-01-22 18:00", "2027-01-22 22:00"))
    .all(it => it.0 != :garage)
}

test "a time limit elsewhere counts from the move" {
  question = asking(:bookstore, :visitor, "2027-01-08 09:00", "2027-01-08 11:30")
  expect places(question) == [(:library, 400), (:garage, 300)]
}

test "a lot where a notice was found isn't offered while it's closed" {
  var question = asking(:stadium, :visitor, "2027-01-08 09:00", "2027-01-08 12:00")
  expect places(question) == [(:garage, 450)]
  question.survey.hang(:garage, Span {
    from: at("2027-01-08 12:00"),
    until: at("2027-01-08 13:00"),
  })

  expect places(question).is_empty()
}

test "there may be nowhere to go" {
  expect places(asking(:garage, :visitor, "2027-01-22 09:00", "2027-01-25 12:00")).is_empty()
}

test "a stay that's allowed needs no alternative" {
  expect places(asking(:garage, :visitor, "2027-01-08 09:00", "2027-01-08 12:00")).is_empty()
}
