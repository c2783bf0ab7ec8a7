import sim
import ./clock { Span, Stay, at }
import ./sign { Permit, Plate }
import ./survey { Survey }
import ./visit { Visit }

const nine = at("2027-03-09 09:00")

test "a limit runs from the first arrival in the same visit, and from the stop in a new one" {
  visit = Visit { lot: :library, first: nine, last: nine + 120 }
  stay = Stay { arrive: nine + 90, back: nine + 300 }
  question = Question { lot: :garage, survey: Survey {}, permit: :visitor, stay, visit }
  found = prospect_of(question, :library, [90, 120, 135, 300].map(it => nine + it))
  expect found.barred.map(it => it - nine) == [121, 121, 256, 301]
  expect found.metered == [0, 30, 45, 210]
}

test "each part gets the answer that it would alone" (lot: Lot, permit: Permit, added: Plate) {
  set_time_limit(120s)
  var stops: List<Int> = [nine + Sim.below(30 * 1440)]
  for i in 0..6 { stops.push(stops[i] + 1 + Sim.below(sim.one_of([40, 300]))) }

  var survey = Survey {}
  survey.set_seen(lot, added, true)
  from = sim.one_of(stops) + Sim.below(3) - 1
  survey.hang(lot, Span { from, until: from + 1 + Sim.below(20) })
  first = stops[0] - 60 + Sim.below(120)
  visit = Visit { lot, first, last: first + Sim.below(180) }
  question = Question {
    lot,
    survey,
    permit,
    stay: Stay { arrive: stops[0], back: stops[6] },
    visit,
  }

  found = prospect_of(question, lot, stops)
  for i, arrive in stops {
    for j in i + 1..stops.size {
      verdict = question.in_lot(lot, Stay { arrive, back: stops[j] }).answer()
      expect (stops[j] < found.barred[i]) == (verdict is :yes | :pay(_))
      if verdict is :yes | :pay(_) {
        expect found.metered[j] - found.metered[i] == (verdict.bill()?.minutes else 0)
      }
    }
  }
}
