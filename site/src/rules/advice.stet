// All that the page has to say about one question.
import ./alternatives { Alternative, alternatives, places_to_move }
import ./pole { Car }
import ./question { Question }
import ./roles { Role, deciding_sign, roles_of }
import ./sign { Sign }
import ./verdict { Verdict }

pub data Advice {
  question: Question,
  car: Car,
  verdict: Verdict,
  roles: List<Role>,
  decider: Sign?,
  for_the_rest: List<Alternative>,
  for_the_whole: List<Alternative>,
}

pub fn advise(question: Question) -> Advice {
  // The page shows these, so the claims about each of them hold for what it's given.
  claim result.question == question
    and result.car == question.car()
    and result.verdict == question.answer()
  claim result.for_the_rest == places_to_move(question, question.answer())
  claim result.for_the_whole == alternatives(question, question.stay)
  claim result.decider == deciding_sign(result.car, result.roles, result.verdict)

  (car, verdict) = (question.car(), question.answer())
  roles = roles_of(car, question.stay.back)
  Advice {
    question,
    car,
    verdict,
    roles,
    decider: deciding_sign(car, roles, verdict),
    for_the_rest: places_to_move(question, verdict),
    for_the_whole: alternatives(question, question.stay),
  }
}
