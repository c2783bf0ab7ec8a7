// All that the page has to say about one question.
import ./pole { Parked }
import ./question { Question }
import ./roles { Role, deciding_sign, roles }
import ./sign { Sign }
import ./verdict { Verdict }

pub data Advice {
  question: Question,
  car: Parked,
  verdict: Verdict,
  roles: List<Role>,
  decider: Sign?,
}

pub fn advise(question: Question) -> Advice {
  (car, verdict) = (question.car(), question.answer())
  parts = roles(car, question.stay.back)
  Advice { question, car, verdict, roles: parts, decider: deciding_sign(car, parts, verdict) }
}
