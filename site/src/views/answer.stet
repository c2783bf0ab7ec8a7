import icons { Icon }
import ../asked
import ../now
import ../rules/pole { Car }
import ../rules/question { Question }
import ../rules/verdict { Verdict }
import ../words/answers { explanation, headline, limit_text, outlook }
import ../words/times { length_text, moment_text }
import ./reminder { ReminderButton }
import ./ticket { ParkButton }

pub table tone(verdict: Verdict?) -> Literal {
  some(:yes)           => "tone-yes"
  some(:pay(_))        => "tone-pay"
  some(:move(_, _, _)) => "tone-move"
  some(:no(_))         => "tone-no"
  none                 => "tone-unsure"
}

pub view VerdictIcon(verdict: Verdict?) {
  match verdict {
    some(:yes) => <Icon name={icons.check}/>
    some(:pay(_)) => <Icon name={icons.dollar_sign}/>
    some(:move(_, _, _)) => <Icon name={icons.clock}/>
    some(:no(_)) => <Icon name={icons.x}/>
    none => <Icon name={icons.ellipsis}/>
  }
}

pub view Answer() {
  <section id="answer" class="answer {tone(asked.verdict)}" aria-label="The answer" tabindex="-1">
    <span class="symbol"><VerdictIcon verdict={asked.verdict}/></span>
    if asked.advice is some(advice) {
      <Ruling question={advice.question} car={advice.car} verdict={advice.verdict}/>
      <div class="actions"><ParkButton/><ReminderButton advice={advice}/></div>
    } else {
      <h2>"Check your times"</h2>
      <p>"There's no answer until the times in step 3 make a stay."</p>
    }
  </section>
}

view Ruling(question: Question, car: Car, verdict: Verdict) {
  live top = headline(verdict, now.minute)
  live stay = question.stay

  <h2 aria-live="polite">
    {@top.title} if not @top.day.is_empty() { " " <small>{@top.day}</small> }
  </h2>
  for i, sentence in explanation(car, @stay.back, verdict, now.minute) key i {
    <p class="why">{sentence}</p>
  }
  if limit_text(car, now.minute) is some(sentence) { <p class="why">{sentence}</p> }
  if outlook(question, verdict, now.minute) is some(sentence) {
    <p class="outlook">{sentence}</p>
  }
  <p class="asked">
    "{question.lot.title} lot · {question.permit.title} · "
    "{length_text(@stay.length())} from {moment_text(@stay.arrive, now.minute)}"
  </p>
}
