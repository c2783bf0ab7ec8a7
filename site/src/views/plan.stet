// The best plan for the whole stay, unless that's to leave the car where it is.
import icons { Icon }
import ../asked
import ../now
import ../rules/plan { Part, stays_in, total_cents }
import ../rules/question { Question }
import ../words/times { moment_text, price_text }
import ./reminder { MovesButton }

pub view YourPlan(question: Question, parts: List<Part>?) {
  if parts is some(found) and stays_in(found, question.lot) { return }

  <section id="plan" class="panel" aria-labelledby="plan-heading">
    <h2 id="plan-heading">"Your plan"</h2>
    if parts is some(found) {
      if found.first() is some(first) and first.lot != question.lot {
        <p class="lead tone-move">
          "Start in the {first.lot.title} lot, not the {question.lot.title} lot."
        </p>
      }
      <ol>
        for i, part in found key i { <li><PartButton part={part} is_first={i == 0}/></li> }
      </ol>
      <p class="total">
        <span>"Total, with {moves_text(found.size - 1)}"</span>
        <b>{price_text(total_cents(found))}</b>
      </p>
      <MovesButton parts={found}/>
      <p class="caution">"Press a part to read its pole, and track it once you're there."</p>
    } else {
      <p class="lead tone-no">"No plan fits your hours."</p>
    }
  </section>
}

fn moves_text(moves: Int) -> Text {
  if moves == 0 { "no move" } else { moves.with_noun("move", "moves") }
}

view PartButton(part: Part, is_first: Bool) {
  <button
    class="plain part"
    on.click={
      asked.follow_part(part)
      Window.scroll_to("answer")
      Window.focus("answer")
    }
  >
    <span class="where">
      if not is_first { "Move to the " }
      <b>"{part.lot.title} lot"</b>
    </span>
    <span class="cost {if part.bill is none { "tone-yes" } else { "tone-pay" }}">
      {price_text(part.bill?.cents else 0)}
    </span>
    <span class="during">
      <span>"from {moment_text(part.stay.arrive, now.minute)}"</span>
      " "
      <span>"until {moment_text(part.stay.back, now.minute)}"</span>
    </span>
    <Icon name={icons.chevron_right}/>
  </button>
}
