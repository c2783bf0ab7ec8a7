// The other lots that the driver could use.
import icons { Icon }
import ../asked
import ../now
import ../rules/advice { Advice }
import ../rules/alternatives { Alternative }
import ../rules/lot { Lot }
import ../words/times { moment_text, money_text }

pub view Nearby(advice: Advice) {
  live here = advice.question.lot
  live whole = advice.for_the_whole
  live free = @whole.filter(it => it.bill is none)

  <section class="panel" aria-label="Nearby lots">
    match advice.verdict {
      :yes => <Lots title="If this lot is full" here={@here} found={@whole} most={3}/>
      :pay(_) if not @free.is_empty() => <Lots
        title="Or park for free"
        here={@here}
        found={@free}
        most={2}
      />
      :pay(_) => <Lots title="If this lot is full" here={@here} found={@whole} most={3}/>
      :no(_) => <Lots title="Park here instead" here={@here} found={advice.for_the_rest} most={3}/>
      :move(last, _, _) => {
        <Lots
          title="At {moment_text(last, now.minute)}, move to"
          here={@here}
          found={advice.for_the_rest}
          most={2}
        />
        if not @whole.is_empty() {
          <Lots title="Or skip the move, and start in" here={@here} found={@whole} most={1}/>
        }
      }
    }
    if not @whole.is_empty() or not advice.for_the_rest.is_empty() {
      <p class="caution">
        if advice.verdict is :move(_, _, _) { "If you move sooner, ask again. " }
        "Read the pole when you get there, in case it has a sign that's new."
      </p>
    }
  </section>
}

view Lots(title: Str, here: Lot, found: [Alternative], most: Size) {
  <h2>{title}</h2>
  if found.is_empty() {
    <p class="nowhere">"No other lot allows all of that time. A shorter stay may find one."</p>
  } else {
    <ul>
      for alternative in found[..min(most, found.size)] {
        <li><Offer here={here} alternative={alternative}/></li>
      }
    </ul>
  }
}

view Offer(here: Lot, alternative: Alternative) {
  <button
    class="plain offer"
    on.click={
      asked.follow(alternative.lot, alternative.stay)
      Window.focus("answer")
    }
  >
    <span class="place">
      <b>"{alternative.lot.title} lot"</b>
      <small>
        "{here.minutes_walk_to(alternative.lot)} min walk · "
        if alternative.bill is some(bill) {
          "pay until {moment_text(bill.until, now.minute)}"
        } else {
          "good until you're back"
        }
      </small>
    </span>
    if alternative.bill is some(bill) {
      <span class="price tone-pay">{money_text(bill.cents)}</span>
    } else {
      <span class="price tone-yes">"Free"</span>
    }
    <Icon name={icons.chevron_right}/>
  </button>
}
