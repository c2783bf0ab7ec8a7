// The campus map, on which each lot shows the answer that it would give for the same stay.
import ../asked
import ../now
import ../rules/lot { Lot }
import ../words/answers { headline }
import ./answer { VerdictIcon, tone }
import ./campus { Campus, campus_height, campus_width }

pub view LotPicker() {
  <section class="panel">
    <h2 id="lot-question"><span class="step">"1"</span>"Which lot are you in?"</h2>
    <div class="map" role="radiogroup" aria-labelledby="lot-question">
      <Campus>
        if asked.advice is some(advice) and advice.for_the_rest.first() is some(nearest) {
          <Route from={advice.question.lot} to={nearest.lot}/>
        }
      </Campus>
      for lot in Lot.all { <Pin lot={lot}/> }
    </div>
    <p class="key" aria-hidden="true">
      <span class="tone-yes">"Yes"</span>
      <span class="tone-pay">"Pay"</span>
      <span class="tone-move">"Must move"</span>
      <span class="tone-no">"No"</span>
    </p>
  </section>
}

view Pin(lot: Lot) {
  live verdict = asked.question.map(it => it.in_lot(lot, it.stay).answer())

  <label
    class="choice pin {tone(@verdict)}"
    style.left="{lot.x * 100 / campus_width}%"
    style.top="{lot.y * 100 / campus_height}%"
  >
    <input
      type="radio"
      name="lot"
      aria-label={lot.title}
      aria-description={@verdict.map(it => headline(it, now.minute).title)}
      checked={asked.form.lot == lot}
      on.change={asked.choose_lot(lot)}
    />
    <span class="dot"><VerdictIcon verdict={@verdict}/></span>
    <span class="name">{lot.title}</span>
  </label>
}

// A dotted curve from the driver's lot to the nearest one that she can move to.
view Route(from: Lot, to: Lot) {
  live bend = ((from.x + to.x) / 2 + (to.y - from.y) / 3, (from.y + to.y) / 2 - (to.x - from.x) / 3)

  <path class="route" d="M{from.x} {from.y} Q{@bend.0} {@bend.1} {to.x} {to.y}"/>
  <circle class="goal" cx={to.x} cy={to.y} r="52"/>
}
