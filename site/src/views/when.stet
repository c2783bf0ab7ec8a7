import ../asked
import ../now
import ../rules/clock { day_length, hour }
import ../rules/form { Mistake }
import ../words/times { length_text }
import ./entry { EntryFields }

const lengths = [30, 2 * hour, 4 * hour, 14 * hour, day_length]

pub view WhenPicker() {
  <section class="panel">
    <h2><span class="step">"3"</span>"When will you be back?"</h2>
    <div class="line">
      <h3>"Arriving"</h3>
      <button aria-pressed={asked.form.arrival == :now} on.click={asked.set_arrival(:now)}>
        "Now"
      </button>
    </div>
    <EntryFields
      name="Arrival"
      entry={asked.arrival_entry}
      on.enter={asked.set_arrival(:at(value))}
    />
    <div class="line">
      <h3>"Back in"</h3>
      for minutes in lengths {
        <button
          aria-pressed={asked.form.back == :after(minutes)}
          on.click={asked.set_return(:after(minutes))}
        >
          {length_text(minutes)}
        </button>
      }
    </div>
    <EntryFields name="Return" entry={asked.return_entry} on.enter={asked.set_return(:at(value))}/>
    if asked.reading is :mistake(mistake) {
      <p class="alert warning" role="alert">{advice_on(mistake)}</p>
      if mistake == :a_day_behind {
        <button on.click={asked.return_a_day_later()}>"I meant the next day"</button>
      }
    }
  </section>
}

table advice_on(mistake: Mistake) -> Str {
  :no_arrival                    => "Finish the date and time that you arrive, in a year from 2000 to 2999."
  :no_return                     => "Finish the date and time that you'll be back."
  :a_day_behind or :return_first => "Your return has to be after you arrive."
  :too_long                      => "This guide reads stays of up to 7 days."
  :skipped                       => "The clocks go forward that night, and skip that time."
}
