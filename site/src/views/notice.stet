// The dialog for a paper closure notice, which the campus calendar may know nothing about.
import widgets/dialog
import ../asked
import ../now
import ../rules/clock { Span, hour }
import ../rules/form { Entry }
import ./entry { EntryFields }

// The notice that's on the pole, or else one to start from.
fn first_draft() -> Span {
  arrive = asked.form.arrival_entry(now.minute).minute() else now.minute
  next_hour = (arrive / hour + 1) * hour
  asked.sighting.notice else Span { from: next_hour, until: next_hour + 4 * hour }
}

fn span_between(from: Entry, until: Entry) -> Span? {
  span = Span { from: try from.minute(), until: try until.minute() }
  if span.from < span.until { span } else { none }
}

pub view NoticeForm(on.close) {
  var from = Entry.of(first_draft().from)
  var until = Entry.of(first_draft().until)
  live span = span_between(@from, @until)

  fn finish(notice: Span?) {
    asked.set_notice(notice)
    on.close()
  }

  <dialog.Dialog aria-label="Closure notice" on.close={on.close()}>
    <form on.submit={if @span is some(notice) { finish(notice) }}>
      <h2>"Is there a closure notice on the pole?"</h2>
      <p>"Copy its times here. Closures in the campus calendar are added for you."</p>
      <fieldset>
        <legend>"Closed from"</legend>
        <EntryFields name="Closing" entry={@from} on.enter={@from = value}/>
      </fieldset>
      <fieldset>
        <legend>"Open again"</legend>
        <EntryFields name="Opening" entry={@until} on.enter={@until = value}/>
      </fieldset>
      if @span is none {
        <p class="alert warning" role="alert">"Fill in both times, with the closing first."</p>
      }
      <footer>
        if asked.sighting.notice is not none {
          <button type="button" class="danger" on.click={finish(none)}>"Take it down"</button>
        }
        <button type="button" on.click={on.close()}>"Cancel"</button>
        <button class="primary" disabled={@span is none}>"Hang it on the pole"</button>
      </footer>
    </form>
  </dialog.Dialog>
}
