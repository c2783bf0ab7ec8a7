// The dialog for paper closure notices, which the campus calendar may know nothing about.
import widgets/dialog
import ../asked
import ../now
import ../rules/clock { Span, hour }
import ../rules/form { Entry }
import ../words/times { moment_text }
import ./entry { EntryFields }

// A notice to start from.
fn first_draft() -> Span {
  next_hour = (asked.arrival_or_now / hour + 1) * hour
  Span { from: next_hour, until: next_hour + 4 * hour }
}

fn span_between(from: Entry, until: Entry) -> Span? {
  span = Span { from: try from.minute(), until: try until.minute() }
  if span.from < span.until { span } else { none }
}

pub view NoticeForm(on.close) {
  var from = Entry.of(first_draft().from)
  var until = Entry.of(first_draft().until)
  var correcting: Span? = none
  live span = span_between(@from, @until)

  fn correct(notice: Span) {
    @correcting = notice
    @from = Entry.of(notice.from)
    @until = Entry.of(notice.until)
    Window.focus("notice-heading")
  }

  fn take_down(notice: Span) {
    asked.take_down(notice)
    on.close()
  }

  fn hang(notice: Span) {
    asked.hang(notice)
    if @correcting is some(wrong) and wrong != notice { asked.take_down(wrong) }
    on.close()
  }

  <dialog.Dialog aria-label="Closure notices" on.close={on.close()}>
    <form on.submit={if @span is some(notice) { hang(notice) }}>
      if not asked.sighting.notices.is_empty() {
        <h2>"Notices on this pole"</h2>
        <ul class="list">
          for notice in asked.sighting.notices key (notice.from, notice.until) {
            <Hung
              notice={notice}
              is_current={@correcting == notice}
              on.correct={correct(notice)}
              on.take_down={take_down(notice)}
            />
          }
        </ul>
      }
      <h2 id="notice-heading" tabindex="-1">
        if @correcting is not none {
          "Correct this notice"
        } else if asked.sighting.notices.is_empty() {
          "Is there a closure notice on the pole?"
        } else {
          "Is there another?"
        }
      </h2>
      <p>"Copy its times here. Closures in the campus calendar are added for you."</p>
      <fieldset>
        <legend>"Closed from"</legend>
        <EntryFields name="Closing" entry={@from} on.enter={@from = value}/>
      </fieldset>
      <fieldset>
        <legend>"Open again"</legend>
        <EntryFields name="Opening" entry={@until} on.enter={@until = value}/>
      </fieldset>
      if @span is none {
        <p class="alert warning" role="alert">"Fill in both times, with the closing first."</p>
      }
      <footer>
        <button type="button" on.click={on.close()}>"Cancel"</button>
        <button class="primary" disabled={@span is none}>
          if @correcting is none { "Hang it on the pole" } else { "Save the correction" }
        </button>
      </footer>
    </form>
  </dialog.Dialog>
}

view Hung(notice: Span, is_current: Bool, on.correct, on.take_down) {
  live times = "{moment_text(notice.from, now.minute)} to {moment_text(notice.until, now.minute)}"

  <li aria-current={is_current}>
    <span class="times">{@times}</span>
    <span class="buttons">
      <button type="button" class="small" aria-label="Correct {@times}" on.click={on.correct()}>
        "Correct"
      </button>
      <button
        type="button"
        class="small danger"
        aria-label="Take down {@times}"
        on.click={on.take_down()}
      >
        "Take down"
      </button>
    </span>
  </li>
}
