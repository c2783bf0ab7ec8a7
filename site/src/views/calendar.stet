import icons { Icon }
import extra/data_table
import widgets/dialog
import ../asked
import ../rules/clock { day_of }
import ../words/agenda { Event, Kind, agenda }

const weeks_shown = 8

const columns = [
  data_table.column("date", "Day", sortable: false, width: 120),
  data_table.column("title", "What's on", sortable: false, width: 210),
  data_table.column("effect", "For parking", sortable: false),
  data_table.actions_column("Try the day", width: 96),
]

table badge_color(kind: Kind) -> Literal {
  :game    => "game"
  :holiday => "holiday"
  :recess  => "holiday"
  :closure => "closure"
}

pub view CalendarButton() {
  var is_open = false

  <button on.click={@is_open = true}><Icon name={icons.calendar_days}/>"Campus calendar"</button>
  if @is_open { <Calendar on.close={@is_open = false}/> }
}

view Calendar(on.close) {
  live first = day_of(asked.arrival_or_now)
  live table = data_table.table(
    agenda(@first, weeks_shown * 7),
    it => "{it.day} {it.title}",
    columns,
    is_paged: false,
  )

  <dialog.Dialog class="calendar" aria-label="Campus calendar" on.close={on.close()}>
    <header>
      <hgroup>
        <h2>"Campus calendar"</h2>
        <p>"The {weeks_shown} weeks from your arrival. It's all made up."</p>
      </hgroup>
      <button on.click={on.close()}>"Close"</button>
    </header>
    <data_table.Table table={@table} label="Events">
      view cell(row, field) {
        match field {
          "date" => <span class="date">{row.date}</span>
          "title" => <b class={badge_color(row.kind)}>{row.title}</b>
          "effect" => <span class="effect">{row.effect}</span>
          else => <TryButton entry={row} on.done={on.close()}/>
        }
      }
    </data_table.Table>
  </dialog.Dialog>
}

view TryButton(entry: Event, on.done) {
  <button
    class="small"
    aria-label="Try {entry.title}, {entry.date}"
    on.click={
      asked.move_to_day(entry.day)
      on.done()
    }
  >
    "Try day"
  </button>
}
