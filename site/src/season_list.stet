// The season's days, latest first. Pressing one shows it.
import fields
import time
import extra/data_table
import ./calendar { Date }
import ./category { Category, Scale, Thresholds }
import ./desk
import ./logbook
import ./shown_day
import ./store
import ./totals { Entry }
import ./words

// A day that's left out has no `category`, and `verdict` says why.
data Row {
  date: time.Date,
  depth: Text = "",
  category: Category? = none,
  verdict: Text,
  reporting: Text = "",
}

Row is fields.Fields

live columns = [
  data_table.column("date", "Day", sortable: false),
  data_table.column("depth", "Rain, mm", sortable: false, numeric: true),
  data_table.column("verdict", "Category", sortable: false),
  data_table.column("reporting", "Reporting", sortable: false, numeric: true),
]

live rows =
  desk.totals.season.entries.reversed().map(entry => row_of(entry, store.record.thresholds))

fn row_of(entry: Entry, thresholds: Thresholds) -> Row {
  match entry.tally {
    :unreported => Row { date: entry.date, verdict: "Left out: no gauge reported" }
    :example => Row { date: entry.date, verdict: "Left out: example readings" }
    :counted(count) => {
      scale = Scale { normal: count.normal, thresholds }
      Row {
        date: entry.date,
        depth: "{count.weighted.rounded()}",
        category: scale.judge(count.weighted),
        verdict: words.verdict(scale, count.weighted),
        reporting: "{count.reporting} of {count.gauges}",
      }
    }
  }
}

pub view SeasonList() {
  var query = data_table.Query { page_size: 10 }

  live table =
    data_table.table(@rows, row => "{row.date}", @columns, @query, on.query: @query = value)

  <div class="season-list">
    <data_table.Table table={@table} label="The season's days" cards={false} cell={Cell}/>
    <data_table.Footer table={@table} label="Pages of the season's days"/>
  </div>
}

// A season may begin in 1999, which can't be shown.
fn show(date: time.Date) {
  shown_day.go_to(Date.of(date) else return)
  Window.scroll_into_view("day")
  Window.focus("day")
}

view Cell(row: Row, field: Text) {
  match field {
    "date" => <button
      class="link row-link"
      aria-label="Show {calendar.in_words(row.date)}"
      disabled={Date.of(row.date) is none}
      on.click={show(row.date)}
    >
      "{row.date.day} {time.month_names[row.date.month - 1][..3]}"
    </button>
    "depth" => "{row.depth}"
    "verdict" => <span class="row-verdict" data-category={row.category}>{row.verdict}</span>
    else => "{row.reporting}"
  }
}
