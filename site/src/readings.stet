// The table where the day's readings are entered, beside each gauge's share of the district.
import browser
import fields
import icons { Icon }
import extra/data_table
import extra/data_table/clipboard_text
import ./calendar
import ./desk
import ./logbook
import ./rain { Percent }
import ./sheet
import ./shown_day
import ./steps
import ./undo_keys

// A silent gauge has no `share`.
data Row {
  id: Int,
  name: Text,
  entry: Text,
  is_on: Bool,
  is_example: Bool,
  is_mistake: Bool,
  share: Percent?,
}

Row is fields.Fields

// The rows can't be sorted, since they would jump about while a reading is typed.
live columns = [
  data_table.column("name", "Gauge", sortable: false),
  data_table.column("entry", "Rain, mm", sortable: false),
  data_table.column("share", "Share of land", sortable: false, numeric: true),
  data_table.column("is_on", "On", sortable: false),
]

live rows = List.filled_by(desk.gauges.size, index => row_at(index))
live largest_share = @rows.filter_map(row => row.share).max()

fn row_at(index: Size) -> Row {
  gauge = desk.gauges[index]
  Row {
    id: gauge.id,
    name: gauge.name,
    entry: gauge.entry,
    is_on: gauge.is_on,
    is_example: gauge.is_example,
    is_mistake: gauge.has_bad_entry(),
    share: if gauge.rain() is none { none } else { desk.survey.map(it => it.shares[index]) },
  }
}

pub view Readings() {
  live table = data_table.table(@rows, row => "{row.id}", @columns)
  live shares = @rows.filter_map(row => row.share)

  <section class="panel readings" aria-labelledby="readings-title">
    <header>
      <h2 id="readings-title">"Readings for {calendar.in_words(shown_day.date)}"</h2>
      <p>
        "Type them, or paste a column. Blank is silent, 0 is dry, and “trace” or T counts as 0 mm."
      </p>
    </header>
    <data_table.Table table={@table} label="Readings" cards={false} cell={Cell}/>
    <p class="total">
      <span>"{@shares.size} of {@rows.size} reporting"</span>
      if not @shares.is_empty() { <span>"Total {@shares.sum()}%"</span> }
    </p>
    if @rows.any(row => row.is_mistake) {
      <p class="problem" role="alert">
        "A reading is from 0 to {rain.most} mm, with one decimal at most, or “trace”. A gauge with anything else is left out as silent."
      </p>
    }
    <footer>
      <button
        class="small"
        disabled={@rows.all(row => row.entry.is_empty())}
        on.click={clear_day()}
      >
        <Icon name={icons.eraser}/>"Clear this day"
      </button>
      <button class="small" disabled={@rows.size == sheet.max_gauges} on.click={add_gauge()}>
        <Icon name={icons.plus}/>"Add a gauge"
      </button>
    </footer>
  </section>
}

fn clear_day() {
  desk.clear_readings()
  Window.focus("reading-{desk.gauges[0].id}")
}

fn add_gauge() {
  if desk.add_gauge() is some(id) { Window.focus("reading-{id}") }
}

view Cell(row: Row, field: Text) {
  match field {
    "name" => <Name row={row}/>
    "entry" => <Entry row={row}/>
    "share" => <Share row={row}/>
    else => <Switch row={row}/>
  }
}

view Name(row: Row) {
  <span class="name" class.selected={desk.selected == row.id}>{row.name}</span>
  if row.is_example {
    <small id="mark-{row.id}" class="example-mark">"example"</small>
  }
}

view Entry(row: Row) {
  <input
    id="reading-{row.id}"
    class="entry"
    class.off={not row.is_on}
    aria-label="Rain at {row.name}"
    aria-describedby={if row.is_example { some("mark-{row.id}") } else { none }}
    aria-invalid={row.is_mistake}
    inputmode="decimal"
    enterkeyhint="next"
    autocomplete="off"
    placeholder="–"
    value={row.entry}
    on.input={desk.enter(row.id, value)}
    on.beforeinput={undo_keys.refuse_browser_undo(event)}
    on.paste={paste(row.id, event)}
    on.focus={desk.select(row.id)}
    on.blur={steps.end_burst()}
    on.keydown={undo_keys.press_in_reading(event)}
    on.keydown.enter={focus_neighbor(row.id, 1)}
    on.keydown.down.prevent={focus_neighbor(row.id, 1)}
    on.keydown.up.prevent={focus_neighbor(row.id, -1)}
  />
}

// Even a single cell replaces the entry. At the caret, its digits would join the old reading's.
fn paste(id: Int, event: TextEvent) {
  event.prevent_default()

  // A copied picture has no text, and isn't a blank cell.
  if not event.text.is_empty() { desk.paste(id, clipboard_text.read(event.text)) }
}

// The old entry is selected, as it is after Tab, so that what's typed next replaces it.
fn focus_neighbor(id: Int, step: Int) {
  index = desk.sheet.index_of(id) else return
  next = desk.gauges.get(index + step) else return
  Window.focus("reading-{next.id}")
  if document.get_element_by_id("reading-{next.id}")?.as<HTMLInputElement>() is some(field) {
    field.select()
  }
}

view Share(row: Row) {
  if row.share is some(share) and @largest_share is some(largest) {
    <span class="share">
      <span class="track">
        <i style.width="{(100.0 * F64(share) / F64(largest)).round_to(1)}%"></i>
      </span>
      "{share}%"
    </span>
  } else {
    <span class="share none">
      if not row.is_on {
        "switched off"
      } else if row.is_mistake {
        "not a reading"
      } else {
        "silent"
      }
    </span>
  }
}

view Switch(row: Row) {
  <input
    type="checkbox"
    role="switch"
    aria-label="{row.name} is on"
    checked={row.is_on}
    on.change={desk.switch(row.id, checked)}
  />
}
