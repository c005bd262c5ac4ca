// Each gauge's own season, driest first.
import fields
import extra/data_table
import ./category { Category }
import ./desk
import ./gauge_totals { GaugeTotal }
import ./sheet as sheets
import ./sum { Sum }
import ./words

// A gauge with no reading has no figures and no `category`, and `verdict` says so.
data Row {
  name: Text,
  days: Text,
  depth: Text = "",
  normal: Text = "",
  departure: Text = "",
  category: Category? = none,
  verdict: Text,
}

Row is fields.Fields

live columns = [
  data_table.column("name", "Gauge", sortable: false),
  data_table.column("depth", "Rain, mm", sortable: false, numeric: true),
  data_table.column("normal", "Normal, mm", sortable: false, numeric: true),
  data_table.column("departure", "Departure", sortable: false, numeric: true),
  data_table.column("verdict", "Category", sortable: false),
]

live rows = desk.totals.gauges.map(row_of)

fn row_of(gauge: GaugeTotal) -> Row {
  days = words.days_heard(gauge, desk.totals.season)
  Sum { fallen, scale } = gauge.sum
    else return Row { name: gauge.name, days, verdict: "No reading" }
  Row {
    name: gauge.name,
    days,
    depth: "{fallen.rounded()}",
    normal: "{scale.normal}",
    departure: words.signed(scale.departure(fallen)),
    category: scale.judge(fallen),
    verdict: words.verdict(scale, fallen),
  }
}

pub view SeasonGauges() {
  live query = data_table.Query { page_size: sheets.max_gauges }
  live table = data_table.table(@rows, row => row.name, @columns, @query)

  if @rows.is_empty() { return }

  <section class="panel season-gauges" aria-labelledby="season-gauges-title">
    <header>
      <h2 id="season-gauges-title">"The season, gauge by gauge"</h2>
      <p>
        "The driest is first. Each is held against the normals of just the days that it reported."
      </p>
    </header>
    <data_table.Table table={@table} label="Each gauge's season" cards={false}>
      view cell(row, field) {
        match field {
          "name" => <span class="gauge">{row.name} " " <small>{row.days}</small></span>
          "verdict" => <span class="row-verdict" data-category={row.category}>{row.verdict}</span>
          else => "{@table.cell_text(row, field)}"
        }
      }
    </data_table.Table>
  </section>
}
