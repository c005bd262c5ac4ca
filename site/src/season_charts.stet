// Charts of the season's daily rain, and of its running total against the running normal.
//
// Each day is one unit wide, and a chart is 100 high. Its background is hatched, and only a day
// that counts is painted over that. So a day that's left out can't be taken for a dry one.
import ./calendar
import ./tally { Count }
import ./totals { Total }

// A day that counts, and how many days into the season it is.
data Column { x: Size, count: Count }

pub view SeasonCharts(season: Total) {
  sum = season.sum else return
  columns = columns_of(season)
  wettest = columns.max_by(column => column.count.weighted.total) else return
  highest = max(sum.fallen.to_float(), F64(sum.scale.normal))

  // The top is never zero, even in a dry season.
  top = max(wettest.count.weighted.to_float(), 1.0)

  <figure id="daily">
    <figcaption>
      <b>"Each day's rain."</b> " The most was {wettest.count.weighted.rounded()} mm."
    </figcaption>
    <Plot season={season} columns={columns} label="Bars of each day's rain">
      <path class="wet" d={bars(columns, top)}/>
      <path class="dry" d={stubs(columns)}/>
    </Plot>
    <ul>
      <li class="wet">"Rain"</li>
      <li class="dry">"Dry"</li>
      <li class="left-out">"Left out"</li>
    </ul>
  </figure>
  <figure id="running">
    <figcaption><b>"The running total,"</b> " against the running normal."</figcaption>
    <Plot
      season={season}
      columns={columns}
      label="Lines of the running total and the running normal"
    >
      <path class="expected" d={running(columns, highest, count => F64(count.normal))}/>
      <path class="fallen" d={running(columns, highest, count => count.weighted.to_float())}/>
    </Plot>
    <ul>
      <li class="fallen">"Rain, {sum.fallen.rounded()} mm"</li>
      <li class="expected">"Normal, {sum.scale.normal} mm"</li>
      <li class="left-out">"Left out"</li>
    </ul>
  </figure>
}

view Plot(season: Total, columns: List<Column>, label: Str, children: view()) {
  <svg
    viewBox="0 0 {season.entries.size} 100"
    preserveAspectRatio="none"
    role="img"
    aria-label={label}
  >
    <path class="counted" d={columns.map(column => "M{column.x} 0h1v100h-1Z").join("")}/>
    children()
  </svg>
  <p class="axis">
    <span>{calendar.in_words(season.period.from)}</span>
    <span>{calendar.in_words(season.period.to)}</span>
  </p>
}

fn columns_of(season: Total) -> List<Column> {
  var columns = List<Column>()
  for x, entry in season.entries {
    if entry.tally is :counted(count) { columns.push(Column { x, count }) }
  }

  columns
}

// The least drizzle still shows.
fn bars(columns: [Column], top: F64) -> Text {
  columns
    .filter(column => column.count.weighted.total > 0)
    .map(column => bar(column.x, max(100.0 * column.count.weighted.to_float() / top, 1.0)))
    .join("")
}

fn stubs(columns: [Column]) -> Text {
  columns
    .filter(column => column.count.weighted.total == 0)
    .map(column => bar(column.x, 4.0))
    .join("")
}

fn bar(x: Size, height: F64) -> Text { "M{x}.1 100v-{height.to_fixed(1)}h.8V100Z" }

// The line breaks at a day that's left out, and runs level through a dry one.
fn running(columns: [Column], top: F64, depth_of: fn(Count) -> F64) -> Text {
  var path = "", so_far = 0.0, pen: Int? = none
  for column in columns {
    if pen != column.x { path.add("M{column.x} {level(so_far, top)}") }
    so_far += depth_of(column.count)
    path.add("L{column.x + 1} {level(so_far, top)}")
    pen = column.x + 1
  }

  path
}

fn level(depth: F64, top: F64) -> Text { (100.0 - min(100.0 * depth / top, 100.0)).to_fixed(1) }
