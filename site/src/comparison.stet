// Two charts of the same readings, which show why the two averages differ.
import ./desk
import ./rain { ExactDepth, Percent, Rain }
import ./shade { shade_of }
import ./survey { Survey }
import ./words

data Bar { key id: Int, name: Text, reading: Text, depth: Rain, area: Int, share: Percent }

// The gauges that reported, from the wettest to the driest.
fn bars_of(surveyed: Survey) -> List<Bar> {
  var bars = List<Bar>()
  for i, gauge in desk.gauges {
    depth = gauge.rain() else continue
    bars.push(Bar {
      id: gauge.id,
      name: gauge.name,
      reading: words.reading(gauge.entry, depth),
      depth,
      area: surveyed.patches.areas[i],
      share: surveyed.shares[i],
    })
  }

  bars.sorted_by(bar => -bar.depth.units)
}

pub view Comparison() {
  surveyed = desk.survey else return
  bars = bars_of(surveyed)

  <section class="panel comparison" aria-labelledby="comparison-title">
    <header>
      <h2 id="comparison-title">"The same readings, weighed two ways"</h2>
      <p>"If the bars were water, they would settle at the line."</p>
    </header>
    <div class="charts">
      <figure id="by-area">
        <figcaption>
          <b>"Weighted by area."</b> " Each bar is as wide as its gauge's patch."
        </figcaption>
        <Chart bars={bars} average={surveyed.weighted} is_by_area={true}/>
      </figure>
      <figure id="by-count">
        <figcaption>
          <b>"Simple average."</b> " Every gauge counts the same, however they crowd."
        </figcaption>
        <Chart bars={bars} average={surveyed.simple} is_by_area={false}/>
      </figure>
    </div>
  </section>
}

view Chart(bars: List<Bar>, average: ExactDepth, is_by_area: Bool) {
  // The top is never zero, even on a dry day.
  top = max(F64(bars.first()?.depth else 0), 1.0)

  <div
    class="chart"
    role="img"
    aria-label="Bars of each gauge's rain, level at {average.rounded()} mm"
  >
    for bar in bars {
      <div
        class="column"
        class.selected={desk.selected == bar.id}
        data-tip="{bar.name}: {bar.reading}, on {bar.share}% of the land"
        style.flex-grow={if is_by_area { bar.area } else { 1 }}
      >
        <i
          data-shade={shade_of(bar.depth)}
          style.height="{(100.0 * F64(bar.depth) / top).round_to(1)}%"
        ></i>
        <span>{bar.name}</span>
      </div>
    }
    <p class="level" style.bottom="{(100.0 * average.to_float() / top).round_to(1)}%">
      "{average.rounded()} mm"
    </p>
  </div>
}
