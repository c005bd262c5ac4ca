// For each silent gauge, the readings that would change the district's category.
import ./desk
import ./outlook { Band, Outlook }
import ./rain { Rain }
import ./report { Silence }
import ./words

pub view SilentGauges() {
  <section class="panel silent-gauges" aria-labelledby="silent-title">
    <header>
      <h2 id="silent-title">"Could a silent gauge change it?"</h2>
      if desk.survey is none {
        <p>"No gauge has reported. Any one reading would set the category."</p>
      } else if desk.silences.is_empty() {
        <p>
          "Every gauge has reported. Switch one off, and its neighbors will share out its land."
        </p>
      } else if words.proviso(desk.silences.size) is some(proviso) {
        <p>{proviso}</p>
      }
    </header>
    if desk.survey is not none {
      for silence in desk.silences key silence.gauge.id { <SilentGauge silence={silence}/> }
    }
  </section>
}

view SilentGauge(silence: Silence) {
  is_open = desk.featured?.gauge.id == silence.gauge.id

  <article class="silence">
    <button
      class="plain"
      aria-label="What if {silence.gauge.name} reported"
      aria-expanded={is_open}
      on.click={desk.select(silence.gauge.id)}
    >
      <b>{silence.gauge.name}</b>
      <small>"would speak for {silence.outlook.reporting.shares[silence.index]}%"</small>
    </button>
    <p class="tipping">{words.tipping(silence.tipping)}</p>
    if is_open {
      <ul>
        for band in silence.outlook.bands key band.category {
          <li data-category={band.category}>
            <span>
              {band.category.label} if band.category == desk.category { <small>" as now"</small> }
            </span>
            <span>{words.range(band)}</span>
          </li>
        }
      </ul>
      <Trial name={silence.gauge.name} outlook={silence.outlook}/>
    }
  </article>
}

// A slider for trying out a reading, which isn't entered on the sheet.
view Trial(name: Str, outlook: Outlook) {
  var chosen: Rain? = none

  live top = slider_top(outlook.bands)
  live tried = min(@chosen else first_rise(outlook.bands), @top)
  live average = outlook.line.at(@tried)

  <div class="trial">
    <div class="bands">
      for band in outlook.bands key band.category {
        <i
          data-category={band.category}
          style.flex-grow={min(band.to, @top).units - band.from.units + 1}
        ></i>
      }
    </div>
    <input
      type="range"
      aria-label="Try a reading at {name}"
      min="0"
      max="{@top}"
      step="0.1"
      value={@tried}
      on.input={@chosen = value}
    />
  </div>
  <p class="outcome">
    "{@tried} mm would make the average {@average.rounded()} mm: "
    <b>{words.verdict(desk.sheet.scale, @average)}</b>
  </p>
}

// The slider starts on the first reading that would raise the category.
fn first_rise(bands: [Band]) -> Rain {
  current = desk.category else return 0
  bands.first_where(band => Int(band.category) > Int(current))?.from else 0
}

// It runs a little way into the last band.
fn slider_top(bands: [Band]) -> Rain {
  last = bands.last()?.from else 0
  Rain.units((last.units * 5 / 4).clamp(200, rain.most * 10))
}
