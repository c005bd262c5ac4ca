// How the last seven days and the season stand.
import ./calendar
import ./desk
import ./logbook
import ./season_charts { SeasonCharts }
import ./season_list { SeasonList }
import ./season_start { SeasonStartDialog }
import ./shown_day
import ./sum { Sum }
import ./totals { Total }
import ./words

pub view Standing() {
  var is_choosing = false

  <section class="panel standing" aria-labelledby="standing-title">
    <header>
      <h2 id="standing-title">"Week and season"</h2>
      <button class="small" on.click={@is_choosing = true}>"Season's start"</button>
      <p>
        "Up to {calendar.in_words(shown_day.date)}. A day with no report, or with an example's readings, is left out with its normal."
      </p>
    </header>
    <div class="totals">
      <div id="week"><Figures title={words.week_title} total={desk.totals.week}/></div>
      <div id="season">
        <Figures title={words.season_title(desk.totals.season)} total={desk.totals.season}/>
      </div>
    </div>
    if @is_choosing { <SeasonStartDialog on.close={@is_choosing = false}/> }
  </section>
}

pub view SeasonDays() {
  <section class="panel season-days" aria-labelledby="season-days-title">
    <header>
      <h2 id="season-days-title">"The season, day by day"</h2>
      <p>"Press a day in the list to show it."</p>
    </header>
    <div class="days">
      <div class="charts"><SeasonCharts season={desk.totals.season}/></div>
      <SeasonList key={shown_day.date}/>
    </div>
  </section>
}

view Figures(title: Str, total: Total) {
  <h3>{title}</h3>
  if total.sum is some(Sum { fallen, scale }) {
    category = scale.judge(fallen)

    <p class="sum">
      <b>"{fallen.rounded()}" <small>" mm"</small></b>
      " "
      <span data-category={category}>{category.label}</span>
    </p>
    <p>
      "{words.against(scale, fallen)}, "
      <span class="over">"over {words.days_counted(total)}"</span>
    </p>
    if words.close_call(scale, fallen, noun: "total") is some(warning) {
      <p class="close-call">{warning}</p>
    }
  } else {
    <p class="muted">"No day counts, so there's no total: {words.days_counted(total)}."</p>
  }
}
