// The line of controls that chooses which day is shown, and saves and opens the record.
import icons { Icon }
import locale
import time
import widgets/toasts
import ./calendar { Date }
import ./filing { Filing }
import ./logbook
import ./shown_day

pub view DayBar() {
  <div class="day-bar">
    <nav id="day" aria-label="Day" tabindex="-1">
      <Step label="Previous day" days={-1}><Icon name={icons.chevron_left}/></Step>
      <DateField/>
      <Step label="Next day" days={1}><Icon name={icons.chevron_right}/></Step>
      <button class="small" on.click={shown_day.go_to_today()}>"Today"</button>
      <span class="muted wide-only">{locale.date(shown_day.date, style: :weekday)}</span>
    </nav>
    <Filing/>
  </div>
}

view Step(label: Str, days: Int, children: view()) {
  live target = calendar.step(shown_day.date, days)

  <button
    class="small icon"
    aria-label={label}
    data-tip={label}
    disabled={@target is none}
    on.click={if @target is some(date) { shown_day.go_to(date) }}
  >
    children()
  </button>
}

// The page follows the field as it's typed. On the way to a date that's refused, that passes
// through others, so she's then taken back to where she began. That can't wait until she leaves the
// field, or the page would shift under her click.
view DateField() {
  var typed: time.Date? = shown_day.date
  var began_on = shown_day.date

  live chosen = if @typed is some(date) { Date.of(date) } else { none }
  live wanted = @chosen else @began_on

  task follow {
    restart on shown_day.date

    if shown_day.date == @wanted { return }
    @began_on = shown_day.date
    @typed = shown_day.date
  }

  fn leave() {
    if @chosen is not none { return }
    toasts.show("Choose a date from 2000 to 2099.", kind: :warning)
    @typed = @began_on
  }

  <input
    type="date"
    aria-label="Date"
    min="{calendar.first}"
    max="{calendar.last}"
    value={edit @typed}
    on.focus={@began_on = shown_day.date}
    on.input={shown_day.go_to(@wanted)}
    on.blur={leave()}
  />
}
