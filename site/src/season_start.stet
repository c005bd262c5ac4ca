// The dialog where the monitor chooses the day on which each season begins.
import time
import widgets/dialog
import ./calendar { SeasonStart }
import ./desk
import ./logbook
import ./store

pub view SeasonStartDialog(on.close) {
  var day: Int = store.record.season_start.day
  var month: Int = store.record.season_start.month
  var is_refused = false

  fn save() {
    start = SeasonStart.of(@day, @month) else {
      @is_refused = true
      return
    }

    if desk.set_season_start(start) { on.close() }
  }

  <dialog.AlertDialog aria-label="The season's start" on.close={on.close()}>
    <form on.submit={save()} on.input={@is_refused = false}>
      <h2>"The season begins on"</h2>
      <div>
        <select aria-label="Day of the month" value={edit @day}>
          for number in 1..=31 { <option value="{number}">"{number}"</option> }
        </select>
        <select aria-label="Month" value={edit @month}>
          for i, name in time.month_names key i { <option value="{i + 1}">{name}</option> }
        </select>
      </div>
      if @is_refused {
        <p class="problem" role="alert">
          "A season has to begin on a day that every year has, and {@day} {time.month_names[@month - 1]} isn't one."
        </p>
      }
      <footer>
        <button type="button" on.click={on.close()}>"Cancel"</button>
        <button class="primary">"Save"</button>
      </footer>
    </form>
  </dialog.AlertDialog>
}
