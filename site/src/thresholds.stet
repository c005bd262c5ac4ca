// The dialog where the monitor sets the day's normal and her own thresholds.
import widgets/dialog
import ./category { Category, Scale }
import ./desk
import ./logbook
import ./scale_draft { Draft }
import ./sheet as sheets { Sheet }
import ./words

pub view ThresholdsDialog(on.close) {
  var basis = Draft.of(desk.sheet.scale)
  var draft = Draft.of(desk.sheet.scale)
  var problem: Text? = none

  live scale = try_scale(@draft)

  // Another tab may change the scale while this is open, and saving mustn't change it back.
  fn follow(sheet: Sheet) {
    latest = Draft.of(sheet.scale)
    @draft = @draft.carried_over(@basis, latest)
    @basis = latest
  }

  task keep_up {
    restart on desk.sheet.scale

    follow(desk.sheet)
  }

  fn save() {
    follow(logbook.latest_sheet())
    chosen = @draft.to_scale() catch mistake {
      @problem = mistake.message
      return
    }

    if desk.set_scale(chosen) { on.close() }
  }

  fn use_usual() {
    @draft = Draft { ..Draft.of(category.usual_scale(1)), normal: @draft.normal }
    @problem = none
  }

  <dialog.AlertDialog aria-label="Normal and thresholds" on.close={on.close()}>
    <form on.submit={save()} on.input={@problem = none}>
      <h2>"Normal and thresholds"</h2>
      <label>
        <span>"Normal for the day"</span>
        <input aria-label="Normal for the day" inputmode="decimal" value={edit @draft.normal}/>
        <span>"mm"</span>
      </label>
      <Threshold category={:large_excess} scale={@scale} percent={edit @draft.large_excess}/>
      <Threshold category={:excess} scale={@scale} percent={edit @draft.excess}/>
      <Threshold category={:deficient} scale={@scale} percent={edit @draft.deficient}/>
      <Threshold category={:large_deficient} scale={@scale} percent={edit @draft.large_deficient}/>
      <p class="muted">
        "The normal is this day's, and the thresholds are every day's. "
        "Between Deficient and Excess, the day is Normal. An average of exactly zero is No rain."
      </p>
      if @problem is some(message) { <p class="problem" role="alert">{message}</p> }
      <footer>
        <button type="button" class="ghost" on.click={use_usual()}>"Use 20% and 60%"</button>
        <button type="button" on.click={on.close()}>"Cancel"</button>
        <button class="primary">"Save"</button>
      </footer>
    </form>
  </dialog.AlertDialog>
}

fn try_scale(draft: Draft) -> Scale? {
  draft.to_scale() catch _ { return none }
}

view Threshold(category: Category, scale: Scale?, edit percent: Text) {
  is_wet = category is :excess | :large_excess

  <label data-category={category}>
    <span>{category.label}</span>
    <input aria-label="{category.label} threshold" inputmode="decimal" value={edit @percent}/>
    <span>
      if is_wet { "% above" } else { "% below" }
      if scale is some(valid) { <small>{words.limit(valid, category)}</small> }
    </span>
  </label>
}
