// The buttons that act on a whole day, or on the record.
import icons { Icon }
import widgets/dialog
import widgets/menus
import widgets/toasts
import ./bulletin
import ./desk
import ./examples
import ./logbook
import ./shown_day
import ./steps

pub view Toolbar() {
  <div class="toolbar">
    <menus.Menu>
      view label() { <Icon name={icons.cloud_sun_rain}/>"Example days" }
      for example in examples.Example.all {
        <menus.MenuItem on.click={show_example(example)}>{example.label}</menus.MenuItem>
      }
      <hr/>
      <menus.MenuItem on.click={start_over()}>"Start over…"</menus.MenuItem>
    </menus.Menu>
    <button on.click={copy_bulletin()}><Icon name={icons.clipboard_copy}/>"Copy bulletin"</button>
    <button
      class="ghost icon"
      aria-label="Undo"
      data-tip="Undo"
      disabled={not steps.can_undo}
      on.click={logbook.undo()}
    >
      <Icon name={icons.undo_2}/>
    </button>
    <button
      class="ghost icon"
      aria-label="Redo"
      data-tip="Redo"
      disabled={not steps.can_redo}
      on.click={logbook.redo()}
    >
      <Icon name={icons.redo_2}/>
    </button>
  </div>
}

action show_example(example: examples.Example) {
  skip if running

  if desk.has_own_readings() {
    detail = "The example's readings will take the place of the ones that you've entered."
    is_agreed = await dialog.confirm(
      "Replace your readings?",
      detail: detail,
      accept: "Replace them",
      is_destructive: true,
    )
    if not is_agreed { return }
  }

  desk.show_example(example)
}

action start_over() {
  skip if running

  days = desk.kept_count().with_noun("kept day", "kept days")
  detail = "This erases your {days} and resets the thresholds and the season's start. Today will have the first example."
  if await dialog.confirm(
    "Start over?",
    detail: detail,
    accept: "Start over",
    is_destructive: true,
  ) {
    desk.start_over()
  }
}

action copy_bulletin() {
  skip if running

  if await Clipboard.write(bulletin.write(desk.sheet, shown_day.date, desk.totals)) {
    toasts.show("The bulletin is copied, ready to paste into a message.", kind: :success)
  } else {
    toasts.show("This browser wouldn't copy the bulletin.", kind: :error)
  }
}
