// The buttons that act on the whole sheet.
import icons { Icon }
import ./logbook

pub view Toolbar() {
  <div class="toolbar">
    <button
      class="ghost icon"
      aria-label="Undo"
      data-tip="Undo"
      disabled={not logbook.can_undo}
      on.click={logbook.undo()}
    >
      <Icon name={icons.undo_2}/>
    </button>
    <button
      class="ghost icon"
      aria-label="Redo"
      data-tip="Redo"
      disabled={not logbook.can_redo}
      on.click={logbook.redo()}
    >
      <Icon name={icons.redo_2}/>
    </button>
  </div>
}
