// The keys for Undo and Redo.
import widgets/shortcuts
import ./logbook

type Command = undo | redo

const commands: List<shortcuts.Command<Command>> = [
  shortcuts.Command { id: Command.undo, label: "Undo", keys: "mod+z" },
  shortcuts.Command { id: Command.redo, label: "Redo", keys: "mod+shift+z" },
]

var listener = shortcuts.Listener()

// A text field keeps these keys for its own text.
pub fn press(event: KeyEvent) {
  command = @listener.press(event, commands) else return
  match command {
    :undo => logbook.undo()
    :redo => logbook.redo()
  }
}

// A reading doesn't, since what's typed there is already on the sheet.
pub fn press_in_reading(event: KeyEvent) { press(KeyEvent { ..event, in_text_field: false }) }

// The browser keeps one history for all fields, and knows nothing of a paste or another day. From
// its menu or from another field, it would take a digit off whichever reading was typed last.
pub fn refuse_browser_undo(event: TextEvent) {
  if event.input_type is "historyUndo" | "historyRedo" { event.prevent_default() }
}
