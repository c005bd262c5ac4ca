// The buttons that save the record to a file, and open one.
import browser
import icons { Icon }
import uploads
import widgets/dialog
import widgets/toasts
import ./desk
import ./district
import ./logbook
import ./record { Record }
import ./record_file
import ./shown_day
import ./store

pub view Filing() {
  <div class="filing row">
    if store.has_unsaved_changes {
      <span class="problem">"This browser can't save. Keep your work in a file."</span>
    }
    <button class="small" on.click={save()}><Icon name={icons.download}/>"Save to a file"</button>
    <uploads.FileButton
      class="small"
      accept=".json,application/json"
      multiple={false}
      on.files={for file in value { open(file) }}
    >
      <Icon name={icons.folder_open}/>"Open a file"
    </uploads.FileButton>
  </div>
}

fn save() {
  name = "{district.name} rain {shown_day.today()}.json"
  Files.download(File([record_file.write(store.latest())], name))
}

fn record_in(file: File) -> Record? { record_file.read(try await Files.read_text(file)) }

action open(file: File) {
  queue if running

  opened = await record_in(file) else {
    toasts.show(
      "“{Files.name(file)}” is damaged, or isn't a record that this page saved. Nothing was changed.",
      kind: :error,
      duration: 15s,
    )
    return
  }

  going = desk.kept_count().with_noun("kept day", "kept days")
  coming = opened.days.size.with_noun("day", "days")
  detail = "Your {going} will go, and the file's {coming} will come in, with its thresholds and its season's start."
  if await dialog.confirm(
    "Replace your record?",
    detail: detail,
    accept: "Replace it",
    is_destructive: true,
  ) {
    if desk.replace_record(opened) { toasts.show("Opened {coming}.", kind: :success) }
  }
}
