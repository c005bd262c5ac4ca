// A rainfall calculator that weights each gauge by the land that's nearest to it.
import icons { Icon }
import widgets/dialog
import widgets/toasts
import widgets/tooltips
import ./comparison { Comparison }
import ./day_bar { DayBar }
import ./desk
import ./district
import ./inspector { Inspector }
import ./logbook
import ./map { DistrictMap }
import ./older_sheet
import ./readings { Readings }
import ./season_gauges { SeasonGauges }
import ./shown_day { WhichDay }
import ./silent { SilentGauges }
import ./standing { SeasonDays, Standing }
import ./store
import ./toolbar { Toolbar }
import ./undo_keys
import ./verdict { Verdict }

// An example never takes the place of her own work unless she has agreed.
claim before desk.show_example(_) {
  dialog.confirm returned true or desk.has_own_readings() returned false
}

claim before desk.start_over() { dialog.confirm returned true }

// Nor does a file.
claim before desk.replace_record(_) { dialog.confirm returned true }

// Every change checks first that the date hasn't changed without her answer. The only other save
// gives an older sheet its date, as the page opens.
claim before store.save(_) {
  shown_day.may_change() returned true or older_sheet.awaiting_date() returned some(_)
}

claim never uses Storage.set except [store.save]

// The example would otherwise pass for her own record. The warning stays until it's dismissed.
task warn_if_unreadable {
  run while (store.is_unreadable or older_sheet.is_unreadable) and not store.has_record

  toasts.show(
    "What you saved here couldn't be read. These gauges, readings and thresholds are only an example.",
    kind: :error,
    duration: 0s,
  )
}

view Page() {
  <div class="page" on.keydown={undo_keys.press(event)}>
    <header class="masthead">
      <hgroup>
        <h1><Icon name={icons.cloud_rain}/>"Rain Over the Whole District"</h1>
        <p>
          "{district.name}, an invented district. Each gauge speaks for the land nearest to it."
        </p>
      </hgroup>
      <Toolbar/>
    </header>
    <DayBar/>
    <main>
      <Readings/>
      <div class="ground"><DistrictMap/><Inspector/></div>
      <Verdict/>
      <Standing/>
      <SilentGauges/>
      <div class="season"><SeasonGauges/><SeasonDays/></div>
      <Comparison/>
    </main>
    <footer class="method">
      "This is Thiessen's method. The district is cut into plots 50 m square, and each goes to the nearest gauge that reported. "
      "Shares are rounded so that they total 100%, but the average uses the areas themselves. Your entries stay in this browser, and in the files that you save."
    </footer>
    <dialog.ConfirmDialog/>
    <WhichDay/>
    <toasts.ToastList class.raised={store.last_save_failed}/>
    <tooltips.Tooltips/>
  </div>
}
