// Asks which day she wants, when the device's date changes under an open page.
import widgets/dialog
import ./calendar
import ./logbook

// A device that has slept may not say so, and its timers stop, so this doesn't wait for midnight.
task watch_clock {
  loop {
    await sleep(30s)
    logbook.notice_date()
  }
}

task watch_waking {
  loop {
    await Window.wait_for(["visibilitychange", "pageshow", "focus"])
    logbook.notice_date()
  }
}

// Neither button has the focus, or the Enter after a reading would answer for her.
pub view WhichDay() {
  if not logbook.is_asking { return }

  (shown, today) = (calendar.in_words(logbook.date), calendar.in_words(logbook.device_date))

  <dialog.AlertDialog aria-labelledby="which-day" on.close={logbook.stay()}>
    <h2 id="which-day" tabindex="-1" autofocus>"The date has changed"</h2>
    <p>"It's now {today}, and the page shows {shown}. Which day do you want?"</p>
    <footer>
      <button on.click={logbook.stay()}>"Stay on {shown}"</button>
      <button class="primary" on.click={logbook.show(logbook.today())}>
        "Go to today, {today}"
      </button>
    </footer>
  </dialog.AlertDialog>
}
