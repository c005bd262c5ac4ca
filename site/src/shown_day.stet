// The day that's shown, and the question of which day she wants, which is asked when the device's
// date changes under an open page.
import time
import widgets/dialog
import widgets/toasts
import ./calendar { Date }
import ./steps

pub var opened_on = today()
pub var date = @opened_on

// Today, when the page last looked at the clock.
var device_date = @opened_on

// Whether the date has changed, and she has yet to say which day she wants.
var is_asking = false

// A browser always knows its offset from UTC, even if it can't name its time zone.
pub fn today() -> Date {
  calendar.nearest(time.date(Clock.now() + 1m * Window.utc_offset_minutes()))
}

pub fn go_to(date: Date) {
  notice_date()
  @date = date
  if date == @device_date { @is_asking = false }
  steps.end_burst()
}

pub fn go_to_today() { go_to(today()) }

// A change may come sooner after midnight than the question does, so this looks at the clock too.
pub fn may_change() -> Bool {
  notice_date()
  if @is_asking {
    toasts.show("The date has changed, so that change wasn't made.", kind: :warning, duration: 15s)
  }

  not @is_asking
}

fn notice_date() {
  now = today()
  if now == @device_date { return }
  @device_date = now
  @is_asking = @date != now
}

// A device that has slept may not say so, and its timers stop, so this doesn't wait for midnight.
task watch_clock {
  loop {
    await sleep(30s)
    notice_date()
  }
}

task watch_waking {
  loop {
    await Window.wait_for(["visibilitychange", "pageshow", "focus"])
    notice_date()
  }
}

fn stay() { @is_asking = false }

// Neither button has the focus, or the Enter after a reading would answer for her.
pub view WhichDay() {
  if not @is_asking { return }

  (shown, now) = (calendar.in_words(@date), calendar.in_words(@device_date))

  <dialog.AlertDialog aria-labelledby="which-day" on.close={stay()}>
    <h2 id="which-day" tabindex="-1" autofocus>"The date has changed"</h2>
    <p>"It's now {now}, and the page shows {shown}. Which day do you want?"</p>
    <footer>
      <button on.click={stay()}>"Stay on {shown}"</button>
      <button class="primary" on.click={go_to_today()}>"Go to today, {now}"</button>
    </footer>
  </dialog.AlertDialog>
}
