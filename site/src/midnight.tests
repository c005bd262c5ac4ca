// The device's date changes under an open page.
import test_tabs { BrowserTab, css, open_blank_tab, open_tab, wait }
import ./controls { Control, begin, finish }
import ./helpers { enter_everywhere, fill, saved_record, week }

with test_tabs

const stay = "Stay on 1 March 2027"
const go = "Go to today, 2 March 2027"

fn is_asked(tab: BrowserTab) -> Bool { tab.count(css("dialog"), showing: "date has changed") == 1 }

// The clock starts at 09:00. Opening the page a little later means that it's her own step which
// first meets the new date, and not one of the page's looks at the clock.
fn open_at_nine() -> BrowserTab {
  tab = open_blank_tab()
  wait(20s)
  tab.visit("/")
  tab
}

fn wait_past_midnight() { wait(15h - 19s) }

test "after a night, the page asks which day she wants, and yesterday keeps its readings" {
  tab = open_tab("/")
  enter_everywhere(tab, "30")
  tab.hide()
  wait(24h)
  tab.show()
  expect is_asked(tab) and tab.texts(css("dialog button")) == [stay, go]
  tab.click(go)
  expect tab.value("Date") == "2027-03-02" and tab.is_visible("0 of 12 reporting")
  fill(tab, List<Text>.filled(12, "2"))
  expect week(tab) == "32.0 mm Normal | −11.1% from a normal of 36.0 mm, over 2 of 7 days"
}

test "a night with the storage full loses neither day, and Undo saves once there's room" {
  tab = open_at_nine()
  tab.set_storage_full(true)
  fill(tab, List<Text>.filled(12, "30"))
  tab.hide()
  wait(24h)
  tab.show()
  tab.click(go)
  fill(tab, List<Text>.filled(12, "2"))
  expect week(tab) == "32.0 mm Normal | −11.1% from a normal of 36.0 mm, over 2 of 7 days"
  expect helpers.filed_record(tab).days.map(day => "{day.date}") == ["2027-03-01", "2027-03-02"]
  expect tab.downloads()[0].name == "Meghavali rain 2027-03-02.json" and helpers.says_unsaved(tab)

  tab.set_storage_full(false)
  tab.click("Undo")
  expect not helpers.says_unsaved(tab)
  [only] = saved_record(tab).days else panic("one day should be left")
  expect only.date == helpers.today and only.gauges.all(gauge => gauge.entry == "30")
}

test "a paste just after midnight changes nothing, and once she stays she isn't asked for a day" {
  tab = open_at_nine()
  enter_everywhere(tab, "30")
  before = saved_record(tab)
  wait_past_midnight()
  fill(tab, List<Text>.filled(12, "2"))
  expect saved_record(tab) == before and is_asked(tab)

  if each(false, true) { tab.press("escape") } else { tab.click(stay) }
  tab.type("Rain at Mandi", "31")
  expect saved_record(tab).days.map(day => ("{day.date}", day.gauges[2].entry))
    == [("2027-03-01", "31")]
  wait(24h - 1m)
  tab.hide()
  tab.show()
  expect not is_asked(tab)
  wait(2m)
  expect tab.texts(css("dialog button")) == [stay, "Go to today, 3 March 2027"]
}

test "a page that already shows the new date doesn't ask, even if she then goes back a day" {
  tab = open_at_nine()
  tab.click("Next day")
  wait_past_midnight()
  if each(false, true) { tab.click("Previous day") }
  wait(2m)
  tab.type("Rain at Mandi", "31")
  expect not is_asked(tab) and tab.value("Rain at Mandi") == "31"
}

fn shown(tab: BrowserTab) -> (Text, Text, Bool, List<Text>) {
  (
    tab.value("Date"),
    tab.value("Rain at Mandi"),
    tab.is_checked("Mandi is on"),
    helpers.shares(tab),
  )
}

test "whichever control she uses first after midnight, nothing changes until she has answered" {
  set_time_limit(120s)
  control = each(Control.all)
  tab = open_at_nine()
  controls.prepare(tab)
  before = (saved_record(tab), shown(tab))
  begin(tab, control)
  wait_past_midnight()
  finish(tab, control)
  expect saved_record(tab) == before.0 and is_asked(tab)

  // She's told that it wasn't done, and never that it was.
  expect tab.texts(css(".toasts [data-kind]")).size == 1
  expect tab.has_text(css(".toasts"), "that change wasn't made")
  tab.click(stay)
  expect (saved_record(tab), shown(tab)) == before

  // The same step now works. A dialog that she had filled in is still there.
  if control is not (:normal | :threshold | :season_start) { begin(tab, control) }
  finish(tab, control)
  expect saved_record(tab) != before.0 and not is_asked(tab)
}

test "a page that's in sight asks within a minute, and names the latest date" {
  tab = open_at_nine()
  wait_past_midnight()
  wait(59s)
  expect is_asked(tab) and tab.has_text(css("dialog"), "2 March 2027, and the page shows 1 March")
  wait(24h)
  tab.click("Go to today, 3 March 2027")
  expect tab.value("Date") == "2027-03-03" and not is_asked(tab)
}

test "a page that wakes asks at once" {
  tab = open_at_nine()
  tab.hide()
  wait_past_midnight()
  tab.show()
  expect is_asked(tab)
}

test "going to today just after midnight is an answer, and going anywhere else isn't" {
  button = each("Today", "Next day", "Previous day")
  tab = open_at_nine()
  wait_past_midnight()
  tab.click(button)
  expect is_asked(tab) == (button == "Previous day")
}

test "readings that she goes on typing don't answer the question" {
  tab = open_at_nine()
  tab.type("Rain at Mandi", "30")
  before = saved_record(tab)
  wait_past_midnight()
  for key in ["2", "enter", "3", "space", "enter", "ctrl+z"] { tab.press(key) }
  expect is_asked(tab) and saved_record(tab) == before
  tab.click(go)
  expect tab.value("Rain at Mandi") == "" and tab.is_focused("Rain at Mandi")
}

test "a drag that the question interrupts leaves nothing held" {
  tab = open_at_nine()
  before = shown(tab)
  begin(tab, :drag)
  wait_past_midnight()
  wait(1m)
  tab.pointer_up()
  tab.click(stay)
  expect shown(tab) == before
  begin(tab, :drag)
  tab.pointer_up()
  expect shown(tab) != before and tab.is_enabled("Undo")
}

test "Escape answers the question, over a dialog that she had left open" {
  tab = open_at_nine()
  begin(tab, :normal)
  wait_past_midnight()
  wait(1m)
  tab.press("escape")
  expect not is_asked(tab) and tab.value("Date") == "2027-03-01"
  tab.click("Save")
  expect tab.is_visible("against a normal of 4.0 mm")
}
