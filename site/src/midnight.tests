import test_tabs { BrowserTab, css, open_tab, role, wait }
import ./helpers { enter_everywhere, fill, saved_record, week }

with test_tabs

const stay = "Stay on 1 March 2027"
const go = "Go to today, 2 March 2027"

fn is_asked(tab: BrowserTab) -> Bool { tab.count(css("dialog"), showing: "date has changed") == 1 }

// The clock starts at 09:00. Opening the page a little later means that it's her own step which
// first meets the new date, and not one of the page's looks at the clock.
fn open_at_nine() -> BrowserTab {
  wait(20s)
  open_tab("/")
}

fn wait_past_midnight() { wait(15h - 19s) }

test "after a night, the page asks which day she wants, and yesterday keeps its readings" {
  tab = open_tab("/")
  enter_everywhere(tab, "30")
  tab.hide()
  wait(24h)
  tab.show()
  expect is_asked(tab) and tab.texts(css("dialog button")) == [stay, go]
  tab.click(go)
  expect tab.value("Date") == "2027-03-02" and tab.is_visible("0 of 12 reporting")
  fill(tab, List<Text>.filled(12, "2"))
  expect week(tab) == "32.0 mm Normal | −11.1% from a normal of 36.0 mm, over 2 of 7 days"
}

test "a paste just after midnight changes nothing, and once she stays she isn't asked for a day" {
  tab = open_at_nine()
  enter_everywhere(tab, "30")
  before = saved_record(tab)
  wait_past_midnight()
  fill(tab, List<Text>.filled(12, "2"))
  expect saved_record(tab) == before and is_asked(tab)

  if each(false, true) { tab.press("escape") } else { tab.click(stay) }
  tab.type("Rain at Mandi", "31")
  expect saved_record(tab).days.map(day => ("{day.date}", day.gauges[2].entry))
    == [("2027-03-01", "31")]
  wait(24h - 1m)
  tab.hide()
  tab.show()
  expect not is_asked(tab)
  wait(2m)
  expect tab.texts(css("dialog button")) == [stay, "Go to today, 3 March 2027"]
}

test "a page that already shows the new date doesn't ask, even if she then goes back a day" {
  tab = open_at_nine()
  tab.click("Next day")
  wait_past_midnight()
  if each(false, true) { tab.click("Previous day") }
  wait(2m)
  tab.type("Rain at Mandi", "31")
  expect not is_asked(tab) and tab.value("Rain at Mandi") == "31"
}
