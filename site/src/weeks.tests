// Takes steps on a few days in any order, and holds the page against a plain diary. The diary
// follows the owner's words, and shares no rule with the program.
import random
import test_tabs { BrowserTab, css, open_tab }
import ./helpers { choose, driest, fill, gauge_rows, go_to_june, season, week }

with test_tabs

// A step writes the same entry at every gauge, so a day's average is that figure whatever its
// patches are.
type Written = blank | flagged | rain(Int) | example

data Page { written: Written = :blank, normal: Int = 18, is_mandi_on: Bool = true }

// The pages are by the day of June 2026.
data Diary { pages: Map<Int, Page> }

// Today's example is the only kept day at first, long after June.
const today = 274

fn Diary.page(self, day: Int) -> Page {
  if @pages.get(day) is some(page) { return page }
  days = @pages.keys()
  like = days.filter(other => other < day).max() else days.min() else never
  Page { ..@pages[like], written: :blank }
}

fn Diary.keep(edit self, day: Int, page: Page) {
  holds_nothing = @pages.all((_, only) => only == Page {} or only == Page { written: :example })
  if @pages.size == 1 and holds_nothing { @pages.clear() }
  @pages[day] = page
}

data Added { fallen: Int = 0, normal: Int = 0, counted: Int = 0 }

fn Diary.total(self, from: Int, to: Int) -> Added {
  var added = Added {}
  for day, page in @pages {
    if from <= day <= to and page.written is :rain(depth) {
      added.fallen += depth
      added.normal += page.normal
      added.counted += 1
    }
  }

  added
}

type Step = clear | flag | example | set_normal | switch_mandi | rain

// Rain is drawn twice as often as the rest.
const steps: List<Step> = [:clear, :flag, :example, :set_normal, :switch_mandi, :rain, :rain]

// Takes a step on the day that's shown, and returns what that day's page should then be.
fn take_step(tab: BrowserTab, take page: Page, edit rng: random.Rng) -> Page {
  match steps[rng.below(steps.size)] {
    :clear => {
      if tab.is_enabled("Clear this day") { tab.click("Clear this day") }
      page.written = :blank
    }
    :flag => {
      fill(tab, List<Text>.filled(12, "nil"))
      page.written = :flagged
    }
    :example => {
      choose(tab, "A close call")
      if page.written is :flagged | :rain(_) { tab.click("Replace them") }
      page.written = :example
    }
    :set_normal => {
      page.normal = 9 * (1 + rng.below(3))
      helpers.set_figure(tab, "Normal for the day", "{page.normal}")
    }
    :switch_mandi => {
      tab.click("Mandi is on")
      page.is_mandi_on = not page.is_mandi_on
    }
    :rain => {
      depth = 15 * rng.below(3)
      fill(tab, List<Text>.filled(12, "{depth}"))
      page.written = :rain(depth)
    }
  }

  page
}

fn expect_shown(tab: BrowserTab, diary: Diary, day: Int) {
  page = diary.page(day)
  expect tab.value("Date") == "2026-06-{day.zero_pad(2)}"
  expect tab.is_checked("Mandi is on") == page.is_mandi_on
  expect tab.value("Rain at Salt Road") == match page.written {
    :blank => ""
    :flagged => "nil"
    :rain(depth) => "{depth}"
    :example => "9.2"
  }

  for (shown, from) in [(week(tab), day - 6), (season(tab), 1)] {
    Added { fallen, normal, counted } = diary.total(from, day)
    expect shown.contains("{counted} of {day - from + 1} day")
    expect shown.starts_with(if counted == 0 { "No day counts" } else { "{fallen}.0 mm" })
    expect counted == 0 or shown.contains("a normal of {normal}.0 mm")
  }
}

// Only Mandi misses days that the others have, so it's the one gauge that can stand apart.
fn expect_gauges(tab: BrowserTab, diary: Diary, day: Int) {
  rows = gauge_rows(tab)
  others = diary.total(1, day)
  if others.counted == 0 {
    expect rows == [] and driest(tab) is none
    return
  }

  var while_on = copy diary
  while_on.pages.retain((_, page) => page.is_mandi_on)
  mandi = while_on.total(1, day)
  lead = mandi.fallen * others.normal - others.fallen * mandi.normal
  place = if mandi.counted == 0 or lead > 0 { 11 } else if lead < 0 { 0 } else { 2 }
  expect rows.size == 12 and rows[place].starts_with("Mandi ")
  for i, row in rows {
    Added { fallen, normal, counted } = if i == place { mandi } else { others }
    figures = if counted == 0 { "No reading" } else { "{fallen}.0 {normal}.0" }
    expect row.contains(" {counted} of {day.with_noun("day", "days")} {figures}")
  }

  [name, depth, normal, departure, verdict] =
    tab.texts(css(".season-gauges tbody tr:first-child td")) else panic("a row has five cells")
  (gauge, some(days)) = name.cut(' ') else panic("a row gives its days")
  expect driest(tab)
    == "Driest this season: {gauge}, {verdict}, {depth} mm, {departure} from a normal of {normal} mm, over {days}"
}

test "after any steps, each day is as she left it, and the totals are those of the diary" {
  set_time_limit(120s)
  tab = open_tab("/")
  var rng = random.new(each(0..5)), diary = Diary { pages: Map() }
  diary.pages[today] = Page { written: :example }
  for _ in 0..20 {
    (day, elsewhere) = ([1, 2, 3, 7, 8, 9][rng.below(6)], 1 + rng.below(10))
    before = copy diary
    go_to_june(tab, day)
    page = take_step(tab, before.page(day), edit rng)
    if page != before.page(day) { diary.keep(day, page) }
    expect_shown(tab, diary, day)

    if rng.below(8) == 0 {
      tab.reload()
    } else if diary != before and rng.below(3) == 0 {
      go_to_june(tab, elsewhere)
      tab.click("Undo")
      expect_shown(tab, before, day)
      if rng.below(2) == 0 { tab.click("Redo") } else { diary = before }
    }

    go_to_june(tab, elsewhere)
    expect_shown(tab, diary, elsewhere)
    expect_gauges(tab, diary, elsewhere)
  }

  expect helpers.saved_record(tab).days.size == diary.pages.size
}
