import test_tabs { BrowserTab, css, open_tab }
import ./helpers { choose, go_to_june, open_june }
import ./examples

with test_tabs

fn listed(tab: BrowserTab) -> List<Text> { tab.texts(css(".season-list tbody tr")) }

test "the list has each day's figures, or why it's left out" {
  tab = open_june()
  go_to_june(tab, 3)
  choose(tab, "A storm over the town")
  go_to_june(tab, 5)
  expect listed(tab) == [
    "5 Jun Left out: no gauge reported",
    "4 Jun 0.0 No rain 12 of 12",
    "3 Jun Left out: example readings",
    "2 Jun 20.0 Normal 8 of 12",
    "1 Jun 11.9 Deficient 12 of 12",
  ]
}

test "a day whose rounded rain would mislead says so in the list" {
  tab = open_tab("/")
  tab.paste("Rain at Collectorate", examples.Example.close_call.entries.replace(",", "\n"))
  expect listed(tab)[0] == "1 Mar 21.6 Normal before rounding 12 of 12"
}

test "pressing a day shows it, from any page of the list, and brings the readings into view" {
  tab = open_june()
  go_to_june(tab, 20)
  tab.click("Next page")
  tab.click("Show 2 June 2026")
  expect tab.value("Date") == "2026-06-02" and helpers.weighted(tab)[0] == "20.0 mm"
  expect 0.0 <= tab.bounding_box("Date").y < 200.0
  go_to_june(tab, 20)
  expect listed(tab)[0].starts_with("20 Jun")
}

test "a season that began in 1999 lists those days, but can't show them" {
  tab = open_tab("/")
  tab.type("Date", "2000-01-02")
  expect tab.is_disabled("Show 31 December 1999") and tab.is_enabled("Show 1 January 2000")
  expect helpers.season(tab).ends_with("0 of 216 days.")
}

test "the season fits a phone, a tablet and a laptop" {
  tab = open_june()
  tab.type("Rain at Mandi", "2000")
  tab.type("Date", "2026-09-30")
  tab.paste("Rain at Collectorate", examples.Example.close_call.entries.replace(",", "\n"))
  for width in [360, 768, 1280] {
    tab.resize(width, 800)
    expect not tab.overflows_horizontally(css("html, .season-days, .standing"))
    (panel, table) =
      (tab.bounding_box(css(".season-days")), tab.bounding_box(css(".season-list table")))
    expect table.x + table.width <= panel.x + panel.width
  }
}
