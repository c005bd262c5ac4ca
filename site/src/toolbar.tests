import test_tabs { css, open_tab, role }
import ./helpers { category, choose, copy_bulletin, simple, weighted }

with test_tabs

test "each example shows what its name says" {
  tab = open_tab("/")
  choose(tab, "Wet hills, a dry town")
  expect category(tab) == "Large excess" and simple(tab)[2] == "would say Normal"
  choose(tab, "The lines are down")
  expect tab.count(css(".silence")) == 4
  choose(tab, "A close call")
  expect tab.count(css(".close-call")) == 1
  choose(tab, "A break in the monsoon")
  expect category(tab) == "Large deficient"
}

test "an example keeps her own gauges and normal, and starting over asks before it doesn't" {
  tab = open_tab("/")
  tab.click("Add a gauge")
  tab.click("Normal & thresholds")
  tab.type("Normal for the day", "9")
  tab.click("Save")
  choose(tab, "A close call")
  choose(tab, "Start over…")
  tab.click("Cancel")
  expect tab.is_visible("13 of 13 reporting") and tab.is_visible("against a normal of 9.0 mm")
  choose(tab, "Start over…")
  tab.click(role(:button, "Start over"))
  expect tab.is_visible("11 of 12 reporting") and weighted(tab) == ["18.5 mm", "+2.6% from normal"]
}

test "an example asks before it replaces readings of her own" {
  tab = open_tab("/")
  tab.type("Rain at Mandi", "77")
  choose(tab, "A close call")
  expect tab.value(css("#reading-3")) == "77"
  tab.click("Cancel")
  tab.reload()
  expect tab.value("Rain at Mandi") == "77"
  choose(tab, "A close call")
  tab.click("Replace them")
  expect tab.value("Rain at Mandi") == "41.0"
}

test "the bulletin has the day's figures, and names the silent gauge" {
  tab = open_tab("/")
  expect copy_bulletin(tab) == """
    EXAMPLE: 11 readings here are invented.
    Meghavali district, 1 March 2027: Normal
    Weighted by area: 18.5 mm, +2.6% from a normal of 18.0 mm
    Simple average: 29.8 mm
    Reporting: 11 of 12 gauges
    Last 7 days: no day counts
    Season from 1 June 2026: no day counts

    Collectorate: 64.2 mm, on 2.1% of the land
    Old Fort: 48.5 mm, on 7.4% of the land
    Mandi: 41.0 mm, on 5.2% of the land
    Rail Yard: 37.6 mm, on 4.4% of the land
    Barrage: 33.4 mm, on 3.6% of the land
    College: 29.8 mm, on 5.4% of the land
    Sugar Mill: 26.0 mm, on 6.7% of the land
    Airstrip: 31.5 mm, on 5.0% of the land
    Teak Depot: 6.4 mm, on 25.7% of the land
    Dry Tank: 0.0 mm, on 13.2% of the land
    Salt Road: 9.2 mm, on 21.3% of the land
    Ghat Top: silent. At 28.3 mm, the district rises to Excess.
    """
}

test "the bulletin explains a close call" {
  tab = open_tab("/")
  choose(tab, "A close call")
  expect copy_bulletin(tab).contains("suggest Excess, but the unrounded average is Normal")
}

test "the bulletin warns that two silent gauges could do what neither can alone" {
  tab = open_tab("/")
  tab.paste("Rain at Old Fort", "\n41\n37.6\n33.4\n29.8\n\n31.5\n30\n30\n30\n30")
  expect category(tab) == "Large excess"
  expect copy_bulletin(tab).ends_with("""
    Old Fort: silent. No reading up to 2000 mm would change the category.
    Sugar Mill: silent. No reading up to 2000 mm would change the category.
    Each answer supposes that the others stay silent.
    """)

  tab.type("Rain at Old Fort", "0")
  tab.type("Rain at Sugar Mill", "0")
  expect category(tab) == "Excess"
}

test "the bulletin says all that the page does of silent gauges and close calls" {
  tab = open_tab("/")
  choose(tab, each(examples.Example.all).label)
  if each(false, true) { tab.click("Mandi is on") }
  sent = copy_bulletin(tab)
  for sentence in tab.texts(css(".tipping, .close-call, .silent-gauges:has(.silence) header p")) {
    expect sent.contains(sentence)
  }

  expect sent.contains("others stay silent") == (tab.count(css(".silence")) > 1)
}

test "a bulletin with no readings claims no rain figure" {
  tab = open_tab("/")
  tab.click("Clear this day")
  expect copy_bulletin(tab) == """
    Meghavali district, 1 March 2027: no gauge has reported.
    Last 7 days: no day counts
    Season from 1 June 2026: no day counts
    """
}
