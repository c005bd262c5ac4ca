import test_tabs { BrowserTab, css, open_tab }
import ./helpers { pins }

with test_tabs

fn on_map(tab: BrowserTab) -> Text { pins(tab).join(" ") }

test "a column fills down, a blank cell is silent, and it's one step to undo" {
  tab = open_tab("/")
  before = on_map(tab)
  tab.paste("Rain at Ghat Top", "12\r\n\r\nNA\r\n3.5\r\n")
  expect on_map(tab) == "64.2 48.5 41.0 37.6 33.4 29.8 26.0 31.5 12.0 ? ? 3.5"
  tab.click("Undo")
  expect on_map(tab) == before
}

test "named readings go to their gauges, in any order" {
  tab = open_tab("/")
  tab.paste("Rain at Barrage", "salt road\t1\n\nOld Fort \t2\nMandi\t\n")
  expect on_map(tab) == "64.2 2.0 ? 37.6 33.4 29.8 26.0 31.5 ? 6.4 0.0 1.0"
}

test "a paste fills a gauge that's off, but leaves it off" {
  tab = open_tab("/")
  tab.click("Mandi is on")
  tab.click("Barrage is on")
  tab.paste("Rain at Old Fort", each("1\n2", "Mandi\t2\nOld Fort\t1"))
  expect on_map(tab) == "64.2 1.0 ? 37.6 ? 29.8 26.0 31.5 ? 6.4 0.0 9.2"
  expect tab.value("Rain at Mandi") == "2"
  expect tab.has_text(css(".toasts"), "Pasted into 2 gauges. 1 of them is switched off.")
}

test "a paste's message counts just the gauges that it filled, and those of them that are off" {
  (text, said) = each(
    ("Old Fort\t1\nCollege\t2", "Pasted into 2 gauges."),
    ("1", "Pasted into 1 gauge, which is switched off."),
    ("1\n2\n\n4", "Pasted into 4 gauges. 2 of them are switched off."),
  )
  tab = open_tab("/")
  for name in ["Mandi", "Barrage", "Salt Road"] { tab.click("{name} is on") }
  tab.paste("Rain at Mandi", text)
  expect tab.has_text(css(".toasts"), said)
  expect tab.has_text(css(".toasts"), "switched off") == said.contains("switched off")
}

test "a single number is pasted into a blank reading" {
  tab = open_tab("/")
  tab.paste("Rain at Ghat Top", "7.5")
  expect tab.value("Rain at Ghat Top") == "7.5"
}

test "one cell replaces the reading that was there" {
  tab = open_tab("/")
  tab.type("Rain at Mandi", "12")
  tab.paste("Rain at Mandi", "7.5\r\n")
  expect tab.value("Rain at Mandi") == "7.5"
}

test "the no-break spaces round a web page's cells aren't part of the reading" {
  tab = open_tab("/")
  tab.paste("Rain at Old Fort", each("\u{a0}1\n2\u{a0}", "Mandi\u{a0}\t2\u{a0}\nOld Fort\t\u{a0}1"))
  expect on_map(tab).starts_with("64.2 1.0 2.0 37.6")
}

test "a paste with no text leaves the reading alone" {
  tab = open_tab("/")
  tab.paste("Rain at Mandi", "", html: "<img>")
  expect tab.value("Rain at Mandi") == "41.0"
}

test "a gauge reads just what its cell held, however long the column" {
  kinds = [("", "?"), ("0", "0.0"), ("7.5", "7.5"), ("NA", "?")]
  (count, first, ending) = (each(1, 2, 10), each(0..kinds.size), each("\n", "\r\n"))
  tab = open_tab("/")
  var expected = pins(tab), column = ""
  for i in 0..count {
    (cell, shown) = kinds[(first + i) % kinds.size]
    column.add(cell + ending)
    expected[2 + i] = shown
  }

  tab.paste("Rain at Mandi", column)
  expect pins(tab) == expected
}

test "a paste that doesn't fit changes nothing" {
  (text, reason) = each(
    ("1\n2\n3", "room for 2 readings"),
    ("Mandi\t1\nPune\t2", "No gauge is called “Pune”"),
    ("Mandi\t1\nmandi\t2", "Mandi is listed twice"),
    ("1\t2\t3", "Paste a column"),
  )
  tab = open_tab("/")
  tab.paste("Rain at Dry Tank", text)
  expect tab.has_text(css(".toasts"), reason) and tab.is_disabled("Undo")
}
