import test_tabs { css, open_tab }

with test_tabs

test "the bars go from wettest to driest, and leave out the silent gauge" {
  tab = open_tab("/")
  expect tab.texts(css("#by-area .column")) == [
    "Collectorate", "Old Fort", "Mandi", "Rail Yard", "Barrage", "Airstrip", "College",
    "Sugar Mill", "Salt Road", "Teak Depot", "Dry Tank",
  ]
}

test "each chart has its own widths and its own level" {
  tab = open_tab("/")
  expect tab.attribute(css("#by-area .column", text: "Old Fort"), "style") == "flex-grow: 51212;"
  expect tab.attribute(css("#by-count .column", text: "Old Fort"), "style") == "flex-grow: 1;"
  expect tab.attribute(css("#by-area .column", text: "Mandi"), "data-tip")
    == "Mandi: 41.0 mm, on 5.2% of the land"
  expect tab.texts(css(".level")) == ["18.5 mm", "29.8 mm"]

  // Heights are out of the wettest reading, 64.2 mm.
  expect tab.attribute(css("#by-area .column:nth-of-type(2) i"), "style") == "height: 75.5%;"
  expect tab.attribute(css("#by-area .level"), "style") == "bottom: 28.8%;"
  expect tab.attribute(css("#by-count .level"), "style") == "bottom: 46.4%;"
}
