// A file as the first version with dates wrote it. Every later version has to open this.
const sample = [
  `{"thresholds":{"large_deficient":60.0,"deficient":35.0,"excess":20.0,"large_excess":60.0},`,
  `"season_start":{"day":28,"month":2},"days":[`,
  `{"date":"2026-06-01","normal":18.0,"gauges":[`,
  `{"id":1,"name":"Mandi","spot":{"x":704,"y":654},"entry":"41.0","is_on":true,"is_example":true},`,
  `{"id":7,"name":"कचहरी","spot":{"x":580,"y":660},"entry":"nil","is_on":false,"is_example":false}]},`,
  `{"date":"2026-06-04","normal":10.0,"gauges":[`,
  `{"id":1,"name":"Mandi","spot":{"x":700,"y":654},"entry":" T","is_on":true,"is_example":false}]}]}`,
].join("")

test "a file is written again just as it was read" {
  record = read(sample) else panic("the sample is refused")
  expect write(record) == sample and record.days[0].gauges[0].is_example
}

test "no file that's cut short opens" {
  for size in 0..sample.size { expect read(sample.first_bytes(size)) is none }
}

test "a file with one part that's missing, misspelled or against a rule is refused whole" {
  (good, bad) = each(
    (`,"is_example":true`, ""),
    (`"entry":"41.0",`, ""),
    (`"is_on":false,`, ""),
    (`"is_example":true`, `"is_exbmple":true`),
    (`"entry":"41.0"`, `"entry":""`),
    (`"entry":"41.0"`, `"entry":"41.0","entry":"4"`),
    (`"entry":"nil"`, `"entry":null`),
    (`"day":28`, `"day":29`),
    (`"deficient":35.0`, `"deficient":60.0`),
    (`"normal":10.0`, `"normal":0`),
    (`"normal":10.0`, `"normal":2000.1`),
    ("2026-06-04", "2026-06-01"),
    ("2026-06-04", "2026-06-31"),
    ("2026-06-04", "2100-01-01"),
    (`"id":7`, `"id":1`),
    ("कचहरी", "MANDI"),
    (`"x":580`, `"x":700`),
    (`"x":700`, `"x":1`),
  )
  expect sample.contains(good) and read(sample.replace(good, bad)) is none
}

test "a file needs a day, and a day needs a gauge" {
  (head, _) = sample.cut_text(`"days":[`)
  days = each(`"days":[]}`, `"days":[{"date":"2026-06-01","normal":18.0,"gauges":[]}]}`)
  expect read(head + days) is none
}
