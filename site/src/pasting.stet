// Reads cells that were copied from a spreadsheet: either a column of readings, which fills down
// from one gauge, or a column of names beside a column of readings.
import unicode
import ./sheet as sheets { Gauge, Sheet }

pub type Mismatch = shape | too_many(room: Int) | unknown(name: Text) | repeated(name: Text)

pub fn Mismatch.message(self) -> Text {
  match self {
    :shape => "Paste a column of readings, or a column of names beside one."
    :too_many(room) => "There's room for {room.with_noun("reading", "readings")} from here down."
    :unknown(name) => "No gauge is called “{name}”."
    :repeated(name) => "{name} is listed twice."
  }
}

spec fn is_column(rows: [List<Text>]) -> Bool {
  every row in rows { row.size == 1 }
}

spec fn is_gap(row: [Text]) -> Bool {
  every cell in row { cell.is_blank() }
}

spec fn is_for(row: [Text], gauge: Gauge) -> Bool {
  row.size == 2 and not is_gap(row) and sheets.is_same_name(gauge.name, unicode.trim(row[0]))
}

// Each row that isn't a gap is for some gauge, and no gauge has two.
spec fn is_roll_call(rows: [List<Text>], gauges: [Gauge]) -> Bool {
  (every row in rows {
    is_gap(row) or any gauge in gauges { is_for(row, gauge) }
  })
    and every gauge in gauges {
      every later in 0..rows.size {
        every earlier in 0..later {
          not (is_for(rows[earlier], gauge) and is_for(rows[later], gauge))
        }
      }
    }
}

spec fn is_filled(now: Gauge, was: Gauge, text: Str) -> Bool {
  now == Gauge { ..was, entry: text, is_example: false }
}

// Pastes into the field of the gauge with this id, and returns the gauges that were filled in.
pub fn paste(edit sheet: Sheet, id: Int, rows: [List<Text>]) -> List<Gauge> {
  claim never panics
  claim terminates

  // It's all or nothing, since half a paste would mix two days' readings.
  claim if fails or old sheet.index_of(id) is none { identical(sheet, old sheet) }
  claim sheet.scale == old sheet.scale and sheet.gauges.size == old sheet.gauges.size

  // A column fills down from that gauge if there's room, and leaves the rest as they were.
  claim if is_column(rows) and old sheet.index_of(id) is some(top) {
    succeeds == (top + rows.size <= sheet.gauges.size) and every i, was in old sheet.gauges {
      if succeeds and top <= i < top + rows.size {
        is_filled(sheet.gauges[i], was, unicode.trim(rows[i - top][0]))
      } else {
        sheet.gauges[i] == was
      }
    }
  }

  // A named reading goes to the gauge with that name, and one that isn't named is left as it was.
  claim if not is_column(rows) and old sheet.index_of(id) is not none {
    succeeds == is_roll_call(rows, old sheet.gauges) and every i, was in old sheet.gauges {
      (every row in rows {
        if succeeds and is_for(row, was) { is_filled(sheet.gauges[i], was, unicode.trim(row[1])) }
      }) and (sheet.gauges[i] == was or any row in rows { is_for(row, was) })
    }
  }

  first = sheet.index_of(id) else return []
  entries = if rows.all(row => row.size == 1) {
    fill_down(rows, sheet.gauges.size, first)
  } else {
    match_names(rows, sheet)
  }

  enter_all(edit sheet, entries)
  var filled = List<Gauge>()
  for i, gauge in sheet.gauges {
    if entries[i] is not none { filled.push(gauge) }
  }

  filled
}

pub fn message(filled: [Gauge]) -> Text {
  done = "Pasted into {filled.size.with_noun("gauge", "gauges")}"
  match filled.count(gauge => not gauge.is_on) {
    0 => "{done}."
    1 if filled.size == 1 => "{done}, which is switched off."
    1 => "{done}. 1 of them is switched off."
    off => "{done}. {off} of them are switched off."
  }
}

// `entries` has a place for each gauge, which is none if the paste leaves that gauge alone.
fn enter_all(edit sheet: Sheet, entries: [Text?]) {
  proved require entries.size == sheet.gauges.size
  claim sheet.scale == old sheet.scale and sheet.gauges.size == old sheet.gauges.size
  claim every i, was in old sheet.gauges {
    if entries[i] is some(text) {
      is_filled(sheet.gauges[i], was, text)
    } else {
      sheet.gauges[i] == was
    }
  }

  for i, entry in entries {
    if entry is some(text) { sheet.enter(sheet.gauges[i].id, text) }
  }
}

fn match_names(rows: [List<Text>], sheet: Sheet) -> List<Text?> {
  claim succeeds == is_roll_call(rows, sheet.gauges)
  claim if succeeds { are_matched(rows, sheet.gauges, result) }

  var entries = List<Text?>.filled(sheet.gauges.size, none)
  for at, row in rows {
    invariant is_roll_call(rows[..at], sheet.gauges)
      and are_matched(rows[..at], sheet.gauges, entries)

    if row.all(cell => cell.is_blank()) { continue }
    [name, text] = row else fail Mismatch.shape
    index = sheet.gauges.find_where(it => sheets.is_same_name(it.name, unicode.trim(name)))
      else fail Mismatch.unknown(name)
    if entries[index] is not none { fail Mismatch.repeated(sheet.gauges[index].name) }
    entries[index] = unicode.trim(text)
  }

  entries
}

spec fn are_matched(rows: [List<Text>], gauges: [Gauge], entries: [Text?]) -> Bool {
  entries.size == gauges.size and every i, gauge in gauges {
    (every row in rows {
      if is_for(row, gauge) { entries[i] is some(text) and text == unicode.trim(row[1]) }
    }) and (entries[i] is none or any row in rows { is_for(row, gauge) })
  }
}

// A blank cell keeps its place, and makes that gauge silent.
fn fill_down(rows: [List<Text>], count: Size, first: Size) -> List<Text?> {
  if rows.size > count - first { fail Mismatch.too_many(count - first) }
  List.filled_by(count, i => if first <= i < first + rows.size {
    some(Text(unicode.trim(rows[i - first][0])))
  } else {
    none
  })
}
