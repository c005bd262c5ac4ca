// Reads cells that were copied from a spreadsheet: either a column of readings, which fills down
// from one gauge, or a column of names beside a column of readings.
import ./sheet as sheets { Gauge }

pub data Entry { id: Int, text: Text }

pub type Mismatch = shape | too_many(room: Int) | unknown(name: Text) | repeated(name: Text)

pub fn Mismatch.message(self) -> Text {
  match self {
    :shape => "Paste a column of readings, or a column of names beside one."
    :too_many(room) => "There's room for {room.with_noun("reading", "readings")} from here down."
    :unknown(name) => "No gauge is called “{name}”."
    :repeated(name) => "{name} is listed twice."
  }
}

// It's all or nothing, since half a paste would mix two days' readings.
pub fn entries(rows: [List<Text>], gauges: [Gauge], first: Size) -> List<Entry> {
  if rows.all(row => row.size == 1) { return fill_down(rows, gauges[first..]) }

  var found = List<Entry>()
  for row in rows {
    if row.all(cell => cell.is_blank()) { continue }
    [name, text] = row else fail Mismatch.shape
    gauge = gauges.first_where(it => sheets.is_same_name(it.name, name.trim()))
      else fail Mismatch.unknown(name)
    if found.any(entry => entry.id == gauge.id) { fail Mismatch.repeated(gauge.name) }
    found.push(Entry { id: gauge.id, text: text.trim() })
  }

  found
}

// A blank cell keeps its place, and makes that gauge silent.
fn fill_down(rows: [List<Text>], gauges: [Gauge]) -> List<Entry> {
  if rows.size > gauges.size { fail Mismatch.too_many(gauges.size) }
  List.filled_by(rows.size, i => Entry { id: gauges[i].id, text: rows[i][0].trim() })
}
