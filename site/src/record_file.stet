// The record as a file, which is JSON.
import json { Json }
import ./calendar { Date, SeasonStart }
import ./category { Normal, Thresholds }
import ./district { Spot }
import ./record as records { Day, Record }
import ./sheet { Gauge, Name }

// A Gauge's fields have defaults, and these have none. Otherwise a file that had lost an entry or a
// mark would still open, with a silent gauge, or with an example's reading as hers.
data FiledGauge { id: Int, name: Name, spot: Spot, entry: Text, is_on: Bool, is_example: Bool }
  where not (is_example and entry.is_blank())

data FiledDay { date: Date, normal: Normal, gauges: List<FiledGauge> }
data Filed { thresholds: Thresholds, season_start: SeasonStart, days: List<FiledDay> }

Filed is Json { is_saved = true }

pub fn write(record: Record) -> Text {
  days = record.days.map(day => file_day(day.value))
  json.encode(Filed { thresholds: record.thresholds, season_start: record.season_start, days })
}

// Gives none if any part of the file is damaged or breaks a rule.
pub fn read(text: Str) -> Record? {
  filed = json.decode_strict<Filed>(text) catch _ { return none }
  days = filed.days.map(day => Frozen.of(unfile_day(day)))
  records.checked(days, filed.thresholds, filed.season_start)
}

pub proof fn comes_back_whole(record: Record) { claim read(write(record)) == record }

fn file_day(day: Day) -> FiledDay {
  gauges = day.gauges.map(gauge => {
    Gauge { id, name, spot, entry, is_on, is_example } = gauge
    FiledGauge { id, name, spot, entry, is_on, is_example }
  })

  FiledDay { date: day.date, normal: day.normal, gauges }
}

fn unfile_day(day: FiledDay) -> Day {
  gauges = day.gauges.map(gauge => {
    FiledGauge { id, name, spot, entry, is_on, is_example } = gauge
    Gauge { id, name, spot, entry, is_on, is_example }
  })

  Day { date: day.date, normal: day.normal, gauges }
}
