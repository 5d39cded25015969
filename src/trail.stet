// The tracks that the file's rows leave: one for each row, or one for each period.
import time
import ./choices { Grouping }
import ./dates
import ./numbers
import ./picking { Picks }
import ./problems { Problem }
import ./records { Record }
import ./totals

// What one track stands for, and the two captions that are shown for it.
pub data Track { source: Source, label: Text, value_text: Text }

// A row's number is the one that a spreadsheet shows beside it. A tally is behind a pointer, so
// that each of a million plain rows needn't have room for one.
pub type Source = row(number: Size) | period(Frozen<totals.Tally>)

// `series` has each track's value.
pub data Trail { tracks: List<Track>, series: numbers.Series }

// `series` has each row's value.
pub fn by_row(rows: [Record], picks: Picks, take series: numbers.Series) -> Trail {
  Trail { tracks: rows.map(row => track_of(row, picks)), series }
}

fn track_of(row: Record, picks: Picks) -> Track {
  label = row.label(picks.label_at)
  Track {
    source: :row(row.number),
    label: if label.is_empty() { "row {row.number}" } else { label.shown() },
    value_text: row.cell(picks.value_at).shown(),
  }
}

// `series` has each row's value.
pub fn by_period(
  rows: [Record],
  picks: Picks,
  series: numbers.Series,
  grouping: Grouping,
) -> Trail {
  entries = List.filled_by(rows.size, at => totals.Entry {
    row: rows[at].number,
    date: date_of(rows[at], picks, grouping),
    value: series.values[at],
  })

  add_up(entries, series, grouping)
}

fn date_of(row: Record, picks: Picks, grouping: Grouping) -> time.Date {
  label = row.label(picks.label_at).on_one_line()
  dates.read(label, grouping.date_order, grouping.unit.needs_day) catch reason {
    fail Problem.bad_date(row.number, reason)
  }
}

// `series` is the one that the entries' values come from.
fn add_up(entries: [totals.Entry], series: numbers.Series, grouping: Grouping) -> Trail {
  // Each track stands for the next period, and has the value of all the rows that are dated in it.
  claim if succeeds {
    result.tracks[0].source is :period(first) and every at, track in result.tracks {
      track.source is :period(tally)
        and tally.period == first.period + at
        and totals.is_tally_of(tally, entries, grouping.unit)
        and track.label == grouping.unit.label(tally.period)
        and result.series.values[at] == tally.value(grouping.summary)
    }
  }

  // Every row has its period's track, and a row with no number leaves that track with no value.
  claim if succeeds and result.tracks[0].source is :period(first) {
    every entry in entries {
      at = grouping.unit.period_of(entry.date) - first.period
      0 <= at < result.tracks.size and (entry.value is not none or result.series.values[at] is none)
    }
  }

  // A period in which nothing is dated is 0 if that was asked for, and otherwise has no value.
  claim if succeeds and result.tracks[0].source is :period(first) {
    every at, value in result.series.values {
      if not entries.any(entry => grouping.unit.period_of(entry.date) == first.period + at) {
        if grouping.summary is :total_or_zero {
          value is some(total) and total.value() == 0
        } else {
          value is none
        }
      }
    }
  }

  tallies = totals.tally(entries, grouping.unit) catch e { fail Problem.too_many_periods(e) }
  values = tallies.map(tally => tally.value(grouping.summary))
  (places, mark) = (series.places + grouping.summary.extra_places, series.mark)
  tracks = List.filled_by(tallies.size, at => Track {
    source: :period(Frozen.of(tallies[at])),
    label: grouping.unit.label(tallies[at].period),
    value_text: values[at].map(units => numbers.format(units, places, mark)) else "",
  })

  Trail { tracks, series: numbers.Series { values, places, mark } }
}
