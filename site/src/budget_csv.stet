// The budgets as CSV, to take to a spreadsheet.
import csv
import ./budget_rows { Column, Row }
import ./figures { most_printed, rounded }
import ./groups { to_float }
import ./support { Source, Support }

pub fn to_text(rows: [Row], supports: [Support?], sources: [Source]) -> Text {
  var writer = csv.Writer.for_people(',')
  writer.write_row(
    Column.all.map(column => "{column.csv_title}")
      + sources.map(source => "{source.title} per ton (t)")
  )

  for row in rows {
    for column in Column.all { writer.write_cell(cell(row, column)) }
    for source in sources {
      writer.write_cell(supports[row.at].map(it => plain_support(it.tons_from(source))) else "")
    }

    writer.end_row()
  }

  // The byte-order mark tells Excel that the text is UTF-8.
  "\u{feff}{writer.take_text()}"
}

fn cell(row: Row, column: Column) -> Text {
  match column {
    :name => row.name
    :level => plain(row.level)
    :weight => row.weight.map(weight => plain(to_float(weight))) else ""
    :produced => plain(row.produced)
    :eaten => plain(row.eaten)
    :caught => plain(row.caught)
    :used => if row.produced > 0.0 { plain(row.used) } else { "" }
    :is_overdrawn => if row.is_overdrawn { "yes" } else { "no" }
  }
}

fn plain(number: F64) -> Text { number.round_to(9).without_exponent() }

// Nine places would leave a small figure too few digits.
fn plain_support(number: F64) -> Text {
  if number > most_printed { return rounded(number) }
  if number < 0.001 { number.without_exponent() } else { plain(number) }
}
