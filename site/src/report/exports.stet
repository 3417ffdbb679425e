// The page's exports, which write the rows as CSV.
import csv
import ../conversion { Conversion }
import ../rules/clock { Rate }
import ../rules/deadlines { Deadlines }
import ./interval_rows { interval_rows }
import ./job_rows { job_rows }
import ./microsecond_rows { MicrosecondRow, microsecond_rows }
import ./task_rows { task_rows }

pub type Export = jobs | intervals | summary | microseconds(Rate)

// The one in microseconds only exists with a rate.
pub fn exports_at(rate: Rate?) -> List<Export> {
  in_ticks: List<Export> = [:jobs, :intervals, :summary]
  in_ticks + [:microseconds(rate else return in_ticks)]
}

pub table label_of(kind: Export) -> Str {
  :jobs            => "Jobs"
  :intervals       => "Running intervals"
  :summary         => "Summary by task"
  :microseconds(_) => "Jobs in microseconds"
}

// How the name of its file ends.
pub table file_ending(kind: Export) -> Str {
  :jobs            => "jobs.csv"
  :intervals       => "intervals.csv"
  :summary         => "summary.csv"
  :microseconds(_) => "jobs-in-microseconds.csv"
}

pub fn Export.write(self, converted: Conversion, deadlines: Deadlines) -> Text {
  match self {
    :jobs => as_csv(job_rows(converted, deadlines))
    :intervals => as_csv(interval_rows(converted))
    :summary => as_csv(task_rows(converted, deadlines))
    :microseconds(rate) =>
      as_csv(microsecond_rows(converted, deadlines, rate), columns: microsecond_columns())
  }
}

// Left to itself, the writer puts a ' before a number of 16 digits, which a spreadsheet might
// round. The only such figure is the limit, which it wouldn't.
fn microsecond_columns() -> List<csv.ColumnFormat> {
  csv.column_names<MicrosecondRow>().map(name => {
    if name.ends_with("_us") { csv.ColumnFormat.general } else { csv.ColumnFormat.words }
  })
}

// Task names come from a customer, so the writer keeps a spreadsheet from running one as a formula.
fn as_csv<Row: csv.Csv>(rows: [Row], columns: List<csv.ColumnFormat> = []) -> Text {
  var writer = csv.Writer.for_people(',', columns: columns)
  writer.write_header<Row>()
  for row in rows {
    writer.write_record(row) catch _ { panic("every field of a row fits in a cell") }
  }

  writer.take_text()
}
