// Reads an export back, for the tests that go from a log's text to its CSV.
import csv
import ../conversion { Conversion }
import ../report/exports { Export }
import ../rules/deadlines { Deadlines }

pub type Row { cells: Map<Text, Text> }

pub fn exported(kind: Export, converted: Conversion, deadlines: Deadlines = Map()) -> List<Row> {
  rows_of(kind.write(converted, deadlines))
}

pub fn rows_of(sheet: Str) -> List<Row> {
  lines = csv.rows(sheet, ',') catch _ { panic("an export isn't valid CSV") }

  lines[1..].map(line => {
    var cells = Map<Text, Text>()
    for at, heading in lines[0] { cells[heading] = line[at] }
    Row { cells }
  })
}

// The cells under these headings, which are separated by commas, as the cells then are.
pub fn Row.text(self, headings: Str) -> Text {
  headings.split(',').list().map(heading => @cells[heading]).join(",")
}

pub fn Row.number(self, heading: Str) -> Int {
  @cells[heading].to_int() else panic("a cell has no number")
}

pub fn Row.is_complete(self) -> Bool { @cells["status"] == "complete" }
