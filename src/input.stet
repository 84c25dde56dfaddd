// Reads the drawing and the table of layers, which are both CSV with a header row.
import csv
import unicode
import ./geometry { GridPoint, Segment }
import ./joins { JoinTable }
import ./network { Stroke }

pub data Problem { line: Int, message: Text }

pub fn read_drawing(text: Str) -> List<Stroke> {
  var strokes = List<Stroke>()
  each_row(text, ["x1", "y1", "x2", "y2", "layer"], row => {
    start = GridPoint { x: coordinate(row, "x1"), y: coordinate(row, "y1") }
    end = GridPoint { x: coordinate(row, "x2"), y: coordinate(row, "y2") }
    if start == end {
      fail Problem { line: row.line, message: "both ends are the same point" }
    }

    strokes.push(Stroke { segment: Segment { start, end }, layer: cell(row, "layer") })
  })

  strokes
}

pub fn read_joins(text: Str) -> JoinTable {
  var rules = JoinTable()
  each_row(text, ["layer", "joins"], row => rules.allow(cell(row, "layer"), cell(row, "joins")))
  rules
}

// A row's cells, and the header's name for each.
data Row { line: Int, names: [Text], cells: [Text] }

// csv.named_reader won't do here, as it refuses a repeated name even in columns that aren't read.
fn each_row(text: Str, columns: [Str], handle: fn(Row) fails Problem) {
  var reader = csv.reader(text, ',')
  names = read_header(edit reader, columns)
  while next_row(edit reader) {
    if reader.row.size != names.size {
      fail Problem { line: reader.line, message: "{csv.ErrorKind.wrong_cell_count.message()}" }
    }

    handle(Row { line: reader.line, names, cells: reader.row })
  }
}

// The columns are checked here, or a table with one row and no header would pass as an empty one.
fn read_header(edit reader: csv.Reader, columns: [Str]) -> List<Text> {
  has_header = next_row(edit reader)
  names = reader.row.map(name => unicode.trim(name).lower_ascii())
  if not has_header or columns.any(column => names.count(name => name == column) != 1) {
    fail Problem {
      line: reader.line,
      message: "expected a header with the columns {columns.join(",")}, once each",
    }
  }

  names
}

// Skips blank lines. The reader itself only skips those that are empty.
fn next_row(edit reader: csv.Reader) -> Bool {
  loop {
    has_row = reader.next() catch e { fail Problem { line: e.line, message: "{e.kind.message()}" } }
    if not has_row { return false }
    if not (reader.row is [only] and only.is_blank()) { return true }
  }
}

fn cell(row: Row, column: Str) -> Str {
  position = row.names.find_where(name => name == column) else panic("the header was checked")
  text = unicode.trim(row.cells[position])
  if text.is_blank() {
    fail Problem { line: row.line, message: "{column} is blank" }
  }

  text
}

fn coordinate(row: Row, column: Str) -> Int {
  cell(row, column).to_int() else fail Problem {
    line: row.line,
    message: "{column} has to be a whole number that fits in 64 bits",
  }
}
