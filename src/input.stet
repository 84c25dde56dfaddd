// Reads the drawing and the table of layers, which are both CSV with a header row.
import csv
import system
import unicode
import ./geometry { GridPoint, Segment }
import ./joins { JoinTable }
import ./network { Stroke }

pub data Problem { line: Int, message: Text }

const drawing_columns: List<Text> = ["x1", "y1", "x2", "y2", "layer"]
const table_columns: List<Text> = ["layer", "joins"]

pub fn read_drawing(text: Str) -> List<Stroke> {
  var strokes = List<Stroke>()
  each_row(text, drawing_header_faults, row => {
    start = GridPoint { x: coordinate(row, "x1"), y: coordinate(row, "y1") }
    end = GridPoint { x: coordinate(row, "x2"), y: coordinate(row, "y2") }
    if start == end {
      fail Problem { line: row.line, message: "both ends are the same point" }
    }

    strokes.push(Stroke { segment: Segment { start, end }, layer: cell(row, "layer") })
  })

  strokes
}

pub fn read_joins(text: Str) -> JoinTable {
  var rules = JoinTable()
  each_row(text, table_header_faults, row => {
    rules.allow(cell(row, "layer"), cell(row, "joins"))
  })

  rules
}

// The drawing may have any other columns.
fn drawing_header_faults(headings: [Text]) -> List<Text> {
  missing_or_repeated(headings, drawing_columns)
}

// The table may only add notes, since any other column might be meant to forbid its row's join.
fn table_header_faults(headings: [Text]) -> List<Text> {
  missing_or_repeated(headings, table_columns) + first_unknown(headings, table_columns + ["note"])
}

// Returns a fault unless each column is there once. Without this, a file with one row and no
// header could pass as an empty one.
fn missing_or_repeated(headings: [Text], columns: [Text]) -> List<Text> {
  names = headings.map(column_name)
  if columns.all(column => names.count(name => name == column) == 1) { return [] }
  ["expected a header with the columns {columns.join(",")}, once each"]
}

// Returns a fault for the first column that isn't allowed, if there is one.
fn first_unknown(headings: [Text], allowed: [Text]) -> List<Text> {
  at = headings.find_where(each => not allowed.has(column_name(each))) else return []
  heading = unicode.trim(headings[at])
  shown = if heading.is_blank() { "with no name" } else { "\"{heading}\"" }
  ["column {at + 1}, {shown}, isn't one of {allowed.join(",")}"]
}

fn column_name(heading: Str) -> Text { unicode.trim(heading).lower_ascii() }

// A row's cells, and the header's name for each.
data Row { line: Int, names: [Text], cells: [Text] }

// csv.named_reader won't do here, as it refuses a repeated name even in columns that aren't read.
fn each_row(text: Str, header_faults: fn([Text]) -> List<Text>, handle: fn(Row) fails Problem) {
  var reader = RowReader(text)
  headings: List<Text> = if reader.next() { reader.cells() } else { [] }
  faults = header_faults(headings)
  if not faults.is_empty() { fail reader.problem(faults.join("; ")) }

  names = headings.map(column_name)
  while reader.next() {
    if reader.cells().size != names.size {
      fail reader.problem("{csv.ErrorKind.wrong_cell_count.message()}")
    }

    handle(Row { line: reader.row_line, names, cells: reader.cells() })
  }
}

// Reads each line as a row of its own, so that a stray quote can't take in the lines after it.
type RowReader {
  lines: List<Str>,
  parser: csv.LineReader,
  lines_read: Size = 0,

  // The number of the latest line that wasn't empty, which is the one that a message names. It's
  // only behind `lines_read` once the text has run out, so that a header which never came isn't
  // blamed on the empty lines at the end.
  row_line: Int = 1,
}

fn RowReader.new(text: Str) -> RowReader {
  var parser = csv.line_reader(',')
  parser.max_row_bytes = system.no_limit
  RowReader { lines: text.lines(), parser }
}

fn RowReader.cells(self) -> [Text] { @parser.row }

fn RowReader.problem(self, message: Str) -> Problem { Problem { line: @row_line, message } }

// Moves on to the next row that isn't blank, or returns false if there's none.
fn RowReader.next(edit self) -> Bool {
  while @lines.get(@lines_read) is some(text) {
    @lines_read += 1
    parsed = @parser.add_line(text)
    if parsed is :need_input and not @parser.is_mid_row() { continue }  // The line is empty.

    @row_line = @lines_read
    match parsed {
      :row => {}
      :need_input => fail @problem("a quote isn't closed on its line")
      :invalid(kind) => fail @problem("{kind.message()}")
    }

    if @cells().any(each => each.has('\r')) { fail @problem("a cell holds a carriage return") }
    if not (@cells() is [only] and only.is_blank()) { return true }
  }

  false
}

fn cell(row: Row, column: Str) -> Str {
  position = row.names.find_where(name => name == column) else panic("the header was checked")
  text = unicode.trim(row.cells[position])
  if text.is_blank() {
    fail Problem { line: row.line, message: "{column} is blank" }
  }

  text
}

fn coordinate(row: Row, column: Str) -> Int {
  cell(row, column).to_int() else fail Problem {
    line: row.line,
    message: "{column} has to be a whole number that fits in 64 bits",
  }
}
