// Reads the drawing and the table of layers, which are both CSV with a header row.
import csv
import system
import unicode
import ./geometry { GridPoint, Segment }
import ./joins { JoinTable }
import ./network { Stroke }

pub data Problem { line: Int, message: Text }

pub fn read_drawing(text: Str) -> List<Stroke> {
  var strokes = List<Stroke>()
  each_row(text, ["x1", "y1", "x2", "y2", "layer"], :anything, row => {
    start = GridPoint { x: coordinate(row, "x1"), y: coordinate(row, "y1") }
    end = GridPoint { x: coordinate(row, "x2"), y: coordinate(row, "y2") }
    if start == end {
      fail Problem { line: row.line, message: "both ends are the same point" }
    }

    strokes.push(Stroke { segment: Segment { start, end }, layer: cell(row, "layer") })
  })

  strokes
}

pub fn read_joins(text: Str) -> JoinTable {
  var rules = JoinTable()
  each_row(text, ["layer", "joins"], :only_notes, row => {
    rules.allow(cell(row, "layer"), cell(row, "joins"))
  })

  rules
}

// What a file may have beside the columns that are read.
type OtherColumns = anything | only_notes

// A row's cells, and the header's name for each.
data Row { line: Int, names: [Text], cells: [Text] }

// csv.named_reader won't do here, as it refuses a repeated name even in columns that aren't read.
fn each_row(text: Str, columns: [Str], others: OtherColumns, handle: fn(Row) fails Problem) {
  var reader = RowReader(text)
  names = read_header(edit reader, columns, others)
  while reader.next() {
    if reader.cells().size != names.size {
      fail Problem { line: reader.line, message: "{csv.ErrorKind.wrong_cell_count.message()}" }
    }

    handle(Row { line: reader.line, names, cells: reader.cells() })
  }
}

// The columns are checked here, or a table with one row and no header would pass as an empty one.
fn read_header(edit reader: RowReader, columns: [Str], others: OtherColumns) -> List<Text> {
  has_header = reader.next()
  names = reader.cells().map(name => unicode.trim(name).lower_ascii())
  var faults = List<Text>()
  if not has_header or columns.any(column => names.count(name => name == column) != 1) {
    faults.push("expected a header with the columns {columns.join(",")}, once each")
  }

  if has_header
      and others is :only_notes
      and names.find_where(name => name != "note" and not columns.has(name)) is some(at) {
    heading = unicode.trim(reader.cells()[at])
    shown = if heading.is_blank() { "with no name" } else { "\"{heading}\"" }
    faults.push("column {at + 1}, {shown}, isn't one of {columns.join(",")},note")
  }

  if not faults.is_empty() {
    fail Problem { line: reader.line, message: faults.join("; ") }
  }

  names
}

// Reads each line as a row of its own, so that a stray quote can't take in the lines after it.
type RowReader {
  lines: List<Str>,
  parser: csv.LineReader,
  lines_read: Size = 0,
  line: Int = 1,  // the number of the latest row's line
}

fn RowReader.new(text: Str) -> RowReader {
  var parser = csv.line_reader(',')
  parser.max_row_bytes = system.no_limit
  RowReader { lines: text.lines(), parser }
}

fn RowReader.cells(self) -> [Text] { @parser.row }

// Moves on to the next row that isn't blank, or returns false if there's none.
fn RowReader.next(edit self) -> Bool {
  while @lines.get(@lines_read) is some(text) {
    @lines_read += 1
    parsed = @parser.add_line(text)
    if parsed is :need_input and not @parser.is_mid_row() { continue }  // The line is empty.

    @line = @lines_read
    match parsed {
      :row => {}
      :need_input => fail Problem { line: @line, message: "a quote isn't closed on its line" }
      :invalid(kind) => fail Problem { line: @line, message: "{kind.message()}" }
    }

    if @cells().any(each => each.has('\r')) {
      fail Problem { line: @line, message: "a cell holds a carriage return" }
    }

    if not (@cells() is [only] and only.is_blank()) { return true }
  }

  false
}

fn cell(row: Row, column: Str) -> Str {
  position = row.names.find_where(name => name == column) else panic("the header was checked")
  text = unicode.trim(row.cells[position])
  if text.is_blank() {
    fail Problem { line: row.line, message: "{column} is blank" }
  }

  text
}

fn coordinate(row: Row, column: Str) -> Int {
  cell(row, column).to_int() else fail Problem {
    line: row.line,
    message: "{column} has to be a whole number that fits in 64 bits",
  }
}
