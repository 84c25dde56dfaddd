// Reads the drawing and the table of layers, which are both CSV with a header row.
import csv
import ./geometry { GridPoint, Segment }
import ./joins { JoinTable }
import ./network { Stroke }

pub data Problem { line: Int, message: Text }

pub fn read_drawing(text: Str) -> List<Stroke> {
  var strokes = List<Stroke>()
  each_row(text, ["x1", "y1", "x2", "y2", "layer"], row => {
    start = GridPoint { x: coordinate(row, "x1"), y: coordinate(row, "y1") }
    end = GridPoint { x: coordinate(row, "x2"), y: coordinate(row, "y2") }
    if start == end {
      fail Problem { line: row.line, message: "both ends are the same point" }
    }

    strokes.push(Stroke { segment: Segment { start, end }, layer: cell(row, "layer") })
  })

  strokes
}

pub fn read_joins(text: Str) -> JoinTable {
  var rules = JoinTable()
  each_row(text, ["layer", "joins"], row => rules.allow(cell(row, "layer"), cell(row, "joins")))
  rules
}

fn each_row(text: Str, columns: [Str], handle: fn(csv.Reader) fails Problem) {
  {
    var reader = read_header(text, columns)
    while reader.next() { handle(reader) }
  } catch csv.ParseError(e) {
    fail if e.kind == :duplicate_column {
      bad_header(e.line, columns)
    } else {
      Problem { line: e.line, message: "{e.kind.message()}" }
    }
  }
}

// The columns are checked here, or a table with one row and no header would pass as an empty one.
fn read_header(text: Str, columns: [Str]) -> csv.Reader {
  var reader = csv.named_reader(text, ',')
  reader.rename_columns(name => name.trim().lower_ascii())
  if not columns.all(column => reader.names.any(name => name == column)) {
    fail bad_header(reader.line, columns)
  }

  reader
}

fn bad_header(line: Int, columns: [Str]) -> Problem {
  Problem {
    line,
    message: "expected a header with the columns {columns.join(",")} and no name twice",
  }
}

fn cell(row: csv.Reader, column: Str) -> Str {
  text = (row.get(column) else panic("the header was checked")).trim()
  if text.is_empty() {
    fail Problem { line: row.line, message: "{column} is blank" }
  }

  text
}

fn coordinate(row: csv.Reader, column: Str) -> Int {
  cell(row, column).to_int() else fail Problem {
    line: row.line,
    message: "{column} has to be a whole number that fits in 64 bits",
  }
}
