import ./helpers { segment }

const header = "x1,y1,x2,y2,layer\n"

fn problem_with(text: Str) -> Text {
  _ = read_drawing(text) catch e { return "{e.line}: {e.message}" }
  "none"
}

fn problem_with_table(text: Str) -> Text {
  _ = read_joins(text) catch e { return "{e.line}: {e.message}" }
  "none"
}

expect read_drawing(header).is_empty()

test "a spreadsheet's export is read, with its columns in any order" {
  text = "\u{feff}Layer, note, X1, Y1, X2, Y2\r\n\"main, old\",hi, -1 ,+2,3,4\r\n\r\n"
  expect read_drawing(text) == [Stroke { segment: segment(-1, 2, 3, 4), layer: "main, old" }]
}

test "other columns are ignored, even if they share a name" {
  expect read_drawing("x1,y1,note,x2,y2,{each("note", "Note")},layer, , \n0,1,a,2,3,b,road,,\n")
    == [Stroke { segment: segment(0, 1, 2, 3), layer: "road" }]
}

// There are few of these, so that two columns often have the same name.
const other_names: List<Text> = ["note", "Note", " note", "", " ", "x", "layers"]

data OtherColumn { position: Size, name: Size, cell: Text }

fn with_others(names: List<Text>, cells: List<Text>, others: [OtherColumn]) -> Text {
  var top = names, row = cells, writer = csv.Writer.for_programs(',')
  for other in others {
    at = other.position % (top.size + 1)
    top.insert(at, other_names[other.name % other_names.size])
    row.insert(at, other.cell)
  }

  writer.write_row(top)
  writer.write_row(row)
  writer.take_text()
}

fn OtherColumn.has_line_break(self) -> Bool { @cell.has('\n') or @cell.has('\r') }

test "no other columns change what a drawing says" (others: List<OtherColumn>) {
  drawing = with_others(["x1", "y1", "x2", "y2", "layer"], ["0", "1", "2", "3", "road"], others)
  if others.any(other => other.has_line_break()) {
    expect read_drawing(drawing) fails Problem { line: 2, .. }
  } else {
    expect read_drawing(drawing) == [Stroke { segment: segment(0, 1, 2, 3), layer: "road" }]
  }
}

test "a table's notes are ignored, and its first other column is refused" (
  others: List<OtherColumn>,
) {
  pairs = with_others(["layer", "joins"], ["road", "path"], others)
  headings = pairs.lines()[0].split(',').list()
  if headings.find_where(name => name is "" | " " | "x" | "layers") is some(at) {
    name = if headings[at].is_blank() { "with no name" } else { "\"{headings[at]}\"" }
    expect problem_with_table(pairs) == "1: column {at + 1}, {name}, isn't one of layer,joins,note"
  } else if others.any(other => other.has_line_break()) {
    expect read_joins(pairs) fails Problem { line: 2, .. }
  } else {
    expect read_joins(pairs) == read_joins("layer,joins\nroad,path\n")
  }
}

expect read_joins("NOTE,Joins,note,layer\nno,path,,road\n")
  == read_joins("layer,joins\nroad,path\n")

expect problem_with_table("\nlayer, Allowed ,joins,\n")
  == "2: column 2, \"Allowed\", isn't one of layer,joins,note"

test "a column that's read can't be named twice" {
  name = each("x1", "Y1", " x2", "y2 ", "layer")
  expect problem_with("x1,y1,x2,y2,layer,{name}\n0,1,2,3,a,4\n").starts_with("1: expected a header")
}

expect read_drawing("{header}0,1,2,3,road\n \n").size == 1

table Space   | text: Str {
  space       | " "
  tab         | "\t"
  no_break    | "\u{a0}"
  ideographic | "\u{3000}"
}

fn text_of(spaces: [Space]) -> Text { spaces.map(space => space.text).join("") }

data BlankLine { position: Size, spaces: List<Space> }

fn with_blanks(rows: List<Text>, blanks: [BlankLine], line_end: Str) -> Text {
  var lines = rows
  for blank in blanks {
    lines.insert(blank.position % (lines.size + 1), text_of(blank.spaces))
  }

  lines.join(line_end)
}

test "no blank lines change what either file says" (blanks: List<BlankLine>, is_crlf: Bool) {
  line_end = if is_crlf { "\r\n" } else { "\n" }
  drawing = with_blanks(["x1,y1,x2,y2,layer", "0,1,2,3,road", "4,5,6,7,path"], blanks, line_end)
  expect read_drawing(drawing) == [
    Stroke { segment: segment(0, 1, 2, 3), layer: "road" },
    Stroke { segment: segment(4, 5, 6, 7), layer: "path" },
  ]
  expect read_joins(with_blanks(["layer,joins", "road,path"], blanks, line_end))
    == read_joins("layer,joins\nroad,path\n")
}

test "any kind of space around a heading or a cell is dropped" {
  pad = each(Space.all).text
  expect read_joins("layer,joins\nroad{pad},{pad}path\n").may_join("road", "path")
  expect read_drawing("{pad}x1,y1,x2,y2,layer{pad}\n{pad}0,1{pad},2,3,{pad}a{pad}b{pad}\n")
    == [Stroke { segment: segment(0, 1, 2, 3), layer: "a{pad}b" }]
}

test "a layer with no visible name is refused" {
  expect problem_with("{header}0,0,1,1,{each("\u{a0}", "\u{b}", "\u{200b}")}\n")
    == "2: layer is blank"
}

test "any segment reads back as it was written" (drawn: Segment) {
  text = "{header}{drawn.start.x},{drawn.start.y},{drawn.end.x},{drawn.end.y},road"
  expect read_drawing(text) == [Stroke { segment: drawn, layer: "road" }]
}

test "a bad row is refused with its line" {
  expect problem_with("{header}0,0,1,1,a\n\n2,2,2,2,a\n") == "4: both ends are the same point"
  expect problem_with("{header}0,0,1,1, \n") == "2: layer is blank"
  expect problem_with("{header},,,,\n") == "2: x1 is blank"
  expect problem_with("{header}{each("0,0,1,1", "0,0,1,1,a,b", "0")}\n")
    == "2: a row has a different number of cells than the header"
  expect problem_with("{header}0,{each("1.5", "1e3", "ten", "9223372036854775808")},1,1,a\n")
    == "2: y1 has to be a whole number that fits in 64 bits"
}

test "a missing header is refused" {
  expect problem_with(each("", "0,0,1,2,a\n", "0,0,1,1,a\n", "x1,y1,x2,y2\n"))
    == "1: expected a header with the columns x1,y1,x2,y2,layer, once each"
  expect read_joins("road,path\n") fails Problem { line: 1, .. }
  expect read_joins("road,road\n") fails Problem {
    line: 1,
    message: "expected a header with the columns layer,joins, once each; "
      + "column 1, \"road\", isn't one of layer,joins,note",
  }
}

test "a file of only blank lines is refused at the last that isn't empty, or else at the first" {
  expect problem_with("\n \n\"\"\n\n").starts_with("3: expected a header")
  expect problem_with("\n\n\n").starts_with("1: expected a header")
  expect problem_with_table(" \n") == "1: expected a header with the columns layer,joins, once each"
}

test "a bad header is refused with its own line and reason" {
  expect problem_with("x1,y1,x2,y2,layer,6\" pipe\n") == "1: an unquoted cell contains a quote"
  expect problem_with("x1,y1,x2,y2,layer\r0,0,1,1,a\r") == "1: a CR isn't followed by an LF"
  expect problem_with("\n\nx1,y1\n").starts_with("3: expected a header")
}

table Mistake      | text: Str   | reason: Str {
  bare_quote       | "6\" pipe"  | "an unquoted cell contains a quote"
  text_after_quote | "\"a\"b"    | "there's text after a cell's closing quote"
  unclosed_quote   | "\"a"       | "a quote isn't closed on its line"
  bare_cr          | "a\rb"      | "a CR isn't followed by an LF"
  quoted_lf        | "\"a\nb\""  | "a quote isn't closed on its line"
  quoted_crlf      | "\"\r\n\""  | "a quote isn't closed on its line"
  quoted_cr        | "\"a\rb\""  | "a cell holds a carriage return"
  lf_then_text     | "\"a\nb\"c" | "a quote isn't closed on its line"
}

// How many empty lines come before the header, and before each row.
type Gap = Int where 0 <= it <= 3
type Gaps = List<Gap> where it.size > 0

test "a mistake on any line is reported there, with its reason" (
  gaps: Gaps,
  mistake: Mistake,
  position: Size,
) {
  var lines = List<Text>(), bad_line = 0
  for index, gap in gaps {
    lines.grow_by(gap, "")
    start = if index == 0 { "x1,y1,x2,y2,layer" } else { "0,0,1,1,a" }
    is_bad = index == position % gaps.size
    lines.push("{start},{if is_bad { mistake.text } else { "note" }}")
    if is_bad { bad_line = lines.size }
  }

  expect problem_with(lines.join("\n")) == "{bad_line}: {mistake.reason}"
}

test "a line break is refused even in a cell that's otherwise blank, and alone" {
  row = "\"{each("\n", "\r", " \r\n ")}\"\n"
  expect read_drawing("{row}{header}") fails Problem { line: 1, .. }
  expect read_drawing("{header}{row}") fails Problem { line: 2, .. }
}

table Note     | text: Str           | is_whole: Bool {
  empty        | ""                  | true
  plain        | "new"               | true
  quoted       | "\"a, 6\"\" kerb\"" | true
  quoted_ditto | "\"\"\"\""          | true
  ditto        | "\""                | false
  opening      | "\"a"               | false
  closing      | "a\""               | false
}

// A line with no note at all is blank.
fn with_notes(columns: Str, notes: [Note?], cells_on: fn(Int) -> Text) -> Text {
  var text = "{columns},note\n"
  for index, note in notes {
    text.add(if note is some(given) { "{cells_on(index)},{given.text}\n" } else { "\n" })
  }

  text
}

test "each line that isn't blank is one segment or pair, or else is refused" (notes: List<Note?>) {
  drawing = with_notes("x1,y1,x2,y2,layer", notes, i => "{i},0,{i},1,road")
  pairs = with_notes("layer,joins", notes, i => "road,{i}")
  if notes.find_where(note => note is some(given) and not given.is_whole) is some(index) {
    line = index + 2
    expect problem_with(drawing).starts_with("{line}: ")
    expect problem_with_table(pairs).starts_with("{line}: ")
    return
  }

  var strokes = List<Stroke>(), rules = JoinTable()
  for i, note in notes {
    if note is none { continue }
    strokes.push(Stroke { segment: segment(i, 0, i, 1), layer: "road" })
    rules.allow("road", "{i}")
  }

  expect read_drawing(drawing) == strokes
  expect read_joins(pairs) == rules
}

test "a line may be of any length" {
  layer = "a".repeat(2_000_000)
  expect read_drawing("{header}0,1,2,3,{layer}") == [Stroke { segment: segment(0, 1, 2, 3), layer }]
}

test "a row of the table allows its pair both ways, and nothing else" {
  rules = read_joins("layer,joins\nroad, path\n")
  expect rules.may_join("road", "path") and rules.may_join("path", "road")
  expect not rules.may_join("road", "road") and not rules.may_join("Road", "path")
}

test "damaged input is read or refused, and never panics" (position: u8, new_byte: u8?) {
  var bytes = copy "{header}0,-1,2,3,\"a\"\r\n4,5,4,6,b\n".bytes
  index = Int(position) % bytes.size
  if new_byte is some(byte) { bytes[index] = byte } else { bytes.truncate(index) }
  _ = problem_with(bytes.utf8_lossy())
}
