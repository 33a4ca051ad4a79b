// Reads the two CSV files that describe a device.
import csv
import ./device { Band, Bands, Curve, Pitch }
import ./numbers

pub data BadInput { message: Text }

// What `trim_cells` removes from around a cell or a heading.
const padding = ascii_set(" \t")

fn ends_inside_quotes(line: Str) -> Bool {
  _ = csv.rows(line, ',') catch e { return e.kind == :unclosed_quote }
  false
}

// CSV lets a quoted cell run over several lines, so two stray quotes would swallow the rows between
// them. Each line is read by itself here, which also catches a quote that's never closed.
fn refuse_line_breaks(text: Str) {
  line_feeds = text.count("\n")
  for i, line in text.lines() {
    if line.has('\r') or (i < line_feeds and ends_inside_quotes(line)) {
      fail BadInput {
        message: "a cell has a line break in it, in the row that begins on line {i + 1}",
      }
    }
  }
}

fn read_headings(text: Str) -> List<Text> {
  var rows = csv.reader(text, ',')
  if rows.next() { rows.row.map(heading => "{heading.trim_chars(padding)}") } else { [] }
}

// `csv.decode` refuses most exponents, so this writes each number without one. A band's name stays
// as it is, even if it looks like a number, and so do the lines' numbers.
fn with_plain_numbers(text: Str) -> Text {
  headings = read_headings(text)
  var rows = csv.reader(text, ','), changes = List<csv.Change>()
  _ = rows.next()
  while rows.next() {
    for column, cell in rows.row {
      if headings.get(column) != "name" and numbers.plain(cell.trim_chars(padding)) is some(plain) {
        changes.push(:set(rows.row_number, column, plain))
      }
    }
  }

  csv.with_changes(text, csv.Writer.for_programs(','), changes) catch csv.MissingRow(_) {
    panic("each of those rows was just read")
  }
}

fn read_rows<T: csv.Csv + Owned>(text: Str, optional_columns: [Str] = []) -> List<T> {
  refuse_line_breaks(text)
  options = csv.RecordOptions { allow_missing: optional_columns, trim_cells: true }
  csv.decode<T>(with_plain_numbers(text), ',', options) catch e { fail BadInput { message: "{e}" } }
}

// Returns the bands from low to high, whatever their order in the file.
pub fn read_bands(text: Str) -> Bands {
  bands = read_rows<Band>(text).sorted_by(band => band.center_hz)
  if bands.is_empty() { fail BadInput { message: "there are no bands" } }
  bands
}

// The column is optional, so a slip in its heading would otherwise turn every tolerance off.
fn refuse_mistyped_tolerance(text: Str) {
  headings = read_headings(text) catch e { fail BadInput { message: "{e}" } }
  if headings.has("tolerance_db") { return }
  if headings.first_where(heading => heading.lower_ascii().contains("tol")) is some(mistyped) {
    fail BadInput { message: "{mistyped}: a column of tolerances must be named tolerance_db" }
  }
}

// Returns the pitches from low to high, whatever their order in the file.
pub fn read_curve(text: Str) -> Curve {
  curve = read_rows<Pitch>(text, ["tolerance_db"]).sorted_by(pitch => pitch.hz)
  refuse_mistyped_tolerance(text)
  Curve.of(curve) else fail BadInput { message: "there are no measured pitches with a target" }
}
