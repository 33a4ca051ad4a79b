// Reads the two CSV files that describe a device.
import csv
import ./device { Band, Bands, Curve, Pitch }

pub data BadInput { message: Text }

// What `trim_cells` removes from around a cell or a heading.
const padding = ascii_set(" \t")

fn ends_inside_quotes(line: Str) -> Bool {
  _ = csv.rows(line, ',') catch e { return e.kind == :unclosed_quote }
  false
}

// CSV lets a quoted cell run over several lines, so two stray quotes would swallow the rows between
// them. Each line is read by itself here, which also catches a quote that's never closed.
fn refuse_line_breaks(text: Str) {
  line_feeds = text.count("\n")
  for i, line in text.lines() {
    if line.has('\r') or (i < line_feeds and ends_inside_quotes(line)) {
      fail BadInput {
        message: "a cell has a line break in it, in the row that begins on line {i + 1}",
      }
    }
  }
}

fn read_rows<T: csv.Csv + Owned>(text: Str, optional_columns: [Str] = []) -> List<T> {
  refuse_line_breaks(text)
  options = csv.RecordOptions { allow_missing: optional_columns, trim_cells: true }
  csv.decode<T>(text, ',', options) catch e { fail BadInput { message: "{e}" } }
}

// Returns the bands from low to high, whatever their order in the file.
pub fn read_bands(text: Str) -> Bands {
  bands = read_rows<Band>(text).sorted_by(band => band.center_hz)
  if bands.is_empty() { fail BadInput { message: "there are no bands" } }
  bands
}

// The column is optional, so a slip in its heading would otherwise turn every tolerance off.
fn refuse_mistyped_tolerance(text: Str) {
  names = csv.named_reader(text, ',').names catch e { fail BadInput { message: "{e}" } }
  headings = names.map(name => name.trim_chars(padding))
  if headings.has("tolerance_db") { return }
  if headings.first_where(heading => heading.lower_ascii().contains("tol")) is some(mistyped) {
    fail BadInput { message: "{mistyped}: a column of tolerances must be named tolerance_db" }
  }
}

// Returns the pitches from low to high, whatever their order in the file.
pub fn read_curve(text: Str) -> Curve {
  curve = read_rows<Pitch>(text, ["tolerance_db"]).sorted_by(pitch => pitch.hz)
  refuse_mistyped_tolerance(text)
  Curve.of(curve) else fail BadInput { message: "there are no measured pitches with a target" }
}
