// A CSV file, checked for line breaks and with its numbers made plain, ready to be decoded.
import csv
import ./numbers

pub data BadInput { message: Text }

// Each row of `text` is on the same line as in the file, so that messages give the right one.
pub type Sheet { pub readonly headings: List<Text>, text: Text }

// What `trim_cells` removes from around a cell or a heading.
const padding = ascii_set(" \t")

// Goes through the file once. `csv.decode` refuses most exponents, so each number is written
// without one, except in `text_columns`, whose cells stay as they are.
pub fn Sheet.read(file: Str, text_columns: [Str] = []) -> Sheet {
  var rows = csv.reader(file, ','), headings = List<Text>(), text = "", next_line = 1
  while next_row(edit rows, file) {
    var cells = copy rows.row
    if headings.is_empty() {
      headings = cells.map(heading => "{heading.trim_chars(padding)}")
    } else {
      for column, edit cell in cells {
        if headings.get(column) is some(heading) and text_columns.has(heading) { continue }
        if numbers.plain(cell.trim_chars(padding)) is some(plain) { cell = plain }
      }
    }

    // The reader skips blank lines, so they're put back.
    for _ in next_line..rows.line { text.push('\n') }
    csv.add_exact_row(edit text, cells, ',', :lf)
    next_line = rows.line + 1
  }

  Sheet { headings, text }
}

pub fn Sheet.decode<T: csv.Csv + Owned>(self, optional_columns: [Str] = []) -> List<T> {
  options = csv.RecordOptions { allow_missing: optional_columns, trim_cells: true }
  csv.decode<T>(@text, ',', options) catch e { fail BadInput { message: "{e}" } }
}

// CSV lets a quoted cell run over several lines, so two stray quotes would swallow the rows between
// them. This refuses such a row.
fn next_row(edit rows: csv.Reader, file: Str) -> Bool {
  has_row = rows.next() catch e {
    if first_broken_line(file) is some(line) { fail line_break_at(line) }
    fail BadInput { message: "{e}" }
  }

  if has_row and rows.row.any(cell => cell.has('\n') or cell.has('\r')) {
    fail line_break_at(rows.line)
  }

  has_row
}

fn line_break_at(line: Int) -> BadInput {
  BadInput { message: "a cell has a line break in it, in the row that begins on line {line}" }
}

// For a file that isn't well formed. The reader's error may only be where a quote that was left
// open on an earlier line runs out, and it doesn't look further on. So each line is read by itself.
fn first_broken_line(file: Str) -> Int? {
  line_feeds = file.count("\n")
  for i, line in file.lines() {
    // The last line may have no line feed, and then a quote that's left open holds no break.
    has_line_feed = i < line_feeds
    if line.has('\r') or (has_line_feed and ends_inside_quotes(line)) { return i + 1 }
  }

  none
}

fn ends_inside_quotes(line: Str) -> Bool {
  _ = csv.rows(line, ',') catch e { return e.kind == :unclosed_quote }
  false
}
