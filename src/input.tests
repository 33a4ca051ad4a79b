import ./samples { band_header, curve_header, tolerance_header }

fn bands_problem(rows: Str) -> Text {
  _ = read_bands(band_header + rows) catch e { return e.message }
  "accepted"
}

fn curve_problem(text: Str) -> Text {
  _ = read_curve(text) catch e { return e.message }
  "accepted"
}

test "bands are read, and put in order of pitch" {
  expect read_bands(band_header + "high,4000,0.5,2,0,6\nlow, 31.5, 1, 1.5, -4, 8\n") == [
    Band {
      name: "low",
      center_hz: 31.5,
      width_octaves: 1,
      step_db: 1.5,
      min_step: -4,
      max_step: 8,
    },
    Band {
      name: "high",
      center_hz: 4000,
      width_octaves: 0.5,
      step_db: 2,
      min_step: 0,
      max_step: 6,
    },
  ]
}

test "a curve's columns are found by name, and a pitch may be measured twice" {
  text = "ceiling_db,target_db,note,base_db,hz\n40,20,,5,2000\n41,-3.25,,6,500\n42,21,again,7,2000"
  expect read_curve(text) == [
    Pitch { hz: 500, base_db: 6, target_db: -3.25, ceiling_db: 41 },
    Pitch { hz: 2000, base_db: 5, target_db: 20, ceiling_db: 40 },
    Pitch { hz: 2000, base_db: 7, target_db: 21, ceiling_db: 42 },
  ]
}

test "a target may be blank, but its column may not be missing" {
  expect read_curve(curve_header + "500,1,,30\n1000,2,3,30")[0]
    == Pitch { hz: 500, base_db: 1, target_db: none, ceiling_db: 30 }
  expect curve_problem("hz,base_db,ceiling_db\n1,2,3")
    == "target_db: there's no column with this name, on line 1"
}

test "a band that makes no sense is refused" {
  expect bands_problem("") == "there are no bands"
  expect bands_problem("a,0,1,1,0,1") == "center_hz: must be above 0, on line 2"
  expect bands_problem("a,500,0,1,0,1") == "width_octaves: must be above 0, on line 2"
  expect bands_problem("a,500,1,0,0,1") == "step_db: must be above 0 and at most 200 dB, on line 2"
  expect bands_problem("a,500,1,1,2,1") == "min_step is above max_step, on line 2"
  expect bands_problem("a,500,1,1,0,1.5") == "max_step: must be a whole number, on line 2"
  expect bands_problem("a,500,1,2,0,9223372036854775807")
    == "max_step: must be from -20000 to 20000, on line 2"
}

test "a control may reach 200 dB either way, and no further" {
  expect bands_problem("a,500,1,2,-100,100") == "accepted"
  expect bands_problem(each("a,500,1,2,0,101", "a,500,1,2,-101,0"))
    == "the control's range must be within -200 to 200 dB, on line 2"
}

test "a curve that makes no sense is refused" {
  expect curve_problem(curve_header + each("", "500,10,,30\n1000,12, ,30"))
    == "there are no measured pitches with a target"
  expect curve_problem(curve_header + "500,0,0,200.01")
    == "ceiling_db: must be from -200 to 200 dB, on line 2"
  expect curve_problem(curve_header + "500,0,NaN,30")
    == "target_db: must be a number with at most 2 decimal places, on line 2"
}

// Either guess could let the real response pass the real ceiling.
test "a ceiling isn't rounded, and a missing base gain isn't taken for 0" {
  expect curve_problem(curve_header + "500,0,0,30.005")
    == "ceiling_db: must be a number with at most 2 decimal places, on line 2"
  expect curve_problem("hz,target_db,ceiling_db\n1,2,3")
    == "base_db: there's no column with this name, on line 1"
}

test "a tolerance is blank, or from 0 to 200" {
  curve = read_curve(tolerance_header + "1,0,0,9,\n2,0,0,9, \n3,0,0,9,0\n4,0,0,9,200\n5,0,,9,")
  expect curve.map(pitch => pitch.tolerance_db) == [none, none, 0, 200, none]
}

test "a bad tolerance is refused" {
  expect curve_problem(tolerance_header + "500,0,0,30," + each("-0.01", "200.01"))
    == "tolerance_db: must be from 0 to 200 dB, on line 2"
  expect curve_problem(tolerance_header + "500,0,0,30," + each("1.005", "-", "NaN", "1 dB"))
    == "tolerance_db: must be a number with at most 2 decimal places, on line 2"
}

test "a tolerance on a row without a target is refused" {
  expect curve_problem(tolerance_header + "500,10,12,30,1\n1000,12,,30," + each("2", "0"))
    == "a tolerance needs a target, on line 3"
}

// Three of these make a heading, so many have "tol" in them and many just fall short of it.
table HeadingPiece | text: Str {
  nothing          | ""
  tol              | "tol"
  loud_tol         | "TOL"
  to               | "tO"
  l                | "L"
  rest             | "erance_db"
  unit             | " (dB)"
  space            | " "
  no_break_space   | "\u{a0}"
  form_feed        | "\u{c}"
  right_heading    | "tolerance_db"
}

test "tolerances under a heading with tol in it are read or refused, and never dropped" {
  heading = each(HeadingPiece.all).text + each(HeadingPiece.all).text + each(HeadingPiece.all).text
  name = heading.trim_chars(" ")
  text = "hz,base_db,{heading},target_db,ceiling_db\n500,10,0.5,12,30\n"
  if name == "tolerance_db" {
    expect read_curve(text)[0].tolerance_db == 0.5
    return
  }

  if name.upper_ascii().contains("TOL") {
    expect curve_problem(text).contains(name) and curve_problem(text).contains("tolerance_db")
  } else {
    expect read_curve(text)[0].tolerance_db is none
  }

  beside = "hz,base_db,{heading},target_db,ceiling_db,tolerance_db\n500,10,0.5,12,30,1\n"
  expect read_curve(beside)[0].tolerance_db == 1
}

// What a person might leave in a column of notes. `breaks` says that the cell runs past its line,
// or has a carriage return in it.
table Note       | cell: Str           | breaks: Bool {
  blank          | ""                  | false
  words          | "rig B"             | false
  quoted         | "\"B, 2\"\" tube\"" | false
  empty_quotes   | "\"\""              | false
  ditto          | "\""                | true
  left_open      | "\"as \"\"above"    | true
  two_lines      | "\"one\ntwo\""      | true
  two_crlf_lines | "\"one\r\ntwo\""    | true
  ends_in_break  | "\"one\n\""         | true
  quoted_return  | "\"one\rtwo\""      | true
  bare_return    | "one\rtwo"          | true
}

data NotedLine { note: Note, follows_blank_line: Bool }

// The first line is the header.
data NotedFile {
  lines: List<NotedLine> where 2 <= it.size <= 5,
  has_notes_first: Bool,
  has_crlf: Bool,
  has_byte_order_mark: Bool,
}

// `count_rows` reads a file that has this header, and this row on each of its other lines.
fn NotedFile.check(self, header: Str, row: Str, count_rows: fn(Str) -> Int fails BadInput) {
  ending = if @has_crlf { "\r\n" } else { "\n" }
  var text: Text = if @has_byte_order_mark { "\u{feff}" } else { "" }, first_broken: Int? = none
  for i, line in @lines {
    if line.follows_blank_line { text.add(ending) }
    if line.note.breaks and first_broken is none { first_broken = text.count("\n") + 1 }
    cells = if i == 0 { header } else { row }
    text.add(if @has_notes_first { "{line.note.cell},{cells}" } else { "{cells},{line.note.cell}" })
    text.add(ending)
  }

  if first_broken is some(line) {
    message = "a cell has a line break in it, in the row that begins on line {line}"
    expect count_rows(text) fails BadInput(problem) and problem.message == message
  } else {
    expect count_rows(text) == @lines.size - 1
  }
}

test "each line of either file is a row, or the file is refused at that row" (file: NotedFile) {
  file.check(band_header.trim(), "a,500,1,1,0,1", text => read_bands(text).size)
  file.check(curve_header.trim(), "500,10,12,30", text => read_curve(text).size)
}

test "a stray quote that holds no line break is refused as what it is" {
  expect curve_problem(curve_header + "500,10,12,\"30") == "a quote isn't closed, on line 2"
  expect curve_problem(curve_header + "500,10,12,3\"0\n")
    .starts_with("an unquoted cell contains a quote, on line 2")
}

// From the most urgent to the least, each as a row of a curve that has a heading with "tol" in it.
table Flaw    | row: Str             | message: Str {
  line_break  | "1,0,0,9,\"a\nb\"\n" | "a cell has a line break in it"
  stray_quote | "1,0,0,9,2\" tube\n" | "an unquoted cell contains a quote"
  bad_value   | "1,x,0,9,\n"         | "base_db: must be a number"
  bad_heading | "1,0,0,9,\n"         | "tol: a column of tolerances must be named"
  no_target   | "1,0,,9,\n"          | "tol: a column of tolerances must be named"
}

test "of a file's flaws, the most urgent is reported, wherever it is" {
  (first, second) = (each(Flaw.all), each(Flaw.all))
  most_urgent = if Int(first) < Int(second) { first } else { second }
  text = "hz,base_db,target_db,ceiling_db,tol\n" + first.row + second.row
  expect curve_problem(text).starts_with(most_urgent.message)
}

test "a file with the wrong separator isn't blamed on its tolerance heading" {
  expect curve_problem("hz;base_db;target_db;ceiling_db;tolerance_db\n1;0;0;9;1\n")
    .starts_with("hz: there's no column with this name")
}

// A number of up to four decimal places, and a way to write it with an exponent.
data Spelling {
  digits: Int where -30_000 <= it <= 30_000,
  places: Int where 0 <= it <= 4,
  exponent: Int where -25 <= it <= 25,
  exponent_width: Int where 1 <= it <= 5,
  has_capital: Bool,
  has_plus: Bool,
  has_spare_zeros: Bool,
}

// Writes `digits` divided by ten to the power of `places`.
fn with_places(digits: Int, places: Int) -> Text {
  if places <= 0 { return "{digits}" + "0".repeat(-places) }
  padded = digits.abs().zero_pad(places + 1)
  point = padded.size - places
  "{if digits < 0 { "-" } else { "" }}{padded[..point]}.{padded[point..]}"
}

fn Spelling.plain(self) -> Text { with_places(@digits, @places) }

fn Spelling.with_exponent(self) -> Text {
  spare = if @has_spare_zeros { 6 } else { 0 }
  mantissa = with_places(@digits * Int(10).pow(spare), @places + @exponent + spare)
  letter = if @has_capital { "E" } else { "e" }
  sign = if @exponent < 0 { "-" } else if @has_plus { "+" } else { "" }
  "{mantissa}{letter}{sign}{@exponent.abs().zero_pad(@exponent_width)}"
}

// What's read with this number in each column of each file in turn, or why the file is refused.
fn readings(number: Str) -> List<Text> {
  var all = List<Text>()
  for column in 1..6 {
    var cells: List<Text> = ["a", "500", "1", "0.01", "-20000", "20000"]
    cells[column] = number
    all.push("{read_bands(band_header + cells.join(","))}" catch e { e.message })
  }

  for column in 0..5 {
    var cells: List<Text> = ["500", "10", "12", "30", "1"]
    cells[column] = number
    all.push("{read_curve(tolerance_header + cells.join(","))}" catch e { e.message })
  }

  all
}

test "a number means the same with an exponent as without, in every column" (number: Spelling) {
  expect readings(number.with_exponent()) == readings(number.plain())
}

test "a level is read as its value, or refused if that's past a limit" (number: Spelling) {
  text = curve_header + "500,{each(number.plain(), number.with_exponent())},12,30"
  (hundredths, divisor) = (100 * number.digits, Int(10).pow(number.places))
  if hundredths % divisor == 0 and (hundredths / divisor).abs() <= 20_000 {
    expect read_curve(text)[0].base_db.units == hundredths / divisor
  } else {
    expect curve_problem(text).starts_with("base_db: must be ")
  }
}

test "the limits on a number with an exponent go by its value" {
  expect curve_problem(curve_header + "500,1.4001E+01,12,30")
    == "base_db: must be a number with at most 2 decimal places, on line 2"
  expect bands_problem("a,500,1,1,0,1.25E+01") == "max_step: must be a whole number, on line 2"
  expect readings(each("1e999999999", "-1e999999999", "1e-999999999"))
    .all(reading => reading.contains(": must be a "))
}

test "the highest pitch that can be written out may have an exponent too" {
  expect readings("9.223372036854775807e16") == readings("92233720368547758.07")
  expect curve_problem(curve_header + "9.223372036854775807e16,0,0,0") == "accepted"
}

test "a band's name that looks like a number is kept" {
  name = each("1e3", "007", "2.50")
  header = "center_hz, name ,width_octaves,step_db,min_step,max_step\n"
  expect read_bands("{header}1e3,{name},1,1,0,1")[0].name == name
}

test "a number with an exponent may be quoted or padded, and blank lines still count" {
  text = "\u{feff}\r\n{curve_header}\r\n\"5e2\", 1e1\t,1.2e1,3e1\r\n\r\n,,,\r\n"
  expect read_curve(text) == [Pitch { hz: 500, base_db: 10, target_db: 12, ceiling_db: 30 }]
  expect curve_problem(text + "1e3,0,0,2.01e2")
    == "ceiling_db: must be from -200 to 200 dB, on line 7"
}
