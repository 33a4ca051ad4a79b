// Reads the two CSV files that describe a device.
import ./device { Band, Bands, Curve, Pitch }
import ./sheet { BadInput, Sheet }

const tolerance_heading = "tolerance_db"

// Returns the bands from low to high, whatever their order in the file.
pub fn read_bands(text: Str) -> Bands {
  bands = Sheet.read(text, text_columns: ["name"]).decode<Band>()
  if bands.is_empty() { fail BadInput { message: "there are no bands" } }
  bands.sorted_by(band => band.center_hz)
}

// Returns the pitches from low to high, whatever their order in the file.
pub fn read_curve(text: Str) -> Curve {
  sheet = Sheet.read(text)
  curve = sheet.decode<Pitch>(optional_columns: [tolerance_heading]).sorted_by(pitch => pitch.hz)

  // This is only a guess, so any flaw in the columns or the rows comes first. With semicolons for
  // commas, say, the whole header is one heading with "tol" in it.
  refuse_mistyped_tolerance(sheet.headings)
  Curve.of(curve) else fail BadInput { message: "there are no measured pitches with a target" }
}

// The column is optional, so a slip in its heading would otherwise turn every tolerance off.
fn refuse_mistyped_tolerance(headings: [Text]) {
  if headings.has(tolerance_heading) { return }
  if headings.first_where(heading => heading.lower_ascii().contains("tol")) is some(mistyped) {
    fail BadInput {
      message: "{mistyped}: a column of tolerances must be named {tolerance_heading}",
    }
  }
}
