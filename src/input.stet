// Reads the two CSV files that describe a device.
import csv
import ./device { Band, Bands, Curve, Pitch }

pub data BadInput { message: Text }

fn read_rows<T: csv.Csv + Owned>(text: Str, optional_columns: [Str] = []) -> List<T> {
  options = csv.RecordOptions { allow_missing: optional_columns, trim_cells: true }
  csv.decode<T>(text, ',', options) catch e { fail BadInput { message: "{e}" } }
}

// Returns the bands from low to high, whatever their order in the file.
pub fn read_bands(text: Str) -> Bands {
  bands = read_rows<Band>(text).sorted_by(band => band.center_hz)
  if bands.is_empty() { fail BadInput { message: "there are no bands" } }
  bands
}

// Returns the pitches from low to high, whatever their order in the file.
pub fn read_curve(text: Str) -> Curve {
  curve = read_rows<Pitch>(text, ["tolerance_db"]).sorted_by(pitch => pitch.hz)
  Curve.of(curve) else fail BadInput { message: "there are no measured pitches with a target" }
}
