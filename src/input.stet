// Reads the two CSV files that describe a device.
import csv
import ./device { Band, Bands, Curve, Pitch }

pub data BadInput { message: Text }

fn read_rows<T: csv.Csv + Owned>(text: Str) -> List<T> {
  csv.decode<T>(text, ',', csv.RecordOptions { trim_cells: true }) catch e {
    fail BadInput { message: "{e}" }
  }
}

// Returns the bands from low to high, whatever their order in the file.
pub fn read_bands(text: Str) -> Bands {
  bands = read_rows<Band>(text).sorted_by(band => band.center_hz)
  if bands.is_empty() { fail BadInput { message: "there are no bands" } }
  bands
}

// Returns the pitches from low to high, whatever their order in the file.
pub fn read_curve(text: Str) -> Curve {
  curve = read_rows<Pitch>(text).sorted_by(pitch => pitch.hz)
  Curve.of(curve) else fail BadInput { message: "there are no measured pitches with a target" }
}
