// The files that tests in several places read.

pub const band_header = "name,center_hz,width_octaves,step_db,min_step,max_step\n"
pub const curve_header = "hz,base_db,target_db,ceiling_db\n"
pub const tolerance_header = "hz,base_db,target_db,ceiling_db,tolerance_db\n"

pub const one_band = band_header + "a,1000,2,1.00,-12,12\n"

pub const two_bands = band_header + """
  high,1000,2,1,-12,12
  low,500,2,1,-12,12
  """

pub const three_bands = band_header + """
  low,500,2,1.00,-8,8
  mid,1400,1.5,1.00,-8,8
  high,4000,2,1.00,-8,8
  """

pub const narrow_bands = band_header + """
  a,2000,0.7,1.00,-8,8
  b,2800,0.7,1.00,-8,8
  c,4000,0.7,1.00,-8,8
  """

pub const six_bands = band_header + """
  low,250,2,1.00,-12,12
  low-mid,500,2,1.00,-12,12
  mid,1000,2,1.00,-12,12
  high-mid,2000,1.5,1.00,-12,12
  presence,4000,1.5,1.00,-12,12
  high,8000,1.5,1.00,-12,12
  """

pub fn ten_bands(width_octaves: Str) -> Text {
  var bands: Text = band_header
  for i, hz in [250, 367, 540, 794, 1167, 1714, 2520, 3703, 5443, 8000] {
    bands.add("b{i + 1},{hz},{width_octaves},1.00,-12,12\n")
  }

  bands
}

pub const eleven_pitches = curve_header + """
  250,14.00,10.00,45.00
  350,15.50,11.00,45.00
  500,17.00,14.00,45.00
  750,18.00,19.00,45.00
  1000,18.50,22.00,44.00
  1500,19.00,28.00,42.00
  2000,21.00,31.00,38.00
  3000,24.00,35.00,36.00
  4000,22.00,33.00,36.00
  6000,18.00,30.00,36.00
  8000,14.00,23.00,38.00
  """

// With `three_bands`, the old setting misses one of these tolerances, and the new one meets both.
pub const two_tight_pitches = tolerance_header + """
  500,10.00,12.00,30.00,
  1000,12.00,16.00,30.00,0.50
  1500,12.00,18.00,30.00,
  2000,13.00,19.00,30.00,0.50
  4000,14.00,17.00,30.00,
  """
