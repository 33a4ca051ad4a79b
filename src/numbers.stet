// Rewrites a number by moving its point, so nothing is rounded however long it is. `Decimal.read`
// won't do, since it takes no exponent of more than three digits, such as the one in 1.4e+0001.

// A number whose first digit is this far from the point is too large or too fine for any column.
const max_places = 20

// Returns "-" or "", and what follows any sign.
fn split_sign(text: Str) -> (Str, Str) {
  if text.strip_prefix("-") is some(rest) { ("-", rest) } else { ("", text.trim_prefix("+")) }
}

fn is_digits(text: Str) -> Bool {
  not text.is_empty() and text.bytes.all(byte => byte.is_digit())
}

// Puts the point after the first `point` digits, and fills any gap with zeros.
fn with_point(digits: Str, point: Int) -> Text {
  if point <= 0 {
    "0.{"0".repeat(-point)}{digits}"
  } else if point >= digits.size {
    digits.pad_end(point, '0')
  } else {
    "{digits[..point]}.{digits[point..]}"
  }
}

// The number with no exponent and no spare zeros. Returns none if the text isn't a number, or is
// one that no column could hold.
pub fn plain(text: Str) -> Text? {
  lower = text.lower_ascii()
  (mantissa, written_exponent) = lower.cut('e')
  exponent = written_exponent else "0"
  (sign, unsigned) = split_sign(mantissa)
  (whole, fraction) = unsigned.cut('.')
  digits = whole + (fraction else "")
  if not is_digits(digits) or not is_digits(split_sign(exponent).1) { return none }

  leading_zeros = digits.bytes.find_where(digit => digit != '0') else return "0"
  point = try (try exponent.to_int()).checked_add(whole.size - leading_zeros)
  if not (-max_places <= point <= max_places) { return none }
  sign + with_point(digits.trim_chars("0"), point)
}

test plain {
  "1.40E+01"                => "14"
  "-1.20E+01"               => "-12"
  "1e3"                     => "1000"
  "125e-4"                  => "0.0125"
  "+.5"                     => "0.5"
  "5."                      => "5"
  "1.4e+0001"               => "14"
  "-0e99999999999999999999" => "0"
  "1e999999999"             => none
  "1e-999999999"            => none
  "10e9223372036854775807"  => none
}

test "what isn't a number stays that way" {
  text = each("", ".", "-", "e1", "0e", "0e+", "0e1.0", "1e1e1", "1.2.3", "-+1", "1 e1", "inf", "٣")
  expect plain(text) is none
}
