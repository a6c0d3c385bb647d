// Reads a number of hours as it was typed. It goes by the digits, since a float would round.
import ./clock { hour }

// The quarter hours on either side of the number. They're the same if it falls on one.
pub data Quarters { rounded_down: Int, rounded_up: Int }

// Takes digits with at most one decimal point, which may be a comma.
pub fn parse(typed: Str) -> Quarters? {
  claim never panics

  text = typed.replace(",", ".")
  (whole, after_point) = text.cut('.')
  decimals = after_point else ""
  digits = "{whole}{decimals}"
  if digits.is_empty() or not digits.bytes.all(it => it.is_digit()) { return none }

  padded = "{digits}00"
  hundredths = try padded.bytes[..whole.size + 2].parse_digits(10)
  quarter = 100 / hour
  is_exact = hundredths % quarter == 0 and padded.bytes[whole.size + 2..].all(it => it == '0')
  rounded_down = hundredths / quarter
  Quarters { rounded_down, rounded_up: if is_exact { rounded_down } else { rounded_down + 1 } }
}
