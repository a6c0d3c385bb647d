fn rounded_up(typed: Str) -> Int? { parse(typed)?.rounded_up }

test "hours are rounded up to a quarter hour, however little they're over" {
  expect ["1,5", "1.5", ",5", "2.", "002", "0", "1,000", "2.6", "2.2500"].map(rounded_up)
    == [6, 6, 2, 8, 8, 0, 4, 11, 9]
  expect rounded_up("2.00000000000000000000000001") == 9
}

test "whatever isn't a plain number is refused" {
  expect parse(each("", ".", ",", "0:30", "1 5", "1.000,5", "1..5", "-1", "+1", "1e1", "2h", "½"))
    is none
  expect parse("9".repeat(30)) is none
}

test "any number is read as the quarter hours on either side" (whole: u8, fraction: u16) {
  (places, mark) = (each(1..=5), each(".", ","))
  scale = 10.pow(places)
  decimals = Int(fraction) % scale
  exact = (Int(whole) * scale + decimals) * 4
  expect parse("{whole}{mark}{decimals.zero_pad(places)}")
    == Quarters { rounded_down: exact / scale, rounded_up: exact.ceil_div(scale) }
}

test "any other character is refused, wherever it is" (other: Char) {
  if other is '0'..='9' | '.' | ',' { return }
  at = each(0..=6)
  expect parse("{"12.345"[..at]}{other}{"12.345"[at..]}") is none
}
