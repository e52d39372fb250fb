expect dialable("(785) 555-0142 ext. 2") == "7855550142"
expect dialable("ask for Al") == ""
expect dialable("785–555–0142") == "7855550142"
expect dialable("785-555-0142 (24 hours)") == "7855550142"

test "whatever is written around a number, just that number is dialed" (area: u8, line: u8) {
  (code, last) = ("{200 + Int(area)}", line.zero_pad(4))
  number =
    each("({code}) 555-{last}", "{code}.555.{last}", "+1 {code} 555 {last}", "1{code}555{last}")
  before = each("", "Rt 66: ", "24h line ")
  after = each("", " x2", " #2", ", 2", " (24 hours)", " / 555-0199", " or 785-555-0199")
  expect dialable("{before}{number}{after}") == "{code}555{last}"
}

// Part of a number would reach someone else, since the lead's phone is from another area.
test "nothing is dialed unless there's a whole number" {
  part = each("555-0142", "785-555-TACO", "785-555-014", "785-555-01422")
  expect dialable("{part}{each("", " x123", " (365 days)")}") == ""
}
