test "a scan's date is optional, and its spacing doesn't matter" {
  expect Scan.parse("C1 BEANS 24") == Scan { case: "C1", sku: "BEANS", units: 24 }
  expect Scan.parse(" C1\tMILK  06 2027-01-20\r")
    == Scan { case: "C1", sku: "MILK", units: 6, expires: Date.of(2027, 1, 20) }
}

test "a scan that can't be read says why" {
  expect Scan.parse([0xff]) fails :not_utf8
  expect Scan.parse(each("", "C1 BEANS", "C1 BEANS 24 2027-01-20 x")) fails :wrong_scan
  expect Scan.parse(each("C\u{1b}1 BEANS 24", "C1 BE\u{0}ANS 24")) fails :bad_code
}

test "a case holds from one unit to a billion" {
  expect Scan.parse("C1 BEANS 1000000000").units == 1_000_000_000
  units = each("0", "-1", "1.5", "x", "1000000001", "99999999999999999999999")
  expect Scan.parse("C1 BEANS {units}") fails :bad_units
}

test "the first field that's wrong is the one that's reported" {
  expect Scan.parse("C\u{1b}1 MILK 0 soon") fails :bad_code
  expect Scan.parse("C1 MILK 0 soon") fails :bad_units
}

test "an expiry date has to be real" {
  date = each("2027-02-29", "20270120", "2027-1-2", "2027-01-20x", "soon")
  expect Scan.parse("C1 MILK 6 {date}") fails :bad_date
}

test "a scan reads back from its text" (scan: Scan) { expect Scan.parse(scan.text()) == scan }

test "any line is read or refused" (line: List<u8>) {
  _ = Scan.parse(line) catch _ { return }
}
