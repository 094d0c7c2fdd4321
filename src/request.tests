test "a correction is known by its first word, however it's spaced" {
  expect Request.parse("\u{feff} cancel\tC1\r") == :cancel("C1")
  expect Request.parse("count  A1 BEANS 00")
    == :count(CountRequest { shelf: "A1", sku: "BEANS", units: 0 })
  expect Request.parse("count A1 MILK 1000000000 2027-01-20").text()
    == "count A1 MILK 1000000000 2027-01-20"
  expect Request.parse(each("Cancel BEANS 6", "counts BEANS 6", "C1 cancel 6")) is :scan(_)
}

test "cancel and count aren't a case's code" {
  expect Request.parse(each("cancel BEANS 6", "cancel BEANS 6 2027-01-20")) fails :wrong_cancel
  expect Request.parse("count BEANS 6") fails :wrong_count
  expect Request.parse("count BEANS 6 2027-01-20") fails :bad_count
}

test "a correction that can't be read says why" {
  expect Request.parse(each("cancel", "cancel C1 C2")) fails :wrong_cancel
  expect Request.parse(each("count", "count A1 P 1 2027-01-20 x")) fails :wrong_count
  expect Request.parse(
    each("cancel C\u{200b}1", "count \u{1b} P 1", "count A1 \u{0} 1")
  ) fails :bad_code
  units = each("-1", "+1", "1.5", "1000000001", "99999999999999999999999")
  expect Request.parse("count A1 P {units}") fails :bad_count
  expect Request.parse("count A1 P 1 2027-02-30") fails :bad_date
}

test "a correction reads back from its text, and never as a scan" (
  code: Code,
  count: CountRequest,
) {
  request = each(Request.cancel(code), Request.count(count))
  expect Request.parse(request.text()) == request
  expect Scan.parse(request.text()) fails _
}

test "any line is read or refused" (rest: List<u8>) {
  _ = Request.parse(concat([each("", "cancel ", "count "), rest])) catch _ { return }
}
