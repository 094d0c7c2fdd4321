const files = StoreFiles {
  products: "sku,width_mm,height_mm,depth_mm,storage,max_stack\nP,1,1,1,ambient,\n",
  shelves: "shelf,kind,width_mm,height_mm,depth_mm\nS,home,10,1,1\n",
  counts: "shelf,sku,units,facings,expires\nS,P,0,,\n",
}

fn records_of(lines: [Str]) -> List<Text> {
  var night = Night(files.parse())
  lines.map(line => record(redo(line, edit night)))
}

// Returns how many changes a restart finds in records that begin at this offset in the file.
fn replay_anew(records: [u8], offset: Size = 0) -> Int {
  var night = Night(files.parse()), known: Records = Set()
  kept = finished(records, offset)
  changes = replay(kept, edit night, edit known)
  check_unfinished(records[kept.size..], night)
  changes
}

test "replaying claims the same space again, once" {
  records = records_of(["C1 P 4", "-> P 3 2027-01-20"]).join("")
  var night = Night(files.parse()), known: Records = Set()
  for _ in 0..2 { expect replay(records, edit night, edit known) == 2 }

  expect night.reply(Request.parse("C3 P 4")).text() == "C3 P 4 -> 3 to shelf S, 1 to back room"
}

test "a last record that's cut short is left out, even if zeros follow" {
  records = records_of(["C1 P 4", "C2 P 3"])
  for at in 0..records[1].size - 1 {
    for zeros in [0, 1, records[1].size - at] {
      torn = concat([records[0], records[1][..at], List.filled(zeros, u8(0))])
      expect finished(torn, 0) == records[0].bytes and replay_anew(torn) == 1
    }
  }
}

test "a last record that lost its first sector is left out, but other zeros are damage" {
  records = records_of(["C1 P 4", "C2 P 3"])
  for zeros in 1..records[1].size {
    torn = concat([records[0], List.filled(zeros, u8(0)), records[1][zeros..]])
    offset = 1024 - records[0].size - zeros  // The zeros end just where a sector does.
    expect finished(torn, offset) == records[0].bytes and replay_anew(torn, offset) == 1
    expect replay_anew(torn, offset - 1) fails :damaged
    expect replay_anew(concat([torn, records[0]]), offset) fails :damaged
  }
}

test "a record that's too long to drop is still kept if it lacks only its newline" {
  records = records_of(["{"C".repeat(600)} P 4"])[0]
  expect replay_anew(records.trim_suffix("\n")) == 1
  expect replay_anew(records[..512]) == 0
  expect replay_anew(records[..513]) fails :damaged
}

test "a last record that lacks only its newline is kept" {
  records = records_of(["C1 P 4", "C2 P 3"]).join("").trim_suffix("\n") + each("", "\u{0}", "x")
  expect replay_anew(records) == 2
}

test "no case is forgotten when any one byte is changed or removed" {
  records = records_of(["C1 P 4", "C2 P 3"]).join("")
  for at in 0..records.size - 1 {
    expect replay_anew(records[..at] + records[at + 1..]) fails :damaged
    for byte in 0..256 {
      var changed = copy records.bytes
      changed[at] = u8(byte)
      if changed != records.bytes { expect replay_anew(changed) fails :damaged }
    }
  }
}

test "an end that's more than a record, or other than it was written, isn't a crash's work" {
  records = records_of(["C1 P 4", "C2 P 3"])
  last = records[1].trim_suffix("\n")
  instruction_start = last.size - "3 to shelf S".size
  for at in instruction_start..=last.size {
    // The zeros go past the record's end.
    zeros = List.filled(last.size + 2 - at, u8(0))
    expect replay_anew(concat([records[0], last[..at], zeros])) fails :damaged
    if at == last.size { continue }

    // It has lost its newline, and has a byte that was never written.
    for byte in 1..256 {
      changed = concat([records[0], last[..at], [u8(byte)], last[at + 1..]])
      if u8(byte) != last[at] { expect replay_anew(changed) fails :damaged }
    }
  }

  // A whole record has another after it, but no newline.
  for size in 1..=last.size {
    for between in ["\r", " ", "\u{0}"] {
      expect replay_anew(records[0].replace("\n", between) + last[..size]) fails :damaged
    }
  }
}

test "damage before a whole record isn't a crash's work" {
  records = records_of(["C1 P 4", "C2 P 3"])
  expect replay_anew(records[0].replace("P 4", "P 5") + records[1]) fails :damaged
}

test "a record is refused if its case would now go elsewhere" {
  records = records_of(["C1 P 8", "C2 P 8"])
  expect replay_anew(records[1]) fails :disagrees
}

test "a record is refused if its code is already another case's" {
  expect replay_anew(records_of(["C1 P 4"])[0] + records_of(["C1 P 3"])[0]) fails :disagrees
}

test "a record that's there twice is replayed once, even after its case was cancelled" {
  records = records_of(["C1 P 8", "count S P 4", "cancel C1", "count S P 0", "C1 P 8"])
  var night = Night(files.parse()), known: Records = Set()
  expect replay(records.join("") + records[each(0..5)], edit night, edit known) == 5
  expect night.reply(Request.parse("C2 P 2")).text() == "C2 P 2 -> 2 to shelf S"
  expect night.reply(Request.parse("C3 P 1")).text() == "C3 P 1 -> 1 to back room"
}

test "a correction is refused if it would now move other cases" {
  count = records_of(["C1 P 8", "count S P 4"])[1]
  expect replay_anew(each("", records_of(["C1 P 7"])[0].bytes) + count) fails :disagrees
}

test "a count is dropped whole wherever a crash tears it, however many cases it moves" {
  scans = List.filled_by(10, at => "{"C".repeat(100)}{at} P 1")
  records = records_of(scans.map(line => line[..]) + ["count S P 10"])
  (before, last) = (records[..10].join(""), records[10])
  expect replay_anew(before + last) == 11
  for at in 1..last.size - 1 {
    expect replay_anew(before + last[..at]) == 10
    torn = concat([before, List.filled(at, u8(0)), last[at..]])
    expect replay_anew(torn, 4096 - before.size - at) == 10
  }
}

test "a header is for one set of store files" {
  expect after_header(header(files) + "rest", header(files)) == "rest".bytes
  expect after_header(files.counts, header(files)) fails :not_a_journal
  other = each(
    StoreFiles { ..files, products: "" },
    StoreFiles { ..files, shelves: "" },
    StoreFiles { ..files, counts: "" },
  )
  expect after_header(header(other), header(files)) fails :other_store
}

// A new journal with the old counts would give tonight's space away again.
test "no message suggests a new journal without counting again" {
  message = each(Unusable.all).message
  if message.contains("new") {
    expect message.contains("count again") or message.contains("counting again")
  }
}
