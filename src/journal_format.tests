const files = StoreFiles {
  products: "sku,width_mm,height_mm,depth_mm,storage,max_stack\nP,1,1,1,ambient,\n",
  shelves: "shelf,kind,width_mm,height_mm,depth_mm\nS,home,10,1,1\n",
  counts: "shelf,sku,units,facings,expires\nS,P,0,,\n",
}

fn records_of(lines: [Str]) -> List<Text> {
  var night = Night(files.parse())
  lines.map(line => record(night.answer(Scan.parse(line)).case))
}

fn replay_anew(records: [u8]) -> Replayed {
  var night = Night(files.parse())
  replay(records, edit night)
}

test "replaying claims the same space again, once" {
  records = records_of(["C1 P 4", "-> P 3 2027-01-20"]).join("")
  var night = Night(files.parse())
  for _ in 0..2 {
    expect replay(records, edit night) == Replayed { cases: 2, size: records.size }
  }

  expect night.answer(Scan.parse("C3 P 4")).text() == "C3 P 4 -> 3 to shelf S, 1 to back room"
}

test "a last record that's cut short or garbled is left out" {
  records = records_of(["C1 P 4", "C2 P 3"])
  first = Replayed { cases: 1, size: records[0].size }
  for at in 0..records[1].size {
    expect replay_anew(records[0] + records[1][..at]) == first
    var garbled = copy records[1].bytes
    garbled[at] = 0
    expect replay_anew(concat([records[0], garbled])) == first
  }
}

test "damage before a whole record isn't a crash's work" {
  records = records_of(["C1 P 4", "C2 P 3"])
  expect replay_anew(records[0].replace("P 4", "P 5") + records[1]) fails :damaged
}

test "a record is refused if its case would now go elsewhere" {
  records = records_of(["C1 P 8", "C2 P 8"])
  expect replay_anew(records[1]) fails :disagrees
}

test "a header is for one set of store files" {
  expect after_header(header(files) + "rest", header(files)) == "rest".bytes
  expect after_header(files.counts, header(files)) fails :not_a_journal
  other = each(
    StoreFiles { ..files, products: "" },
    StoreFiles { ..files, shelves: "" },
    StoreFiles { ..files, counts: "" },
  )
  expect after_header(header(other), header(files)) fails :other_store
}
