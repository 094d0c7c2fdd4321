// A journal is text. Its first line says which store it's for, and each later line is one change:
// a checksum, the scan or the correction, and what came of it, with tabs between them.
import codec
import crc
import sha256
import ./night { Change, Night }
import ./request { Request }
import ./scan { Scan }
import ./store_files { StoreFiles }

pub table Unusable | message: Str {
  not_a_journal    | "isn't a journal"
  other_store      | "was begun with other store files. To carry on tonight, undo the edit to them, and use `count` to correct a count. A new journal forgets every case, so it's for a new night or after counting again"
  damaged          | "is damaged"
  disagrees        | "has an instruction that this program wouldn't give"
  changed_mid_run  | "was removed, emptied or changed during this run, so cases may have been lost, and you have to count again before beginning a new journal"
}

const title = "shelf-or-back-room journal 1 "

pub fn header(files: StoreFiles) -> Text {
  var hash = sha256.Sha256.new()
  for text in [files.products[..], files.shelves[..], files.counts[..]] {
    hash.add(sha256.sha256(text))
  }

  "{title}{codec.hex(hash.digest())}\n"
}

// Returns what follows the header.
pub fn after_header(journal: [u8], expected: Str) -> [u8] {
  if not journal.starts_with(title) { fail Unusable.not_a_journal }
  journal.strip_prefix(expected) else fail Unusable.other_store
}

fn checksum(body: [u8]) -> Text { Int(crc.crc32(0, body)).hex(8) }

pub fn record(change: Change) -> Text {
  // A correction's lines are only hashed. Its record then stays short enough to be dropped after a
  // crash, however many cases it moves.
  outcome = match change.reply {
    :scanned(scanned) => scanned.case.instruction.text()
    :cancelled(_) | :counted(_) => codec.hex(sha256.sha256(change.reply.text()))
  }

  // The same scan or count may come again after a correction, so this keeps records distinct. It
  // can't follow a tab, or `check_unfinished` would misread a record that has lost its first one.
  stamp = if change.corrections > 0 { " | corrections: {change.corrections}" } else { "" }
  body = "{change.reply.request().text()}\t{outcome}{stamp}"
  "{checksum(body)}\t{body}\n"
}

// Makes a recorded request again, and returns the change that it would now be recorded as.
fn redo(text: [u8], edit night: Night) -> Change {
  claim night.follows(old night) and if succeeds { night.history.has(result) }

  // A journal from before there were corrections may have a case called `cancel` or `count`. No
  // correction can be read as a scan.
  request = Request.scan(Scan.parse(text)) catch _ { Request.parse(text) }
  reply = night.reply(request)
  if reply.is_repeat() { fail Unusable.disagrees }
  Change { reply, corrections: night.corrections }
}

// Returns a line's request and outcome, or none if the line is damaged.
fn fields(line: [u8]) -> ([u8], [u8])? {
  (sum, some(body)) = line.cut('\t') else return none
  if sum != checksum(body).bytes { return none }
  (request, outcome) = body.cut('\t')
  (request, try outcome)
}

// A disk keeps or loses each piece of this many bytes as a whole.
const sector_size = 512

// A record is some 60 bytes long. An end that's longer than this is likelier to be many records
// that were damaged together than one that was unfinished.
const max_unfinished_size = 512

// Whether a line that begins at this offset in the file has only zeros in its first sector. A power
// cut leaves that when the sector with the end of a record reaches the disk first.
fn has_lost_its_start(line: [u8], offset: Int) -> Bool {
  lost = sector_size - offset % sector_size
  lost < line.size and line[..lost].all(byte => byte == 0)
}

// Returns the records, which begin at this offset in the file, without a last one that a crash may
// have left unfinished. Nobody was shown that one. Any other damage may be to a case that has been
// put out, so it's left in for `replay` to refuse.
pub fn finished(records: [u8], offset: Size) -> [u8] {
  claim records.starts_with(result)

  // However much is damaged, no more than this is ever taken for an unfinished record.
  claim records.size - result.size <= 512

  // A line that has its newline is dropped only if it's the last, and begins with a zero.
  claim every at in result.size..records.size {
    if records[at] == '\n' { at == records.size - 1 and records[result.size] == 0 }
  }

  if records.is_empty() { return records }

  last = records.size - 1
  start = records[..last].find_last('\n').map(at => at + 1) else 0
  if records.size - start > max_unfinished_size { return records }

  if records[last] == '\n' {
    is_torn = has_lost_its_start(records[start..], offset + start)
    return if is_torn { records[..start] } else { records }
  }

  // A record that lacks only its newline may have been shown, and it's always safe to keep one.
  if fields(records[start..]) is not none { return records }
  if fields(records[start..last]) is not none { return records[..last] }
  records[..start]
}

// Refuses what `finished` left out, unless a crash could have made it of the night's next record.
// If its request is gone, there's nothing to compare it with.
pub fn check_unfinished(end: [u8], night: Night) {
  (_, some(body)) = end.cut('\t') else return
  (request, some(_)) = body.cut('\t') else return

  var trial = copy night
  change = redo(request, edit trial) catch _ { fail Unusable.damaged }
  written = record(change)
  if end.size > written.size { fail Unusable.damaged }
  for at, byte in end {
    if byte != 0 and byte != written[at] { fail Unusable.damaged }
  }
}

// The records that a night has been through.
pub type Records = Set<List<u8>>

spec fn has_change_of(night: Night, bytes: [u8]) -> Bool {
  any change in night.history { record(change).bytes == bytes }
}

pub spec fn has_been_through(night: Night, known: Records) -> Bool {
  every bytes in known { has_change_of(night, bytes) }
}

// Whether every line is the whole record of a change that the night has made, with the same
// outcome.
pub spec fn has_changes_of(night: Night, records: [u8]) -> Bool {
  records.is_empty() or every line in without_last_newline(records).parts('\n') {
    has_change_of(night, line + ['\n'])
  }
}

fn without_last_newline(records: [u8]) -> [u8] { records.strip_suffix("\n") else records }

// Makes each recorded change again, unless its record is already known. Returns how many different
// records there were.
pub fn replay(records: [u8], edit night: Night, edit known: Records) -> Int {
  proved require has_been_through(night, known)
  claim if succeeds { has_changes_of(night, records) }
  claim night.follows(old night) and has_been_through(night, known)

  if records.is_empty() { return 0 }

  var seen = Set<[u8]>()
  for line in without_last_newline(records).split('\n') {
    invariant night.follows(old night) and has_been_through(night, known)

    seen.add(line)
    replay_line(line, edit night, edit known)
  }

  seen.size
}

fn replay_line(line: [u8], edit night: Night, edit known: Records) {
  proved require has_been_through(night, known)
  claim if succeeds { has_change_of(night, line + ['\n']) }
  claim night.follows(old night) and has_been_through(night, known)
  claim every bytes: List<u8> {
    if has_change_of(old night, bytes) { has_change_of(night, bytes) }
  }

  whole = concat([line, "\n"])
  if known.has(whole) { return }

  (request, _) = fields(line) else fail Unusable.damaged
  change = redo(request, edit night) catch _ { fail Unusable.disagrees }
  if record(change).bytes != whole { fail Unusable.disagrees }
  known.add(whole)
}
