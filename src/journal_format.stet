// A journal is text. Its first line says which store it's for, and each later line is one case:
// a checksum, the scan and the instruction, with tabs between them.
import codec
import crc
import sha256
import ./night { Case, Night }
import ./scan { Scan }
import ./store_files { StoreFiles }

pub table Unusable | message: Str {
  not_a_journal    | "isn't a journal"
  other_store      | "was begun with other store files, so tonight needs a new one"
  damaged          | "is damaged"
  disagrees        | "has an instruction that this program wouldn't give"
  lost_cases       | "has lost cases during this run"
}

const title = "shelf-or-back-room journal 1 "

pub fn header(files: StoreFiles) -> Text {
  var hash = sha256.Sha256.new()
  for text in [files.products[..], files.shelves[..], files.counts[..]] {
    hash.add(sha256.sha256(text))
  }

  "{title}{codec.hex(hash.digest())}\n"
}

// Returns what follows the header.
pub fn after_header(journal: [u8], expected: Str) -> [u8] {
  if not journal.starts_with(title) { fail Unusable.not_a_journal }
  journal.strip_prefix(expected) else fail Unusable.other_store
}

fn checksum(body: [u8]) -> Text { Int(crc.crc32(0, body)).hex(8) }

pub fn record(case: Case) -> Text {
  body = "{case.scan.text()}\t{case.instruction.text()}"
  "{checksum(body)}\t{body}\n"
}

// Returns a line's scan and instruction, or none if the line is damaged.
fn fields(line: [u8]) -> ([u8], [u8])? {
  (sum, some(body)) = line.cut('\t') else return none
  if sum != checksum(body).bytes { return none }
  (scan, instruction) = body.cut('\t')
  (scan, try instruction)
}

// How many whole records were read, and their size in bytes.
pub data Replayed { cases: Int = 0, size: Size = 0 }

// Answers each recorded scan again, which claims its space unless the night already has that case.
// A crash can leave the last record unfinished. Nobody was shown that one, so it's left out.
pub fn replay(records: [u8], edit night: Night) -> Replayed {
  var replayed = Replayed {}, rest = records, has_met_damage = false
  while rest.cut('\n') is (line, some(after)) {
    rest = after
    (scan, instruction) = fields(line) else {
      has_met_damage = true
      continue
    }

    if has_met_damage { fail Unusable.damaged }

    answer = night.answer(Scan.parse(scan)) catch _ { fail Unusable.disagrees }
    if answer.case.instruction.text().bytes != instruction { fail Unusable.disagrees }
    replayed = Replayed { cases: replayed.cases + 1, size: records.size - rest.size }
  }

  replayed
}
