// Keeps a night's cases in a file, so that they outlast a restart and several scanners can share
// them. Runs take turns at the file, and each turn begins by replaying what the others have added.
import io
import ./journal_format { Unusable, after_header, finished, record, replay }
import ./night { Answer, Night }
import ./scan { Scan }

// `end` is where the last record that this run has replayed or added ends.
pub type Journal { path: Path, header: Text, end: Size = 0, bookmark: io.Bookmark? = none }

// Begins a journal, or else brings the night up to date with the one that's there.
pub fn Journal.open(take path: Path, take header: Text, edit night: Night) -> Journal {
  // Saving it whole means that a crash can't leave half a header.
  if not io.exists(path) {
    io.save_new(path, header) catch io.Error { reason: :exists, .. } {}
  }

  var journal = Journal { path, header }
  turn = journal.take_turn(edit night)
  journal.bookmark = turn.into_bookmark()
  journal
}

// Returns only once the case is safely on the disk, so that nobody acts on an instruction that a
// crash could erase. After a failure of the journal itself, the night is ahead of it and has to
// end.
pub fn Journal.answer(edit self, edit night: Night, scan: Scan) -> Answer {
  var turn = @take_turn(edit night)
  answer = night.answer(scan) catch conflict {
    @bookmark = turn.into_bookmark()  // Without one, the next turn would replay the whole file.
    fail conflict
  }

  if not answer.is_repeat {
    turn.add(record(answer.case))
    turn.sync()
    @end = turn.size
  }

  @bookmark = turn.into_bookmark()
  answer
}

fn Journal.take_turn(edit self, edit night: Night) -> io.Appender {
  var turn = io.open_appender(@path, @bookmark.take())
  match turn.change {
    :same => return turn
    :grown(_) => @replay_new(edit turn, edit night)
    :other => @replay_all(edit turn, edit night)
  }

  // The run that added those records may have been killed before it could sync them.
  turn.sync()
  @end = turn.size
  turn
}

fn Journal.replay_new(self, edit turn: io.Appender, edit night: Night) {
  contents = read_from(turn, @end)
  records = finished(contents, @end)
  _ = replay(records, edit night)
  end_after(edit turn, @end, records)
}

fn Journal.replay_all(self, edit turn: io.Appender, edit night: Night) {
  if turn.size == 0 {
    if not night.cases.is_empty() { fail Unusable.lost_cases }
    turn.add(@header)
  }

  contents = read_from(turn, 0)
  records = finished(after_header(contents, @header), @header.size)
  cases = replay(records, edit night)
  if cases < night.cases.size { fail Unusable.lost_cases }
  end_after(edit turn, @header.size, records)
}

// Makes the file end with these records, which it has at this offset, and with their last newline.
fn end_after(edit turn: io.Appender, offset: Size, records: [u8]) {
  end = offset + records.size
  has_more = turn.size > end
  if has_more { turn.cut_to(end) }

  if records.last() is some(byte) and byte != '\n' {
    turn.add("\n")
  } else if has_more {
    Log.line("an unfinished record was dropped from the end of the journal")
  }
}

fn read_from(turn: io.Appender, start: Size) -> List<u8> {
  turn.file.read_exact(start, turn.size - start) else fail turn.file.error(:changed)
}
