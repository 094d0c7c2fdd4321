// Keeps a night's cases in a file, so that they outlast a restart and several scanners can share
// them. Runs take turns at the file, and each turn begins by replaying what the others have added.
import io
import ./journal_format { Unusable, after_header, record, replay }
import ./night { Answer, Night }
import ./scan { Scan }

// `end` is where the last record that this run has replayed or added ends.
pub type Journal { path: Path, header: Text, end: Size = 0, bookmark: io.Bookmark? = none }

// Begins a journal, or else brings the night up to date with the one that's there.
pub fn Journal.open(take path: Path, take header: Text, edit night: Night) -> Journal {
  // Saving it whole means that a crash can't leave half a header.
  if not io.exists(path) {
    io.save_new(path, header) catch io.Error { reason: :exists, .. } {}
  }

  var journal = Journal { path, header }
  turn = journal.take_turn(edit night)
  journal.bookmark = turn.into_bookmark()
  journal
}

// Returns only once the case is safely on the disk, so that nobody acts on an instruction that a
// crash could erase. After a failure of the journal itself, the night is ahead of it and has to
// end.
pub fn Journal.answer(edit self, edit night: Night, scan: Scan) -> Answer {
  var turn = @take_turn(edit night)
  answer = night.answer(scan) catch conflict {
    @bookmark = turn.into_bookmark()  // Without one, the next turn would replay the whole file.
    fail conflict
  }

  if not answer.is_repeat {
    turn.add(record(answer.case))
    turn.sync()
    @end = turn.size
  }

  @bookmark = turn.into_bookmark()
  answer
}

fn Journal.take_turn(edit self, edit night: Night) -> io.Appender {
  var turn = io.open_appender(@path, @bookmark.take())
  match turn.change {
    :same => return turn
    :grown(_) => @end += replay(read_from(turn, @end), edit night).size
    :other => @replay_all(edit turn, edit night)
  }

  if turn.size > @end {
    turn.cut_to(@end)
    Log.line("an unfinished record was dropped from the end of the journal")
  }

  // The run that added those records may have been killed before it could sync them.
  turn.sync()
  turn
}

fn Journal.replay_all(edit self, edit turn: io.Appender, edit night: Night) {
  if turn.size == 0 {
    if not night.cases.is_empty() { fail Unusable.lost_cases }
    turn.add(@header)
  }

  contents = read_from(turn, 0)
  replayed = replay(after_header(contents, @header), edit night)
  if replayed.cases < night.cases.size { fail Unusable.lost_cases }
  @end = @header.size + replayed.size
}

fn read_from(turn: io.Appender, start: Size) -> List<u8> {
  turn.file.read_exact(start, turn.size - start) else fail turn.file.error(:changed)
}
