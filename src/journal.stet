// Keeps a night's cases and corrections in a file, so that they outlast a restart and several
// scanners can share them. Runs take turns at the file, and each turn begins by replaying what the
// others have added. `Journal.reply_or_stop` says when a scanner that's running has to stop.
import file_details
import io
import ./journal_format {
  Records, Unusable, after_header, check_unfinished, finished, has_been_through, has_changes_of,
  record, replay,
}
import ./night { Change, Night, Reply }
import ./request { Request }

// A bookmark is taken only when the file ends with a whole record, and the night has made them all.
pub type Journal { path: Path, header: Text, known: Records = Set(), bookmark: io.Bookmark? = none }

pub spec fn Journal.is_for(self, night: Night) -> Bool { has_been_through(night, @known) }

// Whether this call took a turn, read all that was new to the end of the file, and gave the night
// each finished record's change. That takes the Appender's word for what's new.
spec fn has_caught_up(night: Night, header: Str) -> Bool {
  any io.open_appender(_, _, _, _) returned turn {
    turn.change is :same or any io.File.read_exact(_, start, _) returned some(contents) {
      start + contents.size >= turn.size and match turn.change {
        :grown(from) => start == from and has_changes_of(night, finished(contents, from))
        else => start == 0
          and contents.starts_with(header)
          and has_changes_of(night, finished(contents[header.size..], header.size))
      }
    }
  }
}

// Begins a journal, or else brings the night up to date with the one that's there.
pub fn Journal.open(take path: Path, take header: Text, edit night: Night) -> Journal {
  claim night.follows(old night)
  claim if succeeds { has_caught_up(night, result.header) and result.is_for(night) }

  var journal = Journal { path, header }
  var turn = journal.first_turn()
  journal.catch_up(edit turn, edit night) catch Shrunk(_) { panic("a new run has seen no record") }
  journal.save_anew(turn)
  journal
}

// Takes a run's first turn, and gives the journal its header if it's missing or empty.
fn Journal.first_turn(self) -> io.Appender {
  // A missing one is saved whole, so that a crash can't leave half a header.
  if not io.exists(@path) {
    io.save_new(@path, @header) catch io.Error { reason: :exists, .. } {}
  }

  // An empty one is filled in place, since it may have another name, or be in a folder where it
  // can't be replaced. Doing that in the turn means that only one scanner adds the header.
  var turn = io.open_appender(@path)
  if turn.size == 0 { turn.add(@header) }
  turn
}

// If the disk failed an earlier run, it may have left a record that reads back but that no sync
// will ever save. Only a new copy of the file makes that one safe to show.
fn Journal.save_anew(self, turn: io.Appender) {
  // A scanner that uses another of the file's names would be left with the old copy.
  if file_details.metadata_of(turn.file).links > 1 { return }

  // A file that may be added to but not replaced, as in someone else's folder, is used as it is.
  io.save(@path, read_from(turn, 0)) catch io.Error { reason: :denied | :busy, .. } {}
}

// Returns only once the change is safely on the disk, so that nobody acts on a reply that a crash
// could erase. After a failure of the journal itself, the night is ahead of it and has to end.
pub fn Journal.reply(edit self, edit night: Night, request: Request) -> Reply {
  proved require @is_for(night)
  claim @is_for(night)

  // The reply is the night's, given in a single turn at the file, once it has everyone's changes.
  claim io.open_appender.calls.size <= 1
  claim before io.open_appender(path, _, _, _) { path == old @path }
  claim if succeeds { has_caught_up(night, @header) }
  claim if succeeds {
    last Night.reply(_, asked) returned given and asked == request and given == result
  }

  claim if succeeds { result.request() == request and night.bears_out(result) }

  // No case is forgotten, and one that the night already had gets the same instruction, unless
  // there has been a correction to it.
  claim night.follows(old night)
  claim if succeeds
      and result is :scanned(scanned)
      and (old night).cases.get(scanned.case.scan.case) is some(first) {
    (scanned.is_repeat and scanned.case == first) or night.has_corrected(first.scan.case, old night)
  }

  // A new case or a correction is recorded, and all that was read or added is synced.
  claim if succeeds and not result.is_repeat() {
    last io.Appender.add(_, added) returned _
      and added == record(Change { reply: result, corrections: night.corrections }).bytes
  }

  claim if succeeds {
    after io.Appender.add(_, _) returned _ { io.Appender.sync returned _ }
  }

  claim if succeeds {
    after io.File.read_exact(_, _, _) returned _ { io.Appender.sync returned _ }
  }

  // The night is never begun again: a journal that was missing or empty gives no reply.
  claim if succeeds {
    every io.open_appender(_, _, _, _) returned turn { turn.size > 0 }
  }

  claim io.save never called and io.save_new never called

  // Nothing else is recorded, so a repeat or a refused line leaves no trace.
  claim before io.Appender.add(_, added) {
    added == "\n".bytes
      or (last Night.reply returned given
        and not given.is_repeat()
        and last record(change) returned text
        and change.reply == given
        and added == text.bytes)
  }

  @reply_or_stop(edit night, request)
}

// A turn found less in the file than this run has seen there.
type Shrunk = empty | lacks_a_record

// Takes a turn, and sorts out its failures. Any but the night's refusal of the line stops the run.
fn Journal.reply_or_stop(edit self, edit night: Night, request: Request) -> Reply {
  proved require @is_for(night)

  @reply_in_turn(edit night, request) catch e {
    match e {
      // It was removed, emptied or cut back between turns.
      Shrunk(_) => fail Unusable.changed_mid_run
      // It was replaced. Undoing an edit to the store's files wouldn't bring it back.
      Unusable(:other_store) => fail Unusable.changed_mid_run
      // It was changed or removed during the turn, or its folder was removed.
      io.Error(error) if error.reason is :changed or @has_gone() => fail Unusable.changed_mid_run
      // A damaged journal, a failing disk and a refused line each have their own message.
      else => fail e
    }
  }
}

fn Journal.has_gone(self) -> Bool {
  found = io.stat(@path) catch _ { return false }  // The caller has a better error to report.
  found is not some(file) or file.size == 0
}

fn Journal.reply_in_turn(edit self, edit night: Night, request: Request) -> Reply {
  proved require @is_for(night)

  // Opening a journal that's missing makes an empty one.
  var turn = io.open_appender(@path, @bookmark.take())
  if turn.size == 0 { fail Shrunk.empty }
  @catch_up(edit turn, edit night)

  reply = night.reply(request) catch refusal {
    @bookmark = turn.into_bookmark()  // Without one, the next turn would replay the whole file.
    fail refusal
  }

  if not reply.is_repeat() {
    text = record(Change { reply, corrections: night.corrections })
    turn.add(text)
    turn.sync()
    @known.add(text.into_bytes())
  }

  @bookmark = turn.into_bookmark()
  reply
}

fn Journal.catch_up(edit self, edit turn: io.Appender, edit night: Night) {
  proved require @is_for(night)

  // Only what follows the finished records is ever cut off, and only once it has been checked.
  claim before io.Appender.cut_to(_, size) {
    last finished(_, offset) returned records and size == offset + records.size
  }

  claim before io.Appender.cut_to(_, _) { check_unfinished returned _ }

  match turn.change {
    :same => return
    :grown(from) => @replay_new(edit turn, from, edit night)
    :other => @replay_all(edit turn, edit night)
  }

  // The run that added those records may have been killed before it could sync them.
  turn.sync()
}

fn Journal.replay_new(edit self, edit turn: io.Appender, from: Size, edit night: Night) {
  proved require @is_for(night)

  contents = read_from(turn, from)
  records = finished(contents, from)
  _ = replay(records, edit night, edit @known)
  check_unfinished(contents[records.size..], night)
  end_after(edit turn, from, records)
}

fn Journal.replay_all(edit self, edit turn: io.Appender, edit night: Night) {
  proved require @is_for(night)

  contents = read_from(turn, 0)
  records = finished(after_header(contents, @header), @header.size)
  found = replay(records, edit night, edit @known)
  if found < @known.size { fail Shrunk.lacks_a_record }
  check_unfinished(contents[@header.size + records.size..], night)
  end_after(edit turn, @header.size, records)
}

// Makes the file end with these records, which it has at this offset, and with their last newline.
fn end_after(edit turn: io.Appender, offset: Size, records: [u8]) {
  end = offset + records.size
  has_more = turn.size > end
  if has_more { turn.cut_to(end) }

  if records.last() is some(byte) and byte != '\n' {
    turn.add("\n")
  } else if has_more {
    Log.line("an unfinished record was dropped from the end of the journal")
  }
}

fn read_from(turn: io.Appender, start: Size) -> List<u8> {
  turn.file.read_exact(start, turn.size - start) else fail turn.file.error(:changed)
}
