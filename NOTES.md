# Notes

## Open questions
Should a night that an older version began be able to go on, if its counts have a line break in a
cell or its shelves have a heading such as `Ledge`? For now it can't. Those files stop the run, and
mending them is an edit, so their journal is refused. Count again and begin a new one.

## Rules that must always hold
A case stands until it's cancelled.
1. Every unit in a standing case is sent somewhere, and no more than the case holds.
2. No shelf, display or ledge is promised more than fits beside its corrected counts and the other
   standing cases.
3. Chilled goods never go overhead.
4. Scanning a standing case again repeats its latest line, and claims no more space.
5. When a case is placed or moved, I'm warned if it expires sooner than stock that's already out.
6. When a case is placed or moved, I'm not sent to the back room if it would all fit on one of its
   shelves.
7. A standing case's instruction changes only when a count leaves no room for it, and then I'm shown
   the new one, unless my scanner dies during that count.
8. Cancelling the new case that I've just scanned leaves the night as if I had never scanned it.
9. When a case is placed or moved, nothing goes to the back room if the ledge above one of its
   shelves or displays can take all that's left of it. By rule 3, no ledge can take chilled goods.
10. No row of the counts is ever silently read as part of another.
11. A running scanner never begins the night again by itself.

With a journal, these hold across restarts and between scanners too.

## Other rules that a user would notice
### Placing a case
- Part of a case goes to a shelf or a display if it's at least a quarter of the case, or at least as
  many units as are there already. So an empty shelf is always served. The ledge takes all that's
  left of a case or nothing, since a split there sells nothing.
- Places of the same kind are tried in the order of their rows in counts.csv. Named ledges where the
  product has no row follow its other ledges, once each, in the order that the shelves and displays
  beneath them are tried.
- A product with a row on a shelf or a display may use the ledge that's named above it, as if it had
  a row there with 0 units, no facings and no date. If it does have a row there, that's used
  instead. If it has none and is too wide, tall or deep for the ledge, it doesn't use it.
- counts.csv is trusted about where a product belongs, apart from rule 3. The program doesn't know
  which shelves or displays are refrigerated.
- A product's facings are kept for it even while they're empty. A count above its facings takes the
  extra lanes from the shelf's free width.
- A shelf whose counts and facings need more than its width is reported at the start, and after each
  count that leaves it so. It's given nothing until a count brings it back into use.
- An unknown product goes to the back room, with a warning to check whether it has to be kept cold.
- What's "already out" is the product's stock on home shelves and displays, but not on ledges, by
  the corrected counts and the standing cases. A case is warned about if it expires before any of
  it.
- An expiry warning names the place with the latest date. Among equal dates, that's counted stock
  first, by row, and then the oldest case's first destination.
- A warning never changes where the case goes. Stock with no date causes none. Dates aren't compared
  with today's.

### Corrections
- `cancel` frees a case's space and its date, and moves no other case. Its code may then be scanned
  afresh, with any contents, as a new case.
- `count` replaces a row's units, and its date if one is given. Tonight's cases stay on top of it. A
  row keeps its date while it has no units, but that date isn't out.
- After a count, the standing cases that send units to that place are gone through, oldest first.
  Each keeps its instruction if those units fit beside the counts and the cases kept so far. The
  others are all withdrawn from everywhere, and then placed again, oldest first, as new scans are.
- A count's moves are shown once, on the scanner that took the count. If that one dies after keeping
  the count but before showing it, the moves stand unseen, and giving the count again moves nothing.
  Scanning a case shows its latest line.
- Neither a move nor a repeat changes a case's age. A case that isn't moved keeps its line, warning
  and all, even where space has come free.
- A correction is refused like a bad scan, and changes nothing, if it's malformed, if no case with
  that code stands, or if there's no such row.
- A product can be counted on a ledge that's named above one of its shelves, unless it's too large
  for that ledge. So can a chilled one, which then takes up width there but is never sent there.
- `cancel` and `count` can't be a case's code. A case that has one in a journal from before still
  stands, and can be cancelled.
- The store's files are never written.

### Input
- If a standing case's code comes again with other contents, that scan is refused.
- A row for a product that's too wide, tall or deep for its shelf stops the run, as does any other
  mistake in the store's files.
- A line break in a cell of counts.csv is an LF or a CR. It's reported before any other mistake in
  that file.
- If a shelf's `ledge` isn't a listed ledge, or a ledge has a `ledge` of its own, the run stops with
  that shelf's name, even if it has no rows in counts.csv.
- A store file needn't end with a newline. So one that's cut short can pass for whole, and a last
  count of 18 that's cut to 1 would overfill its shelf.
- Codes are single words with no invisible characters, and their case matters. Blank lines are
  skipped, and so is a byte-order mark at the start of a line. A line with a mark and then only
  blank space is a blank line. Blank lines count in line numbers.
- A size is at most 1,000,000 mm and a quantity at most 1,000,000,000, so that nothing overflows.

### The journal
- An instruction or a correction is shown only after it's safely in the journal, if there is one. A
  crash keeps a count with all of its moves, or not at all. If the journal or the output can't be
  written, the run stops.
- The other scanners go on when the disk fails one of them. If the failed one couldn't take its
  record back, they trust it, and a power cut can then erase what they've shown. Restarting any
  scanner makes the journal safe again.
- A restart needn't notice that the journal was cut short, emptied or restored from an older copy,
  that whole lines were deleted, or that up to 512 bytes at its end were wiped. It goes by what's
  left, so space can be given away again.
- A running scanner is sure to notice a loss only if the journal is missing, empty or for other
  store files, or lacks a record that this scanner has seen. It can't tell if an older copy is put
  back that has all of those, or if it has seen none and another run has begun a new journal there.
  It then gives space away again.
- A scanner looks at the journal for each scan or correction that it can read, and not between them.
  One that finds it missing may leave an empty file in its place.
- Each run begins by replacing the journal with a copy, in case the disk failed to save an earlier
  run's last record. It doesn't if the file has a second hard link, or may not be replaced.
- A journal is refused if the store's files have changed since it was begun, or if any of its
  records is damaged, even the last. It's then left as it is.
- The exception is a last record that looks like a crash's work, which is dropped with a notice. It
  breaks off before its end, or has only zeros up to the end of its first 512-byte sector. It's at
  most 512 bytes long, and if its scan or correction can be read, it agrees with the record that
  this would get.
- So a crash can stop the run although nothing was lost: in a record of over 512 bytes, or as an
  empty file gets its first line.
- A last record that lacks only its newline is kept, and the newline is put back.
