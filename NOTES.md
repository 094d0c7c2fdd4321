# Notes

## Rules that must always hold
A case stands until it's cancelled. With a journal, these hold across restarts and between scanners.
1. Every unit in a standing case is sent somewhere, and no more than the case holds.
2. No shelf, display or ledge is promised more than fits beside its corrected counts and the other
   standing cases.
3. Chilled and frozen goods never go overhead.
4. Scanning a standing case again repeats its latest line, and claims no more space.
5. When a case is placed or moved, the stocker is warned if it expires sooner than stock that's
   already out.
6. When a case is placed or moved, none of it goes to the back room if one of its places could take
   the whole case, or if one of its ledges, such as one that's named above its shelf or display,
   could take all that's left. By rule 3, no ledge can take chilled or frozen goods.
7. A standing case's instruction changes only when a count leaves no room for it. The stocker who
   gave the count is then shown the new one, unless their scanner dies during that count.
8. Cancelling the new case that was just scanned leaves the night as if it had never been scanned.
9. No row of the counts is ever silently read as part of another.
10. A running scanner never begins the night again by itself.

## Other rules that a user would notice
These are the ones that neither SPEC.md nor README.md gives.

### Placing a case
- Part of a case goes to a shelf or a display if it's at least a quarter of the case, or at least as
  many units as are there already. So an empty shelf is always served. A ledge takes all that's left
  of a case or nothing, since a split there sells nothing.
- Places of the same kind are tried in the order of their rows in counts.csv. Named ledges where the
  product has no row are tried once each, in the order of the shelves and displays beneath them.
- Apart from rule 3, counts.csv is trusted about where a product belongs. The program doesn't know
  which shelves or displays are refrigerated.
- A product's facings are kept for it even while they're empty. A count above its facings takes the
  extra lanes from the shelf's free width.
- A shelf whose counts and facings need more than its width is reported at the start, and after each
  count that leaves it so. It's given nothing until a count brings it back into use.
- An unknown product goes to the back room, with a warning to check whether it has to be kept cold.

### Expiry warnings
- What's "already out" is the product's stock on home shelves and displays, but not on ledges, by
  the corrected counts and the standing cases. Stock with no date causes no warning, and nor does
  the date of a row with no units.
- A warning names the place with the latest date. Among equal dates, that's counted stock first, by
  row, and then the oldest case's first destination.
- A warning never changes where the case goes. Dates aren't compared with today's.

### Corrections
- A cancelled case's date is no longer out. Its code may be scanned afresh, with any contents, and
  is then the newest case. Neither a move nor a repeat changes a case's age.
- A `count` with no date keeps the row's date, even while the row has no units.
- After a count, the standing cases that send units to that place are gone through, oldest first.
  Each keeps its instruction if those units fit beside the counts and the cases kept so far. The
  others are all withdrawn from everywhere, and then placed again, oldest first, as new scans are.
  So a moved case isn't warned about a newer one that moves with it.
- A case that isn't moved keeps its line, warning and all, even where space has come free.
- A chilled or frozen product can be counted on a ledge that's named above one of its shelves,
  unless it's too large for that ledge. It then takes up width there, though it's never sent there.

### Input
- Codes are single words with no invisible characters, and capitals matter in them.
- Blank lines are skipped, but count in line numbers. A byte-order mark at the start of a line is
  ignored, so a line with a mark and then only blank space is a blank line.
- Any mistake in the store's files stops the run. One is a row for a product that's too wide, tall
  or deep for its shelf. Another is a `ledge` that isn't a listed ledge, or that a ledge names,
  which is reported with the shelf's name even if that has no rows in counts.csv.
- A line break in a cell of counts.csv is an LF or a CR. It's reported before any other mistake in
  that file.
- A store file needn't end with a newline. So one that's cut short can pass for whole, and a last
  count of 18 that's cut to 1 would overfill its shelf.
- A size is at most 1,000,000 mm and a quantity at most 1,000,000,000, so that nothing overflows.

### The journal
- If the journal or the output can't be written, the run stops. The other scanners go on.
- Each run begins by replacing the journal with a copy, in case the disk failed to save an earlier
  run's last record. It doesn't if the file has a second hard link, or may not be replaced.
- A scanner looks at the journal for each scan or correction that it can read, and not between them.
  One that finds it missing may leave an empty file in its place.
- A journal with a damaged record, even the last, is left as it is. But a last record that lacks
  only its newline is kept, and the newline is put back.
- A last record that looks like a crash's work is dropped, with a notice. It breaks off before its
  end, or has only zeros up to the end of its first 512-byte sector. It's at most 512 bytes long,
  and if its scan or correction can be read, it agrees with the record that this would get. So a
  crash can stop the run although nothing was lost: in a record of over 512 bytes, or as an empty
  file gets its first line.
- A journal can lose cases unnoticed, and their space is then given away again, in these ways:
  - A restart goes by what's left if the journal was cut short, emptied or restored from an older
    copy, if whole lines were deleted, or if up to 512 bytes at its end were wiped.
  - A running scanner goes on if it finds a journal for the same store files with every record that
    it has seen. So one that has seen none can't tell if another run has begun a new journal there.
  - If the disk fails a scanner that then can't take its record back, the others trust that record,
    and a power cut can erase what they've shown since. Restarting any scanner ends that risk.
- A journal that was written before there were corrections may have a case whose code is `cancel` or
  `count`. That case stands, and can be cancelled.
