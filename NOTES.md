# Notes

## Open questions
SPEC.md leaves these open. Each has the answer that the program gives today.
- **When is a split worthwhile?** Part of a case goes to a shelf or a display if it's at least a
  quarter of the case, or at least as many units as are there already. So an empty shelf is always
  served. The ledge takes all that's left of a case or nothing, since a split there sells nothing.
- **What is "already out"?** The product's stock on home shelves and displays, including tonight's
  earlier cases, but not on ledges. A case is warned about if it expires before any of that stock.
- **What if a case's code comes again with other contents?** That scan is refused, and the first stands.
- **Should a restart notice that the journal has lost cases?** Today it can't if the file was cut
  short, emptied or restored from an older copy, if whole lines were deleted, or if up to 512 bytes
  at its end were wiped. Their space is then given away again. Only a scanner that was already
  running notices. Catching this would take a second file, with the number of cases shown.
- **What if the journal's last record is damaged?** It may have been shown, so the run stops, unless
  the damage looks just like a crash's (see the last rules below). So a crash can stop the run
  although nothing was lost: in a record of over 512 bytes, or as an empty file gets its first line.
- **Should the other scanners stop when the disk fails one of them?** They go on. If the failed one
  couldn't take its record back, they trust it, and a power cut can then erase cases that they've
  shown. Restarting any scanner makes the journal safe again.
- **Must a store file end with a newline?** Today it needn't, so one that's cut short can pass for
  whole. A last count of 18 that's cut to 1 would overfill its shelf.

## Rules that must always hold
1. Every unit in a case is sent somewhere, and no more than the case holds.
2. No shelf, display or ledge is given more than fits beside its count and tonight's earlier cases.
3. Chilled goods never go overhead.
4. Scanning a case again repeats its instruction, and claims no more space.
5. I'm warned when a case expires sooner than stock that's already out.
6. I'm not sent to the back room with a case that would all fit on one of its shelves.

With a journal, these hold across restarts and between scanners too.

## Other rules that a user would notice
- Places of the same kind are tried in the order of their rows in counts.csv.
- counts.csv is trusted about where a product belongs, apart from rule 3. The program doesn't know
  which shelves or displays are refrigerated.
- A product's facings are kept for it even while they're empty. A count above its facings takes the
  extra lanes from the shelf's free width.
- A shelf whose counts and facings need more than its width is reported at the start, and is given
  nothing all night.
- A row for a product that's too wide, tall or deep for its shelf stops the run, as does any other
  mistake in the store's files.
- An unknown product goes to the back room, with a warning to check whether it has to be kept cold.
- An expiry warning names the place with the latest date, and never changes where the case goes.
  Stock with no date causes none. Dates aren't compared with today's.
- Codes are single words with no invisible characters, and their case matters. Blank lines are
  skipped, and so is a byte-order mark at the start of a scan.
- A size is at most 1,000,000 mm and a quantity at most 1,000,000,000, so that nothing overflows.
- An instruction is shown only after it's safely in the journal, if there is one. If the journal or
  the output can't be written, the run stops.
- Each run begins by replacing the journal with a copy, in case the disk failed to save an earlier
  run's last record. It doesn't if the file has a second hard link, or may not be replaced.
- A journal is refused if the store's files have changed since it was begun, or if any of its
  records is damaged, even the last. It's then left as it is.
- The exception is a last record that looks like a crash's work, which is dropped with a notice. It
  breaks off before its end, or has only zeros up to the end of its first 512-byte sector. It's at
  most 512 bytes long, and if its scan can be read, it agrees with the record that scan would get.
- A last record that lacks only its newline is kept, and the newline is put back.
