# Reviews

## 2027-01-07, after named ledges
**No bug found.**

### Tried
- 4,000 random small stores with 60 lines each, against a model written afresh from README.md and
  NOTES.md: named ledges, facings, cold goods, equal dates, counts, cancels and codes that are
  numbers or `count`. A quarter were run again with a journal and four restarts. All agreed.
- Odd store files and lines: CRLF, byte-order marks, quotes, ragged rows, doubled headings, a
  spreadsheet's numbers and dates, bad UTF-8, a 20 MB code, the largest sizes, and the program's own
  output and journal as input. Each was read properly or refused with a message.
- A journal cut at every byte, deleted or renamed while in use, reached by hard and symbolic links,
  or pointed at a device or a store file. Six scanners shared one through 720 starts and random
  kills, and all 2,677 lines that they showed were kept, with no space given twice.
- Size: one count that moves 75,000 cases (11 s, with the scans and a journal), and a product with
  1,000 places (7 s for 75,000 scans). The slowest was 18 s, for 300,000 scans of 50,000 products
  under one full ledge, and then 5,000 counts there that each move cases.

Not tried: real power cuts, failing disks, and scanners run by different users.

### For the owner to decide
These all follow README.md or NOTES.md, but could hurt a stocker. They use example/, in which A1
holds 18 BEANS and has room for 30 more. The worst come first.

1. **A journal that loses records gives their space away.** Scan `C1 BEANS 24` and `C2 BEANS 24`,
   which fill A1, and delete the journal's last line. After a restart, `C3 BEANS 24` gets C2's 6
   places on A1, with no notice. With both records overwritten by zeros, it gets 24 there, and the
   notice speaks of "an unfinished record". Should a restart be able to tell?
2. **A store file that's cut short can overfill a shelf.** With `units` as the last column and a
   last count of `18` cut to `1`, `C1 BEANS 40` gets `40 to shelf A1`, with exit code 0. Should a
   file with no last newline be warned about?
3. **Cold goods can be sent to a dry display.** With the row `END1,MILK,0,,`, `C1 MILK 6` gets
   `6 to display END1`, where the cola stands. Should shelves.csv say which places are cold?
4. **A stocker can miss a move.** Scanner A is told `24 to shelf A1` for C1, and scanner B gives
   `count A1 BEANS 30`. Only B sees that C1 is now 18 to the shelf and 6 to the ledge, and A's next
   answer doesn't mention it. If B's output fails, nobody sees it until C1 is rescanned. The owner
   has ruled that moves are shown once, so this is only a reminder that it takes no crash.
5. **A later date that comes from a count warns about no standing case.** After
   `C1 BEANS 24 2028-07-01` and `count A1 BEANS 18 2029-01-01`, neither the count nor a rescan of C1
   says that C1 expires first. Should the count list such cases?
6. **A heading of `Ledge` turns every named ledge off, silently.** With no row for TOP1,
   `C1 BEANS 48` then sends 18 to the back room, past the empty ledge. Should a heading that differs
   only in case be refused?
7. **Any edit to the store's files locks restarts out of tonight's journal,** even a blank line at
   the end of counts.csv. The message asks for a new journal, which forgets every case, and doesn't
   say that undoing the edit would do. Should it?
8. **What's left of a case can go to the back room although its home shelf would take it.** With
   only the rows `A1,BEANS,43,4,` and `END1,BEANS,4,2,`, `C1 BEANS 24` gets `20 to display END1, 4 to
   back room`. A1 has room for 5, but was passed over as not worth a split. Should the rest be
   offered to it again?

## 2027-01-07, a second look at the same code
**Two small bugs found,** each an answer that NOTES.md rules out. All inputs use example/, in which
A1 holds 18 BEANS and has room for 30 more.

### Bugs
1. **A running scanner can miss that the journal lost a case, and give its space away.**
   - Input: start scanner A with `--journal j`, scan `C1 BEANS 24`, and leave it running. Copy j to
     bak. On scanner B, with the same journal, scan `C2 BEANS 24`, whose 6 to shelf A1 fill it. Copy
     bak over j, and scan `C3 BEANS 24` on A.
   - Right answer: A stops with exit code 2. Of a journal that's cut short, emptied or restored from
     an older copy, NOTES.md says that "a scanner that was already running is sure to notice".
     README.md promises less, just "the records that this run has seen", so the two disagree.
   - What it did: `C3 BEANS 24 -> 6 to shelf A1, 18 to ledge TOP1`, with no notice and exit code 0.
     A1 is then promised 54 where 48 fit. Likewise, if A has scanned nothing yet, B scans C1 and j
     is deleted, A answers `C3 BEANS 24 -> 24 to shelf A1`.
2. **A blank line that begins with a byte-order mark is refused, unless it's the first.** Joining
   scan files gives one, if a later file has a mark and then a blank line. No scan is lost.
   - Input: `printf 'C1 BEANS 24\n\xef\xbb\xbf\nC2 BEANS 6\n'`, in bash.
   - Right answer: two instructions and exit code 0. NOTES.md says "Blank lines are skipped, and so
     is a byte-order mark at the start of a line."
   - What it did: the two instructions, but also `line 2: expected CASE SKU UNITS, and then an
     expiry date if there is one`, and exit code 1.

### Tried
- Failing disks, on the built program: 4,638 runs with an I/O error, a full disk, an interruption or
  a kill at each file call in turn, or with a file size limit at each byte. They began with no
  journal, or with an empty, whole or torn one. After each, a restart had all that was shown. In 15,
  the runtime panicked at its start, but only as `fcntl` was made to fail as it never really does.
- Older versions: 500 random nights in which one journal was handed between today's program and
  those from before corrections and before named ledges. The answers were the same throughout.
- Scanners beside one that's busy with 60,000 scans (the longest wait was 0.13 s), suspended, or has
  output that nobody reads. A journal whose folder is moved or whose link is pointed elsewhere
  during a run. Odd path names, closed and full streams, and typing at a terminal.
- 87,295 Unicode characters in case codes, through a journal and a restart. Store files with every
  cell quoted or padded, ledges called `null` or `007`, inch marks, and rows of empty cells.

Not tried: real power cuts, network disks, and scanners run by different users.

### For the owner to decide
These follow README.md or NOTES.md, and aren't among the eight above. The worst come first.

1. **Doing the obvious after "has lost cases" forgets the night.** Scan `C1 BEANS 24` with a
   journal, delete the journal, and scan `C2 BEANS 24`. The run stops, but doesn't say what to do.
   Start it again, and C2 gets `24 to shelf A1` with no notice. Should it say to count again?
2. **Two ditto marks hide a row of counts.csv.** Give it a `note` column and the rows
   `A1,BEANS,18,,,checked`, `END1,COLA,4,,,"` and `A1,COLA,22,6,,"`. CSV reads the last as part of a
   note, so `C1 BEANS 120` gets `120 to shelf A1`, where 30 fit, with exit code 0. Should a cell
   with a line break be warned about?
3. **A running scanner ignores an edit to the store's files.** Start it, change A1's 18 BEANS to 48
   in counts.csv, and scan `C1 BEANS 24`. It gets `24 to shelf A1`, which is full. Should it say
   that the files have changed, and that `count` is the way to correct one?
4. **Cases that move together aren't warned about each other's dates, if the older expires first.**
   Give `count A1 COLA 12`, `C1 COLA 4 2028-01-01`, `C2 COLA 4 2029-01-01` and `count A1 COLA 24`.
   Both go to END1, and C1 has no warning. A C1 that moves alone to join C2 does get one. Should
   the warnings be worked out after all the moves?
5. **One suspended scanner can hold up all the others.** Suspend one during its turn at the journal,
   which is easy while it's fed a file. Another then prints `waiting for the lock`, and answers
   nothing until the first goes on or ends. Should there be a time limit?
6. **A feed that's cut off in a line gives a wrong case.** If `C2 BEANS 24` ends at `C2 BEANS 2`,
   with no newline, it gets `2 to shelf A1`. Should a last line with no newline be warned about?
7. **Two codes can look the same and claim space twice.** `é BEANS 24` is a new case when the é is
   sent again as e and an accent, and so is `C1` followed by U+2800, a blank Braille cell. Should
   such codes be refused?
