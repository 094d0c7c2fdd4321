# Reviews

## 2027-01-07, after named ledges
**No bug found.**

### Tried
- 4,000 random small stores with 60 lines each, against a model written afresh from README.md and
  NOTES.md: named ledges, facings, cold goods, equal dates, counts, cancels and codes that are
  numbers or `count`. A quarter were run again with a journal and four restarts. All agreed.
- Odd store files and lines: CRLF, byte-order marks, quotes, ragged rows, doubled headings, a
  spreadsheet's numbers and dates, bad UTF-8, a 20 MB code, the largest sizes, and the program's own
  output and journal as input. Each was read properly or refused with a message.
- A journal cut at every byte, deleted or renamed while in use, reached by hard and symbolic links,
  or pointed at a device or a store file. Six scanners shared one through 720 starts and random
  kills, and all 2,677 lines that they showed were kept, with no space given twice.
- Size: one count that moves 75,000 cases (11 s, with the scans and a journal), and a product with
  1,000 places (7 s for 75,000 scans). The slowest was 18 s, for 300,000 scans of 50,000 products
  under one full ledge, and then 5,000 counts there that each move cases.

Not tried: real power cuts, failing disks, and scanners run by different users.

### For the owner to decide
These all follow README.md or NOTES.md, but could hurt a stocker. They use example/, in which A1
holds 18 BEANS and has room for 30 more. The worst come first.

1. **A journal that loses records gives their space away.** Scan `C1 BEANS 24` and `C2 BEANS 24`,
   which fill A1, and delete the journal's last line. After a restart, `C3 BEANS 24` gets C2's 6
   places on A1, with no notice. With both records overwritten by zeros, it gets 24 there, and the
   notice speaks of "an unfinished record". Should a restart be able to tell?
2. **A store file that's cut short can overfill a shelf.** With `units` as the last column and a
   last count of `18` cut to `1`, `C1 BEANS 40` gets `40 to shelf A1`, with exit code 0. Should a
   file with no last newline be warned about?
3. **Cold goods can be sent to a dry display.** With the row `END1,MILK,0,,`, `C1 MILK 6` gets
   `6 to display END1`, where the cola stands. Should shelves.csv say which places are cold?
4. **A stocker can miss a move.** Scanner A is told `24 to shelf A1` for C1, and scanner B gives
   `count A1 BEANS 30`. Only B sees that C1 is now 18 to the shelf and 6 to the ledge, and A's next
   answer doesn't mention it. If B's output fails, nobody sees it until C1 is rescanned. The owner
   has ruled that moves are shown once, so this is only a reminder that it takes no crash.
5. **A later date that comes from a count warns about no standing case.** After
   `C1 BEANS 24 2028-07-01` and `count A1 BEANS 18 2029-01-01`, neither the count nor a rescan of C1
   says that C1 expires first. Should the count list such cases?
6. **A heading of `Ledge` turns every named ledge off, silently.** With no row for TOP1,
   `C1 BEANS 48` then sends 18 to the back room, past the empty ledge. Should a heading that differs
   only in case be refused?
7. **Any edit to the store's files locks restarts out of tonight's journal,** even a blank line at
   the end of counts.csv. The message asks for a new journal, which forgets every case, and doesn't
   say that undoing the edit would do. Should it?
8. **What's left of a case can go to the back room although its home shelf would take it.** With
   only the rows `A1,BEANS,43,4,` and `END1,BEANS,4,2,`, `C1 BEANS 24` gets `20 to display END1, 4 to
   back room`. A1 has room for 5, but was passed over as not worth a split. Should the rest be
   offered to it again?
