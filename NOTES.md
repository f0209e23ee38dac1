# Notes

## Open questions about the spec
- A folder is new to a rescan if the saved catalog lacks it. Is every folder new when the catalog is
  missing or damaged? For now none is, so `rescan Fiction/Austen` counts just that folder. Every book
  is read either way, and only the count would differ.

## Rules that must always hold
1. Whenever the battery dies, and however many saves fail, every book and folder that differs from the
   saved catalog is under a mark that's already on the disk.
2. After a restart, my catalog is exactly what a scan of every book would give.
3. A restart lists only folders that have a mark, opens no book that isn't under one, and never costs
   more than the limit that I set. The limit and the costs are those that were in force when the
   marks were written.
4. No book is lost, overwritten or left half copied, and a change that was answered `ok` stays made.
5. A change that's refused leaves my library as it was.
6. No part of a request is ever taken for the whole.
7. If my books can be read, a full or read-only disk never stops me listing them exactly.
8. However many books a folder holds, the limit never refuses a change because of the others.
9. After I rescan a folder, `list` shows it and all below it exactly as `scan` does.
10. A rescan never changes a book or folder on the disk.
11. Unless the keeper is killed or can't write its replies, every change that it makes is answered.
12. A name that the disk won't take never changes my library.
13. If `list` shows anything below a folder, a rescan of that folder never says `no folder`.

## Other rules
- The limit never gives way to a change. One is refused if its own book marks, and the shelf marks
  of the folders that it makes, cost more to recheck. The reply says what limit it needs. An `add` is
  copied before that's known.
- Whether to save is decided before any mark is widened. Marks are widened only in a write that a
  change needs anyway. So a tree may form in the write after a save, or after a save that failed.
- The number of book marks alone never leads to a save. A removed book costs nothing to recheck, so a
  run of removals from a very large folder only makes the file of marks longer.
- A tree is tried only above a folder in which the change needs a new mark, and one write makes at
  most one tree.
- A book mark is for one spelling of a name, even on a disk that ignores case. It stays until a save
  or a wider mark replaces it, even if no book is there.
- If the limit is lowered or the costs raised while there are marks, an exact catalog comes first, so
  a restart rechecks them all.
- The rules above are about the keeper's own changes. Other programs' changes need `rescan`, even
  beside a marked book. So if one removes a folder that has book marks, its other books stay listed.
  If it has a shelf mark, the folders below it do.
- `rescan FOLDER` clears every mark, so rule 2 has it recheck the marks outside FOLDER too, as a restart
  would. If the catalog or the marks are missing or damaged, it warns and reads every book. Neither is
  in the count that it prints, or in the report.
- FOLDER is spelled as `scan` or `list` prints it, even on a disk that ignores case, and like a request's
  path it has no `./` in front. Any other spelling, or a hidden name or a link, gets `no folder`.
- On a disk that ignores case, a rescanned folder also takes the place of that same folder under an
  older spelling.
- If a book has taken the name of a folder that's gone, a rescan of that folder only drops it. The book
  belongs to the folder above.
- A book is any regular file. Hidden names, links, pipes and devices aren't part of the library, and
  no link is followed in the library or the inbox.
- A folder's entry in the catalog is that it exists, and the books directly in it. So a new subfolder
  is marked, and its parent isn't.
- Folders are made as they're needed, and are never moved or removed, even when they're empty.
- If a change was cut short and left a mark on a folder that it never made, the keeper saves before
  it makes that folder in another case of letters. Rule 2 needs that on a disk that ignores case.
- A name that's taken is refused, even if it's taken by another spelling on a disk that ignores case.
  So is a name that ends in a dot, on a disk that would drop the dot.
- An add or a move first tries its new names as empty files in `.shelves/trial`, and removes them. That
  comes after the check for room and before the copy, and stays out of the report. If the disk is too
  full for it, or read-only, the change is refused.
- A book isn't read again before it's moved or removed, and only its size is checked. One that's gone,
  or whose size isn't the catalog's, can't be moved or removed until a rescan.
- A book in the inbox is refused if it changes while it's copied, or if a program has it open for
  writing. Linux reports an open file only on a local disk, and only to its owner or root. A
  download that was closed unfinished looks like a whole book.
- A move counts its book in both places toward the limit, since a power cut may leave it in both.
- The limit covers reading the marked folders and books that exist. It doesn't cover loading or
  saving the catalog.
- If the catalog or the marks are missing or damaged, a restart warns and reads every book, whatever
  the limit. If it's the marks, the report starts again from zero.
- A book or folder that can't be read stops a scan or a recovery with an error. It's never left out.
- To keep room for a save, an `add` is refused unless it leaves free the saved catalog's size, twice
  what the catalog has gained since, a block for each new folder, and 1 MiB. A `move` has to leave
  the same, with 512 KiB in place of the 1 MiB.
- A keeper that has no marks, and has lost nothing, has nothing to save. So on a full or read-only
  disk it doesn't warn, it answers `save` with `ok`, and its end isn't an error.
- A keeper warns only at its start that it couldn't save, and not again after a `failed:`.
- Marks that a restart found count only once they've been synced. So while a full or read-only disk
  fails even that, a change under them is refused.
- A library has to be on one file system. An add or a move into another that's mounted in it fails.
- Only one command at a time may use the catalog, and a second fails at once. `marks`, `report` and
  `scan` work beside a running keeper. Its changes wait while a `scan` is reading the books.
- The report is stored with the marks, so it leaves out what has happened since they were last
  written, and a crash may lose those latest counts. It also leaves out `init`, `rescan` and the
  copying of books.
- The report counts no save that wasn't made. A recovery that couldn't save is counted only if that
  same keeper later writes the marks.
