# Notes

## Rules that must always hold
The first three are about the keeper's own changes. Another program's changes need a `rescan`.

1. Whenever the battery dies, and however many saves fail, every book and folder that differs from the
   saved catalog is under a mark that's already on the disk.
2. After a restart, my catalog is exactly what a scan of every book would give.
3. A restart lists only folders that have a mark, opens no book that isn't under one, and never costs
   more than the limit that I set. The limit and the costs are those that were in force when the
   marks were written.
4. No book is lost, overwritten or left half copied, and a change that was answered `ok` stays made.
5. A change that's refused, or that has a name that the disk won't take, leaves my library as it was.
6. No part of a request is ever taken for the whole.
7. Unless the keeper is killed or can't write its replies, every change that it makes is answered.
8. If my books can be read, a full or read-only disk never stops me listing them exactly.
9. However many books a folder holds, the limit never refuses a change because of the others.
10. After I rescan a folder, `list` shows it and all below it exactly as `scan` does. If `list` shows
    anything below that folder, the rescan never says `no folder`.
11. A rescan never changes a book or folder on the disk.

## Other rules
### The library
- A book is any regular file. Hidden names, links, pipes and devices aren't part of the library, and
  no link is followed in the library or the inbox.
- Folders are made as they're needed, and are never moved or removed, even when they're empty.
- A library has to be on one file system. An add or a move into another that's mounted in it fails.
- Only one command at a time may use the catalog, and a second fails at once. `marks`, `report` and
  `scan` work beside a running keeper. Its changes wait while a `scan` is reading the books.

### Adding and moving
- A name that's taken is refused, even if it's taken by another spelling on a disk that ignores case.
  So is a name that ends in a dot, on a disk that would drop the dot.
- To keep room for a save, an `add` is refused unless it leaves free the saved catalog's size, twice
  what the catalog has gained since, a block for each new folder, and 1 MiB. A `move` has to leave
  the same, with 512 KiB in place of the 1 MiB.
- After the check for room, the new names are tried as empty files in `.shelves/trial`, and removed. If
  the disk is too full for that, or read-only, the change is refused. An `add` then copies its book,
  and only after that is it held to the limit.
- A book in the inbox is refused if it changes while it's copied, or if a program has it open for
  writing. Linux reports an open file only on a local disk, and only to its owner or root. A
  download that was closed unfinished looks like a whole book.

### Marks and the limit
- The limit covers reading the marked folders and books that exist, and not loading or saving the
  catalog. A move counts its book in both places, since a power cut may leave it in both. A removed
  book costs nothing, and the number of marks alone never leads to a save.
- Whether to save is decided before any mark is widened, so a tree may form in the write after a save,
  or after one that failed. One write makes at most one tree, above a folder that needed a new mark.
- A book mark is for one spelling of a name, even on a disk that ignores case. It stays until a save
  or a wider mark replaces it, even if no book is there.
- If a change was cut short and left a mark on a folder that it never made, the keeper saves before
  it makes that folder in another case of letters. Otherwise a restart could find the folder twice.

### Restarts and rescans
- An exact catalog comes before the limit. If the limit is lowered or the costs are raised while there
  are marks, a restart rechecks them all. If the catalog or the marks are missing or damaged, a restart
  or a rescan warns and reads every book.
- Even then, `rescan FOLDER` counts only the folder that it starts from, with all below it. A lost
  catalog makes no folder new to a rescan.
- If another program removes a folder that has book marks, a restart leaves its other books in the
  catalog. If the folder has a shelf mark, a restart leaves the folders below it.
- A rescan's FOLDER is spelled as `scan` or `list` prints it, with no `./` in front. Any other spelling,
  a hidden name or a link gets `no folder`. That holds on a disk that ignores case too, where the
  rescanned folder also takes the place of its older spellings.
- If a book has taken the name of a folder that's gone, a rescan of that folder only drops it. The book
  belongs to the folder above.

### A full or read-only disk
- A keeper that has no marks, and has lost nothing, has nothing to save. So it doesn't warn, it answers
  `save` with `ok`, and its end isn't an error. Any other warns only at its start, and not again after
  a `failed:`.
- Marks that a restart found count only once they've been synced. While the disk fails even that, a
  change under them is refused.

### The report
- It's stored with the marks, so it leaves out what has happened since they were last written, a crash
  may lose those latest counts, and it starts again from zero if the marks are lost.
- It leaves out `init`, the trial of names, the copying of books, and any save that wasn't made. A
  recovery that couldn't save is counted only if that same keeper later writes the marks.
