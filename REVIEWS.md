# Reviews

## 2027-01-09, at 563795d
One bug, which is small and gives an error. No book was lost, and no restart was wrong after a keeper's
own changes.

### What I tried
All on the built program, on ext4 and tmpfs. Not tried: FAT, a really full disk, or a real power cut.
- 13,000 random runs of adds, moves, removals, kills and rescans, under varied costs and odd names
  (line feeds, quotes, bytes that aren't UTF-8). In over half, another program changed the library too.
- 2,657 runs with a kill or a disk error (full, over quota, read-only, denied, I/O) injected at a call.
- Zeroed, empty and mixed-up files in `.shelves`, and a library renamed or stripped of them while in use.
- Links, pipes and `..` in the inbox, a library inside another, and the program piped into itself.
- Closed, full and blocked output, a request of 100 MB, a path of 6,000 bytes, a book of 5 GiB,
  100,000 books in one folder, and 200,000 folders.

### Bugs
**1. A deleted folder gets `no folder` from `rescan`, while `list` still shows books in it.**

```sh
mkdir -p lib/Fiction/Austen lib/Poetry in
echo emma > lib/Fiction/Austen/emma
echo new > in/n
./shelves lib init --costs costs.example.json
(echo 'add n Fiction/n'; sleep 2) | timeout -s KILL 1 ./shelves lib keep --inbox in
./shelves lib marks            # shelf Fiction/
rm -r lib/Fiction              # as over USB, after the flat battery
./shelves lib rescan Poetry    # `list` or `recover` here does the same
./shelves lib rescan Fiction
./shelves lib list
```

- **Right answer:** `rescan Fiction` prints `scanned 0 books in 0 folders`, and `list` then has nothing
  under Fiction. README.md says that a folder that's gone "is dropped, with all below it", and the catalog
  still has Fiction/Austen/emma. That's also what happens if `rescan Poetry` is left out.
- **What it did:** it printed `shelves: the library has no folder Fiction/`, and exited with 1. `list`
  goes on showing `Fiction/Austen/` and `Fiction/Austen/emma`, with no `Fiction/` above them. To be rid of
  them, I had to rescan each subfolder by name, or the whole library.

### For the owner to decide
I saw each of these. They look deliberate, or lie in a gap that README.md or NOTES.md names.
1. **A book that another program replaced with one of the same size passes for the old one.** `remove`
   deletes it, and `move` saves the old hash under the new name. Both answer `ok`.
2. **A book can be overwritten on a disk that has neither hard links nor a rename that refuses to
   replace,** as some FUSE disks don't. With those two calls made to fail, I wrote a file at a move's
   destination just before the rename. It was replaced, and the reply was `ok`. That breaks rule 4, but
   only if another program takes that very name at that moment.
3. **A long run of removals from one large folder takes quadratic time and writes.** You ruled that the
   number of book marks never leads to a save, and this is the price. With 100,000 books and the example
   costs, 5,000 removals wrote 0.3 GB in 2 s, and 50,000 wrote 30 GB in 104 s, on a RAM disk. The whole
   catalog is 6.4 MB. The report counts each write of the marks the same, however long it is.
4. **Books copied in under an old shelf or tree mark are read at the restart, whatever the limit.** A
   book of 5 GiB, copied into a marked folder after a kill, made `recover` cost 105 J against a limit of
   20 J, with no warning. Rule 3 says "never", but covers only the keeper's own changes.
5. **Under an old tree mark, no folder is new to a rescan, even one that another program made.** With
   `tree ./` left by a kill, and F/New/n and F/New/Sub/s copied in, `rescan F/New/Sub` prints
   `scanned 1 book in 1 folder`. With no marks it prints `scanned 2 books in 2 folders`. The catalog is
   right either way. NOTES.md makes this exception only for a folder that a keeper made.
6. **A name that's too long for the disk gets `failed`, and not `refused`.** Adding a book as New/ and 256
   letters costs a recovery, and leaves an empty New/ that the keeper can never remove. The reply blames
   `.shelves/incoming`, and doesn't give the name.

## 2027-01-09, second review, at 9275fdb
Two more bugs: one is slowness in a large library, and the other is a small, silent gap in a rescan. No
book was lost, and no restart was wrong after a keeper's own changes. The first review's bug is still there.

### What I tried
All on the built program. FAT and a full or read-only disk were imitated by rewriting its system calls.
Still not tried: a real FAT disk, a really full one, or a real power cut.
- 98,000 runs on a disk that fills block by block or turns read-only, with kills at random writes. In most,
  it also ignored case, dropped final dots and refused FAT's forbidden characters. The books, the list and
  the marks' cost were compared with a model.
- 53,000 more on that FAT, where another program made, deleted or changed the case of folders before a rescan.
- 2,716 odd names as bash quotes them, in two locales, and `list` read back by bash and by the keeper.
- 240 signals to a busy keeper, `nohup`, and a terminal that hangs up or ends in the middle of a line.
- 26,000 runs of `scan`, `marks` and `report` beside a keeper that was moving a book and saving.
- Libraries left by two older versions, a kernel that lacks the newer calls, low limits on open files and
  file size, drafts left by kills, odd files of costs, and an inbox inside or around the library.
- Long runs of adds and moves, in libraries of up to 100,000 books with a folder for each title.

### Bugs
**1. Sorting a large library into a folder for each title takes minutes, and the time is quadratic.**

```sh
mkdir -p lib/Unsorted
seq 40000 | sed 's|^|lib/Unsorted/|' | xargs truncate -s 300K
./shelves lib init --costs costs.example.json
seq 40000 | awk '{ print "move Unsorted/" $1, "Books/Author" $1 % 10000 "/Title" $1 "/" $1 }' > requests
time ./shelves lib keep < requests > replies
```

- **Right answer:** it takes seconds. The same 40,000 moves into 26 authors' folders take 19 s, with as many
  writes of the marks, and reading all the books takes 8 s. Calibre lays a library out by author and title,
  and README.md speaks of 100,000 books.
- **What it did:** it took 255 s on a RAM disk, of which 246 s was the program's own computing. 10,000 books
  take 13 s, and 1,500 take 0.2 s, so only a large library suffers. Once there are 125,000 folders, 2,000
  moves take 49 s. The replies and the catalog were right. Unlike the first review's point 3, this isn't
  spent on writing marks.

**2. A rescan doesn't start from a new folder, if a killed keeper had marked it and never made it.**

```sh
mkdir -p lib/Poetry in
truncate -s 100M lib/Poetry/odes
echo new > in/n
./shelves lib init --costs costs.example.json
flock -s lib/.shelves sleep 2 &   # as a running `scan` does
echo 'add n New/n' | timeout -s KILL 1 ./shelves lib keep --inbox in
./shelves lib marks               # shelf New/, and there's no lib/New
mkdir -p lib/New/X lib/New/Y      # as over USB, after the flat battery
echo x > lib/New/X/x
echo y > lib/New/Y/y
./shelves lib rescan New/X
./shelves lib list
```

- **Right answer:** `scanned 2 books in 3 folders`, and `list` has New/Y/y. New is new to the catalog, so by
  the ticket and README.md the rescan starts there. NOTES.md excepts only a folder that a keeper made. That's
  also what happens if the keeper is left out.
- **What it did:** it printed `scanned 1 book in 1 folder`. `list` has New/ and New/X/x, but not New/Y/ or
  its book, and nothing warns of that. This is like the first review's point 5, but here the catalog differs
  too, and not just the count. `rescan New` takes the book in.

### For the owner to decide
I saw each of these. They look deliberate, or lie in a gap that README.md or NOTES.md names.
1. **One unreadable book under a mark shuts the whole library.** After a kill left `shelf A/`, I made reads
   of A/zz fail, as on a bad sector. The keeper had never touched that book. `list`, `recover`, `keep` and a
   rescan of another folder all exited with 1, so the keeper can't even remove it. The error names the book,
   and another program has to delete it. NOTES.md says that such a book is never left out.
2. **A change that's under way at SIGINT, SIGTERM or SIGHUP is made and saved, but gets no reply.** In all
   240 tries, the library had one more new book than there were `ok` lines. To see it, press Ctrl-C while a
   large book is being added: nothing is printed, and the book is in the library. A sender that counts
   replies takes that change for undone, and README.md doesn't warn of it.
3. **On FAT, an ordinary title with `?` or `:` gets `failed`, and not `refused`.** This is the first
   review's point 6, on names that are far more common. On my imitation, `add n 'Dick/Do Androids Dream?.epub'`
   cost a recovery and a save, and left an empty Dick/. The reply was
   `failed: "lib/.shelves/incoming": the path or the operation is invalid`, which doesn't point to the name.
