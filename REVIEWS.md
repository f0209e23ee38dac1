# Reviews

## 2027-01-09, at 563795d
One bug, which is small and gives an error. No book was lost, and no restart was wrong after a keeper's
own changes.

### What I tried
All on the built program, on ext4 and tmpfs. Not tried: FAT, a really full disk, or a real power cut.
- 13,000 random runs of adds, moves, removals, kills and rescans, under varied costs and odd names
  (line feeds, quotes, bytes that aren't UTF-8). In over half, another program changed the library too.
- 2,657 runs with a kill or a disk error (full, over quota, read-only, denied, I/O) injected at a call.
- Zeroed, empty and mixed-up files in `.shelves`, and a library renamed or stripped of them while in use.
- Links, pipes and `..` in the inbox, a library inside another, and the program piped into itself.
- Closed, full and blocked output, a request of 100 MB, a path of 6,000 bytes, a book of 5 GiB,
  100,000 books in one folder, and 200,000 folders.

### Bugs
**1. A deleted folder gets `no folder` from `rescan`, while `list` still shows books in it.**

```sh
mkdir -p lib/Fiction/Austen lib/Poetry in
echo emma > lib/Fiction/Austen/emma
echo new > in/n
./shelves lib init --costs costs.example.json
(echo 'add n Fiction/n'; sleep 2) | timeout -s KILL 1 ./shelves lib keep --inbox in
./shelves lib marks            # shelf Fiction/
rm -r lib/Fiction              # as over USB, after the flat battery
./shelves lib rescan Poetry    # `list` or `recover` here does the same
./shelves lib rescan Fiction
./shelves lib list
```

- **Right answer:** `rescan Fiction` prints `scanned 0 books in 0 folders`, and `list` then has nothing
  under Fiction. README.md says that a folder that's gone "is dropped, with all below it", and the catalog
  still has Fiction/Austen/emma. That's also what happens if `rescan Poetry` is left out.
- **What it did:** it printed `shelves: the library has no folder Fiction/`, and exited with 1. `list`
  goes on showing `Fiction/Austen/` and `Fiction/Austen/emma`, with no `Fiction/` above them. To be rid of
  them, I had to rescan each subfolder by name, or the whole library.

### For the owner to decide
I saw each of these. They look deliberate, or lie in a gap that README.md or NOTES.md names.
1. **A book that another program replaced with one of the same size passes for the old one.** `remove`
   deletes it, and `move` saves the old hash under the new name. Both answer `ok`.
2. **A book can be overwritten on a disk that has neither hard links nor a rename that refuses to
   replace,** as some FUSE disks don't. With those two calls made to fail, I wrote a file at a move's
   destination just before the rename. It was replaced, and the reply was `ok`. That breaks rule 4, but
   only if another program takes that very name at that moment.
3. **A long run of removals from one large folder takes quadratic time and writes.** You ruled that the
   number of book marks never leads to a save, and this is the price. With 100,000 books and the example
   costs, 5,000 removals wrote 0.3 GB in 2 s, and 50,000 wrote 30 GB in 104 s, on a RAM disk. The whole
   catalog is 6.4 MB. The report counts each write of the marks the same, however long it is.
4. **Books copied in under an old shelf or tree mark are read at the restart, whatever the limit.** A
   book of 5 GiB, copied into a marked folder after a kill, made `recover` cost 105 J against a limit of
   20 J, with no warning. Rule 3 says "never", but covers only the keeper's own changes.
5. **Under an old tree mark, no folder is new to a rescan, even one that another program made.** With
   `tree ./` left by a kill, and F/New/n and F/New/Sub/s copied in, `rescan F/New/Sub` prints
   `scanned 1 book in 1 folder`. With no marks it prints `scanned 2 books in 2 folders`. The catalog is
   right either way. NOTES.md makes this exception only for a folder that a keeper made.
6. **A name that's too long for the disk gets `failed`, and not `refused`.** Adding a book as New/ and 256
   letters costs a recovery, and leaves an empty New/ that the keeper can never remove. The reply blames
   `.shelves/incoming`, and doesn't give the name.
