# Notes

## Open questions about the spec
- **What if one change's own folders cost more to recheck than the limit?** Going ahead would break
  either the rule that changes are marked or the limit. So the change is refused, and the reply says
  what limit it needs.
- **What about changes that other programs make, as over USB?** Nothing can mark those beforehand.
  The rules below are about the keeper's own changes, and `rescan` takes in anyone else's.

## Rules that must always hold
1. Whenever the battery dies, any folder that differs from the saved catalog is under a mark that's
   already on the disk.
2. After a restart, my catalog is exactly what a scan of every book would give.
3. A restart looks only at marked folders, and never costs more than the limit that I set.
4. No book is lost, overwritten or left half copied, and a change that was answered `ok` stays made.
5. A change that's refused leaves my library as it was.
