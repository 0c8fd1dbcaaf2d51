# Notes

## Open questions about the spec
- **Does "fixed-size" mean that every key and value has exactly one length?** It's taken to mean
  that every record has a slot of one size. A key or a value may be shorter than the size that the
  file was made with, and comes back with the length that it was given.
- **What counts as a long search, or as full?** The spec gives no numbers, so each file has its own,
  which are chosen when it's made.
- **The spec only speaks of kills.** The same promise is kept through a power cut and a failing
  write, at the cost of waiting for the disk at each commit.

## Rules that must always hold
1. A kill during a shift never loses or doubles a record. A change happens wholly or not at all.
2. Once I've been told that a change was made, it stays made.
3. A search gives up early only when the key can't lie further on.
4. The file grows when a search would get too long or the file too full, and for no other reason.
5. Growth preserves every value exactly.
6. Commands that run at the same time never lose each other's changes, or see half of one.
7. A damaged page is reported, and never taken for an answer.
