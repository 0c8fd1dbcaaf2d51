# Notes

## Open questions about the spec
- **Does "fixed-size" mean that every key and value has exactly one length?** It's taken to mean
  that every record has a slot of one size. A key or a value may be shorter than the size that the
  file was made with, and comes back with the length that it was given.
- **What counts as a long search, or as full?** The spec gives no numbers, so each file has its own,
  which are chosen when it's made.
- **The spec only speaks of kills.** The same promise is kept through a power cut and a failing
  write, at the cost of waiting for the disk at each commit.
- **Should it also be kept through a power cut whose log is then damaged?** If the cut saved the
  tally and only some of the pages, that looks like a finished commit and a torn log. A record can
  then be lost or doubled, and `get` doesn't report it, though `check` often does. A third wait for
  the disk in each commit, between the pages and the tally, would close that.
- **Is a batch's 512 MB a hard limit?** The spec gives none. It's taken as a limit on what's
  gathered, with room to answer that for a usual file. The stretch of the file that each core holds
  can take it further: about 550 MB with the widest records, 670 MB in a file of 1 GB that's 98%
  full, and 890 MB for a file of 17 GB on 32 cores. A hard limit would need fewer cores for such
  files, and shifts that don't hold a whole run.

## Rules that must always hold
1. A kill during a shift never loses or doubles a record. A change happens wholly or not at all.
2. Once I've been told that a change was made, it stays made.
3. A search gives up early only when the key can't lie further on.
4. The file grows when a search would get too long or the file too full, and for no other reason.
5. Growth preserves every value exactly.
6. Commands that run at the same time never lose each other's changes, or see half of one.
7. A damaged page is reported, and never taken for an answer.

## Other rules that a user would notice
- A key can't be empty, but a value can. Putting a key that's there replaces its value.
- A file never shrinks, and its sizes and limits never change. To change them, dump it into a new one.
- Each file has a random hash seed, so the same records lie differently in two files. A dump is in
  order of hash.
- Runs don't wrap around. Spare slots after the last home hold them, and don't count toward the fill.
- Growth writes a hidden file beside the old one, so it needs room for both, and permission to write
  in the folder. A kill can leave that file until the next growth. A symbolic link to the file goes
  on working, but another hard link keeps the old contents.
- If the file is moved, removed or replaced as it grows, the command fails with 3 and leaves the
  name alone. That's checked just before the rename, so a move in the instant between them is
  missed.
- Readers share the file, and a writer waits for as long as it takes to have it alone.
- After a crash, the next command of any kind recovers the file, and needs permission to write it.
  Even a reader then has the file alone. A commit that hadn't reached any page is forgotten, and any
  other is finished.
- A batch isn't one transaction. Other commands may run between its lines, and a crash keeps some
  first part of it, which includes every line that was answered.
- A batch answers a lone request at once. While lines keep coming, it gathers them for up to two
  seconds, or until answering and printing them could take 512 MB, before it answers any. One that
  changes the file also maps it, in up to 4 bytes a slot, which adds to that if the file is huge. So
  does each core beyond the 32nd, by about 8 MB. Each core also holds a thousandth of the file, or a
  few whole runs of records, however large those are.
- If a batch's input is a file, lines that are added to it after the batch starts aren't read.
- A commit needs room at the end of the file for its log. After a short one, the file keeps that
  4 KB for the next. They hold no data, so damage there is harmless and isn't reported.
- A batch stops at its first bad line, and keeps the lines before it. A last line with no newline is
  bad, since it may have been cut short, and so is one of over 393,217 bytes, the longest that a put
  can need. A `missing` answer doesn't change the exit code.
- A dump shows the file at one moment, and prints nothing if a page is damaged. It holds its turn
  for as long as its reader takes about 300 MB a second or more. For a slower one it keeps the rest
  in memory and lets go, unless that's over 256 MB. So save such a dump before you feed it to a
  batch that changes the same file, or each would wait for the other.
- Damage is never repaired. A command that meets it stops, and keys in other pages can still be read,
  unless it's in the header or keeps a cut-off commit from being settled.
- A power cut is assumed to leave each byte that was being written old or new. If a disk garbles a
  page instead, that's reported as damage.
