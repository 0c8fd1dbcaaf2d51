# Notes

## Open questions about the spec
There are none.

## Rules that must always hold
1. A change or a group happens wholly or not at all, and never loses or doubles a record, through a
   kill, a power cut or a failing write, even if it grows the file. Once I've been told that it was
   made, it stays made.
2. A search gives up early only when the key can't lie further on.
3. The file grows when a search would get too long or the file too full, and for no other reason.
   Growth preserves every value exactly.
4. Commands that run at the same time never lose each other's changes, or see part of a change or a
   group. None comes between a group's conditions and its changes, or between an add's reading and
   its storing, even if the file grows. A dump shows one moment, however slowly it's read.
5. Steady readers never starve a writer, nor steady writers a reader.
6. A damaged page or a half-made change is reported, and never taken for an answer. Healthy pages
   stay readable and writable, unless the header is damaged, the file's end is missing, or the file
   shows a half-made change that can't be finished.
7. An add stores and answers exactly the old number plus its amount, never wrapped or cut short.
8. A bad add, or a refused or unfinished group, leaves the file's records, size and counts of
   growths as they were.

## Other rules that a user would notice

### Records and files
- A key or a value may be shorter than the size that the file was made with, and comes back with
  the length that it was given. A key can't be empty, but a value can.
- A file never shrinks, and its sizes and limits never change. To change them, dump it into a new one.
- Each file has a random hash seed, so the same records lie differently in two files. A dump is in
  order of hash.
- Runs don't wrap around. Spare slots after the last home hold them, and don't count toward the fill.
- Growth writes a hidden file beside the old one, so it needs room for both, and permission to write
  in the folder. A kill can leave that file until the next growth. A symbolic link to the file goes
  on working, but another hard link keeps the old contents.
- If the file is moved, removed or replaced as it grows, the command fails with 3 and leaves the
  name alone. That's checked just before the rename, so a move in the instant between them is
  missed.
- A commit needs room at the end of the file for its log. After a short one, the file keeps that
  4 KB for the next. They hold no data, so damage there is harmless and isn't reported.

### Crashes and damage
- After a crash, the next command of any kind recovers the file, and needs permission to write it.
  Even a reader then has the file alone. A commit that hadn't reached any page is forgotten, and any
  other is finished, in all but its damaged pages. If the log can't be read, a reader who may not
  write does without recovery, but reads every page first, at each turn.
- A power cut is assumed to leave each byte that was being written old or new. If a disk garbles a
  page instead, that's reported as damage.
- A log that's damaged after a power cut isn't covered. If the cut saved the tally and only some of
  the pages, a record can then be lost or doubled. `get` doesn't report that, though `check` often
  does. A page that the cut tore is reported like any other damaged one.
- A file whose end is missing is refused whole, with 4.
- Damage is never repaired, and a command that needs a damaged page stops. Growth needs them all,
  and so does a dump, which then prints nothing. The tally counts as part of the header.
- A group that meets a damaged page changes nothing, and the batch exits with 4. What came before it
  is kept and answered. A group reads every page, and so meets any damage, if it grows the file or
  its pages and their log would take over 384 MB. Conditions and adds are checked first, so a
  refused group only reads the pages that those need, as far as the first condition that's unmet.

### Waiting
- Readers share the file, and a writer waits for as long as it takes to have it alone. A group
  without `put`, `add` or `delete` is a reader.
- Of a reader and a writer who wait, the one who came first goes first. Writers keep no order among
  themselves, and if the file grows, those who are waiting queue again. A waiter that's killed holds
  nobody up, but one that's only stopped, as by Ctrl-Z, keeps its place.
- That order needs no other file, and no permission to write. It isn't kept on a Mac or a network
  disk, or while another program has an `fcntl` lock on the whole file.
- A dump holds its turn for as long as its reader takes about 300 MB a second or more. It uses /tmp
  only if $TMPDIR isn't set, and doesn't look for space anywhere else.

### Batches
- A batch isn't one transaction. Other commands may run between its lines, and a crash keeps some
  first part of it, which includes every line that was answered.
- A batch stops at its first bad line, and keeps the lines before it. A last line with no newline is
  bad, since it may have been cut short, and so is one of over 393,217 bytes, the longest that a put
  can need. An `expect` may be 3 bytes longer.
- These lines are bad too: `begin` inside a group, `commit` or a condition outside one, and a line
  beyond a group's limit, which is rounded down and doesn't count `begin` and `commit`.
- A `missing` answer doesn't change the exit code, or refuse a group.
- The pause that ends a batch's gathering is at least 1 ms, and another for each MB that has come,
  up to 100 ms. A turn's time includes waiting for the file and printing, and counts as two seconds
  at most.
- While lines keep coming, a batch gathers them for up to two seconds, or eight times its last turn
  if that's longer, or until answering and printing them could take 512 MB, before it answers any.
  With groups or adds, it gathers up to 64 MB of lines.
- A batch aims to stay within those 512 MB, groups included. These can take it further:
  - Each core holds a thousandth of the file, or a few whole runs of records, however large those
    are. That comes to about 550 MB in all with the widest records, 670 MB in a file of 1 GB that's
    98% full, and 890 MB for a file of 17 GB on 32 cores.
  - A batch that changes the file also maps it, in up to 4 bytes a slot.
  - Each core beyond the 32nd takes about 8 MB.

### Groups and adds
- While a group waits for its `commit`, the lines before it are answered, and the file isn't held.
- A bad line in a group stops the batch as soon as it comes, even after an unmet condition. That
  includes an add with a bad amount or key. Input that otherwise ends inside a group is reported by
  the number of its `begin`.
- At `commit`, a group's conditions and adds are checked in order, and the first that's unmet or bad
  decides. So a bad add stops the batch even if a later condition is unmet, or a later line would
  replace its sum. It's reported by its own line's number.
- In a condition, a key or a value that couldn't fit the file is simply not there.
- A group is made in the file that has the name at its `commit`, and has to fit that one too. Past
  its first 64 MB, it doesn't keep keys and values that couldn't fit. If it has dropped any, and a
  file with other sizes or limits then takes the name, the batch fails with 3.
- Only an add's sum has to fit the file's value size. Its amount may be longer, and either that or
  the stored number may have any number of leading zeros. Adding 0 rewrites `+007` as `7`.
- The `add` command checks the amount before it opens the file.
