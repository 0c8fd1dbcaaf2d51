# Reviews

Each is as it was written. Since then, the first review's points 1 and 2 have been mended, and so
have the second's three bugs and its first point for the owner.

## 2027-01-07, after `add` (c6007ec)

**No bug was found in the program.** Five things below are for the owner to decide, and one is a slip
in README.md's sample script. Times are from the built program, on four cores.

What was tried, with no wrong answer or lost record:
- 545 files of random sizes and limits, each given four batches of up to 120,000 lines and compared
  with a model: adds, groups, escapes, CR LF, keys that look like verbs, and bad lines. The input
  came from a file, a pipe, or a pipe in pieces with pauses, on one, three and four cores.
- Amounts at and past each limit, `--` and `-h` as operands, and every Unicode character in a value.
- 360 batches of adds, most of them killed, 400 that met a flipped bit or a limit on the file's
  size, and 9,600 adds from six callers who each ran `create` first, as the file grew.
- Growth through chains of symbolic links, and with odd names, owners and modes. A file cut short, a
  file replaced inside a group, full or closed output, signals, and a dump piped back in as adds.

Real power cuts and other users' permissions weren't tried.

### For the owner to decide

NOTES.md names the first four gaps. Each was seen.

1. **Busy readers can keep a writer out indefinitely.** In a file of three million records, run
   eight loops of `batch` with 100,000 `get` lines, which takes 0.03 s alone. Beside them,
   `add FILE k1 1` was still waiting when it was stopped after three minutes. Beside four loops it
   took 1.2 s. As it waits, it prints the toolchain's advice to "end the run that has it". Should
   new readers queue behind a waiting writer?
2. **A large dump that's piped to a batch on the same file hangs.** With 700,000 records of 1,000
   bytes, `dump f | batch f` had answered nothing when it was stopped after 30 s. The dump holds the
   file meanwhile, so no one else can write either. With 400,000 it takes 2.5 s, so a script that
   works today can hang once the file has grown. Should it fail with a message, or spill to disk?
3. **Hard links part silently at growth.** Create `h` with `--key-size 8 --value-size 1000`, run
   `ln h h2`, add 1 to each of `k1` to `k5` in `h`, and add 1 to `k1` again. `get h k1` is now 2,
   but `get h2 k1` is 1, and `check h2` says ok. Should growth refuse a file that has two names?
4. **A power cut and then a damaged log can lose a record that `check` doesn't miss.** This state
   was made by hand: after a delete that shifted a run across pages, the first changed page was put
   back as it had been, and the log's block was filled with noise. Another key was then gone,
   `check` said `ok: 199 records`, and adding 1 to that count of 168 printed `1`. It takes two
   faults. Is that rare enough?
5. **Adds to very wide records take longer than the ticket's "few seconds".** 100,000 adds to as many
   existing keys take 2 s with `--value-size 4096`, 6 s with 16000, and 19 to 23 s with 65535, where
   the file is 8.7 GB. Puts take about half as long. With a value size of 20 they take under 2 s,
   even among 30 million records. Does the limit have to hold for such wide records?

### In README.md

The sample `decrement` is wrong for a count with leading zeros, which `add` accepts. After
`put stock.fh nuts 010`, it stores 7 and returns 0, where 9 is right. The shell reads `010` as octal.

Its account of what's proved of adds said too much, and is corrected in the next commit. In a scratch
copy, `stet prove` still passed with each of these slips: a batch makes each add twice; every sum of
over one digit is refused; an add after a `delete` or a `put` of its key starts from the wrong value;
a condition sees the wrong sum; the `add` command doesn't check its key; writers share the lock.

## 2027-01-07, a second look (7961d80)

**Three bugs were found**, and two more things are for the owner to decide. The review above still
stands, and this one looked where it didn't. Times are from the built program, on four cores.

What was tried, with no wrong answer or lost record:
- 1,200 files against a separate Robin Hood model that knew each one's seed. Their sizes, counts of
  growths, distances in `stats` and order of `dump` all matched, even with keys in order of hash.
- 534 runs with an I/O error or a kill injected at a real read, write, sync, truncation, rename or
  lock, in short commits, sweeps, groups and growth. The next command's recovery was killed too, if
  it reached a second write.
- Keys, values and file names that aren't UTF-8, sockets, terminals, non-blocking and closed streams,
  and an ACL through growth. Files that are 99.8% full, and a reader beside a long batch of adds.
- Memory with up to 60 million tiny lines, one busy key, empty groups and the longest amounts, keys
  and values. The most was 395 MB.

Real power cuts and other users' permissions still weren't tried.

### Bugs, worst first

1. **Damage to the end of a file makes every record unreadable, though none is harmed.**

       flathash create f --key-size 16 --value-size 32
       seq 1000 | sed 's/.*/put k& &/' > lines; flathash batch f < lines; flathash put f k1 1
       dd if=/dev/zero of=f bs=4096 seek=34 count=2 conv=notrunc  # the last 8 KB of 147,456 bytes
       flathash get f k1

   That should print `1`. It zeroes the last page and the 4 KB that's kept for a log, and no commit
   was cut off. NOTES.md says that damage to those 4 KB "is harmless", and that "keys in other pages
   can still be read". Instead it exits with 4 and "page 32 is damaged", as does a `put`, and none of
   the 1,000 keys can be read. With either block zeroed alone, all of them can, and so they can
   after `truncate -s -4096 f`, which nothing tells the user to try.

2. **Loading from a pipe that pauses briefly takes minutes, and writes over a hundred times the
   file's size.** Dump ten million records such as `put key000000001 394382`, which is 239 MB, and
   compress that with `bzip2`. Restore it into a new file `g` with `--key-size 16 --value-size 32`,
   which ends up as 1 GB.

   | Command | Time | Written to disk |
   |-|-|-|
   | `flathash batch g < dump` | 2 s | 2.3 GB |
   | `bzip2 -dc dump.bz2 > dump && flathash batch g < dump` | 21 s | 2.6 GB |
   | `bzip2 -dc dump.bz2 \| flathash batch g` | **128 s** | **144 GB** |

   The last should take about as long as the second, since the lines keep coming, and NOTES.md says
   that a batch then gathers them for up to two seconds. The answers are right, but the writing grows
   with the square of the input: 2.5 million records take 13 s and 9.5 GB, and 5 million 43 s and
   38 GB. It isn't just `bzip2`. A script that sleeps for 2 ms after every 1,000 lines sends three
   million in 7 s, and loading them takes 39 s. `gzip`, `xz` and `awk` were fine.

3. **A batch does lines that are added to its input file, if it starts partway through that file.**
   Start with an empty `f`, created as in 1.

       { echo '# Monday'; yes 'add a 1' | head -1000000; } > moves
       { read -r title; flathash batch f; } < moves |
         { sleep 1; yes 'add b 100' | head -5 >> moves; tail -1; }

   That should end with `value 1000000` and leave `b` missing, as it does without the title and the
   `read`. NOTES.md says that "lines that are added to it after the batch starts aren't read". Instead
   it ends with `value 500`, stores that in `b`, and exits with 0. So a script that skips the lines
   which it has done, and leaves new ones for its next run, would make those adds twice.

### For the owner to decide

NOTES.md names both gaps. Each was seen, in the file of bug 1 with one byte of page 5 changed. At
first, 967 of its 1,000 keys could still be read.

1. **One damaged page and then a failed write shut the whole file.** A batch of puts to healthy pages
   met a limit on the file's size as it wrote its log. After that no key could be read, and `get`
   exited with 4, though the batch had changed no page. Should the healthy pages stay readable?
2. **There's no way to rescue the rest of a damaged file.** `dump` prints nothing, so only keys that
   the user already knows can be got back. Nor can the file grow: of 2,000 new keys, 1,100 were
   refused with 4. Should `dump` have an option to skip damaged pages?
