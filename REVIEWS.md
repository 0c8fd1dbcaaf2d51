# Reviews

## 2027-01-07, after `add` (c6007ec)

**No bug was found in the program.** Five things below are for the owner to decide, and one is a slip
in README.md's sample script. Times are from the built program, on four cores.

What was tried, with no wrong answer or lost record:
- 545 files of random sizes and limits, each given four batches of up to 120,000 lines and compared
  with a model: adds, groups, escapes, CR LF, keys that look like verbs, and bad lines. The input
  came from a file, a pipe, or a pipe in pieces with pauses, on one, three and four cores.
- Amounts at and past each limit, `--` and `-h` as operands, and every Unicode character in a value.
- 360 batches of adds, most of them killed, 400 that met a flipped bit or a limit on the file's
  size, and 9,600 adds from six callers who each ran `create` first, as the file grew.
- Growth through chains of symbolic links, and with odd names, owners and modes. A file cut short, a
  file replaced inside a group, full or closed output, signals, and a dump piped back in as adds.

Real power cuts and other users' permissions weren't tried.

### For the owner to decide

NOTES.md names the first four gaps. Each was seen.

1. **Busy readers can keep a writer out indefinitely.** In a file of three million records, run
   eight loops of `batch` with 100,000 `get` lines, which takes 0.03 s alone. Beside them,
   `add FILE k1 1` was still waiting when it was stopped after three minutes. Beside four loops it
   took 1.2 s. As it waits, it prints the toolchain's advice to "end the run that has it". Should
   new readers queue behind a waiting writer?
2. **A large dump that's piped to a batch on the same file hangs.** With 700,000 records of 1,000
   bytes, `dump f | batch f` had answered nothing when it was stopped after 30 s. The dump holds the
   file meanwhile, so no one else can write either. With 400,000 it takes 2.5 s, so a script that
   works today can hang once the file has grown. Should it fail with a message, or spill to disk?
3. **Hard links part silently at growth.** Create `h` with `--key-size 8 --value-size 1000`, run
   `ln h h2`, add 1 to each of `k1` to `k5` in `h`, and add 1 to `k1` again. `get h k1` is now 2,
   but `get h2 k1` is 1, and `check h2` says ok. Should growth refuse a file that has two names?
4. **A power cut and then a damaged log can lose a record that `check` doesn't miss.** This state
   was made by hand: after a delete that shifted a run across pages, the first changed page was put
   back as it had been, and the log's block was filled with noise. Another key was then gone,
   `check` said `ok: 199 records`, and adding 1 to that count of 168 printed `1`. It takes two
   faults. Is that rare enough?
5. **Adds to very wide records take longer than the ticket's "few seconds".** 100,000 adds to as many
   existing keys take 2 s with `--value-size 4096`, 6 s with 16000, and 19 to 23 s with 65535, where
   the file is 8.7 GB. Puts take about half as long. With a value size of 20 they take under 2 s,
   even among 30 million records. Does the limit have to hold for such wide records?

### In README.md

The sample `decrement` is wrong for a count with leading zeros, which `add` accepts. After
`put stock.fh nuts 010`, it stores 7 and returns 0, where 9 is right. The shell reads `010` as octal.

Its account of what's proved of adds said too much, and is corrected in the next commit. In a scratch
copy, `stet prove` still passed with each of these slips: a batch makes each add twice; every sum of
over one digit is refused; an add after a `delete` or a `put` of its key starts from the wrong value;
a condition sees the wrong sum; the `add` command doesn't check its key; writers share the lock.
