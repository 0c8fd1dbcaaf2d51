# flathash

flathash keeps keys and their values in one file, and looks them up quickly. It suits scripts and
programs that share many small records, such as the counts of parts in a stockroom. Any number of
commands can use the file at once, and it grows as it fills. A change that has been acknowledged is
meant to survive a kill or a power cut.
[What's proved, and what's tested](#whats-proved-and-whats-tested) says how sure that is.

## Getting started

Build the program with `stet build -o flathash`. Then make a file, saying how many bytes its longest
key and value may have, and store a record in it.

    $ ./flathash create stock.fh --key-size 16 --value-size 32
    $ ./flathash put stock.fh bolts '40 in bin 7'
    $ ./flathash get stock.fh bolts
    40 in bin 7

For many records, use `batch`. It reads one request from each line of its input, and answers each
with a line, in which a space in a value is written as `%20`.

    $ printf 'put nuts 12\nget bolts\ndelete washers\n' | ./flathash batch stock.fh
    ok
    value 40%20in%20bin%207
    missing
    $ ./flathash delete stock.fh bolts
    $ ./flathash dump stock.fh
    put nuts 12
    $ ./flathash check stock.fh
    ok: 1 record

## The commands

Each command takes the file's name first.

- `create` makes an empty file. Keys and values can be up to 65,535 bytes. It also takes
  `--max-fill PERCENT` (90 by default), which is how full the file may get, and `--max-search SLOTS`
  (32 by default), which is the most slots that it may take to find a record. The file doubles
  rather than pass either limit.
- `put` stores a record or replaces its value, `get` prints a value and a newline, and `delete`
  removes a record. `add` changes a count, as described below. These four take their arguments
  after the file byte for byte, even `-h`. A `--` is only skipped where it's one argument too many.
- `batch` reads the lines `put KEY VALUE`, `get KEY` and `delete KEY`, and answers each with `ok`,
  `value VALUE` or `missing`, once it's on the disk. There, any byte can be written as `%XX`, and a
  `%`, a line ending or a space in a key has to be. It also reads adds and groups.
- `dump` prints `put` lines that `batch` can load into another file, or the same one. It shows one
  moment, and a slow reader keeps nobody waiting: past 256 MB, the unread lines go in a private file
  in $TMPDIR or /tmp, which is freed afterward. If there's no room there, it says so on standard
  error, and holds the file until its reader catches up. A reader that needs the file may then hang.
- `stats` reports how far the records lie from their *homes*, which are the slots where searches for
  them start, and why the file has grown.
- `check` reads the whole file, and reports any damage.

A command exits with 1 if the key isn't there or a group was refused, 2 for a bad argument, add or
line, 3 if reading or writing failed, and 4 if the file is damaged. After a 3, a change may or may
not have been made. NOTES.md has the finer rules.

### Counts

`add` adds an amount to a key's value, stores the sum and prints it, with no other command in
between. A key that isn't there counts as 0, and is stored even if the sum is 0.

    $ ./flathash add stock.fh screws 100
    100
    $ ./flathash add stock.fh screws -5
    95

A batch takes `add KEY AMOUNT` wherever it takes a `put`, written the same way, and answers
`value SUM`. Later lines see the sum.

    $ printf 'add screws -20\nadd rivets 8\nadd screws 1\n' | ./flathash batch stock.fh
    value 75
    value 8
    value 76

A number is an optional `+` or `-` and then only digits, from -9223372036854775808 to
9223372036854775807. A sum has no `+` or leading zeros, so a value size of 20 holds any. An add is
bad, changes nothing and exits with 2 if:

- the amount isn't a number, or `put` wouldn't take the key;
- the stored value isn't a number, which an empty one isn't;
- the sum is out of that range, or longer than the file's value size.

In a batch, that's a bad line. In a group, the last two kinds are only found at `commit`, and not if
an earlier condition is unmet. Don't just repeat an add after a 3 or a kill, since it may have been
made.

### Groups

In a batch, the lines from `begin` to `commit` are a group, which is made wholly or not at all, and
with no other command in between. It can have `put`, `add`, `get`, `delete` and two conditions:

- `expect KEY VALUE` is met if the key is there with exactly that value. It's written like a `put`.
- `absent KEY` is met if the key isn't there.

Each line sees the group's earlier changes, and none is answered until `commit` has come. `begin`
gets `ok`. If all the conditions are met, they and `commit` get `ok`, and the other lines get their
usual answers. Otherwise nothing changes: the first unmet condition gets `unmet`, `commit` gets
`refused`, and every other line between gets `skipped`. The batch goes on, and exits with 1.

This group moves five rivets to another bin, but only if there are still eight.

    $ printf 'begin\nexpect rivets 8\nadd rivets -5\nadd rivets-2 5\ncommit\n' | ./flathash batch stock.fh
    ok
    ok
    value 3
    value 5
    ok

A script can use a group to work out a new value from the old one, however many others do so at
once. This one takes one from a count, which `add` does in one step. If the count has changed since
it was read, the group is refused, and it tries again. It doesn't retry after any other failure,
since after a 3 the change may have been made. It uses `expr`, because the shell's own arithmetic
would read a count of `010` as octal. `expr` takes no `+`, and exits with 1 if its answer is 0.

    decrement() {
      while count=$(./flathash get stock.fh nuts); do
        fewer=$(expr "${count#+}" - 1) || [ "$fewer" = 0 ] || return 2
        code=0
        printf 'begin\nexpect nuts %s\nput nuts %s\ncommit\n' "$count" "$fewer" |
          ./flathash batch stock.fh > /dev/null || code=$?
        [ "$code" = 1 ] || return "$code"
      done
      return 1
    }

A group can have 100,000 lines, or 67,108,864 ÷ (key size + value size) if that's fewer. One that
has a bad line, or that the input ends in, isn't made or answered, and the batch exits with 2.

## Speed

These times are for four cores. Lines that arrive together share one wait for the disk, so a batch
loads three million records in under half a second, and looks them up in a fifth of one.
`bench/load.py` times that. Groups and adds share that wait too. 100,000 adds among three million
records take under a second. 100,000 groups that each make a transfer take half a second among as
many records, and about two seconds among three million.

**Adds and groups slow down the lines that come with them.** Three million gets take 0.2 s alone,
but about 9 s with an add after every 100,000, and 8 s with a group there. Where the order allows,
send adds and groups in a batch of their own.

**Adds to very wide records are slow.** 100,000 adds to as many existing keys take 2 s with
`--value-size 4096`, 6 s with 16000, and 19 to 23 s with 65535, where the file is 8.7 GB. Puts take
about half as long. With a value size of 20, which holds any count, they take under 2 s even among
30 million records.

### Feeding a batch

A batch answers its lines a *turn* at a time, and a turn with many changes rewrites much of the
file. So **it keeps gathering lines through any pause that's shorter than three quarters of the time
that its last turn took.** A load from a pipe that stutters, such as `bzip2 -dc`, then takes a few
long turns. A caller who awaits each burst's answers loses less time than the turns themselves take.
A lone request, or a burst of under 4 KB, is answered at once.

If the input is a file, lines that are added to it after the batch starts aren't read, even if a
script has read some of it first, as in `{ read -r title; ./flathash batch stock.fh; } < moves`.
Telling a partly read file from a pipe takes Linux's /proc. Without that, copy the lines that you
want first, as by `tail -n +2 moves > rest`, and give the batch the copy.

## What's proved, and what's tested

"Proved" means that the compiler has checked it for every input. "Tested" means that it has been
tried on chosen and generated cases.

- **A crash never loses or doubles a record, or undoes an acknowledged change.** As a whole, this is
  only tested, with simulated kills, power cuts and failing disks, and with real kills. It's proved
  that a change's log is synced before its pages are written, and that replaying what's logged for
  a page finishes it, however much of it had been written. NOTES.md has one case that isn't covered.
- **A search gives up only if the key isn't there.** This is proved for a file whose records are in
  order, and so is that each put and delete keeps that order. A long batch's sorting of its lines,
  and its replies, are only tested.
- **The file grows just when it would be too full or a search too long.** This is proved of the
  decision for each new key. Keeping the count of records, and following a long batch through
  several sizes, are only tested.
- **Growth preserves every value.** It's proved that each stretch of the new file gets its records
  byte for byte. Putting the stretches together is only tested, and the number of records is
  checked on every rebuild.
- **A group is made wholly or not at all.** It's proved that a refused group leaves nothing to be
  saved, and that groups are saved in one step before they're answered. Judging their conditions,
  and saving the right changes, are only tested.
- **An add gives the exact sum.** It's proved that the sum is the number that was looked up plus the
  amount, and that a bad sum leaves nothing to be saved. Looking up the right number, and getting
  the sum to the disk, are only tested.
- **Commands take fair turns, damage is reported, and a batch stays within its memory.** These are
  only tested.

### In detail

This part uses the terms of [How it works](#how-it-works). A turn is one spell of holding the file's
lock, in which a batch answers some of its lines.

A command only reads part of a file. So the proofs about searches, order and growth hold for any
file that's in Robin Hood order and agrees with the pages in memory. They stop at those pages: that
the disk gives back what was committed is only tested. None of them rules out a panic, or shows that
the file's lock keeps other commands out.

Proved, both one at a time and in a sweep:
- **Searches.** A search that finds a key has found that very key, and one that gives up does so
  only if the key is nowhere in the file. One at a time, `get` returns the value that's stored there.
  A sweep's hashing and sorting of its lines, its replies, and its choice of changes are only
  tested.
- **Shifts.** A shift moves each record of its run by one slot, across any number of pages, and
  alters no other. A put stores its record, drops only an empty cell or its key's earlier record,
  and never puts a key in a second slot. A delete drops only its key's record. Both keep the order.
  That a sweep's cores work on separate pages is only tested.
- **The log.** What's logged for a shift in a page repeats just what was done there, and replaying
  it gives the finished bytes from any mix of old and new ones. Putting those pieces together into
  a log, reading it back and deciding whether to replay it are only tested.
- **When the file grows.** If no search is over the limit yet, a new key asks for growth exactly
  when it would make the file too full, or the true length of some search too long. A sweep gets the
  search lengths right in the pages that it reads, keeps them right through each insertion and
  deletion, and judges each new key as a put would. Joining its measurements, going through its
  lines and the larger sizes, and keeping the count of records are only tested.
- **What growth keeps.** Each stretch of the new file gets every record that belongs in it, byte
  for byte, unless a change deletes or replaces it, and every record that a change adds. If the
  layout that was worked out for it is right, each is in a slot where an ordered file has one with
  its home. Working out that layout as a whole, and writing each stretch in its place, are only
  tested.

Proved of the order of writes:
- A commit, short or long, syncs its log before it writes a page, syncs the pages before it drops
  the log, and writes in no other way. A rebuilt file is synced and locked before it gets its name,
  and the name is synced afterward. That all its pages are written before it's synced is only
  tested.
- A rebuilt file is renamed only if, at the last look, the name still led to the old file. That this
  look comes just before the rename is only tested.
- A recovery writes no page once it has dropped the log, and keeps the log if writing them fails.
- Nothing writes to a file except creating, opening (which recovers it), committing and rebuilding,
  and a dump's use of temporary space.
- `put`, `delete` and each turn of a batch commit their changes before they report success. A sweep
  that counted any put or delete among its lines saves before it returns its replies.

Proved of groups:
- A turn with groups opens the file once, and judges none of them after it has saved. It saves with
  one commit or one sweep, and returns no reply before that's done. That the commit or the sweep is
  given just the turn's changes is only tested.
- A refused group adds nothing to the changes that will be saved, and every group that's answered
  has a reply for each line. Whether a condition is met, what each reply says, and where a group
  starts and ends are only tested.

Proved of adds:
- The sum is exactly the number that was looked up plus the amount, with no `+` or leading zeros,
  and fits the file's value size. Reading the amount and looking up the right number are only
  tested, even if an earlier line has just changed the key. Accepting every good add is only tested
  too.
- An add sets its key to the very sum that it answers, among the changes that are waiting to be
  saved. Printing that sum, showing it to later lines and getting it to the disk are only tested.
- An add whose stored value or sum is bad changes nothing that will be saved, and nor does a group
  that's found to have one. Refusing a bad key or amount, and stopping a batch at the right line,
  are only tested.
- The `add` command opens the file once, adds once, and saves before it reports success. If the
  adding fails, it doesn't save. That a batch makes each of its adds just once is only tested.

Checked as it runs:
- That no add turns out to be bad once its group has been judged fit to make. If one did, the batch
  would stop without saving that turn.
- Each page's checksum, and that a page which is replayed from a log gets the logged one. Recovery
  passes over one that doesn't only if it fails its own checksum too, so nobody will believe it.
- That the pages which a sweep, a rebuild or a report reads are in order, with no search too long.
- That a rebuild puts no record on top of another, and that it wrote as many as the file should
  have, before it replaces the file. The proof of what growth keeps relies on the first, and the
  second is what catches a record that's doubled, or kept when it should have gone.

Only tested:
- That a kill, a power cut or a failing disk never loses or doubles a record, or undoes a change
  that was acknowledged. Simulations try those at each file operation of a change and of its
  recovery, and a script kills the real program as it commits.
- That a whole series of commands agrees with a plain map, through commits and growth.
- That a sweep leaves the same answers, records, size and counts of growths as doing its lines one
  by one.
- That a group is made wholly or not at all through those same failures, gets a plain model's
  answers, and leaves the same records, size and counts of growths as its lines would without it.
- That a series of adds and other lines gets a plain model's answers, stops at the first bad add,
  and leaves the same records, size and counts of growths as puts of the sums would.
- That commands which run at once act as if they took turns, and never see part of a group.
- That of a reader and a writer who wait, the first to come goes first, and that a killed one holds
  nobody up.
- That damage is reported. NOTES.md has one case where it may not be.
- That healthy pages stay readable and writable beside damaged ones, whatever is left of a commit,
  unless that's half a change which can't be finished.
- That a slow reader of any command's output keeps no writer waiting, and a dump shows one moment.
- How a batch paces its turns, and that it leaves alone the lines that are added to its input file.
- That a long batch stays within 512 MB, on the loads that `test/memory*.py` give the built program.
  NOTES.md says which files take more.

## How it works

The file is a row of slots, in pages. Records are placed by Robin Hood hashing: a newcomer displaces
any record that's closer to its own home, and a deletion slides later records back. Each of those
*shifts* moves a run of records by one slot, perhaps across pages. When the file grows, it's
*rebuilt* beside the old one, and then takes its name.

In a page, a small table says which cell holds each slot's record. A shift rotates part of that
table, and replaces the one record that leaves the page with the one that arrives. So its log has a
byte for each record that moved, and one record for each page. A commit adds the log to the end of
the file, syncs, writes the pages in place, syncs, and drops the log. Replaying the log gives the
same bytes however much of each page had been written.

A batch does a few lines one by one, and many in a *sweep*, which has the same outcome. It sorts
them by hash, and answers them in one pass over the file on all cores. From the hashes alone, it
works out whether the file would have grown along the way. If so, it writes the final file once. If
not, it divides the file where no run crosses, logs each part's shifts, and then replays that log.

Groups are held until they're whole, and then answered in order against an *overlay*, which is the
file with the changes so far laid over it. Those are saved together in the same turn: by one commit
if they fit in memory and the file needn't grow, and otherwise by a sweep. Adds go the same way,
along with the lines that come with them, and each is saved as a put of its sum.

| In src/ | |
|-|-|
| placement, growth | the rules: where a record goes, when a search stops, when the file grows |
| steps, patches, pages, headers, frames | what's stored |
| page_file, waiting, page_shifts, commits, long_commits, replacing | locks and their queues, shifts across pages, the log, and replacing the file |
| recovery, logged_pages | what becomes of each state that a crash can leave |
| hash_file | get, put and delete, one at a time |
| windows, window_shifts, window_logs, window_depths | many pages at once |
| surveys, stats, dumps, spills | the reports |
| parcels, hashing, sweeps | sorting and answering many requests |
| crowding, forecasts, updates, rebuilds, sheets | saving a sweep's changes, and growing |
| backlogs, groups, replies, overlays | gathering groups and adds, answering them, and saving their changes as one |
| counts | what adding to a value gives |
| main, intake, inputs, requests | the command, and reading its lines |
| batch, one_by_one, by_sweep, by_overlay | choosing a route for a batch's lines, and the three routes |
| budget | how a batch shares out its memory |
| scenes/ | tests of the whole command, by subject |
| models, offsets, window_tables, depth_rules, proofs/ | the terms that the claims use, and their lemmas |
