# flathash

A storage engine for quick lookups of fixed-size records in one flat file, and a command that drives
it. Records are placed by Robin Hood hashing. Inserts and deletions shift runs of them across pages,
and each shift is logged, so that the next command can finish one that a crash cut off. The file is
rebuilt at twice the size when it would get too full, or a search too long.

## Using it

Build it with `stet build -o flathash`.

    ./flathash create stock.fh --key-size 16 --value-size 32
    ./flathash put stock.fh bolts '40 in bin 7'
    ./flathash get stock.fh bolts
    printf 'put nuts 12\nget bolts\ndelete washers\n' | ./flathash batch stock.fh
    ./flathash delete stock.fh nuts
    ./flathash dump stock.fh
    ./flathash stats stock.fh
    ./flathash check stock.fh

- `create` also takes `--max-fill PERCENT` (90), the share of home slots that may be used, and
  `--max-search SLOTS` (32), the most slots that it may take to find a record. Keys and values can
  be up to 65,535 bytes.
- `put`, `get` and `delete` take their arguments' bytes as they are. `get` adds a newline.
- `batch` reads the lines `put KEY VALUE`, `get KEY` and `delete KEY`, and answers each with `ok`,
  `value VALUE` or `missing`, once it's on the disk. There, any byte can be written as `%XX`, and a
  `%`, a line ending or a space in a key has to be. Lines that arrive together share a commit, so on
  four cores three million records load in under half a second, and are looked up in a fifth of one.
  `bench/load.py` times that.
- `dump` prints `put` lines that `batch` can load into another file.
- `stats` reports how many records lie at each distance from home, and why the file has grown.
- `check` reads every page, and checks every record's place.

It exits with 1 if the key isn't there, 2 for a bad argument or line, 3 if reading or writing
failed, and 4 if the file is damaged. After a 3, a change may or may not have been made.

## How it works

In a page, a small table says which cell holds each slot's record. A shift rotates part of that
table, and replaces the one record that leaves the page with the one that arrives. So its log has a
byte for each record that moved, and one record for each page. A commit adds the log to the end of
the file, syncs, writes the pages in place, syncs, and drops the log. Replaying the log gives the
same bytes however much of each page had been written.

A batch does a few lines one by one, and many in a *sweep*, which has the same outcome. It sorts
them by hash, and answers them in one pass over the file on all cores. From the hashes alone, it
works out whether the file would have grown along the way. If so, it writes the final file once. If
not, it divides the file where no run crosses, logs each part's shifts, and then replays that log.

| In src/ | |
|-|-|
| placement, growth | the rules: where a record goes, when a search stops, when the file grows |
| steps, patches, pages, headers, frames | what's stored |
| page_file, commits, long_commits, replacing | locks, shifts across pages, the log, recovery and replacing the file |
| hash_file | get, put and delete, one at a time |
| windows, window_shifts | many pages at once |
| surveys, stats, dumps | the reports |
| parcels, hashing, sweeps | sorting and answering many requests |
| crowding, forecasts, updates, rebuilds | saving a sweep's changes, and growing |
| main, batch, intake, inputs, requests | the command |

## What's proved, and what's tested

Proved:
- While records are in Robin Hood order, the rule that ends a search never ends it with the key
  further on. The rules for inserting, deleting and rebuilding keep that order. That the engine's
  loops follow these rules is only tested.
- Within a page, a shift that's made one at a time moves each record of its run by one slot, and
  loses, doubles and alters none but the one that leaves. Carrying that one to the next page is only
  tested, and so are a sweep's shifts.
- Replaying such a shift's logged steps gives the finished bytes, from any mix of old and new ones.
  Reading the log, deciding whether to replay it, and replaying a sweep's log are only tested.
- A commit syncs its log before it writes a page, and syncs the pages before it drops the log. A
  rebuilt file is synced before it gets its name, and the name is synced afterward.
- `put`, `delete` and each turn of a batch commit their changes before they report success. That a
  sweep finds all of its changes is only tested.
- The rule for growth asks for it exactly when the count or the search length that it's given is
  over the file's limit. Measuring those is only tested.

Checked as it runs: each page's checksum, and that a rebuild wrote as many records as the file
should have, before it replaces the file.

Only tested:
- That a kill, a power cut or a failing disk never loses or doubles a record, or undoes a change
  that was acknowledged. Simulations try those at each file operation of a change and of its
  recovery, and a script kills the real program as it commits.
- That the answers agree with a plain map, and that growth preserves every value.
- That a sweep leaves the same answers, records, size and counts of growths as doing its lines one
  by one.
- That commands which run at once act as if they took turns.
- That damage is reported.
