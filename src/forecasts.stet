// Works out how a run of insertions and deletions would make a file grow, if they were done one by
// one, without moving any records.
//
// Doubling never lengthens a search, so whatever a file can take, a larger one can too. Each size
// can therefore be tried by itself, from the start of the run.
import ./crowding { Crowding }
import ./growth { Reason }
import ./headers { Damage, Header }
import ./page_file { PageFile }
import ./placement { home_of, inserted }

// Some requests, in order. Each adds 1, 0 or -1 to the number of records.
pub data Run { hashes: [u64], gains: [i8] }

// The file's header, layout and number of records after all the runs.
pub data Forecast { header: Header, layout: Crowding, records: Size }

// `reason` is why this size is outgrown, if it is.
type Trial { layout: Crowding, reason: Reason? = none }

// `now` is how the file's records lie before the runs.
pub fn forecast(file: PageFile, take now: Crowding, runs: [Run], share: Size) -> Forecast {
  (gain, peak_gain) = total_and_peak(runs)
  records = Size.of(file.tally.records + gain) else fail Damage.count
  peak = file.tally.records + peak_gain

  var header = file.header, trials: List<Trial> = [Trial { layout: now }]
  loop {
    // Every size that would get too full has to be tried, and the one after those.
    if trials.is_empty() {
      trials.push(Trial { layout: Crowding.of(file, header, share) })
    }

    var largest = header
    while growth.reason_to_grow(largest, peak, 0) is not none {
      largest = growth.grown(largest, :fullness) else fail file.error(:too_large)
      trials.push(Trial { layout: Crowding.of(file, largest, share) })
    }

    // The largest take longest, so they go first.
    trials.reverse()
    before = file.tally.records
    trials.parallel_each((_, edit trial) => {
      trial.reason = play(edit trial.layout, before, runs)
    })

    while trials.pop() is some(trial) {
      reason = trial.reason else return Forecast { header, layout: take trial.layout, records }
      header = growth.grown(header, reason) else fail file.error(:too_large)
    }
  }
}

fn total_and_peak(runs: [Run]) -> (Int, Int) {
  var total = 0, peak = 0
  for run in runs {
    for gain in run.gains {
      total += gain
      peak = max(peak, total)
    }
  }

  (total, peak)
}

// Stops at the first insertion that the file would have to grow for, and returns why.
simd fn play(edit layout: Crowding, records_before: Size, runs: [Run]) -> Reason? {
  homes = layout.header.homes
  var records: Int = records_before
  for run in runs {
    (hashes, gains) = (run.hashes, run.gains[..run.hashes.size])
    for at, hash in hashes {
      if at + 32 < hashes.size { layout.prefetch(home_of(hashes[at + 32], homes)) }

      records += gains[at]
      if gains[at] > 0 {
        reason = admit(edit layout, Size.of(records) else fail Damage.count, home_of(hash, homes))
        if reason is not none { return reason }
      } else if gains[at] < 0 {
        layout.remove(home_of(hash, homes))
      }
    }
  }

  none
}

// Adds a record, which brings the file to `records`. Returns why it has to grow first, if it does.
inline fn admit(edit layout: Crowding, records: Size, home: Size) -> Reason? {
  proved require home < layout.header.homes
  claim layout.header == old layout.header

  // That's the reason that a put of the same record would find.
  claim every slots: List<Size?> {
    if (old layout).describes(slots) {
      result == growth.true_reason(layout.header, records, slots, home)
        and if result is none { layout.describes(inserted(slots, home)) }
    }
  }

  // The rule only asks whether the longest search is over the limit.
  longest = layout.header.settings.max_search + Int(not layout.add(home))
  growth.reason_to_grow(layout.header, records, longest)
}
