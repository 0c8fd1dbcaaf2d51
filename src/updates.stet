// Makes a sweep's changes to the file, in place if it needn't grow.
import ./budget { Sizes }
import ./crowding { Crowding, spans_per_share }
import ./forecasts { Forecast, Run }
import ./page_file { PageFile }
import ./parcels { Parcel }
import ./patches
import ./rebuilds
import ./sweeps { Effect, Sweep }
import ./windows { Shifts, Span, Window }

// `breaks` says which pages no record strays into, either before the changes or after them.
pub type Update { after: Forecast, breaks: List<Bool>, share: Size }

// Answers the parcels' requests, of which some have to be changes, and works out how to save those.
// This only reads the file.
pub fn plan(file: PageFile, parcels: [Parcel], sizes: Sizes) -> (Sweep, Update) {
  from parcels

  (sweep, layout) = Sweep.run(file, parcels, sizes.bucket_bits)
  now = layout else panic("a sweep with changes maps the file")
  update = Update.new(file, sweep, now, sizes.share)
  (sweep, update)
}

// `now` is how the file's records lie.
fn Update.new(file: PageFile, sweep: Sweep, take now: Crowding, share: Size) -> Update {
  gains = sweep.gains()
  runs = List.filled_by(gains.size, n => Run { hashes: sweep.parcels[n].hashes, gains: gains[n] })
  before = now.breaks()
  after = forecasts.forecast(file, now, runs, share)
  var breaks = after.layout.breaks()
  if after.header == file.header {
    for page, is_break in before { breaks[page] = breaks[page] and is_break }
  }

  Update { after, breaks, share }
}

// The changes are all on the disk when this returns. After a crash, all or none have been made.
pub fn Update.save(self, take file: PageFile, sweep: Sweep) {
  claim if succeeds {
    rebuilds.rebuild returned _ or PageFile.commit_long returned _
  }

  if @after.header != file.header { return rebuilds.rebuild(file, @after, sweep, @share) }

  step = max(@share / spans_per_share / file.shape.size, 1)
  spans = crowding.spans_between(file.header, @breaks, step)
  file.commit_long(
    @after.records,
    spans.chunks(spans_per_share).list(),
    (source, share, commit) => { log_share(source, sweep, share, commit) },
  )
}

// Shifts the records of some spans in memory, and returns the log of that.
simd fn log_share(file: PageFile, sweep: Sweep, spans: [Span], commit: u64) -> List<u8> {
  var window = Window.new(file), piece = patches.Piece.new()
  for span in spans {
    effects = sweep.effects(span, file.header.homes)
    if effects.is_empty() { continue }

    window.read(file, span)
    var shifts = Shifts.new(window)
    for effect in effects {
      if not effect.stores {
        window.delete(effect.record.hash, effect.record.key, edit shifts)
      }
    }

    for effect in effects {
      if effect.stores { window.put(effect.record, edit shifts) }
    }

    window.log(shifts, commit, edit piece)
  }

  piece.into_bytes()
}
