// Writes a file again with more homes. Each core writes a stretch that no run crosses the ends of.
import cores
import ./crowding { Crowding }
import ./forecasts { Forecast }
import ./page_file { Draft, PageFile }
import ./pages { Page, Shape }
import ./placement { home_of }
import ./sweeps { Sweep }
import ./windows { Span, Window }

const spans_per_share = 4

// The pages of one span of the new file, as they're filled.
type Sheet {
  shape: Shape,
  empty_page: Page,
  span: Span = Span { first: 0, end: 0 },
  bytes: List<u8> = [],
  by_home: List<u16> = [],  // How many records of each home have been placed.
  records: Size = 0,
}

fn Sheet.begin(edit self, span: Span) {
  @span = span
  @bytes.clear()
  for _ in span.first..span.end by @shape.slots { @bytes.extend(@empty_page.bytes) }
  @by_home.clear()
  @by_home.grow_by(span.end - span.first, 0)
}

// Gives a record the next of its home's slots, and returns where the slot's cell starts.
inline fn Sheet.place(edit self, layout: Crowding, home: Size) -> Size {
  slots = layout.slots_of(home)
  edit placed = @by_home[home - @span.first]
  slot = slots.first + Int(placed)
  if slot >= slots.end { panic("a record is out of place") }
  placed += 1
  @records += 1

  (page, index) = ((slot - @span.first) / @shape.slots, (slot - @span.first) % @shape.slots)
  page * @shape.size + @shape.slots + index * @shape.cell_size
}

fn Sheet.copy_records(edit self, layout: Crowding, window: Window, is_dropped: [Bool]) {
  for placed in window.by_slot() {
    home = home_of(placed.hash, layout.header.homes)
    if @span.first <= home < @span.end and not is_dropped[placed.slot] {
      cell = @place(layout, home)
      @bytes[cell..][..@shape.cell_size].copy_from(
        window.from_cell(placed.slot)[..@shape.cell_size]
      )
    }
  }
}

// Stores the records that the changes add. Returns which of the window's they drop.
simd fn Sheet.make_changes(
  edit self,
  layout: Crowding,
  window: Window,
  sweep: Sweep,
) -> List<Bool> {
  var is_dropped = List.filled(window.homes.size, false)
  for change in sweep.changes(@span, layout.header.homes) {
    entry = change.entry
    if change.drops_stored {
      is_dropped[window.find(entry.hash(), entry.key()) else panic("the sweep found it")] = true
    }

    if change.stores {
      cell = @place(layout, home_of(entry.hash(), layout.header.homes))
      @shape.write_cell(edit @bytes[cell..], entry.record())
    }
  }

  is_dropped
}

fn Sheet.write(edit self, draft: Draft) {
  first = @span.first / @shape.slots
  for done in 0..@bytes.size / @shape.size {
    pages.seal(edit @bytes[done * @shape.size..][..@shape.size], first + done, 0)
  }

  draft.write_pages(first, @bytes)
}

// Makes the sweep's changes, if there is one, as it goes. Returns the new file.
pub fn rebuild(
  file: PageFile,
  after: Forecast,
  sweep: Sweep?,
  share: Size = windows.usual_share,
) -> PageFile {
  step = max(share / spans_per_share / file.shape.size, 1)
  spans = crowding.spans_between(after.header, after.layout.breaks(), step)
  file.replace(after.header, after.records, draft => {
    counts = cores.map(spans.chunks(spans_per_share).list(), some_spans => {
      write_spans(file, after.layout, sweep, some_spans, draft)
    })

    if counts.sum() != after.records { panic("a rebuild lost or doubled a record") }
  })
}

// Returns how many records it wrote.
fn write_spans(
  file: PageFile,
  layout: Crowding,
  sweep: Sweep?,
  spans: [Span],
  draft: Draft,
) -> Size {
  factor = layout.header.homes / file.header.homes
  var sheet = Sheet { shape: file.shape, empty_page: Page.empty(file.shape) }
  var window = Window.new(file)
  for span in spans {
    sheet.begin(span)
    if span.first < layout.header.homes {
      end = min(span.end.ceil_div(factor), file.header.homes)
      window.read(file, Span { first: span.first / factor, end })
      is_dropped = if sweep is some(changes) {
        sheet.make_changes(layout, window, changes)
      } else {
        List.filled(window.homes.size, false)
      }

      sheet.copy_records(layout, window, is_dropped)
    }

    sheet.write(draft)
  }

  sheet.records
}
