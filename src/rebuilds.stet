// Writes a file again with more homes. Each core writes a stretch that no run crosses the ends of.
import cores
import ./crowding { Crowding, spans_per_share }
import ./forecasts { Forecast }
import ./page_file { Draft, PageFile }
import ./pages { Page, Shape }
import ./placement { home_of }
import ./sweeps { Sweep }
import ./windows { Span, Window }

// The pages of one span of the new file, as they're filled.
type Sheet {
  shape: Shape,
  span: Span,
  bytes: List<u8>,
  by_home: List<u16>,  // How many records of each home have been placed.
  records: Size = 0,
}

fn Sheet.new(shape: Shape, span: Span) -> Sheet {
  size = span.end - span.first
  bytes = Page.empty(shape).bytes.repeat(size.ceil_div(shape.slots))
  Sheet { shape, span, bytes, by_home: List.filled(size, u16(0)) }
}

// Gives a record the next of its home's slots, and returns where the slot's cell starts.
inline fn Sheet.place(edit self, layout: Crowding, home: Size) -> Size {
  slots = layout.slots_of(home)
  edit placed = @by_home[home - @span.first]
  slot = slots.first + Int(placed)
  if slot >= slots.end { panic("a record is out of place") }
  placed += 1
  @records += 1

  (page, index) = ((slot - @span.first) / @shape.slots, (slot - @span.first) % @shape.slots)
  page * @shape.size + @shape.slots + index * @shape.cell_size
}

fn Sheet.copy_records(edit self, layout: Crowding, window: Window, is_dropped: [Bool]) {
  for placed in window.by_slot() {
    home = home_of(placed.hash, layout.header.homes)
    if @span.first <= home < @span.end and not is_dropped[placed.slot] {
      cell = @place(layout, home)
      @bytes[cell..][..@shape.cell_size].copy_from(
        window.from_cell(placed.slot)[..@shape.cell_size]
      )
    }
  }
}

// Stores the records that the changes add. Returns which of the window's they drop.
simd fn Sheet.make_changes(
  edit self,
  layout: Crowding,
  window: Window,
  sweep: Sweep,
) -> List<Bool> {
  proved require window.is_indexed()

  var is_dropped = List.filled(window.homes.size, false)
  for change in sweep.changes(@span, layout.header.homes) {
    entry = change.entry
    if change.drops_stored {
      is_dropped[window.find(entry.hash(), entry.key()) else panic("the sweep found it")] = true
    }

    if change.stores {
      cell = @place(layout, home_of(entry.hash(), layout.header.homes))
      @shape.write_cell(edit @bytes[cell..][..@shape.cell_size], entry.record())
    }
  }

  is_dropped
}

// Returns the span's pages, ready to be written.
fn fill_sheet(file: PageFile, layout: Crowding, sweep: Sweep?, span: Span) -> Sheet {
  var sheet = Sheet.new(file.shape, span)
  if span.first < layout.header.homes {
    factor = layout.header.homes / file.header.homes
    var window = Window.new(file)
    end = min(span.end.ceil_div(factor), file.header.homes)
    window.read(file, Span { first: span.first / factor, end })
    is_dropped = if sweep is some(changes) {
      sheet.make_changes(layout, window, changes)
    } else {
      List.filled(window.homes.size, false)
    }

    sheet.copy_records(layout, window, is_dropped)
  }

  size = file.shape.size
  for done in 0..sheet.bytes.size / size {
    pages.seal(edit sheet.bytes[done * size..][..size], span.first / file.shape.slots + done, 0)
  }

  sheet
}

// Makes the sweep's changes, if there is one, as it goes.
pub fn rebuild(file: PageFile, after: Forecast, sweep: Sweep?, share: Size = windows.usual_share) {
  claim never uses files except [files.read, PageFile.replace, Draft.write_pages]
  claim if succeeds { PageFile.replace returned _ }

  step = max(share / spans_per_share / file.shape.size, 1)
  spans = crowding.spans_between(after.header, after.layout.breaks(), step)
  file.replace(after.header, after.records, draft => {
    // The system takes one write to a file at a time, and lays it out best if they come in order.
    records = cores.fold(
      spans,
      :in_order,
      0,
      span => fill_sheet(file, after.layout, sweep, span),
      (edit count, take sheet) => {
        draft.write_pages(sheet.span.first / sheet.shape.slots, sheet.bytes)
        count += sheet.records
      },
    )

    if records != after.records { panic("a rebuild lost or doubled a record") }
  })
}
