// Writes a file again with more homes. Each core writes a stretch that no run crosses the ends of.
import cores
import ./crowding { Crowding }
import ./page_file { Draft, PageFile }
import ./pages { Page, Shape }
import ./placement { home_of }
import ./windows { Span, Window }

// The pages of one span of the new file, as they're filled.
type Sheet {
  shape: Shape,
  empty_page: Page,
  span: Span = Span { first: 0, end: 0 },
  bytes: List<u8> = [],
  by_home: List<u16> = [],  // How many records of each home have been placed.
  records: Size = 0,
}

fn Sheet.begin(edit self, span: Span) {
  @span = span
  @bytes.clear()
  for _ in span.first..span.end by @shape.slots { @bytes.extend(@empty_page.bytes) }
  @by_home.clear()
  @by_home.grow_by(span.end - span.first, 0)
}

// Gives a record the next of its home's slots, and returns where the slot's cell starts.
inline fn Sheet.place(edit self, layout: Crowding, home: Size) -> Size {
  slots = layout.slots_of(home)
  edit placed = @by_home[home - @span.first]
  slot = slots.first + Int(placed)
  if slot >= slots.end { panic("a record is out of place") }
  placed += 1
  @records += 1

  (page, index) = ((slot - @span.first) / @shape.slots, (slot - @span.first) % @shape.slots)
  page * @shape.size + @shape.slots + index * @shape.cell_size
}

fn Sheet.copy_records(edit self, layout: Crowding, window: Window) {
  for placed in window.by_slot() {
    home = home_of(placed.hash, layout.header.homes)
    if @span.first <= home < @span.end {
      cell = @place(layout, home)
      @bytes[cell..][..@shape.cell_size].copy_from(window.bytes[placed.cell..][..@shape.cell_size])
    }
  }
}

fn Sheet.write(edit self, draft: Draft) {
  first = @span.first / @shape.slots
  for done in 0..@bytes.size / @shape.size {
    pages.seal(edit @bytes[done * @shape.size..][..@shape.size], first + done, 0)
  }

  draft.write_pages(first, @bytes)
}

// `layout` says how the file's records lie under the new header. Returns the new file.
pub fn rebuild(file: PageFile, layout: Crowding, share: Size = windows.usual_share) -> PageFile {
  header = layout.header
  spans = crowding.spans_between(header, layout.breaks(), max(share / 4 / file.shape.size, 1))
  file.replace(header, file.tally.records, draft => {
    counts =
      cores.map(spans.chunks(4).list(), some_spans => write_spans(file, layout, some_spans, draft))
    if counts.sum() != file.tally.records { panic("a rebuild lost or doubled a record") }
  })
}

// Returns how many records it wrote.
fn write_spans(file: PageFile, layout: Crowding, spans: [Span], draft: Draft) -> Size {
  factor = layout.header.homes / file.header.homes
  var sheet = Sheet { shape: file.shape, empty_page: Page.empty(file.shape) }
  var window = Window.new(file)
  for span in spans {
    sheet.begin(span)
    if span.first < layout.header.homes {
      end = min(span.end.ceil_div(factor), file.header.homes)
      window.read(file, Span { first: span.first / factor, end })
      sheet.copy_records(layout, window)
    }

    sheet.write(draft)
  }

  sheet.records
}
