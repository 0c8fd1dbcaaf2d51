// Writes a file again with more homes. Each core writes a stretch that no run crosses the ends of.
import cores
import ./crowding { Crowding, spans_per_share }
import ./forecasts { Forecast }
import ./models { Cell, has_key, resident_of }
import ./page_file { Draft, PageFile }
import ./placement { home_of }
import ./sheets { Sheet }
import ./sweeps { Effect, Sweep }
import ./windows { Span, Window }

// Whether an effect deletes or replaces the cell's record.
spec fn is_dropped_by(effects: [Effect], cell: [u8]) -> Bool {
  any effect in effects {
    effect.drops_stored and has_key(cell, effect.record.hash, effect.record.key)
  }
}

// Stores the records that the effects add. Returns which of the window's they drop.
simd fn apply_effects(
  edit sheet: Sheet,
  layout: Crowding,
  window: Window,
  effects: [Effect],
) -> List<Bool> {
  proved require window.is_indexed() and sheet.follows(layout)
  claim sheet.follows(layout) and sheet.keeps(old sheet)
  claim every effect in effects {
    if effect.stores { sheet.has_record(effect.record) }
  }

  claim every at, is_dropped in result {
    if is_dropped { is_dropped_by(effects, window.cell(at)) }
  }

  var is_dropped = List.filled(window.homes.size, false)
  for effect in effects {
    record = effect.record
    if effect.drops_stored {
      is_dropped[window.find(record.hash, record.key) else panic("the sweep found it")] = true
    }

    if effect.stores { sheet.add_record(layout, record) }
  }

  is_dropped
}

// Copies the window's records that belong in the sheet.
fn copy_records(edit sheet: Sheet, layout: Crowding, window: Window, is_dropped: [Bool]) {
  proved require window.is_indexed() and sheet.follows(layout) and sheet.shape == window.shape
  claim sheet.follows(layout) and sheet.keeps(old sheet)
  claim every cells: List<Cell> {
    if window.shows_in_order(cells) {
      every slot, cell in cells {
        if window.span.has(resident_of(cell, window.header.homes))
            and sheet.span.has(resident_of(cell, layout.header.homes)) {
          sheet.has(cell)
            or (cell == window.cell(slot - window.base)
              and is_dropped.get(slot - window.base) == true)
        }
      }
    }
  }

  all = window.by_slot()
  for count, placed in all {
    invariant every done in all[..count] {
      if sheet.span.has(resident_of(window.cell(done.slot), layout.header.homes)) {
        sheet.has(window.cell(done.slot)) or is_dropped.get(done.slot) == true
      }
    }

    home = home_of(placed.hash, layout.header.homes)
    if sheet.span.first <= home < sheet.span.end and not is_dropped[placed.slot] {
      sheet.add_cell(layout, placed.hash, window.from_cell(placed.slot)[..window.shape.cell_size])
    }
  }
}

// Whether every record that belongs in this span of the new file has its home in the window's.
spec fn is_source_of(window: Window, layout: Crowding, span: Span) -> Bool {
  every hash: u64 {
    if span.has(home_of(hash, layout.header.homes)) {
      window.span.has(home_of(hash, window.header.homes))
    }
  }
}

fn sheet_from(window: Window, layout: Crowding, effects: [Effect], span: Span) -> Sheet {
  proved require window.is_indexed() and is_source_of(window, layout, span)

  // Growth keeps each record byte for byte, unless an effect deletes or replaces it.
  claim every cells: List<Cell> {
    if window.shows_in_order(cells) {
      every cell in cells {
        if span.has(resident_of(cell, layout.header.homes)) {
          result.has(cell) or is_dropped_by(effects, cell)
        }
      }
    }
  }

  claim every effect in effects {
    if effect.stores { result.has_record(effect.record) }
  }

  claim result.follows(layout) and result.span == span

  var sheet = Sheet.new(window.shape, span, layout)
  is_dropped = apply_effects(edit sheet, layout, window, effects)
  copy_records(edit sheet, layout, window, is_dropped)
  sheet.seal(layout)
  sheet
}

// Returns the span's pages, ready to be written.
fn fill_sheet(file: PageFile, layout: Crowding, sweep: Sweep?, span: Span) -> Sheet {
  require layout.header.homes % file.header.homes == 0

  claim if succeeds and span.first < layout.header.homes {
    any sheet_from returned sheet { identical(sheet, result) }
  }

  if span.first >= layout.header.homes {
    var spare = Sheet.new(file.shape, span, layout)
    spare.seal(layout)
    return spare
  }

  factor = layout.header.homes / file.header.homes
  var window = Window.new(file)
  end = min(span.end.ceil_div(factor), file.header.homes)
  window.read(file, Span { first: span.first / factor, end })
  prove every hash: u64 {
    if span.has(home_of(hash, layout.header.homes)) {
      window.span.has(home_of(hash, window.header.homes))
    }
  } by {
    placement.growth_splits_homes(hash, file.header.homes, factor)
  }

  effects = if sweep is some(swept) { swept.effects(span, layout.header.homes) } else { [] }
  sheet_from(window, layout, effects, span)
}

// Makes the sweep's changes, if there is one, as it goes.
pub fn rebuild(file: PageFile, after: Forecast, sweep: Sweep?, share: Size = windows.usual_share) {
  claim never uses files except [files.read, PageFile.replace, Draft.write_pages]
  claim if succeeds { PageFile.replace returned _ }

  step = max(share / spans_per_share / file.shape.size, 1)
  spans = crowding.spans_between(after.header, after.layout.breaks(), step)
  file.replace(after.header, after.records, draft => {
    // The system takes one write to a file at a time, and lays it out best if they come in order.
    records = cores.fold(
      spans,
      :in_order,
      0,
      span => fill_sheet(file, after.layout, sweep, span),
      (edit count, take sheet) => {
        draft.write_pages(sheet.span.first / sheet.shape.slots, sheet.bytes)
        count += sheet.records
      },
    )

    if records != after.records { panic("a rebuild lost or doubled a record") }
  })
}
