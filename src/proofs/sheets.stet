// The lemmas behind a sheet's claims.
part of sheets

proof fn starts_empty(sheet: Sheet) {
  spec shape = sheet.shape

  require sheet.bytes.size == sheet.page_count * shape.size
  require every at in 0..sheet.bytes.size {
    sheet.bytes[at] == if at % shape.size < shape.slots { at % shape.size } else { 0 }
  }

  claim sheet.is_laid_out() and every at in 0..sheet.slot_count() { not is_used(sheet.cell(at)) }

  prove every at in 0..sheet.slot_count() {
    sheet.bytes.get(order_at(shape, at)) is some(index)
      and index == at % shape.slots
      and not is_used(sheet.cell(at))
  }
}

proof fn cell_is_added(before: Sheet, after: Sheet, layout: Crowding, slot: Size) {
  spec shape = before.shape
  spec start = cell_start(shape, slot, slot % shape.slots)

  require before.follows(layout), slot < before.slot_count(), not is_used(before.cell(slot))
  require after.shape == shape,
    after.span == before.span,
    after.page_count == before.page_count,
    after.bytes.size == before.bytes.size
  require every at in 0..after.bytes.size {
    start <= at < start + shape.cell_size or after.bytes[at] == before.bytes[at]
  }

  require every slots: List<Size?> {
    if layout.describes(slots) {
      before.span.first + slot < slots.size
        and slots[before.span.first + slot] == resident_of(after.cell(slot), layout.header.homes)
    }
  }

  claim after.follows(layout) and after.keeps(before)

  prove before.is_laid_out() and before.bytes.size == before.page_count * shape.size
  prove every at in 0..before.slot_count() {
    after.bytes.get(order_at(shape, at)) == before.bytes.get(order_at(shape, at))
      and (at == slot or after.cell(at) == before.cell(at))
  } by {
    offsets.parts_are_apart(shape, slot, slot % shape.slots, at, at % shape.slots)
  }
}

proof fn trailer_is_ignored(before: Sheet, after: Sheet, layout: Crowding, page: Size) {
  spec shape = before.shape
  spec end = (page + 1) * shape.size

  require before.follows(layout)
  require after.shape == shape,
    after.span == before.span,
    after.page_count == before.page_count,
    after.bytes.size == before.bytes.size
  require every at in 0..after.bytes.size {
    end - pages.trailer_size <= at < end or after.bytes[at] == before.bytes[at]
  }

  claim after.follows(layout) and after.keeps(before)

  prove every at in 0..before.slot_count() {
    after.bytes.get(order_at(shape, at)) == before.bytes.get(order_at(shape, at))
      and after.cell(at) == before.cell(at)
  }
}
