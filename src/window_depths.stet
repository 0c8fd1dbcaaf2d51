// Measures the searches in a window, from which a sweep works out whether the file has to grow.
part of windows

// Adds the depth (see crowding.stet) of each of the span's homes that's before `end`.
pub fn Window.add_depths(self, end: Size, edit depths: List<u16>) {
  // Each is the true number of slots that a search from that home passes.
  claim every cells: List<Cell> {
    if @is_indexed() and @shows_in_order(cells) {
      depths.size == old depths.size + end - @span.first and every home in @span.first..end {
        depths[old depths.size + home - @span.first]
          == depth_of(residents(cells, @header.homes), home)
      }
    }
  }

  (first, count, had) = (@span.first, Size(end - @span.first), depths.size)
  depths.grow_by(count + 1, 0)
  edit own = depths[had..]
  start = @start_of(first)
  stop = @start_of(end)
  @note_reaches(first, start, stop, edit own)
  spec reaches = copy own[..count]
  carry_depths(@base + start - first, edit own[..count])
  spec carried = copy own[..count]
  depths.pop()
  prove every cells: List<Cell> {
    if @is_indexed() and @shows_in_order(cells) {
      every home in first..end {
        depths[had + home - first] == depth_of(residents(cells, @header.homes), home)
      }
    }
  } by {
    reaches_give_depths(self, cells, start, stop, reaches, carried)
  }
}

// Whether each item is how far the last record of its home reaches, among the slots `start..stop`.
spec fn Window.are_reaches(self, first: Int, start: Int, stop: Int, reaches: [u16]) -> Bool {
  (every n, reach in reaches {
    reach == 0
      or (start <= first + n + reach - 1 - @base < stop
        and @homes.get(first + n + reach - 1 - @base) == first + n)
  })
    and every at in start..stop {
      if @homes.get(at) is some(home) and first <= home < first + reaches.size {
        reaches[home - first] > @base + at - home
      }
    }
}

// There's an item for each home from `first` on, and a last one that empty slots go to.
inline fn Window.note_reaches(self, first: Size, start: Size, stop: Size, edit reaches: [u16]) {
  spec count = old reaches.size - 1
  proved require reaches.size > 0 and every reach in reaches { reach == 0 }
  claim @are_reaches(first, start, stop, reaches[..count])

  for at in start..stop {
    home = @homes[at]
    reaches[min(home - first, reaches.size - 1)] = u16(max(@base + at + 1 - home, 0))
  }
}

// A home's depth is its own reach, or what's left of the depth before it.
inline fn carry_depths(left: Int, edit depths: [u16]) {
  claim every n in 0..depths.size {
    depths[n] == max(Int((old depths)[n]), if n == 0 { left } else { depths[n - 1] - 1 })
  }

  var carried = left
  for n in 0..depths.size {
    carried = max(carried, Int(depths[n]))
    depths[n] = u16(carried)
    carried -= 1
  }
}
