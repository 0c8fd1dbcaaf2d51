// The route for many lines, which packs them into parcels and answers those in a pass over the
// file.
part of batch

// Gathers the lines that come together, and answers them. Returns what's left of the input.
fn Batch.answer_by_sweep(edit self, take input: Input, pace: Pace) -> Input {
  cores.use_huge_pages()
  made_for = @header
  (gathered, rest) = intake.gather(input, made_for, @sizes, pace)

  line_memory = @sizes.line_memory_beside(gathered.sum(parcel => parcel.entries.size))
  var unanswered = gathered[..]
  while not unanswered.is_empty() {
    turn = unanswered[..parcels_in_turn(unanswered, @sizes.swept_memory())]
    unanswered = unanswered[turn.size..]
    sweep = @take_sweep_turn(turn, made_for) else {
      @answer_unpacked(turn, line_memory)
      continue
    }

    sweep.print()
    @lines_answered += turn.sum(parcel => parcel.hashes.size)

    // Its replies are freed before any lines that are left over need the memory.
    _ = take sweep
    _ = @answer_one_by_one(turn[turn.size - 1].rest, line_memory)
  }

  rest
}

// A turn has at least one parcel, and ends at any that has lines left over.
fn parcels_in_turn(parcels: [Parcel], max_memory: Int) -> Size {
  var memory = 0
  for count, parcel in parcels {
    memory += parcel.memory
    if count > 0 and memory > max_memory { return count }
    if not parcel.rest.is_empty() { return count + 1 }
  }

  parcels.size
}

// Returns none, and changes nothing in the file, if these lines are better done one by one.
fn Batch.take_sweep_turn(edit self, turn: [Parcel], made_for: Header) -> Sweep? {
  from turn

  // No reply leaves here until the changes are saved.
  claim if succeeds and result is not none and turn.any(parcel => parcel.changes > 0) {
    Update.save returned _
  }

  claim if succeeds {
    after updates.plan(_, _, _) returned _ { Update.save returned _ }
  }

  // Lines that are left to be done one by one haven't been done here too.
  claim if succeeds and result is none { Update.save never called }
  claim never uses files except [files.read, PageFile.open, Update.save]
  claim never uses Stdout

  access: Access = if turn.any(parcel => parcel.changes > 0) { :writer } else { :reader }
  file = PageFile.open(@path, access)
  @header = file.header
  if not suits_sweep(file.header, turn, made_for) { return none }

  if access is :reader {
    (sweep, _) = Sweep.run(file, turn, @sizes.bucket_bits) catch Damage(_) { return none }
    return sweep
  }

  (sweep, update) = updates.plan(file, turn, @sizes) catch Damage(_) { return none }
  update.save(file, sweep)
  sweep
}

// Makes the parcels into lines again, some at a time, and answers those one by one.
fn Batch.answer_unpacked(edit self, turn: [Parcel], line_memory: Size) {
  var text = List<u8>()
  for parcel in turn {
    parcel.add_lines(edit text)
    if text.size >= @sizes.unpacked_memory() { _ = @answer_one_by_one(text.take(), line_memory) }
  }

  _ = @answer_one_by_one(text, line_memory)
}
