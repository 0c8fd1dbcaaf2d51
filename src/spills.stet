// Temporary space for the lines of a dump that don't fit in memory.
import io
import system

// The temporary file is made when it's first needed. It has no name, so even a kill frees it.
pub type Spill { folder: Path, temp: TempFile? = none, size: Size = 0 }
type TempFile { file: io.File, folder: system.OpenFile }

pub fn Spill.new(folder: Path) -> Spill { Spill { folder } }

// Returns where the lines are.
pub fn Spill.add(edit self, lines: [u8]) -> Size fails io.Error {
  if @temp is none { @temp = create_unnamed(@folder) }
  temp = @temp else panic("it has just been made")
  temp.file.write_at(@size, lines)
  @size += lines.size
  @size - lines.size
}

pub fn Spill.read(self, at: Size, size: Size) -> List<u8> fails io.Error {
  temp = @temp else panic("the lines were added")
  temp.file.read_exact(at, size) else fail temp.file.error(:changed)
}

// It's a draft that's never published, so the limits list just one name. The library's way needs
// the whole folder listed, and then no command could follow a link that leads out of it.
fn create_unnamed(temp_folder: Path) -> TempFile {
  folder = match Disk.open_to_change(:path("{temp_folder}/flathash-dump")) {
    :ok(opened) => opened
    :failed(reason) => fail io.error(temp_folder, reason)
  }

  file = match Disk.draft(folder, "flathash-dump", :anything, 0o600) {
    :ok(opened) => io.File.of(opened, "the dump's temporary file")
    :failed(reason) => fail io.error(temp_folder, reason)
  }

  if Disk.unlink(file.handle) is :failed(reason) { fail file.error(reason) }
  TempFile { file, folder }
}
