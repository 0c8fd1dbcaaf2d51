// How a batch shares out its 512 MB. It takes one route at a time, so each has all of them. These
// are the shares in MB, and test/memory*.py measure what they really come to.
//
//     One by one
//         pages, their log and replies       256
//
//     By a sweep, on                     4 cores   32 cores
//         parcels and their replies          320         96
//         each core's work, at 8              32        256
//         the reserve                        160        160
//                                            512        512
//
//     One by one, if a sweep is given up     few parcels   many
//         the parcels' entries                        64    340
//         their hashes, which the 340 include         40
//         some of them, as lines again                16     16
//         pages, their log and replies               256     32
//                                                    376    388
//
//     By an overlay, saved by         a commit   a sweep   a commit, if damage stops the sweep
//         the backlog's lines               64        64         64
//         values that are found             32        32         32
//         pages and their log              128                  384
//         the changes, as parcels                     64
//         32 cores' work, at 8                       256
//                                          224       416        480
//
// A group is never divided, so the last one in a turn can take its lines or its values past their
// share. backlogs.stet limits how large it is. NOTES.md says which files take more than 512 MB.
import cores
import ./parcels { BucketBits }
import ./windows

// These are in MB.
const whole = 512

// A core's windows of the file, and the replies, sheets or piece of a log that it's making. This is
// an estimate from measuring wide puts. Cores beyond the 32nd aren't budgeted for.
const per_core = 8
const fewest_cores = 4
const most_cores = 32

// What a sweep keeps back. Up to 20 are for a gathering that overshoots, and 48 for the lines that
// wait to be printed. The other 92 are for the maps of the file, the input and the program itself.
const reserve = 160

// Gathering can overshoot by one part in this many, which isn't worth another sweep.
const overshoot_divisor = 16

// Tests make these small.
pub data Sizes {
  min_lines: Size = 1000,  // With fewer, a sweep doesn't repay starting the cores.

  // A parcel is a little larger than its lines, and wastes least if it's just under a power of two.
  parcel_input: Size = 464 << 10,
  bucket_bits: BucketBits = 10,
  share: Size = windows.usual_share,

  // The most bytes that a batch may take. A turn that changes most pages has to write the whole
  // file, however few lines it has, so it pays to be long.
  memory: Size = whole << 20,
}

// That many MB in bytes, or with less memory the same part of it.
fn Sizes.megabytes(self, count: Size) -> Size { @memory * count / whole }

// A turn that goes line by line ends when its pages, their log and its replies take this much.
pub fn Sizes.line_memory(self) -> Size { @megabytes(256) }

// The same, while parcels whose entries take this many bytes wait for it.
pub fn Sizes.line_memory_beside(self, entries: Int) -> Size {
  if entries > @megabytes(64) { @megabytes(32) } else { @line_memory() }
}

// Parcels that aren't swept are made into this many bytes of lines at a time.
pub fn Sizes.unpacked_memory(self) -> Size { @megabytes(16) }

// Gathering ends when the parcels and their replies could take this many bytes.
pub fn Sizes.gathered_memory(self) -> Size {
  @megabytes(whole - reserve - per_core * cores.count().clamp(fewest_cores, most_cores))
}

// One sweep takes parcels up to this many.
pub fn Sizes.swept_memory(self) -> Size {
  @gathered_memory() + @gathered_memory() / overshoot_divisor
}

// The most that one parcel's replies may take. Each core may hold four parcels' replies as lines,
// which escapes can make three times as long. That's the reserve's 48 MB.
pub fn Sizes.parcel_replies(self) -> Size { @megabytes(4) / cores.count() }

// Where there are groups or adds, a turn begins when its lines take this many bytes.
pub fn Sizes.backlog_memory(self) -> Size { @megabytes(64) }

// It ends with the group or the line that brings the values which it has found to this many.
pub fn Sizes.found_memory(self) -> Size { @megabytes(32) }

// Changes that are held back may use this many bytes for pages, and for the log of their shifts.
// Any more are saved by a sweep.
pub fn Sizes.page_memory(self) -> Size { @megabytes(128) }

// They may use this many if damage stops that sweep.
pub fn Sizes.most_page_memory(self) -> Size { @megabytes(384) }
