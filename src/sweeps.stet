// Answers many requests in one pass over the file, a bucket at a time.
import cores
import io
import ./page_file { PageFile }
import ./parcels { BucketBits, Entry, Parcel, add_field, bucket_of, slack }
import ./placement { home_of }
import ./requests
import ./windows { Span, Window }

// A reply is kept as one of these codes. A value's is followed by its length (2 bytes) and itself.
const missing: u8 = 0
const value: u8 = 1

// A core takes this many buckets at a time.
const buckets_per_share = 8

// The replies to one bucket's requests, in order, and where those to each parcel's start.
data Replies { bytes: List<u8>, starts: List<u32> }

pub type Sweep { parcels: [Parcel], buckets: List<Replies> }

pub fn Sweep.run(file: PageFile, parcels: [Parcel], bits: BucketBits) -> Sweep {
  from parcels

  shares = List.filled_by(1 << bits, bucket => bucket).chunks(buckets_per_share).list()
  var buckets = List<Replies>()
  for some_buckets in take cores.map(shares, share => {
    var window = Window.new(file), replies = Replies { bytes: [], starts: [] }
    share.map(bucket => {
      span = span_of(bucket, bits, file.header.homes)
      if span != window.span { window.read(file, span) }
      answer_bucket(window, parcels, bucket, edit replies)
      copy replies
    })
  }) {
    buckets.append(some_buckets)
  }

  Sweep { parcels, buckets }
}

// The homes that a bucket's keys can have.
fn span_of(bucket: Size, bits: BucketBits, homes: Size) -> Span {
  Span { first: (bucket * homes) >> bits, end: ((bucket + 1) * homes).ceil_div(1 << bits) }
}

simd fn answer_bucket(window: Window, parcels: [Parcel], bucket: Size, edit replies: Replies) {
  replies.bytes.clear()
  replies.starts.clear()
  for number, parcel in parcels {
    prefetch_bucket(parcels, number + 2, bucket)
    replies.starts.push(u32(replies.bytes.size))
    var at = Int(parcel.starts[bucket])
    while at < parcel.starts[bucket + 1] {
      entry = parcel.entry(at)
      at += entry.size()
      if window.find(entry.hash(), entry.key()) is some(slot) {
        cell = window.from_cell(slot)
        add_value(edit replies.bytes, cell[window.shape.value_at()..], cell.load_le16(10))
      } else {
        replies.bytes.push(missing)
      }
    }
  }

  replies.bytes.grow_by(slack, 0)
}

// Each parcel has only a little for a bucket, so the processor can't guess what's wanted next.
inline fn prefetch_bucket(parcels: [Parcel], number: Size, bucket: Size) {
  if number + 2 < parcels.size { parcels[number + 2].starts.prefetch(bucket) }
  if number < parcels.size {
    parcel = parcels[number]
    start = Int(parcel.starts[bucket])
    for at in start..min(Int(parcel.starts[bucket + 1]), start + 1024) by 64 {
      parcel.entries.prefetch(at)
    }
  }
}

inline fn add_value(edit out: List<u8>, source: [u8], size: u16) {
  out.extend([value, u8.wrap(size), u8.wrap(size >> 8)])
  add_field(edit out, source, size)
}

// Prints a line for each request, in the order that they came.
pub fn Sweep.print(self) {
  _ = cores.fold(
    List.filled_by(@parcels.size, number => number),
    :in_order,
    0,
    number => @lines_for(number),
    (edit _, take lines) => io.write_stdout(lines),
  )
}

simd fn Sweep.lines_for(self, number: Size) -> List<u8> {
  parcel = @parcels[number]
  var unread = @buckets.map(replies => replies.bytes[replies.starts[number]..])
  var lines = List<u8>()
  lines.reserve(parcel.hashes.size * 8)
  for line, hash in parcel.hashes {
    if parcel.hashes.get(line + 16) is some(later) {
      ahead = unread[bucket_of(later, parcel.bits)]
      ahead.prefetch(0)
      ahead.prefetch(64)
    }

    bucket = bucket_of(hash, parcel.bits)
    reply = unread[bucket]
    if reply[0] == value {
      size = Int(reply.load_le16(1))
      lines.extend("value ")
      requests.add_escaped(edit lines, reply[3..], size)
      lines.push('\n')
      unread[bucket] = reply[3 + size..]
    } else {
      lines.extend("missing\n")
      unread[bucket] = reply[1..]
    }
  }

  lines
}
