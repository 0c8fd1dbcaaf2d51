// Answers many requests in one pass over the file, a bucket at a time. This only reads the file,
// and notes the effects that would leave it as the requests would, if they were done in order.
import cores
import io
import parallel
import ./crowding { Crowding }
import ./page_file { PageFile }
import ./pages { Record, value_size_in }
import ./parcels { BucketBits, Entry, Parcel, add_field, bucket_of, slack }
import ./placement { home_of }
import ./requests
import ./windows { Span, Window }

// A reply is kept as one of these codes. A value's is followed by its length (2 bytes) and itself.
const missing: u8 = 0
const value: u8 = 1
const inserted: u8 = 2
const replaced: u8 = 3
const deleted: u8 = 4
const code_bits: u8 = 7

// The code of a key's last change also says what has to be done to the file, which can be both.
const drops_stored: u8 = 8
const stores: u8 = 16

// A core takes this many buckets at a time.
const buckets_per_share = 8

const max_copied_replies = 2 << 20

// The replies to one bucket's requests, in order, and where those to each parcel's start and end.
data Replies { bytes: List<u8>, starts: List<u32> }

// A copy wastes no room, and leaves a buffer that's in the cache for the next bucket. But a key
// that's asked for often can put most of a turn's memory in one bucket, and that isn't copied.
fn Replies.hand_over(edit self) -> Replies {
  if @bytes.size <= max_copied_replies { return copy self }
  Replies { bytes: @bytes.take(), starts: @starts.take() }
}

pub type Sweep { pub readonly parcels: [Parcel], bits: BucketBits, buckets: List<Replies> }

// If any request is a change, this also returns how the file's records lie now.
pub fn Sweep.run(file: PageFile, parcels: [Parcel], bits: BucketBits) -> (Sweep, Crowding?) {
  from parcels

  changes = parcels.sum(parcel => parcel.changes)
  shares = List.filled_by(1 << bits, bucket => bucket).chunks(buckets_per_share).list()
  (buckets, now) = cores.fold(
    shares,
    :in_order,
    (List<Replies>(), if changes > 0 { some(Crowding.empty(file.header)) } else { none }),
    share => answer_share(file, parcels, bits, share, changes),
    (edit all, take answered) => {
      all.0.append(take answered.buckets)
      if edit all.1 is some(layout) { layout.set_depths(answered.first_home, answered.depths) }
    },
  )

  // A change may need the spare pages, so any damage to them has to be found before it begins.
  if changes > 0 {
    windows.each(
      file,
      Span { first: file.header.homes, end: file.header.slot_count() - 1 },
      _ => {},
    )
  }

  (Sweep { parcels, bits, buckets }, now)
}

data AnsweredShare { buckets: List<Replies>, first_home: Size, depths: List<u16> }

fn answer_share(
  file: PageFile,
  parcels: [Parcel],
  bits: BucketBits,
  share: [Int],
  changes: Size,
) -> AnsweredShare {
  homes = file.header.homes
  var answered = AnsweredShare { buckets: [], first_home: (share[0] * homes) >> bits, depths: [] }
  var window = Window.new(file), replies = Replies { bytes: [], starts: [] }
  for bucket in share {
    // Where buckets don't end with a home, they share it.
    (first, end) = ((bucket * homes) >> bits, ((bucket + 1) * homes) >> bits)
    span = Span { first, end: ((bucket + 1) * homes).ceil_div(1 << bits) }
    if span != window.span { window.read(file, span) }

    answer_bucket(window, parcels, bucket, changes >> bits, edit replies)
    answered.buckets.push(replies.hand_over())
    if changes > 0 { window.add_depths(end, edit answered.depths) }
  }

  answered
}

// The latest change to a key. `next` is another in the same chain, or 0.
data Latest { hash: u64, entry: Entry, code_at: u32, next: u32, was_stored: Bool }

// The keys that a bucket's requests have changed so far, in a chained hash table.
type Changed { chains: List<u32>, keys: List<Latest> }

inline fn Changed.chain_of(self, hash: u64) -> Int { Int(hash & u64(@chains.size - 1)) }

// Returns 0 if the key isn't there.
inline fn Changed.find(self, entry: Entry) -> u32 {
  var at = @chains[@chain_of(entry.hash())]
  while at != 0 and not (@keys[at].hash == entry.hash() and @keys[at].entry.key() == entry.key()) {
    at = @keys[at].next
  }

  at
}

simd fn answer_bucket(
  window: Window,
  parcels: [Parcel],
  bucket: Size,
  likely_changes: Size,
  edit replies: Replies,
) {
  proved require window.is_indexed()

  nothing = Latest { hash: 0, entry: Entry { bytes: [] }, code_at: 0, next: 0, was_stored: false }
  var changed = Changed {
    chains: List.filled(4 << likely_changes.bit_width(), u32(0)),
    keys: [nothing],
  }

  changed.keys.reserve(likely_changes + likely_changes / 8)

  edit out = replies.bytes
  out.clear()
  replies.starts.clear()
  for number, parcel in parcels {
    prefetch_bucket(parcels, number + 2, bucket)
    replies.starts.push(u32(out.size))
    var at = Int(parcel.starts[bucket])
    while at < parcel.starts[bucket + 1] {
      entry = parcel.entry(at)
      at += entry.size()
      earlier = changed.find(entry)
      if earlier != 0 {
        answer_again(entry, edit changed.keys[earlier], edit out)
        continue
      }

      slot = window.find(entry.hash(), entry.key())
      if entry.is_a(:get) and slot is some(found) {
        cell = window.from_cell(found)
        add_value(edit out, window.shape.from_value(cell), value_size_in(cell))
      } else if slot is none and not entry.is_a(:put) {
        out.push(missing)
      } else {
        was_stored = slot is not none
        chain = changed.chain_of(entry.hash())
        next = replace(edit changed.chains[chain], u32(changed.keys.size))
        changed.keys.push(Latest {
          hash: entry.hash(),
          entry,
          code_at: u32(out.size),
          next,
          was_stored,
        })

        out.push(code_of_change(entry.is_a(:put), was_stored, was_stored))
      }
    }
  }

  replies.starts.push(u32(out.size))
  out.grow_by(slack, 0)
}

// Answers a request whose key an earlier one has changed.
inline fn answer_again(entry: Entry, edit latest: Latest, edit out: List<u8>) {
  from entry

  is_there = latest.entry.is_a(:put)
  if is_there and entry.is_a(:get) {
    add_value(edit out, latest.entry.from_value(), latest.entry.value_size())
  } else if not is_there and not entry.is_a(:put) {
    out.push(missing)
  } else {
    out[latest.code_at] &= code_bits
    (latest.entry, latest.code_at) = (entry, u32(out.size))
    out.push(code_of_change(entry.is_a(:put), is_there, latest.was_stored))
  }
}

inline fn code_of_change(is_put: Bool, is_there: Bool, was_stored: Bool) -> u8 {
  code = if not is_put { deleted } else if is_there { replaced | stores } else { inserted | stores }
  code | (u8(was_stored) * drops_stored)
}

// How many bytes the first of these replies takes.
inline fn reply_size(replies: [u8]) -> Int {
  1 + Int(replies[0] == value) * (2 + Int(replies.load_le16(1)))
}

// What all of a key's changes come to: its stored record goes, `record` is stored, or both.
pub data Effect { record: Record, drops_stored: Bool, stores: Bool }

// The effects on the keys that have a home in the span, if the file has this many.
pub fn Sweep.effects(self, span: Span, homes: Size) -> List<Effect> {
  var effects = List<Effect>()
  end = (min(span.end, homes) << @bits).ceil_div(homes)
  for bucket in (span.first << @bits) / homes..end {
    var replies = @buckets[bucket].bytes[..]
    for number, parcel in @parcels {
      prefetch_bucket(@parcels, number + 2, bucket)
      var at = Int(parcel.starts[bucket])
      while at < parcel.starts[bucket + 1] {
        (entry, code) = (parcel.entry(at), replies[0])
        at += entry.size()
        replies = replies[reply_size(replies)..]
        if code > code_bits and span.first <= home_of(entry.hash(), homes) < span.end {
          effects.push(Effect {
            record: entry.record(),
            drops_stored: code & drops_stored != 0,
            stores: code & stores != 0,
          })
        }
      }
    }
  }

  effects
}

// For each request of each parcel, what it adds to the number of records.
pub fn Sweep.gains(self) -> List<List<i8>> {
  parallel.filled_by(@parcels.size, number => {
    var gains = List<i8>()
    gains.reserve_exact(@parcels[number].hashes.size)
    @each_reply(number, reply => {
      code = reply[0] & code_bits
      gains.push(i8(code == inserted) - i8(code == deleted))
    })

    gains
  })
}

// Visits the replies to a parcel's requests in the order that those came. Each runs on past its
// end.
inline fn Sweep.each_reply(self, number: Size, visit: fn([u8])) {
  hashes = @parcels[number].hashes[..]
  var unread = @buckets.map(replies => replies.bytes[replies.starts[number]..])
  for line, hash in hashes {
    if hashes.get(line + 16) is some(later) {
      ahead = unread[bucket_of(later, @bits)]
      ahead.prefetch(0)
      ahead.prefetch(64)
    }

    bucket = bucket_of(hash, @bits)
    reply = unread[bucket]
    unread[bucket] = reply[reply_size(reply)..]
    visit(reply)
  }
}

// Each parcel has only a little for a bucket, so the processor can't guess what's wanted next.
inline fn prefetch_bucket(parcels: [Parcel], number: Size, bucket: Size) {
  if number + 2 < parcels.size { parcels[number + 2].starts.prefetch(bucket) }
  if number < parcels.size {
    parcel = parcels[number]
    start = Int(parcel.starts[bucket])
    for at in start..min(Int(parcel.starts[bucket + 1]), start + 1024) by 64 {
      parcel.entries.prefetch(at)
    }
  }
}

inline fn add_value(edit out: List<u8>, source: [u8], size: u16) {
  out.extend([value, u8.wrap(size), u8.wrap(size >> 8)])
  add_field(edit out, source, size)
}

// Prints a line for each request, in the order that they came.
pub fn Sweep.print(self) {
  _ = cores.fold(
    List.filled_by(@parcels.size, number => number),
    :in_order,
    0,
    number => @lines_for(number),
    (edit _, take lines) => io.write_stdout(lines),
  )
}

simd fn Sweep.lines_for(self, number: Size) -> List<u8> {
  count = @parcels[number].hashes.size
  if @parcels[number].puts == count { return "ok\n".repeat(count).into_bytes() }

  var lines = List<u8>()
  size = @buckets.sum(replies => Int(replies.starts[number + 1] - replies.starts[number]))
  lines.reserve_exact(size + 7 * count + slack)
  @each_reply(number, reply => {
    if reply[0] == value {
      lines.extend("value ")
      requests.add_escaped(edit lines, reply[3..], reply.load_le16(1))
      lines.push('\n')
    } else if reply[0] == missing {
      lines.extend("missing\n")
    } else {
      lines.extend("ok\n")
    }
  })

  lines
}
