// Gathers lines into groups as they come, and holds them until they're answered.
import ./hash_file { misfit_of }
import ./headers { Settings }
import ./requests { Item, Line, Mistake, Problem, Request }

const max_group_lines = 100_000
const max_group_bytes = 64 << 20

// Roughly what it takes to hold a line and its reply, apart from the bytes of a key and a value.
const line_overhead = 128

// If some keys or values were dropped, `trimmed_for` has the settings that they couldn't fit.
pub data Group { items: List<Item> = [], trimmed_for: Settings? = none }

// What has to be answered as a whole.
pub type Part = request(Request) | group(Group)

// The most lines that may be between `begin` and `commit`.
fn max_items(settings: Settings) -> Size {
  min(max_group_lines, max_group_bytes / (settings.key_size + settings.value_size))
}

// What's wrong with a request for a file with these settings, if anything.
pub fn request_problem(request: Request, settings: Settings) -> Problem? {
  match request {
    :put(key, value) => :misfit(try misfit_of(settings, key, value))
    :add(key, _) => :misfit(try misfit_of(settings, key, []))
    :get(_) | :delete(_) => none
  }
}

// The same, of a group's line that has `earlier` others before it.
pub fn item_problem(item: Item, earlier: Size, settings: Settings) -> Problem? {
  if earlier >= max_items(settings) { return :long_group(max_items(settings)) }
  :request(request) = item else return none
  request_problem(request, settings)
}

pub type Backlog {
  max_memory: Size,
  ready: List<Part> = [],
  ready_memory: Size = 0,
  open: Group? = none,  // Its `commit` hasn't come.
  open_memory: Size = 0,
}

pub fn Backlog.new(max_memory: Size) -> Backlog { Backlog { max_memory } }

// Whether it's time to answer the parts that are ready. A group can go on past this.
pub fn Backlog.is_full(self) -> Bool { @ready_memory + @open_memory >= @max_memory }

// How many lines have come of a group that's unfinished, counting its `begin`.
pub fn Backlog.open_lines(self) -> Size {
  if @open is some(group) { group.items.size + 1 } else { 0 }
}

pub fn Backlog.take_ready(edit self) -> List<Part> {
  @ready_memory = 0
  @ready.take()
}

// Returns what's wrong with the line, if anything, and then changes nothing.
pub fn Backlog.add(edit self, text: [u8], settings: Settings) -> Problem? {
  line = requests.parse_line(text) catch mistake {
    is_unknown_item = mistake is :unknown_request and @open is not none
    return :mistake(if is_unknown_item { :unknown_item } else { mistake })
  }

  match line {
    :begin => {
      if @open is not none { return :mistake(:inner_begin) }
      (@open, @open_memory) = (Group {}, 2 * line_overhead)
    }
    :commit => {
      @ready.push(:group(@open.take() else return :mistake(:outside_group)))
      @ready_memory += replace(edit @open_memory, 0)
    }
    // Unlike a copy, what was decoded has all the room that its escapes took.
    :item(item) => return @add_item(copy item, settings)
  }

  none
}

fn Backlog.add_item(edit self, take item: Item, settings: Settings) -> Problem? {
  edit group = @open else {
    memory = memory_of(item)
    :request(request) = take item else return :mistake(:outside_group)
    if request_problem(request, settings) is some(problem) { return problem }
    @ready.push(:request(request))
    @ready_memory += memory
    return none
  }

  if item_problem(item, group.items.size, settings) is some(problem) { return problem }

  // A group's limit only bounds the memory of lines that fit the file.
  if @open_memory >= @max_memory and trimmed(item, settings) is some(shorter) {
    item = shorter
    group.trimmed_for = group.trimmed_for else settings
  }

  @open_memory += memory_of(item)
  group.items.push(item)
  none
}

// If the line names what couldn't be in the file, returns one that gets the same answer, since no
// file has an empty key.
fn trimmed(item: Item, settings: Settings) -> Item? {
  (key, value) = fields_of(item)
  if misfit_of(settings, key, value) is none { return none }
  match item {
    :request(:put(_, _) | :add(_, _)) => none
    :request(:get(_)) => :request(:get([]))
    :request(:delete(_)) => :request(:delete([]))
    :condition(_, wanted) => :condition([], wanted.map(_ => List<u8>()))
  }
}

fn fields_of(item: Item) -> ([u8], [u8]) {
  match item {
    :request(:put(key, value)) | :condition(key, some(value)) => (key, value)
    :request(:add(key, _) | :get(key) | :delete(key)) | :condition(key, none) => (key, [])
  }
}

fn memory_of(item: Item) -> Size {
  (key, value) = fields_of(item)
  key.size + value.size + line_overhead
}
