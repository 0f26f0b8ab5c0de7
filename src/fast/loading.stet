// Reads the WKT input on all cores, in chunks of whole lines. How it's divided has no effect on the
// packed file.
import cores
import io
import /src/labels { Labels, Repeat, refuse_repeat }
import /src/survey { Extract }
import /src/wkt { BadLine, Dialect }
import ./regions { Region }
import ./scanning { Scanner }
import ./tracing { max_items }

// Larger chunks have fewer seams, but their hash tables fit less well in a core's cache.
pub const chunk_size = 8 << 20

// A chunk of a file is read this much at a time, so that the text stays in the cache.
const piece_size = 1 << 18

const byte_order_mark = [u8(0xef), 0xbb, 0xbf]

// The parcels, in the form that the fast path or the plain code needs.
pub type Loaded = regions(List<Frozen<Region>>, Labels) | extract(Extract)

// The parcels in `rest` follow those in `regions`, and `labels` are for both.
data Chunk {
  regions: List<Frozen<Region>> = [],
  rest: Extract = Extract {},
  labels: Labels,
  bad_line: BadLine? = none,
}

data Chunks { chunks: List<Chunk> = [], line_count: Size = 0, labels: Labels }

pub fn load_file(
  file: io.File,
  file_size: Size,
  size: Size,
  dialect: Dialect,
  seed: u64,
) -> Loaded {
  require size > 0

  if file_size <= size / 16 {
    var chunks = Chunks.new(dialect)
    chunks.add(read_chunk(file, 0, file_size, file_size, dialect, seed))
    return chunks.finish()
  }

  // The cores get the same number of chunks, so that they finish together.
  even_size = file_size.ceil_div(file_size.ceil_div(size).round_up(cores.count()))
  chunks = cores.fold(
    List.filled_by(file_size.ceil_div(even_size), at => at * even_size),
    :in_order,
    Chunks.new(dialect),
    start => read_chunk(file, start, min(start + even_size, file_size), file_size, dialect, seed),
    (edit earlier, take chunk) => earlier.add(chunk),
  )

  chunks.finish()
}

// Reads the lines that start in `start..end`.
fn read_chunk(
  file: io.File,
  start: Size,
  end: Size,
  file_size: Size,
  dialect: Dialect,
  seed: u64,
) -> Chunk {
  var at = line_start(file, start, end)
  var scanner = Scanner.new(dialect)
  var buffer = List<u8>()
  var held: Size = 0
  stop = if at == end or end == file_size { end } else { line_start(file, end, file_size) }
  while at < stop {
    count = min(piece_size, stop - at)
    buffer.grow_to(held + count, 0)
    read_exactly(file, at, edit buffer[held..held + count])
    is_first = at == held
    at += count

    last_feed = buffer[held..held + count].find_last('\n')
    whole = if at == stop { held + count } else { last_feed.map(feed => held + feed + 1) else 0 }
    scan(edit scanner, buffer[..whole], is_first) catch bad_line {
      return Chunk { ..chunk_of(scanner, seed), bad_line }
    }

    held += count - whole
    if whole > 0 { buffer.copy_items(whole, 0, held) }
  }

  chunk_of(scanner, seed)
}

// Returns where the first line in `from..limit` starts, or else `limit`.
fn line_start(file: io.File, from: Size, limit: Size) -> Size {
  if from == 0 { return 0 }

  var buffer = [u8(0); 4096]
  for at in from - 1..limit by buffer.size {
    count = min(buffer.size, limit - at)
    read_exactly(file, at, edit buffer[..count])
    if buffer[..count].find('\n') is some(feed) { return at + feed + 1 }
  }

  limit
}

// Like an `io.Reader`, this fails if the file has become shorter.
fn read_exactly(file: io.File, at: Size, edit into: [u8]) {
  if file.read_at(at, edit into) < into.size { fail file.error(:busy) }
}

// A pipe can only be read in order, so the cores take turns at that.
type Stream { reader: io.Reader, unread: List<u8> = [], is_first: Bool = true }

data Lines { text: List<u8>, is_first: Bool }

fn Stream.next(edit self, size: Size) -> Lines? {
  var text = @unread.take()
  while @reader.next() is some(piece) {
    if text.size + piece.size >= size and piece.find_last('\n') is some(feed) {
      text.extend(piece[..feed + 1])
      @unread.extend(piece[feed + 1..])
      break
    }

    text.extend(piece)
  }

  if text.is_empty() { none } else { Lines { text, is_first: replace(edit @is_first, false) } }
}

pub fn load_stream(take reader: io.Reader, size: Size, dialect: Dialect, seed: u64) -> Loaded {
  (chunks, _) = cores.fold_stream(
    Stream { reader },
    (edit stream) => stream.next(size),
    :in_order,
    Chunks.new(dialect),
    (take lines) => {
      var scanner = Scanner.new(dialect)
      scan(edit scanner, lines.text, lines.is_first) catch bad_line {
        return Chunk { ..chunk_of(scanner, seed), bad_line }
      }

      chunk_of(scanner, seed)
    },
    (edit chunks, take chunk) => chunks.add(chunk),
  )

  chunks.finish()
}

// A byte-order mark at the start of the input is dropped, but still counts as starting a line.
fn scan(edit scanner: Scanner, text: [u8], is_first: Bool) fails BadLine {
  if is_first and text.strip_prefix(byte_order_mark) is some(rest) {
    return scanner.add_lines(if rest.is_empty() { "\n".bytes } else { rest })
  }

  scanner.add_lines(text)
}

fn chunk_of(take scanner: Scanner, seed: u64) -> Chunk {
  (sheets, rest, labels) = scanner.finish()
  var chunk = Chunk { rest, labels }
  for sheet in take sheets {
    if not sheet.ring_counts.is_empty() { chunk.regions.push(Frozen.of(Region.of(sheet, seed))) }
  }

  chunk
}

fn Chunks.new(dialect: Dialect) -> Chunks {
  Chunks { labels: Labels { is_numbered: dialect.is_numbered } }
}

fn Chunks.add(edit self, take chunk: Chunk) fails BadLine | Repeat {
  @labels.append(chunk.labels)
  if chunk.bad_line is some(line) {
    refuse_repeat(@labels.numbers)
    fail BadLine { ..line, number: @line_count + line.number }
  }

  @line_count += chunk.regions.sum(region => region.ring_counts.size) + chunk.rest.ring_counts.size
  @chunks.push(chunk)
}

fn Chunks.finish(take self) -> Loaded {
  refuse_repeat(@labels.numbers)
  vertex_count = @chunks.sum(chunk => chunk.regions.sum(region => region.vertices.size))
  if vertex_count < max_items - 1 and @chunks.all(chunk => chunk.rest.ring_counts.is_empty()) {
    var regions = List<Frozen<Region>>()
    for chunk in take @chunks { regions.append(take chunk.regions) }
    return :regions(regions, take @labels)
  }

  var extract = Extract {}
  for chunk in take @chunks {
    for region in chunk.regions { region.add_to(edit extract) }
    extract.append(chunk.rest)
  }

  extract.labels = take @labels
  :extract(extract)
}
