// Opens and reads a command's input. Once it's open, an input is a file, or else none for a
// standard input that can only be read in order, such as a pipe.
import io
import ./labels { Repeat, refuse_repeat }
import ./survey { Extract }
import ./wkt { BadLine, Dialect }

// With no path, this returns the file that standard input is redirected from, if there is one.
pub fn open(path: Path?) -> io.File? {
  if path is some(named) { io.open(named) } else { io.open_stdin() }
}

// Returns none unless the input is an ordinary file.
pub fn size_of(input: io.File?) -> Int? {
  stat = try input?.stat()
  if stat.kind is :file { stat.size } else { none }
}

pub fn read_all(input: io.File?) -> List<u8> {
  if input is some(file) { file.read_all() } else { io.read_stdin() }
}

// Reads an extract with the plain code. fast/loading.stet is the fast path's reader.
pub fn read_extract(file: io.File, dialect: Dialect) -> Extract {
  var extract = Extract.new(dialect.is_numbered)
  file.each_line(line => {
    wkt.read_parcel(line, dialect.unit, edit extract) catch error {
      refuse_repeat(extract.labels.numbers)
      fail BadLine { number: extract.ring_counts.size + 1, error }
    }
  })

  refuse_repeat(extract.labels.numbers)
  extract
}

// Calls `load` on an extract, and fails if its file changed meanwhile. Text has no checksum, so
// nothing later could tell that it's a mix of two versions.
//
// Such a mix may have a mistake that neither version has, so the change is reported first.
// `File.fail_if_changed` would report the mistake.
pub fn while_unchanged<T: Owned>(
  file: io.File,
  load: fn() -> T fails BadLine | Repeat | io.Error,
) -> T {
  before = file.stat()
  loaded = load() catch e {
    if e is BadLine(_) | Repeat(_) { refuse_change(file, before) }
    fail e
  }

  refuse_change(file, before)
  loaded
}

fn refuse_change(file: io.File, before: io.Stat) {
  now = file.stat()
  if now.size != before.size or now.modified != before.modified { fail file.error(:changed) }
}
