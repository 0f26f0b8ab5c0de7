// Chooses between the plain code and the fast path. Both give the same answers, so a choice only
// changes the time and the memory that a run takes.
import cores
import io
import ./fast/giving_up { GaveUp }
import ./fast/loading { Loaded }
import ./fast/packing
import ./fast/unpacking
import ./fetching { NotNumbered }
import ./inputs
import ./outputs { Content }
import ./packed
import ./survey { Extract }
import ./units { Unit }
import ./wkt { Dialect }

// For a file of up to this size, the plain code is quicker than starting the other cores. It also
// reads to the end of a file that doesn't know its size, such as one in /proc.
pub const small_text_size = 32 << 10
pub const small_packed_size = 4 << 10

// With less input than this, huge pages would only cost memory.
const large_text_size = 64 << 20
const large_packed_size = 4 << 20

pub fn pack(take input: io.File?, output: Path?, dialect: Dialect) {
  seed = Random.bytes(8).load_le64(0)
  match take load(input, dialect, seed) {
    :regions(regions, labels) =>
      packing.pack(regions, labels, seed, packing.batch_size, output, outputs.can_take_back(output))

    // The file was small, or else its parcels are too wide, too far out or too many for regions.
    :extract(extract) => {
      file = packed.pack(extract)
      outputs.write(output, Content.for_parcels(extract.ring_counts.size), add => add(file))
    }
  }
}

fn load(take input: io.File?, dialect: Dialect, seed: u64) -> Loaded {
  // A pipe or a device may bring any amount, so the fast path reads it.
  file = take input else return loading.load_stream(io.stdin(), loading.chunk_size, dialect, seed)
  if file.stat().kind is not :file {
    return loading.load_stream(file.into_reader(), loading.chunk_size, dialect, seed)
  }

  inputs.while_unchanged(file, () => {
    size = file.size()
    if size <= small_text_size { return Loaded.extract(inputs.read_extract(file, dialect)) }
    if size > large_text_size { cores.use_huge_pages() }
    loading.load_file(file, size, loading.chunk_size, dialect, seed)
  })
}

// What `unpack` tries first.
type Route = plain | fast_as_read | fast_once_checked

// A pipe or a device has no `size`.
fn route_for(size: Int?, output: Path?, unit: Unit) -> Route {
  // The fast path only prints millimeters.
  if unit is :meters { return :plain }
  if size is some(known) and known <= small_packed_size { return :plain }

  // Unpacking as it reads is the quickest, but it needs the size to tell where the stream ends, and
  // it writes text before it has seen the checksum.
  if size is not none and outputs.can_take_back(output) { return :fast_as_read }
  :fast_once_checked
}

pub fn unpack(input: io.File?, output: Path?, unit: Unit) {
  size = inputs.size_of(input)
  route = route_for(size, output, unit)
  if route is not :plain and size is some(known) and known > large_packed_size {
    cores.use_huge_pages()
  }

  if route is :fast_as_read and input is some(opened) and try_as_read(opened, output) { return }
  file = inputs.read_all(input)
  if route is :fast_once_checked and try_once_checked(file, output) { return }

  // The plain code also takes over if the fast path gave up, which leaves no output. Then either
  // the parcels are too wide for it, or something is wrong, and the plain code says what.
  extract = packed.unpack(file)
  outputs.write(output, :text, add => wkt.write(extract, unit, add))
}

// Returns false after any failure, even the output's, since damage has to be reported ahead of
// that.
fn try_as_read(file: io.File, output: Path?) -> Bool {
  unpacking.unpack_file(file, unpacking.batch_size, unpacking.read_margin, output) catch _ {
    return false
  }

  true
}

// Writes nothing until all of the file has been checked. Returns false if the fast path gives up.
fn try_once_checked(file: [u8], output: Path?) -> Bool {
  contents = packed.contents_of(file)
  unpacking.check(contents, unpacking.batch_size) catch GaveUp {} { return false }
  unpacking.unpack(contents, unpacking.batch_size, output) catch GaveUp {} {
    panic("the stream passed its check")
  }

  true
}

// Unpacks a file into memory, for `get`. That starts no other core and prints nothing, so the fast
// path goes first whatever the size and the unit.
pub fn numbered_extract(file: [u8]) -> Extract {
  claim if succeeds { result.is_whole() }

  if file.size > large_packed_size { cores.use_huge_pages() }
  contents = packed.contents_of(file)
  labels = take contents.labels else fail NotNumbered {}
  if not labels.is_numbered { fail NotNumbered {} }
  unpacking.to_extract(contents.stream, labels, unpacking.batch_size) catch GaveUp {} {
    packed.unpack(file)
  }
}
