// The command line. It exits with 1 if the input is wrong, and with 2 for any other failure.
import cli
import cores
import io
import system
import ./fast/loading { Loaded }
import ./fast/packing
import ./fast/reading { Unusual }
import ./fast/unpacking
import ./fetching { UnknownNumber }
import ./inputs
import ./labels { Repeat }
import ./outputs { BadOutput, Content }
import ./packed
import ./summary
import ./survey { Extract }
import ./units { Unit }
import ./wkt { BadLine, Dialect }

// No command has a way around the rules for what -o may replace.
claim never uses files except [files.read, outputs.write]

// Packs land parcels without loss, storing each common boundary once.
type Command =
  | pack(Packing)  // pack WKT polygons or multipolygons, one per line, in millimeters or --meters
  | unpack(Unpacking)  // write a packed file's parcels as WKT
  | get(Fetching)  // write the parcels that have these numbers
  | info(Input)  // count what a packed file holds

data Packing {
  file: cli.FileOrDash?,  // the input, if it isn't standard input
  out: cli.FileOrDash?,   // write this file, and not standard output
  numbered: Bool,         // each line starts with a parcel number and a tab
  meters: Bool,           // the coordinates are in meters, such as 2600123.456
}

data Unpacking {
  file: cli.FileOrDash?,  // the input, if it isn't standard input
  out: cli.FileOrDash?,   // write this file, and not standard output
  meters: Bool,           // write coordinates in meters, with three decimals
}

data Fetching {
  file: cli.FileOrDash,  // the packed file, or - for standard input
  numbers: Numbers,      // put -- before them if one starts with a dash
  out: cli.FileOrDash?,  // write this file, and not standard output
  neighbors: Bool,       // add the parcels that share an edge with them, from end to end
  meters: Bool,          // write coordinates in meters, with three decimals
}

type Numbers = List<Text> where it.size > 0

data Input {
  file: cli.FileOrDash?,  // the packed file, if it isn't standard input
}

Command is cli.Cli
Packing is cli.Cli { file as "FILE", out as "-o --out FILE" }
Unpacking is cli.Cli { file as "FILE", out as "-o --out FILE" }
Fetching is cli.Cli { file as "FILE", numbers as "NUMBER", out as "-o --out FILE" }
Input is cli.Cli { file as "FILE" }

data NotNumbered {}

// For a file of up to this size, the plain code is quicker than starting the other cores. It also
// reads to the end of a file that doesn't know its size, such as one in /proc.
const small_text_size = 32 << 10
const small_packed_size = 4 << 10

// With less input than this, huge pages would only cost memory.
const large_text_size = 64 << 20
const large_packed_size = 4 << 20

fn main() -> u8 {
  command = cli.read<Command>("parcelpack") catch e { return cli.report(e) }
  run(command) catch e {
    return match e {
      BadLine(line) => {
        report(1, "line {line.number}, column {line.error.column}: {line.error.problem.message}")
      }
      Repeat(repeat) => {
        number = repeat.number.utf8_lossy()
        report(
          1,
          "line {repeat.line}, column 1: the number \"{number}\" is already on line {repeat.first_line}",
        )
      }
      packed.Refusal(refusal) => report(1, refusal.message)
      NotNumbered(_) =>
        report(1, "the file has no parcel numbers: it wasn't packed with --numbered")
      UnknownNumber(unknown) => {
        var message = "no parcel has the number \"{unknown.number.utf8_lossy()}\""
        if unknown.lookalike is some(number) {
          message += ", but one has \"{number.utf8_lossy()}\", and spaces count"
        }

        report(1, message)
      }
      BadOutput(output) => report(2, output.message())
      io.Error(error) => report(2, "{error}")
    }
  }

  0
}

fn report(exit_code: u8, message: Str) -> u8 {
  io.report(exit_code, "parcelpack: {system.unquoted_line(message)}")
}

fn run(command: Command) {
  match command {
    :pack(options) => {
      dialect = Dialect { is_numbered: options.numbered, unit: unit_for(options.meters) }
      pack(options.file?.path(), options.out?.path(), dialect)
    }
    :unpack(options) => unpack(options.file?.path(), options.out?.path(), unit_for(options.meters))
    :get(options) => get(
      options.file.path(),
      options.out?.path(),
      options.numbers,
      options.neighbors,
      unit_for(options.meters),
    )
    :info(input) => {
      file = io.reader_or_stdin(input.file?.path()).read_all()
      (decoded, labels) = packed.decode(file)
      io.write_stdout(summary.describe(decoded, labels.is_numbered, file.size))
    }
  }
}

fn unit_for(in_meters: Bool) -> Unit {
  if in_meters { :meters } else { :millimeters }
}

fn pack(input: Path?, output: Path?, dialect: Dialect) {
  outputs.refuse_terminal(output)
  file = inputs.open(input)
  outputs.check_before_reading(file, output, :parcels)

  seed = Random.bytes(8).load_le64(0)
  match take load(file, dialect, seed) {
    :regions(regions, labels) =>
      packing.pack(regions, labels, seed, packing.batch_size, output, outputs.can_take_back(output))
    :extract(extract) => pack_plainly(extract, output)
  }
}

fn load(take input: io.File?, dialect: Dialect, seed: u64) -> Loaded {
  file = take input else return loading.load_stream(io.stdin(), loading.part_size, dialect, seed)
  if file.stat().kind is not :file {
    return loading.load_stream(file.into_reader(), loading.part_size, dialect, seed)
  }

  inputs.while_unchanged(file, () => load_by_size(file, dialect, seed))
}

fn load_by_size(file: io.File, dialect: Dialect, seed: u64) -> Loaded {
  size = file.size()
  if size <= small_text_size { return :extract(inputs.read_extract(file, dialect)) }
  if size > large_text_size { cores.use_huge_pages() }
  loading.load_file(file, size, loading.part_size, dialect, seed)
}

fn pack_plainly(extract: Extract, output: Path?) {
  file = packed.pack(extract)
  outputs.write(output, Content.for_parcels(extract.ring_counts.size), add => add(file))
}

fn unpack(input: Path?, output: Path?, unit: Unit) {
  opened = inputs.open(input)
  outputs.check_before_reading(opened, output, :text)

  // The fast path only prints millimeters.
  if unit is :meters { return unpack_plainly(inputs.read_all(opened), output, unit) }

  file = opened else return unpack_whole(io.read_stdin(), output)
  stat = file.stat()
  if stat.kind is :file {
    if stat.size <= small_packed_size {
      return unpack_plainly(file.read_all(), output, :millimeters)
    }

    if stat.size > large_packed_size { cores.use_huge_pages() }
    if outputs.can_take_back(output) { return unpack_as_read(file, output) }
  }

  unpack_whole(file.read_all(), output)
}

// Writes nothing until all of the file has been checked.
fn unpack_whole(file: [u8], output: Path?) {
  contents = packed.contents_of(file)
  unpacking.check(contents, unpacking.batch_size) catch Unusual {} {
    return unpack_plainly(file, output, :millimeters)
  }

  unpacking.unpack(contents, unpacking.batch_size, output) catch Unusual {} {
    panic("the stream passed its check")
  }
}

// Nothing is left of a try that fails, and the plain code then finds out what's wrong.
fn unpack_as_read(file: io.File, output: Path?) {
  unpacking.unpack_file(file, unpacking.batch_size, unpacking.read_margin, output) catch _ {
    unpack_plainly(file.read_all(), output, :millimeters)
  }
}

fn unpack_plainly(file: [u8], output: Path?, unit: Unit) {
  extract = packed.unpack(file)
  outputs.write(output, :text, add => wkt.write(extract, unit, add))
}

fn get(input: Path?, output: Path?, numbers: [Text], with_neighbors: Bool, unit: Unit) {
  opened = inputs.open(input)
  outputs.check_before_reading(opened, output, :text)
  extract = numbered_extract(inputs.read_all(opened))
  var parcels =
    fetching.find(extract.labels.numbers, Set.of(numbers.map(number => copy number.bytes)))
  if with_neighbors { parcels.append(fetching.neighbors(extract, parcels)) }
  text = wkt.lines_for(extract, parcels, unit)
  outputs.write(output, :text, add => add(text))
}

fn numbered_extract(file: [u8]) -> Extract {
  claim if succeeds { result.is_whole() }

  if file.size > large_packed_size { cores.use_huge_pages() }
  contents = packed.contents_of(file)
  labels = take contents.labels else fail NotNumbered {}
  if not labels.is_numbered { fail NotNumbered {} }
  unpacking.to_extract(contents.stream, labels, unpacking.batch_size) catch Unusual {} {
    packed.unpack(file)
  }
}
