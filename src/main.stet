// The command line. It exits with 1 if the input is wrong, and with 2 for any other failure.
import cli
import io
import system
import ./fetching { NotNumbered, UnknownNumber }
import ./inputs
import ./labels { Repeat }
import ./outputs { BadOutput }
import ./packed
import ./routes
import ./summary
import ./units { Unit }
import ./wkt { BadLine, Dialect }

// No command has a way around the rules for what -o may replace.
claim never uses files except [files.read, outputs.write]

// Packs land parcels without loss, storing each common boundary once.
type Command =
  | pack(Packing)  // pack WKT polygons or multipolygons, one per line, in millimeters or --meters
  | unpack(Unpacking)  // write a packed file's parcels as WKT
  | get(Fetching)  // write the parcels that have these numbers
  | info(Counting)  // count what a packed file holds

data Packing {
  file: cli.FileOrDash?,  // the input, if it isn't standard input
  out: cli.FileOrDash?,   // write this file, and not standard output
  numbered: Bool,         // each line starts with a parcel number and a tab
  meters: Bool,           // the coordinates are in meters, such as 2600123.456
}

data Unpacking {
  file: cli.FileOrDash?,  // the input, if it isn't standard input
  out: cli.FileOrDash?,   // write this file, and not standard output
  meters: Bool,           // write coordinates in meters, with three decimals
}

data Fetching {
  file: cli.FileOrDash,  // the packed file, or - for standard input
  numbers: Numbers,      // put -- before them if one starts with a dash
  out: cli.FileOrDash?,  // write this file, and not standard output
  neighbors: Bool,       // add the parcels that share an edge with them, from end to end
  meters: Bool,          // write coordinates in meters, with three decimals
}

type Numbers = List<Text> where it.size > 0

data Counting {
  file: cli.FileOrDash?,  // the packed file, if it isn't standard input
}

Command is cli.Cli
Packing is cli.Cli { file as "FILE", out as "-o --out FILE" }
Unpacking is cli.Cli { file as "FILE", out as "-o --out FILE" }
Fetching is cli.Cli { file as "FILE", numbers as "NUMBER", out as "-o --out FILE" }
Counting is cli.Cli { file as "FILE" }

fn main() -> u8 {
  command = cli.read<Command>("parcelpack") catch e { return cli.report(e) }
  run(command) catch e {
    return match e {
      BadLine(line) => {
        report(1, "line {line.number}, column {line.error.column}: {line.error.problem.message}")
      }
      Repeat(repeat) => {
        number = repeat.number.utf8_lossy()
        report(
          1,
          "line {repeat.line}, column 1: the number \"{number}\" is already on line {repeat.first_line}",
        )
      }
      packed.Refusal(refusal) => report(1, refusal.message)
      NotNumbered(_) =>
        report(1, "the file has no parcel numbers: it wasn't packed with --numbered")
      UnknownNumber(unknown) => {
        var message = "no parcel has the number \"{unknown.number.utf8_lossy()}\""
        if unknown.lookalike is some(number) {
          message += ", but one has \"{number.utf8_lossy()}\", and spaces count"
        }

        report(1, message)
      }
      BadOutput(output) => report(2, output.message())
      io.Error(error) => report(2, "{error}")
    }
  }

  0
}

fn report(exit_code: u8, message: Str) -> u8 {
  io.report(exit_code, "parcelpack: {system.unquoted_line(message)}")
}

fn run(command: Command) {
  match command {
    :pack(options) => pack(options)
    :unpack(options) => unpack(options)
    :get(options) => get(options)
    :info(options) => info(options)
  }
}

fn pack(options: Packing) {
  output = options.out?.path()
  outputs.refuse_terminal(output)
  input = inputs.open(options.file?.path())
  outputs.check_before_reading(input, output, :parcels)

  dialect = Dialect { is_numbered: options.numbered, unit: unit_for(options.meters) }
  routes.pack(input, output, dialect)
}

fn unpack(options: Unpacking) {
  output = options.out?.path()
  input = inputs.open(options.file?.path())
  outputs.check_before_reading(input, output, :text)

  routes.unpack(input, output, unit_for(options.meters))
}

fn get(options: Fetching) {
  output = options.out?.path()
  input = inputs.open(options.file.path())
  outputs.check_before_reading(input, output, :text)

  extract = routes.numbered_extract(inputs.read_all(input))
  asked = Set.of(options.numbers.map(number => copy number.bytes))
  var parcels = fetching.find(extract.labels.numbers, asked)
  if options.neighbors { parcels.append(fetching.neighbors(extract, parcels)) }
  text = wkt.lines_for(extract, parcels, unit_for(options.meters))
  outputs.write(output, :text, add => add(text))
}

fn info(options: Counting) {
  file = io.reader_or_stdin(options.file?.path()).read_all()
  (decoded, labels) = packed.decode(file)
  io.write_stdout(summary.describe(decoded, labels.is_numbered, file.size))
}

fn unit_for(in_meters: Bool) -> Unit {
  if in_meters { :meters } else { :millimeters }
}
