// These tests run the real main on a simulated machine.
import file_details
import sim
import server/scenarios {
  CommandResult, check_all_or_nothing, check_concurrent, main_host, read_file, read_file_bytes,
  run_command, start_command, write_file,
}
import ./routes { small_packed_size, small_text_size }
import ./samples { block, parse, street }
import ./survey { Extract }

fn corner(at: Int, row: Int) -> Text {
  "{2_600_000_000 + 20_000 * at + at * at * 37 % 9973} {row + at * at * at % 7919}"
}

// A row of plots that's too large, as text and when packed, to be left to the plain code.
fn village() -> Text {
  plots = List.filled_by(600, at => {
    (south, north) = (1_200_000_000, 1_200_030_000 + at * at % 1009)
    ring = [corner(at, south), corner(at + 1, south), corner(at + 1, north), corner(at, north)]
    "POLYGON (({ring.join(", ")}, {ring[0]}))\n"
  })

  plots.join("")
}

// `kept` is an output for text, and `kept.parc`, which holds this, is one for `pack`.
const kept_packed = "PARC\u{1}an earlier result"

fn with_tool(scene: fn()) {
  var files: List<(Text, List<u8>)> = [
    ("kept", copy "an earlier result".bytes),
    ("kept.parc", copy kept_packed.bytes),
  ]
  for (name, text) in [("street", copy street), ("village", village())] {
    file = packed.pack(parse(text))
    files.push(("{name}.wkt", copy text.bytes))
    files.push(("cut-{name}.parc", copy file[..file.size - 87]))
    files.push(("forged-{name}.parc", packed.with_checksum(copy file[..file.size - 17])))
    files.push(("{name}.parc", file))
  }

  numbered = packed.pack(parse(block, is_numbered: true))
  files.push(("cut-block.parc", copy numbered[..numbered.size - 1]))
  files.push(("forged-block.parc", packed.with_checksum(copy numbered[..numbered.size - 6])))
  files.push(("block.parc", numbered))

  scenarios.run(
    main,
    autostart: false,
    files: files.map(((name, file)) => (name[..], file[..])),
    scene,
  )
}

fn either_name() -> Str { each("street", "village") }

fn failure(exit_code: Int, message: Str) -> CommandResult {
  CommandResult { exit_code, stderr: "parcelpack: {message}\n" }
}

test "the street is left to the plain code, and the village isn't" {
  expect street.size <= small_text_size and packed.pack(parse(street)).size <= small_packed_size
  expect village().size > small_text_size
  expect packed.pack(parse(village())).size > small_packed_size + 100
}

test "parcels are packed and unpacked, by files or by streams" with scenarios {
  (name, text) = each(("street", copy street), ("village", village()))
  with_tool(() => {
    expect run_command("pack {name}.wkt -o new.parc") == CommandResult {}
    expect run_command("unpack new.parc --out new.wkt") == CommandResult {}
    expect read_file("new.wkt") == text

    expect run_command("pack -o piped.parc", input: text) == CommandResult {}
    file = read_file_bytes("piped.parc") else panic("it wasn't written")
    expect read_file_bytes("new.parc") == file
    expect run_command("unpack - -o -", input: file) == CommandResult { stdout: text }
  })
}

test "an empty extract, CR LF and a last line with no ending" with scenarios {
  (input, output) =
    each(("", ""), ("POLYGON((1 2,1 2))\r\nPOLYGON EMPTY", "POLYGON ((1 2, 1 2))\nPOLYGON EMPTY\n"))
  with_tool(() => {
    expect run_command("pack -o new.parc", input: input) == CommandResult {}
    expect run_command("unpack new.parc") == CommandResult { stdout: output }
    expect run_command("info new.parc").exit_code == 0
  })
}

test "a MULTIPOLYGON stays one, with any number of parts" with scenarios {
  input = concat([
    "multipolygon(((0 0,90 0,90 90,0 0),(50 10,80 40,80 10,50 10)),((90 90,0 90,0 0,+090 90)))\r\n",
    "MultiPolygon empty\nMULTIPOLYGON(((0 0, 9 0, 9 9, 0 0)))\nPOLYGON ((0 0, 9 0, 9 9, 0 0))",
  ])
  output = """
    MULTIPOLYGON (((0 0, 90 0, 90 90, 0 0), (50 10, 80 40, 80 10, 50 10)), ((90 90, 0 90, 0 0, 90 90)))
    MULTIPOLYGON EMPTY
    MULTIPOLYGON (((0 0, 9 0, 9 9, 0 0)))
    POLYGON ((0 0, 9 0, 9 9, 0 0))
    """
  with_tool(() => {
    expect run_command("pack -o parts.parc", input: input) == CommandResult {}
    expect run_command("unpack parts.parc") == CommandResult { stdout: "{output}\n" }
    expect run_command("info parts.parc").stdout
      .starts_with("parcels: 4\nrings: 5\nvertices: 15\nstored edges: 11\n")
  })
}

test "every parcel comes back under its number, and info says that it has one" with scenarios {
  text = each(block, "")
  with_tool(() => {
    write_file("new.wkt", text)
    expect run_command("pack --numbered {each("new.wkt", "-")} -o new.parc", input: text)
      == CommandResult {}
    expect run_command("unpack new.parc") == CommandResult { stdout: text }
    expect run_command("info new.parc").stdout.ends_with("\nnumbered: yes\n")
  })
}

test "the earliest wrong line is reported, whether it's a repeat or not" with scenarios {
  (first, second) = ("4001/7\tPOLYGON EMPTY\n", "4001/8\tPOLYGON EMPTY\n")
  repeat = "line 3, column 1: the number \"4001/7\" is already on line 1"
  (rest, message) = each(
    ("4001/7\tPOLYGON ((0 0, 9 0, 9 9, 0 0))\n4001/9\tPOLYGON ((0 0, 9 0))\n", repeat),
    ("4001/7\tPOLYGON EMPTY\n4001/8\tPOLYGON EMPTY\n", repeat),
    ("4001/7\tPOINT (0 0)\n", repeat),
    ("4001/9\tPOINT (0 0)\n4001/7\tPOLYGON EMPTY\n", "line 3, column 8: expected POLYGON"),
    ("POLYGON EMPTY\n", "line 3, column 1: expected a parcel number and a tab"),
  )
  text = "{first}{second}{rest}"
  with_tool(() => {
    write_file("twice.wkt", text)
    expect run_command("pack --numbered {each("twice.wkt", "-")} -o twice.parc", input: text)
      == failure(1, message)
    expect read_file_bytes("twice.parc") is none
  })
}

fn block_lines(numbers: [Str]) -> Text {
  lines = Map.of(block.lines(), line => (line.cut('\t').0, "{line}\n"))
  numbers.map(number => lines[number]).join("")
}

test "get writes the parcels in the order asked, each once" with scenarios {
  text = block_lines(["Aarau 7", "10", "012"])
  with_tool(() => {
    expect run_command("get block.parc 'Aarau 7' 10 012 10") == CommandResult { stdout: text }

    file = read_file_bytes("block.parc") else panic("it's missing")
    expect run_command("get - -o kept 'Aarau 7' 10 012", input: file) == CommandResult {}
    expect read_file("kept") == text
  })
}

test "neighbors follow, once each and in order, if they share a whole edge" with scenarios {
  with_tool(() => {
    expect run_command("get --neighbors block.parc 12")
      == CommandResult { stdout: block_lines(["12", "012", "12a", "Aarau 7"]) }
    expect run_command("get --neighbors block.parc CH527735063214 12a 12")
      == CommandResult { stdout: block_lines(["CH527735063214", "12a", "12", "012", "Aarau 7"]) }
    expect run_command("get --neighbors block.parc 10 12A 8 9")
      == CommandResult { stdout: block_lines(["10", "12A", "8", "9", "012"]) }
  })
}

test "parcels that are too wide for the fast path are fetched too" with scenarios {
  north = "n\tMULTIPOLYGON (((0 0, 9000000000 0, 0 5, 0 0)))\n"
  south = "s\tPOLYGON ((0 0, 0 -5, 9000000000 0, 0 0))\n"
  with_tool(() => {
    expect run_command("pack --numbered -o new.parc", input: north + south) == CommandResult {}
    expect run_command("get --neighbors new.parc s") == CommandResult { stdout: south + north }
  })
}

test "a number may look like an option" with scenarios {
  text = "-o\tPOLYGON EMPTY\n-\tMULTIPOLYGON EMPTY\n"
  with_tool(() => {
    expect run_command("pack --numbered -o new.parc", input: text) == CommandResult {}
    expect run_command("get new.parc -- -o -") == CommandResult { stdout: text }
  })
}

// Parcel 14 misses the others by a millimeter.
const hamlet = """
  12.5\tPOLYGON ((2600000000 1200000000, 2600012500 1200000000, 2600012500 1200020250, 2600000001 1200020250, 2600000000 1200000000))
  13\tMULTIPOLYGON (((2600012500 1200020250, 2600012500 1200000000, 2600030070 1200000000, 2600012500 1200020250)), ((0 0, -500 5, -5 -12000, 0 0)))
  14\tPOLYGON ((2600012501 1200000000, 2600012500 1200020250, 2600020000 1200040000, 2600012501 1200000000))
  15\tPOLYGON EMPTY

  """

test "get writes meters, and leaves a number that looks like them alone" with scenarios {
  text = """
    13\tMULTIPOLYGON (((2600012.500 1200020.250, 2600012.500 1200000.000, 2600030.070 1200000.000, 2600012.500 1200020.250)), ((0.000 0.000, -0.500 0.005, -0.005 -12.000, 0.000 0.000)))
    12.5\tPOLYGON ((2600000.000 1200000.000, 2600012.500 1200000.000, 2600012.500 1200020.250, 2600000.001 1200020.250, 2600000.000 1200000.000))

    """
  with_tool(() => {
    expect run_command("pack --numbered -o hamlet.parc", input: hamlet) == CommandResult {}
    expect run_command("get --meters --neighbors hamlet.parc 13") == CommandResult { stdout: text }
    expect run_command("get --meters hamlet.parc 13 12.5 -o kept") == CommandResult {}
    expect read_file("kept") == text
  })
}

test "a file that was packed from millimeters is unpacked in meters" with scenarios {
  input = """
    POLYGON ((0 -1, 999 -1000, 1001 20, 0 -1))
    POLYGON ((9223372036854775807 0, 0 -9223372036854775808, 9223372036854775807 0))

    """
  output = """
    POLYGON ((0.000 -0.001, 0.999 -1.000, 1.001 0.020, 0.000 -0.001))
    POLYGON ((9223372036854775.807 0.000, 0.000 -9223372036854775.808, 9223372036854775.807 0.000))

    """
  with_tool(() => {
    expect run_command("pack -o old.parc", input: input) == CommandResult {}
    expect run_command("unpack --meters old.parc") == CommandResult { stdout: output }

    file = read_file_bytes("old.parc") else panic("it wasn't written")
    expect run_command("unpack --meters -o kept", input: file) == CommandResult {}
    expect read_file("kept") == output
  })
}

test "meters in any spelling pack to the same bytes as millimeters" with scenarios {
  text = """
    12.5\tPOLYGON ((2600000 1200000, 2600012.5 1200000.0, 2600012.500000 1200020.25, 2600000.001 1200020.250, 2600000.000 1200000.00))
    13\tMULTIPOLYGON (((2600012.50 1200020.25, +2600012.5 1200000, 2600030.07 1200000, 2600012.5 1200020.25)), ((0 0, -0.5 0.005, -0.005 -12, 0.000 -0.0)))
    14\tPOLYGON ((2600012.501 1200000, 2600012.5 1200020.25, 2600020 1200040, 2600012.501 1200000))
    15\tPOLYGON EMPTY

    """
  with_tool(() => {
    write_file("new.wkt", text)
    expect run_command("pack --meters --numbered {each("new.wkt", "-")} -o new.parc", input: text)
      == CommandResult {}
    expect read_file_bytes("new.parc") == packed.pack(parse(hamlet, is_numbered: true))
    expect run_command("unpack new.parc") == CommandResult { stdout: hamlet }
  })
}

test "what's unpacked in meters packs to the same file" with scenarios {
  (name, option) = each(("street", ""), ("village", ""), ("block", "--numbered"))
  with_tool(() => {
    expect run_command("unpack --meters {name}.parc -o new.wkt") == CommandResult {}
    expect run_command("pack --meters {option} new.wkt -o new.parc") == CommandResult {}
    expect read_file_bytes("new.parc") == read_file_bytes("{name}.parc")
  })
}

test "the earliest wrong coordinate is reported, and nothing is written" with scenarios {
  (option, text, message) = each(
    (
      "--meters",
      "POLYGON ((0 0, 9.5 0, 9.5 9, 0 0))\nPOLYGON ((0 0, 12. 0, 9 9, 0 0))\nPOLYGON ((0 0, .5 0, 9 9, 0 0))\n",
      "line 2, column 16: expected a coordinate in meters, such as 12 or -0.5",
    ),
    (
      "--meters",
      "POLYGON ((0 0, 9223372036854775.807 -9223372036854775.808, 0 0))\nPOLYGON ((0 0, 9 9223372036854775.808, 0 0))\n",
      "line 2, column 18: the coordinate's millimeters don't fit in 64 bits",
    ),
    (
      "--meters",
      "POLYGON ((0 0, 12.0000 0, 0 0))\nPOLYGON ((0 0, 12.0004 0, 0 0))\n",
      "line 2, column 16: the coordinate has a fraction of a millimeter, which can't be stored",
    ),
    (
      "",
      "POLYGON ((0 0, 12.0 0, 9 9, 0 0))\n",
      "line 1, column 16: expected a coordinate in whole millimeters",
    ),
  )
  with_tool(() => {
    write_file("wrong.wkt", text)
    expect run_command("pack {option} {each("wrong.wkt", "-")} -o kept.parc", input: text)
      == failure(1, message)
    expect read_file("kept.parc") == kept_packed
  })
}

test "an unpacking in meters that fails says why, and writes nothing" with scenarios {
  (name, output) = (either_name(), each("", "-o kept"))
  with_tool(() => {
    expect run_command("unpack --meters cut-{name}.parc {output}")
      == failure(1, "the file is damaged or incomplete: its checksum is wrong")
    expect run_command("unpack --meters forged-{name}.parc {output}")
      == failure(1, "the file is damaged: it doesn't describe a set of parcels")
    expect run_command("unpack --meters kept -o ./kept")
      == failure(2, "the output would replace the input")
    expect read_file("kept") == "an earlier result"
  })
}

test "a get that fails says why, and writes nothing" with scenarios {
  command = each("get", "get -o kept")
  with_tool(() => {
    expect run_command("{command} block.parc 12 0012 '12 '")
      == failure(1, "no parcel has the number \"0012\"")
    expect run_command("{command} street.parc 1")
      == failure(1, "the file has no parcel numbers: it wasn't packed with --numbered")
    expect run_command("{command} cut-block.parc 12")
      == failure(1, "the file is damaged or incomplete: its checksum is wrong")
    expect run_command("{command} forged-block.parc 12")
      == failure(1, "the file is damaged: it doesn't describe a set of parcels")
    expect run_command("{command} block.parc").exit_code == 2
    expect run_command("get block.parc 12 -o ./block.parc")
      == failure(2, "the output would replace the input")
    expect read_file("kept") == "an earlier result"
  })
}

test "whatever fails, get's output is the old file or the whole new one" with scenarios {
  with_tool(() => check_all_or_nothing("get block.parc 12 -o kept"))
}

test "a polygon that's too wide for the fast path comes back too" with scenarios {
  text = "{each(copy street, village())}POLYGON ((0 0, 9000000000 0, 0 5, 0 0))\n{street}"
  with_tool(() => {
    expect run_command("pack -o new.parc", input: text) == CommandResult {}
    expect run_command("unpack new.parc") == CommandResult { stdout: text }
    expect run_command("unpack new.parc -o kept") == CommandResult {}
    expect read_file("kept") == text
  })
}

test "info counts what a file holds" with scenarios {
  expected = """
    parcels: 7
    rings: 8
    vertices: 39
    stored edges: 29
    junctions: 9
    arcs: 12
      straight: 3
      square: 6
      parallelogram: 2
      with nothing to predict: 1
    bytes: 147
    bits per vertex: 30.2
    """
  with_tool(() => {
    expect run_command("info street.parc") == CommandResult { stdout: "{expected}\n" }
  })
}

test "a run that fails says why, and leaves the files alone" with scenarios {
  name = either_name()
  with_tool(() => {
    expect run_command("pack -o kept.parc", input: "POLYGON EMPTY\nPOLYGON ((0.5 0, 0.5 0))")
      == failure(1, "line 2, column 11: expected a coordinate in whole millimeters")
    expect run_command("pack -o kept.parc", input: "POLYGON EMPTY\n\nPOLYGON EMPTY\n")
      == failure(1, "line 2, column 1: expected POLYGON")
    expect run_command("unpack {name}.wkt -o kept") == failure(1, "this isn't a packed parcel file")
    expect run_command(
      each("unpack cut-{name}.parc", "unpack cut-{name}.parc -o kept", "info cut-{name}.parc")
    ) == failure(1, "the file is damaged or incomplete: its checksum is wrong")
    expect run_command("unpack forged-{name}.parc {each("", "-o kept", "-o missing/new")}")
      == failure(1, "the file is damaged: it doesn't describe a set of parcels")
    expect run_command("pack kept -o new") == failure(1, "line 1, column 1: expected POLYGON")
    expect run_command("pack missing -o kept") == failure(2, "\"missing\": no such file or folder")
    expect run_command(each("pack kept -o ./kept", "unpack kept -o kept"))
      == failure(2, "the output would replace the input")
    expect run_command("pack street.wkt", has_terminal: true).exit_code == 2
    expect run_command("squeeze street.wkt").exit_code == 2
    expect read_file("kept") == "an earlier result" and read_file("kept.parc") == kept_packed
  })
}

test "whatever fails, the output is the old file or the whole new one" with scenarios {
  name = either_name()
  with_tool(
    () => check_all_or_nothing(each("pack {name}.wkt -o kept.parc", "unpack {name}.parc -o kept"))
  )
}

test "two runs that write one file act as if one ran after the other" with scenarios {
  name = either_name()
  first = each("pack {name}.wkt", "unpack {name}.parc")
  second = each("pack --meters {name}.wkt", "unpack --meters {name}.parc")
  output = each("kept", "kept.parc")
  with_tool(() => check_concurrent("{first} -o {output}", "{second} -o {output}"))
}

// Every version has the same length and line breaks, so a mix of two can be a valid extract.
fn version(number: Int, line_count: Size) -> Text {
  "POLYGON (({number} 1, 20 30, {number} 1))\n".repeat(line_count)
}

test "an extract that's rewritten while it's read is refused, and never mixed" with scenarios {
  // The first is left to the plain code, and the second is more than the fast path reads at once.
  line_count = each(900, 10_000)

  // With five digits, a read ends inside a ring, which a mix would leave open.
  number = each(1, 10_000)
  (before, after) = (version(number, line_count), version(number + 1, line_count))
  with_tool(() => {
    for operation in 1..100 {
      write_file("live.wkt", before)
      write_file("kept.parc", kept_packed)
      (run, rewrite) = sim.pause_at_file_operation(
        operation,
        1m,
        () => run_command("pack live.wkt -o kept.parc"),
        _ => write_file("live.wkt", after),
      )

      if run == CommandResult {} {
        text = run_command("unpack kept.parc").stdout
        expect text == before or text == after
      } else {
        expect run == failure(2, "\"live.wkt\": it has changed since it was read")
        expect read_file("kept.parc") == kept_packed
      }

      if rewrite is none { return }
    }

    panic("some operations were left out")
  })
}

const over_packed = "is a packed file, so text may not replace it"
const over_other = "is not a packed file, so pack may not replace it"
const over_parcels = "isn't empty, so an extract with no parcels may not replace it"

fn refusal_of(output: Str, reason: Str) -> CommandResult {
  failure(2, "the output \"{output}\" {reason}")
}

test "text doesn't replace the packed file that it came from through a pipe" with scenarios {
  with_tool(() => {
    file = read_file_bytes("block.parc") else panic("it's missing")
    expect run_command("{each("get - 12", "unpack")} -o block.parc", input: file)
      == refusal_of("block.parc", over_packed)
    expect read_file_bytes("block.parc") == file
  })
}

test "pack -o *.wkt doesn't replace the first extract" with scenarios {
  with_tool(() => {
    expect run_command("pack -o street.wkt village.wkt") == refusal_of("street.wkt", over_other)
    expect read_file("street.wkt") == street
  })
}

table Job      | command: Str | input: Str     | rest: Str        | packs: Bool {
  pack_small   | "pack"       | "street.wkt"   | ""               | true
  pack_large   | "pack"       | "village.wkt"  | ""               | true
  unpack_small | "unpack"     | "street.parc"  | ""               | false
  unpack_large | "unpack"     | "village.parc" | ""               | false
  get          | "get"        | "block.parc"   | "12 --neighbors" | false
}

// These make files that start as a packed one does, and files that nearly do.
table Opening | text: Str {
  signature   | "PARC"
  lower_case  | "PARc"
  short       | "PAR"
  late        | " PARC"
  nothing     | ""
}

type NearVersion = u8 where it <= 3

// Returns a file, and whether it's packed. Few drawn ones are, so each is also given a header.
fn each_earlier_file(opening: Opening, rest: [u8]) -> (List<u8>, Bool) {
  file = concat([each("", "PARC\u{1}", "PARC\u{2}"), opening.text, rest])
  (file, file.starts_with("PARC\u{1}") or file.starts_with("PARC\u{2}"))
}

fn flag(name: Str, is_given: Bool) -> Str {
  if is_given { name } else { "" }
}

test "-o replaces a file just if it's empty or of the same kind" (
  job: Job,
  in_meters: Bool,
  is_piped: Bool,
  opening: Opening,
  rest: List<NearVersion>,
) with scenarios {
  (earlier, was_packed) = each_earlier_file(opening, rest)
  source = if is_piped { "-" } else { job.input }
  command = "{job.command} {source} {job.rest} {flag("--meters", in_meters)}"
  with_tool(() => {
    input = read_file_bytes(job.input) else panic("it's missing")
    expect run_command("{command} -o new", input: input) == CommandResult {}

    write_file("out", earlier)
    run = run_command("{command} -o out", input: input)
    if earlier.is_empty() or was_packed == job.packs {
      expect run == CommandResult {} and read_file_bytes("out") == read_file_bytes("new")
    } else {
      expect read_file_bytes("out") == earlier
      expect run == refusal_of("out", if was_packed { over_packed } else { over_other })
    }
  })
}

test "an output of the wrong kind is reported ahead of a mistake in the input" with scenarios {
  (command, output, reason) = each(
    ("pack", "kept", over_other),
    ("pack --numbered street.wkt", "kept", over_other),
    ("pack --numbered village.wkt", "kept", over_other),
    ("unpack", "kept.parc", over_packed),
    ("unpack cut-street.parc", "kept.parc", over_packed),
    ("unpack cut-village.parc", "kept.parc", over_packed),
    ("unpack --meters street.wkt", "kept.parc", over_packed),
    ("get street.parc 12", "kept.parc", over_packed),
    ("get block.parc 0012", "kept.parc", over_packed),
  )
  with_tool(() => {
    expect run_command("{command} -o {output}", input: "POINT") == refusal_of(output, reason)
  })
}

test "an output that can't be read is refused, unless it's empty" with scenarios {
  command = each("pack street.wkt", "unpack village.parc", "get block.parc 12")
  earlier = each("", "text", kept_packed)
  with_tool(() => {
    write_file("out", earlier)
    main_host().edit_disk(disk => {
      with Fs, Disk, FileInfo, FileControl = edit disk {
        file_details.chmod("out", 0o200) catch _ { panic("it's missing") }
      }
    })

    expect run_command("{command} -o out")
      == if earlier.is_empty() { CommandResult {} } else { failure(2, "\"out\": access is denied") }
  })
}

test "a file that appears while the input is awaited isn't replaced either" with scenarios {
  job = each(Job.all)
  (late, reason) = if job.packs { (street, over_other) } else { (kept_packed, over_packed) }
  with_tool(() => {
    tool = start_command("{job.command} - {job.rest} -o late")
    tool.type_bytes(read_file_bytes(job.input) else panic("it's missing"))
    expect tool.wait_for_exit(1s) is none
    write_file("late", late)
    tool.close_input()
    expect tool.wait_for_exit(1m) == 2 and tool.stderr() == refusal_of("late", reason).stderr
    expect read_file("late") == late
  })
}

test "a pipe whose writer failed doesn't wipe out a packed file" with scenarios {
  with_tool(() => {
    nothing = run_command("unpack typo.parc").stdout
    expect run_command("pack -o village.parc", input: nothing)
      == refusal_of("village.parc", over_parcels)
    expect run_command("unpack village.parc") == CommandResult { stdout: village() }
  })
}

test "an empty extract packs to a new name, and replaces no file that has bytes" (
  is_numbered: Bool,
  in_meters: Bool,
  opening: Opening,
  rest: List<NearVersion>,
) with scenarios {
  (earlier, was_packed) = each_earlier_file(opening, rest)

  // The plain code takes an empty file, and the fast path takes an empty pipe.
  source = each("empty.wkt", "-")
  command = "pack {source} {flag("--numbered", is_numbered)} {flag("--meters", in_meters)}"
  with_tool(() => {
    write_file("empty.wkt", "")
    expect run_command("{command} -o new") == CommandResult {}
    expect read_file_bytes("new") == packed.pack(Extract.new(is_numbered))

    write_file("out", earlier)
    run = run_command("{command} -o out")
    if earlier.is_empty() {
      expect run == CommandResult {} and read_file_bytes("out") == read_file_bytes("new")
    } else {
      expect read_file_bytes("out") == earlier
      expect run == refusal_of("out", if was_packed { over_parcels } else { over_other })
    }
  })
}

test "a padded extract is kept through each mistake, and get points to its number" with scenarios {
  plots = [
    "PARC\tPOLYGON ((0 0, 900 0, 900 900, 0 0))\n",
    "12  \tPOLYGON ((0 0, 900 900, 0 900, 0 0))\n",
    " 12\tPOLYGON EMPTY\n",
  ].join("")
  with_tool(() => {
    write_file("plots.wkt", plots)
    write_file("other.wkt", "POLYGON EMPTY\n")
    write_file("plots.parc", "")
    write_file("copy.parc", "PARC\u{1}cut short")

    expect run_command("pack --numbered plots.wkt -o plots.parc") == CommandResult {}
    expect run_command("pack -o plots.parc") == refusal_of("plots.parc", over_parcels)
    expect run_command("pack -o plots.wkt other.wkt") == refusal_of("plots.wkt", over_other)
    expect run_command("pack --numbered plots.wkt -o copy.parc") == CommandResult {}
    for command in ["get copy.parc PARC", "unpack --meters copy.parc"] {
      expect run_command("{command} -o plots.parc") == refusal_of("plots.parc", over_packed)
    }

    expect run_command("get plots.parc PARC 12")
      == failure(1, `no parcel has the number "12", but one has "12  ", and spaces count`)
    expect run_command("unpack plots.parc") == CommandResult { stdout: plots }
  })
}

// No two of these are the same number, however they're padded.
table Core | text: Str {
  plain    | "12a"
  capital  | "12A"
  zero     | "012a"
  parted   | "12 a"
  quoted   | `"12\`
  blank    | ""
}

type Padding = Int where 0 <= it <= 2
data Padded { before: Padding, core: Core, after: Padding }

fn Padded.number(self) -> Text { "{" ".repeat(@before)}{@core.text}{" ".repeat(@after)}" }

test "get names the first number that differs only by spaces at its ends, and no other" (
  drawn: List<Padded>,
  before: Padding,
  after: Padding,
) with scenarios {
  var held = List<Padded>()
  for one in drawn {
    if one.number() != "" and held.all(other => other.number() != one.number()) { held.push(one) }
  }

  text = held.map(one => "{one.number()}\tPOLYGON EMPTY\n").join("")
  with_tool(() => {
    expect run_command("pack --numbered -o new.parc", input: text) == CommandResult {}
    for core in Core.all {
      asked = Padded { before, core, after }.number()
      unknown = "no parcel has the number \"{asked}\""
      run = run_command("get new.parc '{asked}'")
      if held.any(one => one.number() == asked) {
        expect run == CommandResult { stdout: "{asked}\tPOLYGON EMPTY\n" }
      } else if held.first_where(one => one.core == core) is some(alike) {
        expect run == failure(1, "{unknown}, but one has \"{alike.number()}\", and spaces count")
      } else {
        expect run == failure(1, unknown)
      }
    }
  })
}

test "the help sums up pack with both units" with scenarios {
  with_tool(() => {
    help = run_command(each("--help", "pack --help")).stdout
    expect help.lines().any(line => line.contains("millimeters") and line.contains("--meters"))
  })
}
