// What's packed comes back the same, and `info` counts it.
import server/scenarios { CommandResult, read_file, read_file_bytes, run_command, write_file }
import /src/main { village, with_tool }
import /src/samples { block, padded, street }

// Two plots side by side, and a third that fills a hole in the first.
const enclave = """
  POLYGON ((0 0, 900 0, 900 900, 0 900, 0 0), (300 300, 300 600, 600 600, 600 300, 300 300))
  POLYGON ((900 0, 1800 0, 1800 900, 900 900, 900 0))
  POLYGON ((600 600, 300 600, 300 300, 600 300, 600 600))

  """

test "parcels are packed and unpacked, by files or by streams" with scenarios {
  (name, text) = each(("street", copy street), ("village", village()))
  with_tool(() => {
    expect run_command("pack {name}.wkt -o new.parc") == CommandResult {}
    expect run_command("unpack new.parc --out new.wkt") == CommandResult {}
    expect read_file("new.wkt") == text

    expect run_command("pack -o piped.parc", input: text) == CommandResult {}
    file = read_file_bytes("piped.parc") else panic("it wasn't written")
    expect read_file_bytes("new.parc") == file
    expect run_command("unpack - -o -", input: file) == CommandResult { stdout: text }
  })
}

test "an empty extract, CR LF and a last line with no ending" with scenarios {
  (input, output) =
    each(("", ""), ("POLYGON((1 2,1 2))\r\nPOLYGON EMPTY", "POLYGON ((1 2, 1 2))\nPOLYGON EMPTY\n"))
  with_tool(() => {
    expect run_command("pack -o new.parc", input: input) == CommandResult {}
    expect run_command("unpack new.parc") == CommandResult { stdout: output }
    expect run_command("info new.parc").exit_code == 0
  })
}

test "a byte-order mark at the start of an extract is dropped" with scenarios {
  with_tool(() => {
    write_file("new.wkt", "\u{feff}{enclave}")
    expect run_command("pack new.wkt -o new.parc") == CommandResult {}
    expect run_command("unpack new.parc") == CommandResult { stdout: enclave }
  })
}

test "a MULTIPOLYGON stays one, with any number of parts" with scenarios {
  input = concat([
    "multipolygon(((0 0,90 0,90 90,0 0),(50 10,80 40,80 10,50 10)),((90 90,0 90,0 0,+090 90)))\r\n",
    "MultiPolygon empty\nMULTIPOLYGON(((0 0, 9 0, 9 9, 0 0)))\nPOLYGON ((0 0, 9 0, 9 9, 0 0))",
  ])
  output = """
    MULTIPOLYGON (((0 0, 90 0, 90 90, 0 0), (50 10, 80 40, 80 10, 50 10)), ((90 90, 0 90, 0 0, 90 90)))
    MULTIPOLYGON EMPTY
    MULTIPOLYGON (((0 0, 9 0, 9 9, 0 0)))
    POLYGON ((0 0, 9 0, 9 9, 0 0))
    """
  with_tool(() => {
    expect run_command("pack -o parts.parc", input: input) == CommandResult {}
    expect run_command("unpack parts.parc") == CommandResult { stdout: "{output}\n" }
    expect run_command("info parts.parc").stdout
      .starts_with("parcels: 4\nrings: 5\nvertices: 15\nstored edges: 11\n")
  })
}

test "every parcel comes back under its number, and info says that it has one" with scenarios {
  text = each(block, padded, "")
  with_tool(() => {
    write_file("new.wkt", text)
    expect run_command("pack --numbered {each("new.wkt", "-")} -o new.parc", input: text)
      == CommandResult {}
    expect run_command("unpack new.parc") == CommandResult { stdout: text }
    expect run_command("info new.parc").stdout.ends_with("\nnumbered: yes\n")
  })
}

test "a parcel that's too wide for the fast path comes back too" with scenarios {
  text = "{each(copy street, village())}POLYGON ((0 0, 9000000000 0, 0 5, 0 0))\n{street}"
  with_tool(() => {
    expect run_command("pack -o new.parc", input: text) == CommandResult {}
    expect run_command("unpack new.parc") == CommandResult { stdout: text }
    expect run_command("unpack new.parc -o kept") == CommandResult {}
    expect read_file("kept") == text
  })
}

test "info counts what a file holds" with scenarios {
  expected = """
    parcels: 7
    rings: 8
    vertices: 39
    stored edges: 29
    junctions: 9
    arcs: 12
      straight: 3
      square: 6
      parallelogram: 2
      with nothing to predict: 1
    bytes: 147
    bits per vertex: 30.2
    """
  with_tool(() => {
    expect run_command("info street.parc") == CommandResult { stdout: "{expected}\n" }
  })
}

test "info counts a hole and the parcel that fills it as one arc" with scenarios {
  expected = """
    parcels: 3
    rings: 4
    vertices: 16
    stored edges: 11
    junctions: 3
    arcs: 4
      straight: 1
      square: 0
      parallelogram: 3
      with nothing to predict: 0
    bytes: 54
    bits per vertex: 27.0
    """
  with_tool(() => {
    expect run_command("pack -o new.parc", input: enclave) == CommandResult {}
    expect run_command("info new.parc") == CommandResult { stdout: "{expected}\n" }
  })
}
