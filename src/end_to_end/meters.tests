// Reading and writing coordinates with `--meters`.
import server/scenarios { CommandResult, read_file, read_file_bytes, run_command, write_file }
import /src/main { failure, kept_packed, with_tool }
import /src/packed
import /src/samples { parse }

// Parcel 14 misses the others by a millimeter.
const hamlet = """
  12.5\tPOLYGON ((2600000000 1200000000, 2600012500 1200000000, 2600012500 1200020250, 2600000001 1200020250, 2600000000 1200000000))
  13\tMULTIPOLYGON (((2600012500 1200020250, 2600012500 1200000000, 2600030070 1200000000, 2600012500 1200020250)), ((0 0, -500 5, -5 -12000, 0 0)))
  14\tPOLYGON ((2600012501 1200000000, 2600012500 1200020250, 2600020000 1200040000, 2600012501 1200000000))
  15\tPOLYGON EMPTY

  """

test "meters in any spelling pack to the same bytes as millimeters" with scenarios {
  text = """
    12.5\tPOLYGON ((2600000 1200000, 2600012.5 1200000.0, 2600012.500000 1200020.25, 2600000.001 1200020.250, 2600000.000 1200000.00))
    13\tMULTIPOLYGON (((2600012.50 1200020.25, +2600012.5 1200000, 2600030.07 1200000, 2600012.5 1200020.25)), ((0 0, -0.5 0.005, -0.005 -12, 0.000 -0.0)))
    14\tPOLYGON ((2600012.501 1200000, 2600012.5 1200020.25, 2600020 1200040, 2600012.501 1200000))
    15\tPOLYGON EMPTY

    """
  with_tool(() => {
    write_file("new.wkt", text)
    expect run_command("pack --meters --numbered {each("new.wkt", "-")} -o new.parc", input: text)
      == CommandResult {}
    expect read_file_bytes("new.parc") == packed.pack(parse(hamlet, is_numbered: true))
    expect run_command("unpack new.parc") == CommandResult { stdout: hamlet }
  })
}

test "a file that was packed from millimeters is unpacked in meters" with scenarios {
  input = """
    POLYGON ((0 -1, 999 -1000, 1001 20, 0 -1))
    POLYGON ((9223372036854775807 0, 0 -9223372036854775808, 9223372036854775807 0))

    """
  output = """
    POLYGON ((0.000 -0.001, 0.999 -1.000, 1.001 0.020, 0.000 -0.001))
    POLYGON ((9223372036854775.807 0.000, 0.000 -9223372036854775.808, 9223372036854775.807 0.000))

    """
  with_tool(() => {
    expect run_command("pack -o old.parc", input: input) == CommandResult {}
    expect run_command("unpack --meters old.parc") == CommandResult { stdout: output }

    file = read_file_bytes("old.parc") else panic("it wasn't written")
    expect run_command("unpack --meters -o kept", input: file) == CommandResult {}
    expect read_file("kept") == output
  })
}

test "what's unpacked in meters packs to the same file" with scenarios {
  (name, option) = each(("street", ""), ("village", ""), ("block", "--numbered"))
  with_tool(() => {
    expect run_command("unpack --meters {name}.parc -o new.wkt") == CommandResult {}
    expect run_command("pack --meters {option} new.wkt -o new.parc") == CommandResult {}
    expect read_file_bytes("new.parc") == read_file_bytes("{name}.parc")
  })
}

test "get writes meters, and leaves a number that looks like them alone" with scenarios {
  text = """
    13\tMULTIPOLYGON (((2600012.500 1200020.250, 2600012.500 1200000.000, 2600030.070 1200000.000, 2600012.500 1200020.250)), ((0.000 0.000, -0.500 0.005, -0.005 -12.000, 0.000 0.000)))
    12.5\tPOLYGON ((2600000.000 1200000.000, 2600012.500 1200000.000, 2600012.500 1200020.250, 2600000.001 1200020.250, 2600000.000 1200000.000))

    """
  with_tool(() => {
    expect run_command("pack --numbered -o hamlet.parc", input: hamlet) == CommandResult {}
    expect run_command("get --meters --neighbors hamlet.parc 13") == CommandResult { stdout: text }
    expect run_command("get --meters hamlet.parc 13 12.5 -o kept") == CommandResult {}
    expect read_file("kept") == text
  })
}

test "the earliest wrong coordinate is reported, and nothing is written" with scenarios {
  (option, text, message) = each(
    (
      "--meters",
      "POLYGON ((0 0, 9.5 0, 9.5 9, 0 0))\nPOLYGON ((0 0, 12. 0, 9 9, 0 0))\nPOLYGON ((0 0, .5 0, 9 9, 0 0))\n",
      "line 2, column 16: expected a coordinate in meters, such as 12 or -0.5",
    ),
    (
      "--meters",
      "POLYGON ((0 0, 9223372036854775.807 -9223372036854775.808, 0 0))\nPOLYGON ((0 0, 9 9223372036854775.808, 0 0))\n",
      "line 2, column 18: the coordinate's millimeters don't fit in 64 bits",
    ),
    (
      "--meters",
      "POLYGON ((0 0, 12.0000 0, 0 0))\nPOLYGON ((0 0, 12.0004 0, 0 0))\n",
      "line 2, column 16: the coordinate has a fraction of a millimeter, which can't be stored",
    ),
    (
      "--meters",
      "POLYGON ((0 0, 2600123.4559999998 0, 9 9, 0 0))\n",
      "line 1, column 16: the coordinate has a fraction of a millimeter, which can't be stored",
    ),
    (
      "",
      "POLYGON ((0 0, 12.0 0, 9 9, 0 0))\n",
      "line 1, column 16: expected a coordinate in whole millimeters",
    ),
  )
  with_tool(() => {
    write_file("wrong.wkt", text)
    expect run_command("pack {option} {each("wrong.wkt", "-")} -o kept.parc", input: text)
      == failure(1, message)
    expect read_file("kept.parc") == kept_packed
  })
}
