// An input that's wrong, changing or damaged is refused with its reason, and no file changes.
import sim
import server/scenarios { CommandResult, read_file, read_file_bytes, run_command, write_file }
import /src/main { either_name, expect_outputs_kept, failure, kept_packed, with_tool }

// Every version has the same length and line breaks, so a mix of two can be a valid extract.
fn version(number: Int, line_count: Size) -> Text {
  "POLYGON (({number} 1, 20 30, {number} 1))\n".repeat(line_count)
}

fn commands_that_unpack(damage: Str, name: Str) -> List<Text> {
  commands = [
    "unpack {damage}-{name}.parc",
    "unpack --meters {damage}-{name}.parc",
    "get {damage}-block.parc 12",
  ]
  commands.flat_map(command => [copy command, "{command} -o kept"])
}

test "the earliest wrong line is reported, whether it's a repeat or not" with scenarios {
  (first, second) = ("4001/7\tPOLYGON EMPTY\n", "4001/8\tPOLYGON EMPTY\n")
  repeat = "line 3, column 1: the number \"4001/7\" is already on line 1"
  (rest, message) = each(
    ("4001/7\tPOLYGON ((0 0, 9 0, 9 9, 0 0))\n4001/9\tPOLYGON ((0 0, 9 0))\n", repeat),
    ("4001/7\tPOLYGON EMPTY\n4001/8\tPOLYGON EMPTY\n", repeat),
    ("4001/7\tPOINT (0 0)\n", repeat),
    ("4001/9\tPOINT (0 0)\n4001/7\tPOLYGON EMPTY\n", "line 3, column 8: expected POLYGON"),
    ("POLYGON EMPTY\n", "line 3, column 1: expected a parcel number and a tab"),
  )
  text = "{first}{second}{rest}"
  with_tool(() => {
    write_file("twice.wkt", text)
    expect run_command("pack --numbered {each("twice.wkt", "-")} -o twice.parc", input: text)
      == failure(1, message)
    expect read_file_bytes("twice.parc") is none
  })
}

test "a decimal point or a blank line is reported with its line and column" with scenarios {
  (rest, message) = each(
    ("POLYGON ((0.5 0, 0.5 0))", "line 2, column 11: expected a coordinate in whole millimeters"),
    ("\nPOLYGON EMPTY\n", "line 2, column 1: expected POLYGON"),
    ("\nPOLYGON ((0 0, 9 0, 9 9))\n", "line 2, column 1: expected POLYGON"),
  )
  text = "POLYGON EMPTY\n{rest}"
  with_tool(() => {
    write_file("wrong.wkt", text)
    expect run_command("pack {each("wrong.wkt", "")} -o kept.parc", input: text)
      == failure(1, message)
    expect_outputs_kept()
  })
}

test "pack refuses a file that isn't an extract" with scenarios {
  with_tool(() => {
    expect run_command("pack kept -o new") == failure(1, "line 1, column 1: expected POLYGON")
    expect_outputs_kept()
  })
}

test "an extract that's rewritten while it's read is refused, and never mixed" with scenarios {
  // The first is left to the plain code, and the second is more than the fast path reads at once.
  line_count = each(900, 10_000)

  // With five digits, a read ends inside a ring, which a mix would leave open.
  number = each(1, 10_000)
  (before, after) = (version(number, line_count), version(number + 1, line_count))
  with_tool(() => {
    for operation in 1..100 {
      write_file("live.wkt", before)
      write_file("kept.parc", kept_packed)
      (run, rewrite) = sim.pause_at_file_operation(
        operation,
        1m,
        () => run_command("pack live.wkt -o kept.parc"),
        _ => write_file("live.wkt", after),
      )

      if run == CommandResult {} {
        text = run_command("unpack kept.parc").stdout
        expect text == before or text == after
      } else {
        expect run == failure(2, "\"live.wkt\": it has changed since it was read")
        expect read_file("kept.parc") == kept_packed
      }

      if rewrite is none { return }
    }

    panic("some operations were left out")
  })
}

test "unpack refuses a file that isn't a packed one" with scenarios {
  name = either_name()
  with_tool(() => {
    expect run_command("unpack {name}.wkt -o kept") == failure(1, "this isn't a packed parcel file")
    expect_outputs_kept()
  })
}

test "a packed file that's cut short is refused for its checksum" with scenarios {
  name = either_name()
  refusal = failure(1, "the file is damaged or incomplete: its checksum is wrong")
  with_tool(() => {
    for command in commands_that_unpack("cut", name) { expect run_command(command) == refusal }
    expect run_command("info cut-{name}.parc") == refusal

    write_file("stub.parc", "PARC\u{1}cut short")
    expect run_command("unpack stub.parc") == refusal
    expect_outputs_kept()
  })
}

test "with a forged checksum it's still refused, ahead of an unwritable output" with scenarios {
  name = either_name()
  refusal = failure(1, "the file is damaged: it doesn't describe a set of parcels")
  with_tool(() => {
    for command in commands_that_unpack("forged", name) { expect run_command(command) == refusal }
    expect run_command("unpack forged-{name}.parc -o missing/new") == refusal
    expect_outputs_kept()
  })
}
