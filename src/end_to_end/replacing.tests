// What `-o` may replace, and that it does so all at once.
import file_details
import server/scenarios {
  CommandResult, check_all_or_nothing, check_concurrent, main_host, read_file, read_file_bytes,
  run_command, start_command, write_file,
}
import /src/main { either_name, expect_outputs_kept, failure, kept_packed, village, with_tool }
import /src/packed
import /src/samples { padded, street }
import /src/survey { Extract }

const over_packed = "is a packed file, so text may not replace it"
const over_other = "is not a packed file, so pack may not replace it"
const over_parcels = "isn't empty, so an extract with no parcels may not replace it"

fn refusal_of(output: Str, reason: Str) -> CommandResult {
  failure(2, "the output \"{output}\" {reason}")
}

table Job      | command: Str | input: Str     | rest: Str        | packs: Bool {
  pack_small   | "pack"       | "street.wkt"   | ""               | true
  pack_large   | "pack"       | "village.wkt"  | ""               | true
  unpack_small | "unpack"     | "street.parc"  | ""               | false
  unpack_large | "unpack"     | "village.parc" | ""               | false
  get          | "get"        | "block.parc"   | "12 --neighbors" | false
}

// These make files that start as a packed one does, and files that nearly do.
table Opening | text: Str {
  signature   | "PARC"
  lower_case  | "PARc"
  short       | "PAR"
  late        | " PARC"
  nothing     | ""
}

type NearVersion = u8 where it <= 3

// Returns a file, and whether it's packed. Few drawn ones are, so each is also given a header.
fn each_earlier_file(opening: Opening, rest: [u8]) -> (List<u8>, Bool) {
  file = concat([each("", "PARC\u{1}", "PARC\u{2}"), opening.text, rest])
  (file, file.starts_with("PARC\u{1}") or file.starts_with("PARC\u{2}"))
}

fn flag(name: Str, is_given: Bool) -> Str {
  if is_given { name } else { "" }
}

test "pack doesn't write to a terminal" with scenarios {
  with_tool(() => {
    expect run_command("pack street.wkt", has_terminal: true).exit_code == 2
    expect_outputs_kept()
  })
}

test "-o doesn't replace the input, however it's named" with scenarios {
  command = each(
    "pack kept -o ./kept",
    "unpack kept -o kept",
    "unpack street.parc -o ./street.parc",
    "unpack --meters kept -o ./kept",
    "get block.parc 12 -o ./block.parc",
  )
  with_tool(() => {
    expect run_command(command) == failure(2, "the output would replace the input")
    expect_outputs_kept()
  })
}

test "-o replaces a file just if it's empty or of the same kind" (
  job: Job,
  in_meters: Bool,
  is_piped: Bool,
  opening: Opening,
  rest: List<NearVersion>,
) with scenarios {
  (earlier, was_packed) = each_earlier_file(opening, rest)
  source = if is_piped { "-" } else { job.input }
  command = "{job.command} {source} {job.rest} {flag("--meters", in_meters)}"
  with_tool(() => {
    input = read_file_bytes(job.input) else panic("it's missing")
    expect run_command("{command} -o new", input: input) == CommandResult {}

    write_file("out", earlier)
    run = run_command("{command} -o out", input: input)
    if earlier.is_empty() or was_packed == job.packs {
      expect run == CommandResult {} and read_file_bytes("out") == read_file_bytes("new")
    } else {
      expect read_file_bytes("out") == earlier
      expect run == refusal_of("out", if was_packed { over_packed } else { over_other })
    }
  })
}

test "text doesn't replace a packed file, even one that it came from through a pipe"
    with scenarios {
  command = each("get - 12", "unpack", "get copy.parc 12", "unpack --meters copy.parc")
  with_tool(() => {
    file = read_file_bytes("block.parc") else panic("it's missing")
    write_file("copy.parc", file)
    expect run_command("{command} -o block.parc", input: file)
      == refusal_of("block.parc", over_packed)
    expect read_file_bytes("block.parc") == file
  })
}

test "pack -o *.wkt doesn't replace the first extract" with scenarios {
  with_tool(() => {
    expect run_command("pack -o street.wkt village.wkt") == refusal_of("street.wkt", over_other)
    expect read_file("street.wkt") == street
  })
}

test "an extract whose first number is PARC doesn't count as packed" with scenarios {
  with_tool(() => {
    write_file("padded.wkt", padded)
    expect run_command("pack -o padded.wkt street.wkt") == refusal_of("padded.wkt", over_other)
    expect read_file("padded.wkt") == padded
  })
}

test "a numbered extract replaces an empty file, or a packed one that's cut short" with scenarios {
  earlier = each("", "PARC\u{1}cut short")
  with_tool(() => {
    write_file("padded.wkt", padded)
    write_file("out", earlier)
    expect run_command("pack --numbered padded.wkt -o out") == CommandResult {}
    expect run_command("unpack out") == CommandResult { stdout: padded }
  })
}

test "a missing input is reported ahead of an output of the wrong kind" with scenarios {
  with_tool(() => {
    expect run_command("pack missing -o kept") == failure(2, "\"missing\": no such file or folder")
    expect_outputs_kept()
  })
}

test "an output of the wrong kind is reported ahead of a mistake in the input" with scenarios {
  (command, output, reason) = each(
    ("pack", "kept", over_other),
    ("pack --numbered street.wkt", "kept", over_other),
    ("pack --numbered village.wkt", "kept", over_other),
    ("unpack", "kept.parc", over_packed),
    ("unpack cut-street.parc", "kept.parc", over_packed),
    ("unpack cut-village.parc", "kept.parc", over_packed),
    ("unpack --meters street.wkt", "kept.parc", over_packed),
    ("get street.parc 12", "kept.parc", over_packed),
    ("get block.parc 0012", "kept.parc", over_packed),
  )
  with_tool(() => {
    expect run_command("{command} -o {output}", input: "POINT") == refusal_of(output, reason)
  })
}

test "an output that can't be read is refused, unless it's empty" with scenarios {
  command = each("pack street.wkt", "unpack village.parc", "get block.parc 12")
  earlier = each("", "text", kept_packed)
  with_tool(() => {
    write_file("out", earlier)
    main_host().edit_disk(disk => {
      with Fs, Disk, FileInfo, FileControl = edit disk {
        file_details.chmod("out", 0o200) catch _ { panic("it's missing") }
      }
    })

    expect run_command("{command} -o out")
      == if earlier.is_empty() { CommandResult {} } else { failure(2, "\"out\": access is denied") }
  })
}

test "a file that appears while the input is awaited isn't replaced either" with scenarios {
  job = each(Job.all)
  (late, reason) = if job.packs { (street, over_other) } else { (kept_packed, over_packed) }
  with_tool(() => {
    tool = start_command("{job.command} - {job.rest} -o late")
    tool.type_bytes(read_file_bytes(job.input) else panic("it's missing"))
    expect tool.wait_for_exit(1s) is none
    write_file("late", late)
    tool.close_input()
    expect tool.wait_for_exit(1m) == 2 and tool.stderr() == refusal_of("late", reason).stderr
    expect read_file("late") == late
  })
}

test "an empty extract packs to a new name, and replaces no file that has bytes" (
  is_numbered: Bool,
  in_meters: Bool,
  opening: Opening,
  rest: List<NearVersion>,
) with scenarios {
  (earlier, was_packed) = each_earlier_file(opening, rest)

  // The plain code takes an empty file, and the fast path takes an empty pipe.
  source = each("empty.wkt", "-")
  command = "pack {source} {flag("--numbered", is_numbered)} {flag("--meters", in_meters)}"
  with_tool(() => {
    write_file("empty.wkt", "")
    expect run_command("{command} -o new") == CommandResult {}
    expect read_file_bytes("new") == packed.pack(Extract.new(is_numbered))

    write_file("out", earlier)
    run = run_command("{command} -o out")
    if earlier.is_empty() {
      expect run == CommandResult {} and read_file_bytes("out") == read_file_bytes("new")
    } else {
      expect read_file_bytes("out") == earlier
      expect run == refusal_of("out", if was_packed { over_parcels } else { over_other })
    }
  })
}

test "a pipe whose writer failed doesn't wipe out a packed file" with scenarios {
  with_tool(() => {
    nothing = run_command("unpack typo.parc").stdout
    expect run_command("pack -o village.parc", input: nothing)
      == refusal_of("village.parc", over_parcels)
    expect run_command("unpack village.parc") == CommandResult { stdout: village() }
  })
}

test "whatever fails, the output is the old file or the whole new one" with scenarios {
  name = either_name()
  with_tool(
    () => check_all_or_nothing(each("pack {name}.wkt -o kept.parc", "unpack {name}.parc -o kept"))
  )
}

test "whatever fails, get's output is the old file or the whole new one" with scenarios {
  with_tool(() => check_all_or_nothing("get block.parc 12 -o kept"))
}

test "two runs that write one file act as if one ran after the other" with scenarios {
  name = either_name()
  first = each("pack {name}.wkt", "unpack {name}.parc")
  second = each("pack --meters {name}.wkt", "unpack --meters {name}.parc")
  output = each("kept", "kept.parc")
  with_tool(() => check_concurrent("{first} -o {output}", "{second} -o {output}"))
}
