// Which parcels `get` writes, and what it says about a number that it can't find.
import server/scenarios { CommandResult, read_file, read_file_bytes, run_command }
import /src/main { expect_outputs_kept, failure, with_tool }
import /src/samples { block, padded }

fn block_lines(numbers: [Str]) -> Text {
  lines = Map.of(block.lines(), line => (line.cut('\t').0, "{line}\n"))
  numbers.map(number => lines[number]).join("")
}

// No two of these are the same number, however they're padded.
table Core | text: Str {
  plain    | "12a"
  capital  | "12A"
  zero     | "012a"
  parted   | "12 a"
  quoted   | `"12\`
  blank    | ""
}

type Padding = Int where 0 <= it <= 2
data Padded { before: Padding, core: Core, after: Padding }

fn Padded.number(self) -> Text { "{" ".repeat(@before)}{@core.text}{" ".repeat(@after)}" }

test "get writes the parcels in the order asked, each once" with scenarios {
  text = block_lines(["Aarau 7", "10", "012"])
  with_tool(() => {
    expect run_command("get block.parc 'Aarau 7' 10 012 10") == CommandResult { stdout: text }

    file = read_file_bytes("block.parc") else panic("it's missing")
    expect run_command("get - -o kept 'Aarau 7' 10 012", input: file) == CommandResult {}
    expect read_file("kept") == text
  })
}

test "a number may look like an option" with scenarios {
  text = "-o\tPOLYGON EMPTY\n-\tMULTIPOLYGON EMPTY\n"
  with_tool(() => {
    expect run_command("pack --numbered -o new.parc", input: text) == CommandResult {}
    expect run_command("get new.parc -- -o -") == CommandResult { stdout: text }
  })
}

test "neighbors follow, once each and in order, if they share a whole edge" with scenarios {
  with_tool(() => {
    expect run_command("get --neighbors block.parc 12")
      == CommandResult { stdout: block_lines(["12", "012", "12a", "Aarau 7"]) }
    expect run_command("get --neighbors block.parc CH527735063214 12a 12")
      == CommandResult { stdout: block_lines(["CH527735063214", "12a", "12", "012", "Aarau 7"]) }
    expect run_command("get --neighbors block.parc 10 12A 8 9")
      == CommandResult { stdout: block_lines(["10", "12A", "8", "9", "012"]) }
  })
}

test "parcels that are too wide for the fast path are fetched too" with scenarios {
  north = "n\tMULTIPOLYGON (((0 0, 9000000000 0, 0 5, 0 0)))\n"
  south = "s\tPOLYGON ((0 0, 0 -5, 9000000000 0, 0 0))\n"
  with_tool(() => {
    expect run_command("pack --numbered -o new.parc", input: north + south) == CommandResult {}
    expect run_command("get --neighbors new.parc s") == CommandResult { stdout: south + north }
  })
}

test "get reports the first unknown number, and writes nothing" with scenarios {
  command = each("get", "get -o kept")
  with_tool(() => {
    expect run_command("{command} block.parc 12 0012 '12 '")
      == failure(1, "no parcel has the number \"0012\"")
    expect_outputs_kept()
  })
}

test "get points to a padded number that was asked for without its spaces" with scenarios {
  with_tool(() => {
    expect run_command("pack --numbered -o new.parc", input: padded) == CommandResult {}
    expect run_command("get new.parc PARC 12")
      == failure(1, `no parcel has the number "12", but one has "12  ", and spaces count`)
  })
}

test "get names the first number that differs only by spaces at its ends, and no other" (
  drawn: List<Padded>,
  before: Padding,
  after: Padding,
) with scenarios {
  var held = List<Padded>()
  for one in drawn {
    if one.number() != "" and held.all(other => other.number() != one.number()) { held.push(one) }
  }

  text = held.map(one => "{one.number()}\tPOLYGON EMPTY\n").join("")
  with_tool(() => {
    expect run_command("pack --numbered -o new.parc", input: text) == CommandResult {}
    for core in Core.all {
      asked = Padded { before, core, after }.number()
      unknown = "no parcel has the number \"{asked}\""
      run = run_command("get new.parc '{asked}'")
      if held.any(one => one.number() == asked) {
        expect run == CommandResult { stdout: "{asked}\tPOLYGON EMPTY\n" }
      } else if held.first_where(one => one.core == core) is some(alike) {
        expect run == failure(1, "{unknown}, but one has \"{alike.number()}\", and spaces count")
      } else {
        expect run == failure(1, unknown)
      }
    }
  })
}

test "get refuses a file with no numbers, and writes nothing" with scenarios {
  command = each("get", "get -o kept")
  with_tool(() => {
    expect run_command("{command} street.parc 1")
      == failure(1, "the file has no parcel numbers: it wasn't packed with --numbered")
    expect_outputs_kept()
  })
}
