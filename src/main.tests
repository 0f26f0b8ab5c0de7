// Sets up a simulated machine that runs the real main, and tests the command line on it. The tests
// of what the commands do are in end_to_end/, a file for each subject.
import server/scenarios { CommandResult, read_file, run_command }
import ./routes { small_packed_size, small_text_size }
import ./samples { block, parse, street }

fn corner(at: Int, row: Int) -> Text {
  "{2_600_000_000 + 20_000 * at + at * at * 37 % 9973} {row + at * at * at % 7919}"
}

// A row of plots that's too large, as text and when packed, to be left to the plain code.
pub fn village() -> Text {
  plots = List.filled_by(600, at => {
    (south, north) = (1_200_000_000, 1_200_030_000 + at * at % 1009)
    ring = [corner(at, south), corner(at + 1, south), corner(at + 1, north), corner(at, north)]
    "POLYGON (({ring.join(", ")}, {ring[0]}))\n"
  })

  plots.join("")
}

// What's in `kept`, which is an output for text, and in `kept.parc`, which is one for `pack`.
const kept_text = "an earlier result"
pub const kept_packed = "PARC\u{1}an earlier result"

// Each sample's packed file comes whole, cut short, and cut short under a forged checksum.
pub fn with_tool(scene: fn()) {
  var files: List<(Text, List<u8>)> = [
    ("kept", copy kept_text.bytes),
    ("kept.parc", copy kept_packed.bytes),
  ]
  for (name, text) in [("street", copy street), ("village", village())] {
    file = packed.pack(parse(text))
    files.push(("{name}.wkt", copy text.bytes))
    files.push(("cut-{name}.parc", copy file[..file.size - 87]))
    files.push(("forged-{name}.parc", packed.with_checksum(copy file[..file.size - 17])))
    files.push(("{name}.parc", file))
  }

  numbered = packed.pack(parse(block, is_numbered: true))
  files.push(("cut-block.parc", copy numbered[..numbered.size - 1]))
  files.push(("forged-block.parc", packed.with_checksum(copy numbered[..numbered.size - 6])))
  files.push(("block.parc", numbered))

  scenarios.run(
    main,
    autostart: false,
    files: files.map(((name, file)) => (name[..], file[..])),
    scene,
  )
}

pub fn expect_outputs_kept() {
  expect read_file("kept") == kept_text and read_file("kept.parc") == kept_packed
}

// Runs a test with the plain code's extract, and again with the fast path's.
pub fn either_name() -> Str { each("street", "village") }

pub fn failure(exit_code: Int, message: Str) -> CommandResult {
  CommandResult { exit_code, stderr: "parcelpack: {message}\n" }
}

test "the street is left to the plain code, and the village isn't" {
  expect street.size <= small_text_size and packed.pack(parse(street)).size <= small_packed_size
  expect village().size > small_text_size
  expect packed.pack(parse(village())).size > small_packed_size + 100
}

test "the help sums up pack with both units" with scenarios {
  with_tool(() => {
    help = run_command(each("--help", "pack --help")).stdout
    expect help.lines().any(line => line.contains("millimeters") and line.contains("--meters"))
  })
}

test "an unknown command, or a get with no number, exits with 2" with scenarios {
  command = each("squeeze street.wkt", "get block.parc", "get -o kept block.parc")
  with_tool(() => {
    expect run_command(command).exit_code == 2
    expect_outputs_kept()
  })
}
