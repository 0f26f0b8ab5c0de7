import system { FakeDisk }
import /src/samples { street }
import /src/wkt

with Fs, Disk, FileInfo, FileControl = FakeDisk.new()

type Answer = parcels(Extract) | refused(BadLine) | repeated(Repeat)

fn plain_answer(dialect: Dialect) -> Answer {
  var extract = Extract.new(dialect.is_numbered), bad_line: BadLine? = none
  io.reader("in").each_line(line => {
    wkt.read_parcel(line, dialect.unit, edit extract) catch error {
      fail BadLine { number: extract.ring_counts.size + 1, error }
    }
  }) catch BadLine(line) {
    bad_line = line
  }

  if labels.first_repeat(extract.labels.numbers) is some(repeat) { return :repeated(repeat) }
  if bad_line is some(line) { :refused(line) } else { :parcels(extract) }
}

fn answer(size: Size, as_stream: Bool, dialect: Dialect) -> Answer {
  loaded = (if as_stream {
    load_stream(io.reader("in"), size, dialect, 0)
  } else {
    file = io.open("in")
    load_file(file, file.size(), size, dialect, 0)
  }) catch e {
    return match e {
      BadLine(line) => :refused(line)
      Repeat(repeat) => :repeated(repeat)
      io.Error(error) => fail error
    }
  }

  match loaded {
    :extract(extract) => :parcels(extract)
    :regions(regions, labels) => {
      var extract = Extract { labels }
      for region in regions { region.add_to(edit extract) }
      :parcels(extract)
    }
  }
}

fn expect_plain_answer(text: [u8], sizes: [Size], dialect: Dialect = Dialect {}) {
  io.save("in", text)
  expected = plain_answer(dialect)
  for size in sizes {
    for as_stream in [false, true] { expect answer(size, as_stream, dialect) == expected }
  }
}

const empty = "POLYGON EMPTY"
const mark = "\u{feff}"

test "line endings and byte-order marks are read as `each_line` reads them, in chunks of any size" {
  text = each(
    "",
    "\n",
    mark,
    "{mark}\n",
    "{mark}POLYGON x",
    "{mark}{empty}\r\n{empty}",
    "{empty}\n{mark}{empty}\n",
    "{empty}\r",
    "{empty}\r\r\n",
    "{empty}\n\r",
    "{empty}\n{empty}\n\n",
  )
  expect_plain_answer(text, [1, 2, 3, 13, 14, 15, 100])
}

test "parcels keep their order, and an error its line, among wide and far ones" {
  middle = each(
    "",
    "POLYGON ((0 0, 9000000000 0, 0 0))\n",
    "POLYGON ((9000000000 0, 9000000000 0))\n",
    "POLYGON ((0 0, 9000000000 0, 0 0))\nPOLYGON ((0 0, 1 1))\n",
  )
  last = each("", "POLYGON\n")
  expect_plain_answer("{street.repeat(4)}{middle}{street.repeat(4)}{last}", [97, 1160, 5000])
}

test "meters are read as meters in every chunk, and a wrong one keeps its line" {
  middle = each("", "0.5", "9000000.001", "0.0005", "12.")
  expect_plain_answer(
    "{street.repeat(4)}POLYGON ((0 0, 1{middle} 0, 0.0 0))\n{street.repeat(4)}",
    [97, 1160, 5000],
    Dialect { unit: :meters },
  )
}

test "a line that's longer than a piece or a chunk" {
  long =
    "POLYGON (({"2600000000 1200000000, ".repeat(2 * piece_size / 23)}2600000000 1200000000))\n"
  expect_plain_answer("{mark}{long}{street}{long}", [piece_size / 2, chunk_size])
}

test "numbers stay with their parcels, and the earliest mistake wins, in chunks of any size" {
  lines = [
    "2\tMULTIPOLYGON (((0 0, 0 0)), ((9000000000 0, 9000000000 0)))\n",
    "3\tMULTIPOLYGON (((9000000000 0, 9000000000 0)))\n",
    "1\tPOLYGON\n",
    "4\tPOLYGON\n",
    "5\t{empty}\r\n",
  ]
  expect_plain_answer(
    "{mark}1\t{empty}\n{each(lines)}{each(lines)}6\t{empty}",
    [1, 40, 5000],
    Dialect { is_numbered: true },
  )
}
