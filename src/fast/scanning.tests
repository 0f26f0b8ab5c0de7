import sim
import /src/samples { Ring, extract_of, street, wkt_of }
import ./spots { point_near }

fn Scanner.to_extract(self) -> Extract {
  var extract = Extract {}
  for sheet in @sheets {
    for at, spot in sheet.spots {
      extract.rings.push(point_near(sheet.anchor, spot))
      if sheet.ring_ends.has(u32(at + 1)) { extract.rings.close() }
    }

    for count in sheet.ring_counts { extract.ring_counts.push(count) }
  }

  extract.append(@rest)
  extract.labels = @labels
  extract
}

// Checks that the text gives the plain reader's parcels, or its first error.
fn expect_plain_answer(text: [u8], is_numbered: Bool = false, unit: Unit = :millimeters) {
  var scanner = Scanner.new(Dialect { is_numbered, unit }), extract = Extract.new(is_numbered)
  for at, line in text.lines() {
    wkt.read_parcel(line, unit, edit extract) catch error {
      expected = BadLine { number: at + 1, error }
      scanner.add_lines(text) catch bad {
        expect bad == expected
        return
      }

      panic("a wrong line was accepted")
    }
  }

  scanner.add_lines(text)
  expect scanner.to_extract() == extract
  expect scanner.line_count == extract.ring_counts.size
}

const usual = concat([
  "POLYGON ((2600000000 1200000000, 2600009999 1200000000, 2599999999 1200012345, ",
  "2600000000 1200000000), (2600000001 1200000002, 2600000001 1200000002))\n",
  "POLYGON((2600000000 999999999,2600000007 1000000000,2600000000 999999999))\r\n",
])

test "the usual spellings don't need the plain reader" {
  text = concat([usual, " ".repeat(lookahead)])
  var sheet = Sheet { anchor: Point { x: 2_600_000_000, y: 1_200_000_000 } }
  var labels = Labels {}
  expect sheet.add_usual_lines(text, 0, edit labels) == usual.size
  expect (sheet.ring_counts, sheet.ring_ends) == ([2, 1], [3, 4, 6])
}

fn numbered(town: Str) -> List<u8> {
  concat([
    "{town}0\tMULTIPOLYGON (((0 0, 9 0, 0 0), (5 1, 5 1)), ((7 7, 7 7)))\n",
    "{town}\tPOLYGON ((1 1, 1 1))\n",
    "{town} 2\tMULTIPOLYGON(((0 0,0 0)),((5 1,5 1),(7 7,7 7)))\r\n",
  ])
}

test "nor do numbers and parts" {
  var sheet = Sheet {}, labels = Labels { is_numbered: true }
  text = numbered("M")
  expect sheet.add_usual_lines(concat([text, " ".repeat(lookahead)]), 0, edit labels) == text.size
  expect labels.numbers.items == "M0MM 2".bytes and labels.is_multi == [true, false, true]
  expect labels.ends_part == [false, true, true, false, true, false, true]
}

test "any one byte that's changed, added or dropped gets the plain answer" {
  is_numbered = each(false, true)
  whole = if is_numbered {
    concat([numbered("1"), numbered("0"), numbered("2")])
  } else {
    concat([usual, usual, usual])
  }

  for at in whole.size / 3..2 * whole.size / 3 {
    expect_plain_answer(concat([whole[..at], whole[at + 1..]]), is_numbered)
    for byte in "0 ,()-+.:/\t\r\nM\u{7f}".bytes {
      expect_plain_answer(concat([whole[..at], [byte], whole[at + 1..]]), is_numbered)
      expect_plain_answer(concat([whole[..at], [byte], whole[at..]]), is_numbered)
    }
  }
}

test "a text that ends anywhere gets the plain answer" {
  whole = concat([usual, street])
  for size in 0..=usual.size + 300 { expect_plain_answer(whole[..size]) }

  labeled = concat([numbered("1"), numbered("2")])
  for size in 0..=labeled.size { expect_plain_answer(labeled[..size], is_numbered: true) }
}

test "whole meters aren't taken for millimeters, though they're spelled alike" {
  expect_plain_answer(numbered("1") + numbered("2"), is_numbered: true, unit: :meters)
  expect_plain_answer(concat([usual, usual]), unit: :meters)
}

test "parcel numbers of every length get the plain answer" {
  for size in 0..70 {
    expect_plain_answer(numbered("x".repeat(size)), is_numbered: true)
  }
}

fn any_coordinate() -> Int { Sim.below(10.pow(Sim.below(19))) * sim.one_of([1, 1, -1]) }

test "numbers of every length, and rings of every width" (_seed: u8) {
  var text = ""
  for _ in 0..6 {
    (x, y) = (any_coordinate(), any_coordinate())
    width = sim.one_of([1, 9999, ring_reach - 1, ring_reach, -ring_reach, -ring_reach - 1, 1 << 32])
    for shift in [0, 7, sheet_reach - 1, sheet_reach, 1 << 32] {
      text.add("POLYGON (({x + shift} {y}, {x + shift} {y + width}, {x + shift} {y}))\n")
    }
  }

  expect_plain_answer(text)
}

test "rings that cross from one pattern of digits to another" {
  var text = ""
  edges = [10_000_000, 100_000_000, 2_700_000_000, 10_000_000_000]
  (x, y) = (each(edges), each(edges))
  for step in [1, -1, 0, 99_999_999] {
    ring: Ring = [(0, 0), (-1, 5), (step, 0), (7, -1)].map(((east, north)) => Point {
      x: x + east - step,
      y: y + north,
    })

    text.add(wkt_of(extract_of([[ring, ring], [ring]])))
  }

  expect_plain_answer(text)
}

test "any parcels get the plain answer" (parcels: List<List<Ring>>) {
  expect_plain_answer(wkt_of(extract_of(parcels)))
}
