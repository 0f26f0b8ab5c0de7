import ./samples { Shape, lines_of, parse }

// Each side is named by the spots at its ends, with the lower first.
fn sides_of(shape: Shape) -> Set<(Int, Int)> {
  rings = match shape {
    :polygon(own) => copy own
    :multi(parts) => parts.flatten()
  }

  var sides = Set<(Int, Int)>()
  for ring in rings {
    var previous = ring[ring.size - 1]
    for spot in ring {
      if spot != previous { sides.add((min(previous, spot), max(previous, spot))) }
      previous = spot
    }
  }

  sides
}

test "the neighbors are those that comparing every pair finds" (
  shapes: List<Shape>,
  choices: List<u8>,
) {
  asked: List<Size> = if shapes.is_empty() {
    []
  } else {
    choices.first_items(3).map(at => at % shapes.size)
  }

  var expected = List<Size>()
  for parcel, shape in shapes {
    if not asked.has(parcel) and asked.any(one => sides_of(shapes[one]).has_any(sides_of(shape))) {
      expected.push(parcel)
    }
  }

  expect neighbors(parse(lines_of(shapes, true), true), asked) == expected
}

test "an edge has to match exactly, even 4,295 km away" {
  (x, y) = each((9, 1), (10, 0), (9 + (1 << 32), 0), (9, 1 << 32))
  extract = parse("POLYGON ((0 0, 9 0, 9 9, 0 0))\nPOLYGON ((0 0, {x} {y}, 0 -9, 0 0))")
  expect neighbors(extract, [each(0, 1)]).is_empty()
}
