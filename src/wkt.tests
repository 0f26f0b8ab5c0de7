import ./samples { Ring, Shape, extract_of, lines_of, parse, wkt_of }

fn error_in(line: Str, is_numbered: Bool = false, unit: Unit = :millimeters) -> (Int, Problem)? {
  var extract = Extract.new(is_numbered)
  read_parcel(line, unit, edit extract) catch e { return (e.column, e.problem) }
  none
}

test "a polygon with a hole" {
  text = "POLYGON ((0 0, 9 0, 9 -9, 0 0), (5 -1, 8 -4, 8 -1, 5 -1))\n"
  extract = parse(text)
  expect extract.ring_counts == [2]
  expect extract.rings.group(0)
    == [Point { x: 0, y: 0 }, Point { x: 9, y: 0 }, Point { x: 9, y: -9 }]
  expect wkt_of(extract) == text
}

test "other spellings are written back in the usual one" {
  expect wkt_of(parse(" polygon((+1\t02,3 -0 , 1 2 ) ) \nPolygon empty"))
    == "POLYGON ((1 2, 3 0, 1 2))\nPOLYGON EMPTY\n"
}

test "repeated points and the largest coordinates are kept" {
  text = each(
    "POLYGON ((1 1, 1 1))\n",
    "POLYGON ((1 1, 1 1, 2 2, 1 1, 1 1))\n",
    "POLYGON ((-9223372036854775808 9223372036854775807, -9223372036854775808 9223372036854775807))\n",
  )
  expect wkt_of(parse(text)) == text
}

test "a text of several pieces" {
  text = "POLYGON ((1 2, 3 4, 1 2))\n".repeat(6000)
  expect wkt_of(parse(text)) == text
}

test "what's written reads back the same" (parcels: List<List<Ring>>) {
  extract = extract_of(parcels)
  expect parse(wkt_of(extract)) == extract
}

test "a mistake is reported with its column" {
  expect error_in("") == (1, :no_polygon)
  expect error_in("MULTIPOINT ((0 0), (0 0))") == (1, :no_polygon)
  expect error_in("POLYGON Z ((0 0 0, 0 0 0))") == (9, :no_open)
  expect error_in("POLYGON (0 0, 0 0)") == (10, :no_open)
  expect error_in("POLYGON (())") == (11, :no_coordinate)
  expect error_in("POLYGON ((0 0.5, 0 0.5))") == (13, :no_coordinate)
  expect error_in("POLYGON ((1e3 0, 1e3 0))") == (11, :no_coordinate)
  expect error_in("POLYGON ((1-2, 1-2))") == (11, :no_coordinate)
  expect error_in("POLYGON ((- 2, - 2))") == (11, :no_coordinate)
  expect error_in("POLYGON ((9223372036854775808 0, 0 0))") == (11, :too_large)
  expect error_in("POLYGON ((0 0 0, 0 0 0))") == (15, :no_comma)
  expect error_in("POLYGON ((0 0, 0 0)") == (20, :no_comma)
  expect error_in("POLYGON ((0 0, 1 0, 1 1))") == (24, :not_closed)
  expect error_in("POLYGON ((0 0))") == (14, :not_closed)
  expect error_in("POLYGON ((0 0, 0 0)) 17") == (22, :trailing_text)
}

test "parts keep their order and their own holes" (shapes: List<Shape>, is_numbered: Bool) {
  text = lines_of(shapes, is_numbered)
  expect wkt_of(parse(text, is_numbered)) == text
}

test "a mistake in a MULTIPOLYGON is reported with its column" {
  expect error_in("MULTIPOLYGON") == (13, :no_open)
  expect error_in("MULTIPOLYGON ()") == (15, :no_open)
  expect error_in("MULTIPOLYGON ((0 0, 0 0))") == (16, :no_open)
  expect error_in("MULTIPOLYGON (EMPTY)") == (15, :empty_part)
  expect error_in("MULTIPOLYGON (((0 0, 0 0)), empty)") == (29, :empty_part)
  expect error_in("MULTIPOLYGON (((0 0, 0 0)), ((0 0, 1 1)))") == (39, :not_closed)
  expect error_in("MULTIPOLYGON (((0 0, 0 0))") == (27, :no_comma)
  expect error_in("MULTIPOLYGON (((0 0, 0 0))))") == (28, :trailing_text)
}

test "a number is all that comes before the first tab" {
  number = each(" ", " 012 a~ ", "POLYGON EMPTY", "9".repeat(64))
  expect wkt_of(parse("{number}\t\t polygon empty", true)) == "{number}\tPOLYGON EMPTY\n"
}

test "a mistake in a numbered line is reported with its column in the whole line" {
  expect error_in(each("", "12", "12 POLYGON EMPTY", "\tPOLYGON EMPTY"), true) == (1, :no_number)
  expect error_in("12{each("\u{1f}", "\u{7f}", "ä", "\r")}\tPOLYGON EMPTY", true)
    == (3, :bad_number)
  expect error_in("{"9".repeat(65)}\tPOLYGON EMPTY", true) == (65, :bad_number)
  expect error_in("12\t", true) == (4, :no_polygon)
  expect error_in("12\tPOLYGON ((0 0))", true) == (17, :not_closed)
  expect error_in("12\tPOLYGON EMPTY", false) == (1, :no_polygon)
}

test "what's written in meters reads back the same" (parcels: List<List<Ring>>) {
  extract = extract_of(parcels)
  expect parse(wkt_of(extract, :meters), unit: :meters) == extract
}

test "a ring in meters may end with another spelling of its first point" {
  expect parse("POLYGON((12\t-0.5,0 0 ,+012.00000 -0.500))", unit: :meters)
    == parse("POLYGON ((12000 -500, 0 0, 12000 -500))")
  expect error_in("POLYGON ((12 0, 12.001 0))", unit: :meters) == (25, :not_closed)
}

test "a wrong coordinate in meters is reported where it starts" {
  (wrong, problem): (Str, Problem) = each(
    (".5", :no_meters),
    ("-12.", :no_meters),
    ("1e3", :no_meters),
    ("1.5(", :no_meters),
    ("-12.0004", :too_fine),
    ("+9223372036854775.808", :too_many_meters),
  )
  expect error_in("POLYGON (({wrong} 0, 0 0))", unit: :meters) == (11, problem)
  expect error_in("1.5\tPOLYGON ((0 0, 0.5  {wrong}", true, :meters) == (25, problem)
}

test "a missing or third coordinate is refused in meters too" {
  expect error_in("POLYGON ((0.5{each("", ")", ",5 0")}", unit: :meters) == (14, :no_meters)
  expect error_in("POLYGON ((0 0 0.5, 0 0 0.5))", unit: :meters) == (15, :no_comma)
}
