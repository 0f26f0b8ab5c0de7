// What the usual spellings of WKT say, for the claims on reading and printing. None of this is run.
import ./survey { Point }

// "12 -34"
pub spec fn is_point(text: [u8], point: Point) -> Bool {
  any space in 0..text.size { is_point_with(space, text, point) }
}

pub spec fn is_point_with(space: Int, text: [u8], point: Point) -> Bool {
  0 <= space < text.size
    and text[space] == ' '
    and parsed_int(text[..space]) == point.x
    and parsed_int(text[space + 1..]) == point.y
}

pub spec fn is_comma(text: [u8]) -> Bool {
  1 <= text.size <= 2 and text[0] == ',' and (text.size == 1 or text[1] == ' ')
}
