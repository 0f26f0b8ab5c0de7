// Stores a network as one stream of numbers, walk by walk, as FORMAT.md describes. An arc is
// spelled out where a walk first takes it. After that, it's just one of the few exits from a
// junction.
part walk_writing, walk_reading, proofs/walks, proofs/walk_reading

import leb128
import ./corners { with_points }
import ./entropy_coding { Event, Field, Reader, Writer, too_many_numbers }
import ./network {
  Ends, Leg, Network, arcs_in, are_ends_in_order, are_legs_in_order, ends_of, joins, junctions_in,
  more_arcs_keep_path, path_of, walk_is_kept,
}
import ./prediction { Heading, point_after, step_between }
import ./survey { Point }

const origin = Point { x: 0, y: 0 }

// This stands in place of a junction's name, when the junction is a new one.
pub const new_junction = u64(0)

// Names a known junction by its distance from the newest one, with an odd number, or from the one
// that was named last, with an even number. In an extract that goes row by row, one of those is in
// the parcel before this one, and the other is in the row before.
pub fn junction_name(junction: Size, known: Size, last_named: Size) -> u64 {
  require junction < known, last_named < known
  claim result != new_junction and named_junction(result, known, last_named) == junction

  from_newest = 2 * (known - 1 - junction) + 1
  distance = junction - last_named
  from_last = if distance < 0 { -4 * distance } else { 4 * distance + 2 }
  u64(min(from_newest, from_last))
}

// Returns none if no known junction has this name.
pub fn named_junction(name: u64, known: Size, last_named: Size) -> Size? {
  junction = match name % 4 {
    0 => last_named - Int(name / 4)
    2 => last_named + Int(name / 4)
    else => known - 1 - Int(name / 2)
  }

  if 0 <= junction < known { junction } else { none }
}

// Returns the heading at the end of a leg. Only its last two edges matter.
fn heading_after(heading: Heading, arc: [Point], is_reversed: Bool) -> Heading {
  require arc.size >= 2
  claim never panics

  end = arc.size - 1
  last = if is_reversed {
    step_between(arc[1], arc[0])
  } else {
    step_between(arc[end - 1], arc[end])
  }

  if arc.size == 2 { return Heading { last, before_last: heading.last } }
  before_last = if is_reversed {
    step_between(arc[2], arc[1])
  } else {
    step_between(arc[end - 2], arc[end - 1])
  }

  Heading { last, before_last }
}
