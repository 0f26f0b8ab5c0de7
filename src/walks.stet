// Stores a network as one stream of numbers, walk by walk, as FORMAT.md describes. An arc is
// spelled out where a walk first takes it. After that, it's just one of the few exits from a
// junction.
part walk_writing, walk_reading

import ./corners
import ./network { Ends, Leg, Network }
import ./numbers { Field, Reader, Writer }
import ./prediction { Heading, Predictor, point_after, step_between }
import ./survey { Point }

const origin = Point { x: 0, y: 0 }

// This stands in place of a junction's name, when the junction is a new one.
pub const new_junction = u64(0)

// Names a known junction by its distance from the newest one, with an odd number, or from the one
// that was named last, with an even number. In an extract that goes row by row, one of those is in
// the parcel before this one, and the other is in the row before.
pub fn junction_name(junction: Size, known: Size, last_named: Size) -> u64 {
  require junction < known, last_named < known
  claim result != new_junction and named_junction(result, known, last_named) == junction

  from_newest = 2 * (known - 1 - junction) + 1
  distance = junction - last_named
  from_last = if distance < 0 { -4 * distance } else { 4 * distance + 2 }
  u64(min(from_newest, from_last))
}

// Returns none if no known junction has this name.
pub fn named_junction(name: u64, known: Size, last_named: Size) -> Size? {
  junction = match name % 4 {
    0 => last_named - Int(name / 4)
    2 => last_named + Int(name / 4)
    else => known - 1 - Int(name / 2)
  }

  if 0 <= junction < known { junction } else { none }
}

// Moves a heading to the end of a leg. Only the last two edges matter.
fn follow(edit heading: Heading, network: Network, leg: Leg) {
  points = network.arcs.group(leg.arc)
  for left in reverse 0..min(points.size - 1, 2) {
    heading.advance(
      if leg.is_reversed {
        step_between(points[left + 1], points[left])
      } else {
        step_between(points[points.size - 2 - left], points[points.size - 1 - left])
      }
    )
  }
}
