// What the lines of an extract say besides their rings. Cutting and predicting never look at this:
// to them, a parcel is just the rings of all its parts.

// The labels of some consecutive parcels.
pub data Labels {
  // For each parcel, whether it's a MULTIPOLYGON.
  is_multi: List<Bool> = [],

  // For each ring, whether it's the last in a part of a MULTIPOLYGON.
  ends_part: List<Bool> = [],
}

// One parcel's share of those.
pub data Label { is_multi: Bool, ends_part: [Bool] }

// Returns the labels of parcels that are just POLYGONs.
pub fn Labels.blank(parcel_count: Size, ring_count: Size) -> Labels {
  Labels { is_multi: List.filled(parcel_count, false), ends_part: List.filled(ring_count, false) }
}

pub fn Labels.are_blank(self) -> Bool { not (@is_multi.has(true) or @ends_part.has(true)) }

// Whether these are the labels of just so many parcels and rings.
pub fn Labels.are_for(self, parcel_count: Int, ring_count: Int) -> Bool {
  @is_multi.size == parcel_count and @ends_part.size == ring_count
}

// Returns the label of a parcel, whose rings are `first_ring..end_ring`.
pub inline fn Labels.label(self, parcel: Size, first_ring: Size, end_ring: Size) -> Label {
  Label { is_multi: @is_multi[parcel], ends_part: @ends_part[first_ring..end_ring] }
}

pub fn Labels.clear(edit self) {
  @is_multi.clear()
  @ends_part.clear()
}

pub fn Labels.append(edit self, more: Labels) {
  @is_multi.extend(more.is_multi)
  @ends_part.extend(more.ends_part)
}
