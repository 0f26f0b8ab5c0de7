import codec
import ./forgeries { with_bit_flipped, with_bytes_changed, with_extra_byte }
import ./samples { CrowdedRing, Ring, Shape, crowded_extract, extract_of, lines_of, parse, street }

test "any parcels come back the same" (parcels: List<List<Ring>>) {
  extract = extract_of(parcels)
  expect unpack(pack(extract)) == extract and round_trips(extract)
}

test "overlapping and degenerate parcels come back the same" (parcels: List<List<CrowdedRing>>) {
  extract = crowded_extract(parcels)
  expect unpack(pack(extract)) == extract
}

test "so do parcels with parts and numbers" (shapes: List<Shape>, is_numbered: Bool) {
  extract = parse(lines_of(shapes, is_numbered), is_numbered)
  expect unpack(pack(extract)) == extract and round_trips(extract)
}

test "labels for too few or too many parcels or rings are refused" {
  labels = parse(each("MULTIPOLYGON EMPTY", "MULTIPOLYGON (((0 0, 0 0)))\nPOLYGON EMPTY")).labels
  writer = encode(cutting.cut(parse("POLYGON ((0 0, 0 0))")))
  expect refusal_of(file_of(labels, writer)) == :malformed
}

// Files that people have kept must stay readable, so a change to these bytes needs a new version.
test "version 1 of the format" {
  expect codec.hex(pack(Extract {})) == "5041524301005c1d1cd2"
  hex = concat([
    "50415243010b020201fecdb607c52dab7002000001cf401c770000004f3b8003140dad41d84f1be1f2e87000",
    "2041e2013c26000023b800070c850e0dd19470127fbaedfc68747703140706103624188f09b520368b06d95f",
    "000001c486c4314a885a1dd2bf38708018c172e5afe3edbd4c26e7a06e3b850e10002a803614dbcb18a1601e",
    "10507a0379f50af01d77c0e72c3a99",
  ])
  file = codec.from_hex(hex) else panic("not hex")
  expect pack(parse(street)) == file
  expect unpack(file) == parse(street)
}

test "version 2 of the format" {
  text = "99a\tMULTIPOLYGON (((0 0, 0 0)), ((1 1, 1 1)))\n199\tPOLYGON EMPTY\n"
    + "200\tMULTIPOLYGON EMPTY\n207\tPOLYGON EMPTY\n"
  hex = concat([
    "50415243021f0000000000000004000000000000000502000000000000000301a403393961a4033139396407",
    "0804000000000000c3c30000000000009bbb85f7",
  ])
  file = codec.from_hex(hex) else panic("not hex")
  expect pack(parse(text, is_numbered: true)) == file
  expect unpack(file) == parse(text, is_numbered: true)
}

test "the check that ends packing notices another start, direction or grouping" {
  file = pack(parse("POLYGON ((0 0, 9 0, 9 9, 0 0), (5 1, 5 1))"))
  expect not unpacks_to(
    file,
    parse(
      each(
        "POLYGON ((9 0, 9 9, 0 0, 9 0), (5 1, 5 1))",
        "POLYGON ((0 0, 9 9, 9 0, 0 0), (5 1, 5 1))",
        "POLYGON ((0 0, 9 0, 9 9, 0 0))\nPOLYGON ((5 1, 5 1))",
      )
    ),
  )
}

fn refusal_of(file: [u8]) -> Refusal? {
  _ = unpack(file) catch refusal { return refusal }
  none
}

test "a refusal says what's wrong" {
  file = pack(parse(street))
  expect refusal_of(street) == :not_packed
  expect refusal_of(concat([signature, [u8(3)], file[header_size..]])) == :unknown_version
  expect refusal_of(file[..file.size - 1]) == :bad_checksum
  expect refusal_of(with_extra_byte(file)) == :malformed
}

test "a file is refused if any bit is flipped, or if it's cut anywhere" {
  file = pack(each(parse(street), parse(samples.block, is_numbered: true)))
  for at in 0..file.size {
    expect refusal_of(file[..at]) is not none
    for bit in 0..8 {
      var damaged = copy file
      damaged[at] ^= u8(1) << bit
      expect refusal_of(damaged) is not none
    }
  }
}

// A forged file has to be refused, or else be a true description of some other parcels.
fn expect_forgery_is_harmless(file: [u8]) {
  extract = unpack(file) catch _ { return }
  expect extract.ring_counts.sum() == extract.rings.count()
  for ring in 0..extract.rings.count() { expect extract.rings.group(ring).size > 0 }
}

test "a flipped bit under a forged checksum is harmless" {
  file = pack(parse(street))
  for bit in 8 * header_size..8 * (file.size - checksum_size) {
    expect_forgery_is_harmless(with_bit_flipped(file, bit))
  }
}

test "changed bytes under a forged checksum are harmless" (
  parcels: List<List<CrowdedRing>>,
  changes: List<(u16, u8)>,
) {
  expect_forgery_is_harmless(with_bytes_changed(pack(crowded_extract(parcels)), changes))
}
