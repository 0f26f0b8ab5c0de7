import /src/cutting
import /src/network { Network }
import /src/samples { CrowdedRing, crowded_extract, parse, stream_of, street }

// Traces a network's stream a few parcels at a time, and compares each leg with the network's.
fn expect_traced(network: Network, at_once: Size) {
  input = stream_of(network)
  var tracer = Tracer.new(), trace = Trace {}, legs = List<Leg>(), offsets = List<Size>()
  while not tracer.has_read_all() {
    tracer.read(input, at_once, 20, edit trace)
    expect min(network.ring_counts.size, 1) <= trace.ring_counts.size <= at_once
    legs.extend(trace.legs)
    offsets.extend(trace.walks.map(walk => Size(walk.start_offset)))
  }

  expect tracer.is_at_end(input)
  expect offsets == network.start_offsets
  expect legs.map(leg => (leg.to, leg.corner_count + 2, leg.way is :backward))
    == network.walks.items.map(leg => {
      (u32(network.ends(leg).to), u32(network.arcs.group(leg.arc).size), leg.is_reversed)
    })
}

test "a street's walks are followed" { expect_traced(cutting.cut(parse(street)), each(1, 3, 100)) }

test "walks are followed through repeated points and crowded junctions" (
  parcels: List<List<CrowdedRing>>,
  at_once: u8,
) {
  expect_traced(cutting.cut(crowded_extract(parcels)), at_once % 4 + 1)
}

test "a stream that's cut short is left to the plain code" {
  whole = stream_of(cutting.cut(parse(street)))
  input = whole[..each(2..whole.size)]
  var tracer = Tracer.new(), trace = Trace {}
  expect tracer.read(input, 100, 1000, edit trace) fails GaveUp {}
}
