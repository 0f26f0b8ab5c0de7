// What the `info` command says about a packed file.
import ./prediction { Predictor }
import ./walks { Decoded }

pub fn describe(decoded: Decoded, is_numbered: Bool, file_size: Size) -> Text {
  proved require decoded.is_sound()
  claim never panics

  network = decoded.network
  var vertices = i128(0), text = ""
  for leg in network.walks.items { vertices += network.arcs.group(leg.arc).size - 1 }

  [straight, square, parallelogram] = decoded.predictor_uses
  text.add("parcels: {network.ring_counts.size}\n")
  text.add("rings: {network.walks.count()}\n")
  text.add("vertices: {vertices}\n")
  text.add("stored edges: {network.arcs.items.size - network.arcs.count()}\n")
  text.add("junctions: {network.junctions.size}\n")
  text.add("arcs: {network.arcs.count()}\n")
  for at, predictor in Predictor.all {
    text.add("  {predictor.name}: {decoded.predictor_uses[at]}\n")
  }

  text.add(
    "  with nothing to predict: {network.arcs.count() - straight - square - parallelogram}\n"
  )
  text.add("bytes: {file_size}\n")
  if vertices > 0 {
    text.add("bits per vertex: {(8.0 * F64(file_size) / F64(vertices)).to_fixed(1)}\n")
  }

  if is_numbered { text.add("numbered: yes\n") }
  text
}
