// Packs regions on four cores, which cut them, code them, trace the result, and compare and write
// it.
import cores
import crc
import io
import /src/labels { Labels }
import /src/outputs { Content }
import /src/packed
import ./checking { Comparer, Retracer }
import ./coding { Coder }
import ./giving_up { GaveUp }
import ./regions { Region }
import ./relay { Relay }
import ./scripting { Cutter, Script }
import ./seams { Seams }
import ./tracing { Trace }

// A batch has about this many vertices.
pub const batch_size = 10_000
const batch_count = 12

data Batch {
  // The first batch brings all the regions, last first, to the two stages that need them, so that
  // nothing else holds them. Each is freed once both have finished with it.
  regions: List<Frozen<Region>> = [],
  script: Script = Script {},

  // The script's part of the stream is at the start of `buffer`.
  buffer: List<u8> = [],
  size: Size = 0,
  trace: Trace = Trace {},
  is_last: Bool = false,
}

locked port Batches = Relay<Batch>

// A batch passes through these in order, and each has the core of its own number.
type Stage = cut | code | trace | save

// If the output can be taken back, it's written while the rest is being checked. Otherwise none of
// it is written until all of it has been.
pub fn pack(
  take regions: List<Frozen<Region>>,
  labels: Labels,
  seed: u64,
  size: Size,
  output: Path?,
  can_take_back: Bool,
) {
  require labels.are_for(
    regions.sum(region => region.ring_counts.size),
    regions.sum(region => region.ring_ends.size),
  )

  front = packed.checked_front(labels)
  content = Content.for_parcels(regions.sum(region => region.ring_counts.size))
  seams = Seams.of(regions, seed)
  var batches = List.filled(batch_count, Batch {})
  regions.reverse()
  batches[0].regions = regions
  with Batches = Relay.new(Stage.all.size, batches) {
    cores.each(Stage.all.size, core => match Stage.all[core] {
      :cut => cut_all(seams, size)
      :code => code_all()
      :trace => trace_all()
      :save => relay.saving(() => save(front, output, content, can_take_back))
    }) catch GaveUp {} {
      panic("the packed file doesn't unpack to the same parcels")
    }
  }
}

fn cut_all(seams: Seams, size: Size) {
  var cutter = Cutter.new(seams)
  relay.run(Batches, Int(Stage.cut), (edit batch) => {
    cutter.regions.extend(batch.regions)
    cutter.cut(seams, size, edit batch.script)
    batch.is_last = cutter.regions.is_empty()
    batch.is_last
  })
}

fn code_all() {
  var coder = Coder.new()
  relay.run(Batches, Int(Stage.code), (edit batch) => {
    batch.size = coder.write(batch.script, batch.is_last, edit batch.buffer)
    batch.is_last
  })
}

fn trace_all() {
  var retracer = Retracer.new()
  relay.run(Batches, Int(Stage.trace), (edit batch) => {
    retracer.add(
      batch.buffer[..batch.size],
      batch.script.parcel_count,
      batch.is_last,
      edit batch.trace,
    )
    batch.is_last
  })
}

fn save(front: [u8], output: Path?, content: Content, can_take_back: Bool) {
  if can_take_back {
    return outputs.write(output, content, add => compare_all(front, add))
  }

  var file = List<u8>()
  compare_all(front, piece => file.extend(piece))
  outputs.write(output, content, add => add(file))
}

fn compare_all(front: [u8], add: fn([u8]) fails io.Error) {
  // A file is only finished once the check has passed its last parcel.
  claim if succeeds {
    Comparer.compare(is_last: true) returned _ and Comparer.compare never failed
  }

  add(front)
  var comparer = Comparer.new(), checksum = crc.crc32(0, front), is_finished = false
  relay.run(Batches, Int(Stage.save), (edit batch) => {
    comparer.regions.append(batch.regions.take())
    comparer.compare(batch.trace, batch.is_last)
    checksum = crc.crc32(checksum, batch.buffer[..batch.size])
    add(batch.buffer[..batch.size])
    is_finished = batch.is_last
    is_finished
  })

  if not is_finished { fail GaveUp {} }
  add(checksum.le_bytes())
}
