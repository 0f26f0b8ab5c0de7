// Unpacks a stream on four cores, which trace, plot, print and write it.
import cores
import io
import /src/entropy_coding { too_many_numbers }
import /src/labels { Labels }
import /src/outputs
import /src/packed { Contents }
import /src/survey { Extract }
import ./giving_up { GaveUp }
import ./plotting { Plot, Plotter }
import ./printing { Page }
import ./relay { Relay }
import ./sources { Source }
import ./tracing { Trace, Tracer }

// A batch has about this many vertices.
pub const batch_size = 10_000
const batch_count = 8

// A file is read at least this far ahead, which is ten times what a batch usually takes.
pub const read_margin = 1 << 18

data Batch {
  trace: Trace = Trace {},
  plot: Plot = Plot {},
  labels: Labels = Labels {},
  page: Page = Page.new(),
  is_last: Bool = false,
}

locked port Batches = Relay<Batch>

// A batch passes through these in order, and each has the core of its own number. Only the first
// two can give up.
type Stage = trace | plot | print | write
const checking_stages = [Stage.trace, :plot]

// Fails if `unpack` would, but writes nothing.
pub fn check(contents: Contents, size: Size) {
  with Batches = new_relay(checking_stages.size) {
    cores.each(checking_stages.size, core => if checking_stages[core] is :trace {
      trace_all(contents.stream, size)
    } else {
      plot_all(contents.labels)
    })
  }
}

// Writes the text while it's reading the stream. So a pipe may have had some by the time that this
// fails, though a file is left as it was.
pub fn unpack(contents: Contents, size: Size, output: Path?) {
  with Batches = new_relay(Stage.all.size) {
    run_stages(contents.labels, output, () => trace_all(contents.stream, size))
  }
}

// Unpacks a file as it's read. Its checksum is only known at the end, so this is just for an output
// that can be taken back. It may give up at a parcel that takes more than `margin` bytes.
pub fn unpack_file(file: io.File, size: Size, margin: Size, output: Path?) {
  (source, labels) = sources.open(file)
  with Batches = new_relay(Stage.all.size) {
    run_stages(labels, output, () => trace_file(file, source, size, margin))
  }
}

// Unpacks a stream into memory, on one core.
pub fn to_extract(stream: [u8], take labels: Labels, size: Size) -> Extract fails GaveUp {
  require size > 0
  claim never panics except [too_many_numbers]
  claim if succeeds { result.is_whole() and identical(result.labels, old labels) }

  var tracer = Tracer.new(), trace = Trace {}, plotter = Plotter.new(), plot = Plot {}
  var extract = Extract { labels }
  while not tracer.has_read_all() {
    invariant extract.rings.open().size == 0 and extract.ring_counts.sum() == extract.rings.count()
    invariant every ring in extract.rings.closed() { ring.size > 0 }

    tracer.read(stream, size, size, edit trace)
    plotter.plot(trace, edit plot)
    plot.add_to(edit extract)
  }

  if not tracer.is_at_end(stream) { fail GaveUp {} }
  if not extract.labels.are_for(extract.ring_counts.size, extract.rings.count()) { fail GaveUp {} }
  extract
}

fn new_relay(stage_count: Size) -> Relay<Batch> {
  Relay.new(stage_count, List.filled(batch_count, Batch {}))
}

fn run_stages(labels: Labels?, output: Path?, trace_stream: concurrent fn() fails GaveUp) {
  cores.each(Stage.all.size, core => match Stage.all[core] {
    :trace => trace_stream()
    :plot => plot_all(labels)
    :print => print_all()
    :write => relay.saving(() => outputs.write(output, :text, add => write_all(add)))
  })
}

fn trace_file(file: io.File, start: Source, size: Size, margin: Size) {
  require size > 0

  var source = start, tracer = Tracer.new(), input = List<u8>()
  relay.run(Batches, Int(Stage.trace), (edit batch) => {
    if input.size - tracer.position / 8 < margin and not source.is_empty() {
      tracer.drop_read_bytes(edit input)
      source.add_to(file, 2 * margin, edit input)
    }

    tracer.read(input, size, size, edit batch.trace)
    batch.is_last = tracer.has_read_all()
    if batch.is_last {
      source.finish(file)
      if not tracer.is_at_end(input) { fail GaveUp {} }
    }

    batch.is_last
  })
}

fn trace_all(stream: [u8], size: Size) {
  require size > 0

  var tracer = Tracer.new()
  relay.run(Batches, Int(Stage.trace), (edit batch) => {
    tracer.read(stream, size, size, edit batch.trace)
    batch.is_last = tracer.has_read_all()
    if batch.is_last and not tracer.is_at_end(stream) { fail GaveUp {} }
    batch.is_last
  })
}

fn plot_all(labels: Labels?) {
  var plotter = Plotter.new(), labeled = Labeled {}
  relay.run(Batches, Int(Stage.plot), (edit batch) => {
    plotter.plot(batch.trace, edit batch.plot)
    batch.labels = if labels is some(all) {
      labeled.next(all, batch.plot, batch.is_last)
    } else {
      Labels.blank(batch.plot.ring_counts.size, batch.plot.rings.size)
    }

    batch.is_last
  })
}

// How many parcels and rings have been given their labels.
data Labeled { parcels: Size = 0, rings: Size = 0 }

// Returns the labels of the next plot. They mustn't run out early, or be left over.
fn Labeled.next(edit self, all: Labels, plot: Plot, is_last: Bool) -> Labels fails GaveUp {
  (first, first_ring) = (@parcels, @rings)
  (@parcels, @rings) = (first + plot.ring_counts.size, first_ring + plot.rings.size)
  if @parcels > all.is_multi.size or @rings > all.ends_part.size { fail GaveUp {} }
  if is_last and not all.are_for(@parcels, @rings) { fail GaveUp {} }
  all.slice(first, @parcels, first_ring, @rings)
}

fn print_all() {
  relay.run(Batches, Int(Stage.print), (edit batch) => {
    batch.page.print(batch.plot, batch.labels)
    batch.is_last
  })
}

fn write_all(add: fn([u8]) fails io.Error) {
  relay.run(Batches, Int(Stage.write), (edit batch) => {
    add(batch.page.text())
    batch.is_last
  })
}
