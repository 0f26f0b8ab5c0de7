// Unpacks a stream on four cores, which trace, plot, print and write it.
import cores
import io
import ./plotting { Plot, Plotter }
import ./printing { Page }
import ./reading { Unusual }
import ./relay { Relay }
import ./tracing { Trace, Tracer }

// A batch has about this many vertices.
pub const batch_size = 10_000
const batch_count = 8

data Batch {
  trace: Trace = Trace {},
  plot: Plot = Plot {},
  page: Page = Page.new(),
  is_last: Bool = false,
}

locked port Batches = Relay<Batch>

// Fails if `unpack` would, but writes nothing.
pub fn check(stream: [u8], size: Size) {
  with Batches = Relay.new(2, List.filled(batch_count, Batch {})) {
    cores.each(2, stage => if stage == 0 { trace_all(stream, size) } else { plot_all() })
  }
}

// Writes the text while it's reading the stream. So a pipe may have had some by the time that this
// fails, though a file is left as it was.
pub fn unpack(stream: [u8], size: Size, output: Path?) {
  with Batches = Relay.new(4, List.filled(batch_count, Batch {})) {
    cores.each(4, core => match core {
      0 => relay.saving(() => io.save_or_print(output, add => write_all(add)))
      1 => trace_all(stream, size)
      2 => plot_all()
      else => print_all()
    })
  }
}

fn trace_all(stream: [u8], size: Size) {
  require size > 0

  var tracer = Tracer.new()
  relay.run(Batches, 0, (edit batch) => {
    tracer.read(stream, size, size, edit batch.trace)
    batch.is_last = tracer.has_read_all()
    if batch.is_last and not tracer.is_at_end(stream) { fail Unusual {} }
    batch.is_last
  })
}

fn plot_all() {
  var plotter = Plotter.new()
  relay.run(Batches, 1, (edit batch) => {
    plotter.plot(batch.trace, edit batch.plot)
    batch.is_last
  })
}

fn print_all() {
  relay.run(Batches, 2, (edit batch) => {
    batch.page.print(batch.plot)
    batch.is_last
  })
}

fn write_all(add: fn([u8]) fails io.Error) {
  relay.run(Batches, 3, (edit batch) => {
    add(batch.page.text())
    batch.is_last
  })
}
