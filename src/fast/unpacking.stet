// Unpacks a stream on up to four cores, which trace, plot, print and write it.
//
// The stages work in rounds. In each, a stage takes what the one before it made in the last round,
// so no two of them touch the same buffer, and the buffers are swapped between rounds.
import parallel
import ./plotting { Plot, Plotter }
import ./printing { Page }
import ./reading { Unusual }
import ./tracing { Trace, Tracer }

// A round has about this many vertices, so that its buffers stay in a core's own cache.
pub const round_size = 30_000

type Unpacker { tracer: Tracer, plotter: Plotter, trace: Trace, next_trace: Trace }

fn Unpacker.new(input: [u8]) -> Unpacker {
  Unpacker {
    tracer: Tracer.new(input),
    plotter: Plotter.new(),
    trace: Trace {},
    next_trace: Trace {},
  }
}

fn Unpacker.is_done(self) -> Bool { @tracer.parcels_left == 0 and @trace.ring_counts.is_empty() }

// Replaces `plot` with the parcels that were traced in the last round, and traces some more.
fn Unpacker.advance(edit self, input: [u8], size: Size, edit plot: Plot) fails Unusual {
  _ = parallel.both_complete(
    () => @tracer.read(input, size, size, edit @next_trace),
    () => @plotter.plot(@trace, edit plot),
  )

  swap(edit @trace, edit @next_trace)
}

// Passes the text to `write` in pieces. Some may have been written by the time that it fails.
pub fn write_as_read<E>(input: [u8], size: Size, write: nonblocking fn([u8]) fails E | Unusual) {
  var unpacker = Unpacker.new(input), plot = Plot {}, next_plot = Plot {}
  var page = Page.new(), next_page = Page.new()
  while not (unpacker.is_done() and plot.ring_counts.is_empty()) {
    _ = parallel.both_complete(
      () => write(page.text()),
      () => {
        _ = parallel.both_complete(
          () => unpacker.advance(input, size, edit next_plot),
          () => next_page.print(plot),
        )
      },
    )

    swap(edit plot, edit next_plot)
    swap(edit page, edit next_page)
  }

  if not unpacker.tracer.is_at_end(input) { fail Unusual {} }
  write(page.text())
}

// Reads a whole stream, for an output that can't be taken back if the stream turns out to be bad.
pub fn read_all(input: [u8], size: Size) -> List<Plot> fails Unusual {
  var unpacker = Unpacker.new(input), plots = List<Plot>()
  while not unpacker.is_done() {
    var plot = Plot {}
    unpacker.advance(input, size, edit plot)
    plots.push(plot)
  }

  if not unpacker.tracer.is_at_end(input) { fail Unusual {} }
  plots
}

pub fn write_all<E>(plots: [Plot], write: fn([u8]) fails E) {
  var pages = List.filled(8, Page.new())
  for batch in plots.chunks(pages.size) {
    pages[..batch.size].parallel_each((at, edit page) => page.print(batch[at]))
    for page in pages[..batch.size] { write(page.text()) }
  }
}
