// Passes batches of work around a ring of stages, each of which has a core to itself. The last
// stage hands a batch back to the first, so its buffers are used again, and a stage that's slow for
// a moment doesn't hold up the others until the batches run out.
import cores
import queue { Queue, Request, Response }
import ./giving_up { GaveUp }

// Each stage has a queue of the batches that are waiting for it.
pub port type Relay<B: Owned> { queues: List<Queue<B>> }

// The first stage gets the batches in this order.
pub fn Relay.new<B: Owned>(stage_count: Size, take batches: List<B>) -> Relay<B> {
  var relay = Relay { queues: List.filled_by(stage_count, _ => Queue<B>.new(batches.size)) }
  for batch in take batches { _ = relay.handle(0, :put(batch)) }
  relay
}

internal fn Relay.handle(edit self, stage: Size, take request: Request<B>) -> Response<B> {
  @queues[stage % @queues.size].handle(request)
}

internal fn Relay.stage_count(self) -> Size { @queues.size }

// Calls `work` on each batch that reaches a stage, until it returns true to say that the batch was
// the last.
//
// If `work` gives up, the stages after it finish their batches and stop too, and the
// last one fails. Failing at once would cancel that one, which then couldn't remove its draft.
pub fn run<B: Owned, E>(
  relay: port Relay<B>,
  stage: Size,
  work: fn(edit B) -> Bool fails GaveUp | E,
) fails GaveUp | E {
  while queue.pop<B>((take request) => relay.handle(stage, request)) is :ok(next) {
    var batch = next
    is_last = work(edit batch) catch GaveUp {} { break }
    if not queue.put((take request) => relay.handle(stage + 1, request), batch) { break }
    if is_last { return }
  }

  if stage == relay.stage_count() - 1 { fail GaveUp {} }
  queue.close<B>((take request) => relay.handle(stage + 1, request))
}

// Runs the last stage, which saves a file. Among several cores, a save only sends its bytes to the
// disk as it goes if it's `without_blocking`. Otherwise its last sync has to wait for all of them.
pub inline fn saving<E>(stage: concurrent fn() fails E) {
  cores.without_blocking(stage) catch cores.Interrupted(_) {
    panic("no other stage fails, so this one isn't canceled")
  }
}
