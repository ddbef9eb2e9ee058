// The tasks that read chunks, and offer each to every call.
import cores
import tasks
import ./chunk { Chunk }
import ./hub { Read, SeatId, Shared }
import ./stream { CallId }

// How much work a reader does for one connection before it looks for another that needs a read.
const time_slice = 2ms

// However a read ends, its chunk can then be chosen again.
unique type Reading { number: Size } cleanup Shared.end_read(number)

// Runs until it's canceled.
pub fn run(count: Int, delay: Duration) {
  tasks.workers(
    max_tasks: count,
    () => hub.demand_changed.wait_for_item(() => Shared.start_read()),
    started => read_and_offer(started, delay),
  )
}

fn read_and_offer(started: Read, delay: Duration) {
  _reading = Reading { number: started.number }
  id = started.chunk
  if delay > 0s and tasks.sleep(delay) is not :woke { return }
  loaded = cores.compute(() => Frozen.of(chunk.read(id))) else return
  Shared.store(loaded)

  // Each connection is offered it in a task of its own, so that none waits for another's calls.
  // With just one, a task would only slow down the reading of tiny chunks.
  takers = Shared.takers(id)
  if takers is [(seat, calls)] { return offer(seat, calls, loaded) }
  _ = tasks.map(takers, ((seat, calls)) => offer(seat, calls, loaded))
}

// Hundreds of calls may want a chunk, which could keep this reader for seconds. So it gives way to
// another connection that's stuck. The calls that are left then find the chunk in the cache, in
// their own connection's next round, or else have it read again.
fn offer(seat: SeatId, calls: [CallId], loaded: Frozen<Chunk>) {
  // Only offers that were taken count. So when it gives way, the read has served a call, and the
  // connection has news.
  var worked = 0s
  for id in calls {
    started = Clock.monotonic()
    if Shared.offer(seat, id, loaded) { worked += Clock.monotonic() - started }
    if worked >= time_slice {
      if Shared.is_another_stuck(seat) { return }
      worked = 0s
    }

    if not tasks.yield_now() { return }
  }
}
