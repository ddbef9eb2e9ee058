// The tasks that read chunks, and offer each to every call.
import cores
import tasks
import ./chunk
import ./hub { Read, Shared }

// However a read ends, its chunk can then be chosen again.
unique type Reading { number: Size } cleanup Shared.end_read(number)

// Runs until it's canceled.
pub fn run(count: Int, delay: Duration) {
  tasks.workers(
    max_tasks: count,
    () => hub.demand_changed.wait_for_item(() => Shared.start_read()),
    started => read_and_offer(started, delay),
  )
}

fn read_and_offer(started: Read, delay: Duration) {
  _reading = Reading { number: started.number }
  id = started.chunk
  if delay > 0s and tasks.sleep(delay) is not :woke { return }
  loaded = cores.compute(() => Frozen.of(chunk.read(id))) else return
  Shared.store(loaded)

  // Thousands of calls may want it, so other tasks get to run between them.
  for (seat, call_id) in Shared.takers(id) {
    Shared.offer(seat, call_id, loaded)
    if not tasks.yield_now() { return }
  }
}
