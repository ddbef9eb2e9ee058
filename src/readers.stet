// The tasks that read chunks, and offer each to every call.
import cores
import tasks
import ./catalog { Array }
import ./chunk
import ./hub { Shared }
import ./plan { ChunkId }

// However a read ends, its chunk can then be chosen again.
unique type Reading { id: ChunkId } cleanup Shared.end_read(id)

// Runs until it's canceled.
pub fn run(arrays: [Array], count: Int, delay: Duration) {
  tasks.workers(
    max_tasks: count,
    () => hub.demand_changed.wait_for_item(() => Shared.start_read()),
    id => read_and_offer(arrays, Reading { id }, delay),
  )
}

fn read_and_offer(arrays: [Array], reading: Reading, delay: Duration) {
  id = reading.id
  array = arrays.get(id.array) else panic("a plan names an array in the catalog")
  if delay > 0s and tasks.sleep(delay) is not :woke { return }
  loaded = cores.compute(() => Frozen.of(chunk.read(array, id.place))) else return
  Shared.store(id, loaded)

  // Thousands of calls may want it, so other tasks get to run between them.
  for (seat, call_id) in Shared.takers(id) {
    Shared.offer(seat, call_id, id, loaded)
    if not tasks.yield_now() { return }
  }
}
